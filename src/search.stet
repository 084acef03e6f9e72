// Finds a motif in an index. The index only proposes strips: each is then checked in its chart.
import cores
import io
import ./index { Index, Shelf }
import ./leads { Leads }
import ./loose { Loose, OffCount }
import ./matcher { Matcher, Sought, StripSet, every_strip }
import ./near
import ./records { Record }
import ./report { Drawable }
import ./sections { Checked, Section, Unreadable }

// With fewer leads than this, one core is done before the others have started.
const min_leads_for_cores = 400

// Enough to keep every core busy until the end.
const job_count = 32

// A chart, by where its record is, and the strips to look at in it.
data Candidate { section: Section, strips: StripSet }

// A chart that has finds. `rows` says where they are, so that they can be listed again quickly.
pub data Hit<Rows> { section: Section, find_count: Size, least_off: OffCount, rows: Rows }

// For each row of a chart, how many finds have their top in it or above it.
pub type RowEnds = List<Size>

// Counts the finds in every chart. The charts are divided into parts, each of which starts as
// `empty`, and is passed to `add` with each of its hits. Returns them in order.
//
// By then, all that the answer needs has been read and compared with its checksum. So a caller
// that prints nothing sooner gives no partial answer from a damaged index.
pub fn search<Part: Copy + Owned>(
  index: Index,
  sought: Sought,
  empty: Part,
  add: concurrent fn(edit Part, Record, take Hit<StripSet>) fails Unreadable,
) -> List<Part> {
  found_leads = leads.find(index, sought)
  shelves =
    index.shelves.filter(shelf => found_leads.among(shelf.first_strip, shelf.strip_count) != 0)
  jobs = if found_leads.count < min_leads_for_cores { 1 } else { job_count }
  cores.map(divide(shelves, jobs), job => {
    var part = copy empty, checker = Matcher.new(sought)
    for shelf in job {
      candidates = candidates_on(index, shelf, found_leads)
      each_record(
        index,
        candidates,
        each => each.section,
        (candidate, chart) => {
          tally = checker.count(chart.stitches, chart.knitting, candidate.strips)
          if tally.count == 0 { return }
          section = candidate.section
          add(edit part, chart, Hit {
            section,
            find_count: tally.count,
            least_off: 0,
            rows: tally.strips,
          })
        },
      )
    }

    part
  })
}

// Does as `search` does for a loose motif, with the closest charts first.
//
// A stitch that's marked or wrong spoils the key of each square that it's in, and that may be all
// of them. So this reads every chart, and none of the lists.
pub fn search_near<Part: Copy + Owned>(
  index: Index,
  motif: Loose,
  empty: Part,
  add: concurrent fn(edit Part, Record, take Hit<RowEnds>) fails Unreadable,
) -> List<Part> {
  // A job has a part for each number of stitches that a chart's closest find may have off.
  jobs = cores.map(divide(index.shelves, job_count), job => {
    var parts = List.filled(motif.max_off + 1, empty), checker = near.Matcher.new(motif)
    for shelf in job {
      var all = List<Section>()
      index.each_on_shelf(shelf, (section, _, _) => all.push(section))
      each_record(
        index,
        all,
        section => section,
        (section, chart) => {
          sheet = near.unpack(motif, Drawable.of(chart)) else return
          tally = checker.count(sheet) else return
          add(edit parts[tally.least_off], chart, near_hit(section, tally))
        },
      )
    }

    parts
  })

  var by_off = List.filled(motif.max_off + 1, List<Part>())
  for parts in take jobs {
    for off, part in take parts { by_off[off].push(part) }
  }

  var closest_first = List<Part>()
  for parts in take by_off { closest_first.append(parts) }
  closest_first
}

fn near_hit(section: Section, take tally: near.Tally) -> Hit<RowEnds> {
  var ends = take tally.counts
  for y in 1..ends.size { ends[y] += ends[y - 1] }
  Hit { section, find_count: ends[ends.size - 1], least_off: tally.least_off, rows: ends }
}

fn divide(shelves: [Shelf], jobs: Int) -> List<List<Shelf>> {
  shelves.chunks(max(shelves.size.ceil_div(jobs), 1)).map(job => copy job)
}

fn candidates_on(index: Index, shelf: Shelf, found_leads: Leads) -> List<Candidate> {
  var candidates = List<Candidate>()
  index.each_on_shelf(shelf, (section, first_strip, strip_count) => {
    strips = found_leads.among(first_strip, strip_count)
    if strips != 0 { candidates.push(Candidate { section, strips }) }
  })

  candidates
}

// Calls `visit` with each item and the chart in its section.
pub inline fn each_record<T: Any, E>(
  index: Index,
  items: [T],
  section_of: readonly fn(T) -> Section,
  visit: fn(T, Record) fails E | Unreadable | io.Error,
) {
  index.file.read_each(items, section_of, (item, contents) => {
    visit(item, open_record(contents, section_of(item)))
  })
}

inline fn open_record(contents: Checked, wanted: Section) -> Record {
  // The checksum that a chart was compared with is its own.
  proved require contents.section == wanted

  records.open(contents.bytes) else fail Unreadable.damaged
}
