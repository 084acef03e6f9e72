// Finds a motif in an index. The index only proposes strips: each is then checked in its chart.
import cores
import io
import ./index { Index, Shelf }
import ./leads { Leads }
import ./loose { Loose }
import ./matcher { Matcher, Sought, StripSet, every_strip }
import ./near
import ./records { Record }
import ./report { Drawable }
import ./sections { Checked, Section, Unreadable }

// With fewer leads than this, one core is done before the others have started.
const min_leads_for_cores = 400

// Enough to keep every core busy until the end.
const job_count = 32

// A chart, by where its record is, and the strips to look at in it.
pub data Candidate { section: Section, strips: StripSet }

// Counts the finds in every chart. The charts are divided into parts, each of which starts as
// `empty`, and is passed to `add` with each of its charts that has finds. Returns them in order.
//
// By then, all that the answer needs has been read and compared with its checksum. So a caller
// that prints nothing sooner gives no partial answer from a damaged index.
pub fn search<Part: Copy + Owned>(
  index: Index,
  sought: Sought,
  empty: Part,
  add: concurrent fn(edit Part, Record, Candidate, Size) fails Unreadable,
) -> List<Part> {
  found_leads = leads.find(index, sought)
  shelves =
    index.shelves.filter(shelf => found_leads.among(shelf.first_strip, shelf.strip_count) != 0)
  jobs = if found_leads.count < min_leads_for_cores { 1 } else { job_count }
  cores.map(divide(shelves, jobs), job => {
    var part = copy empty, checker = Matcher.new(sought)
    for shelf in job {
      candidates = candidates_on(index, shelf, found_leads)
      each_record(
        index,
        candidates,
        each => each.section,
        (candidate, chart) => {
          tally = checker.count(chart.stitches, chart.knitting, candidate.strips)
          if tally.count == 0 { return }
          add(edit part, chart, Candidate { ..candidate, strips: tally.strips }, tally.count)
        },
      )
    }

    part
  })
}

// Does as `search` does for a loose motif, and returns what `describe` makes of each chart that
// has finds. The closest come first, and they're otherwise in order.
//
// A stitch that's marked or wrong spoils the key of each square that it's in, and that may be all
// of them. So this reads every chart, and none of the lists.
pub fn search_near<Hit: Copy + Owned>(
  index: Index,
  motif: Loose,
  describe: concurrent fn(Record, Candidate, near.Tally) -> Hit fails Unreadable,
) -> List<Hit> {
  parts = cores.map(divide(index.shelves, job_count), job => {
    var part = List<(Int, Hit)>(), checker = near.Matcher.new(motif)
    for shelf in job {
      var all = List<Candidate>()
      index.each_on_shelf(shelf, (section, _, _) => {
        all.push(Candidate { section, strips: every_strip })
      })

      each_record(
        index,
        all,
        each => each.section,
        (candidate, chart) => {
          sheet = near.unpack(motif, Drawable.of(chart)) else return
          tally = checker.count(sheet) else return
          part.push((tally.least_off, describe(chart, candidate, tally)))
        },
      )
    }

    part
  })

  parts.flatten().sorted_by(((least_off, _)) => least_off).map(((_, hit)) => hit)
}

fn divide(shelves: [Shelf], jobs: Int) -> List<List<Shelf>> {
  shelves.chunks(max(shelves.size.ceil_div(jobs), 1)).map(job => copy job)
}

fn candidates_on(index: Index, shelf: Shelf, found_leads: Leads) -> List<Candidate> {
  var candidates = List<Candidate>()
  index.each_on_shelf(shelf, (section, first_strip, strip_count) => {
    strips = found_leads.among(first_strip, strip_count)
    if strips != 0 { candidates.push(Candidate { section, strips }) }
  })

  candidates
}

// Calls `visit` with each item and the chart in its section.
pub inline fn each_record<T: Any, E>(
  index: Index,
  items: [T],
  section_of: readonly fn(T) -> Section,
  visit: fn(T, Record) fails E | Unreadable | io.Error,
) {
  index.file.read_each(items, section_of, (item, contents) => {
    visit(item, open_record(contents, section_of(item)))
  })
}

inline fn open_record(contents: Checked, wanted: Section) -> Record {
  // The checksum that a chart was compared with is its own.
  proved require contents.section == wanted

  records.open(contents.bytes) else fail Unreadable.damaged
}
