// Prints a search's answer. Nothing is printed until every chart has been read and counted.
import cores
import io
import ./charts { Chart }
import ./index { Index }
import ./loose { Loose }
import ./matcher { Find, Matcher, Sought, StripSet }
import ./near
import ./painter { Canvas, Painter, Style }
import ./records { Record }
import ./repeats
import ./report { Drawable }
import ./search
import ./sections { Section }

// These count bytes of pictures. Only tests change them.
pub data Sizes {
  piece: Size = 128 * 1024,  // About how many are made and printed at a time.
  // With fewer, one core is done before the others have started.
  for_cores: Size = 4 * 1024 * 1024,
}

// Each piece of a chart reads all of it again, so a piece may be this many times a chart's size.
const piece_to_chart_ratio = 2

// Reading a chart again takes about as long as painting this many bytes.
const bytes_per_chart_read = 12 * 1024

pub data Totals { chart_count: Size = 0, find_count: Size = 0 }

fn Totals.add(edit self, other: Totals) {
  @chart_count += other.chart_count
  @find_count += other.find_count
}

fn summary(index: Index, totals: Totals) -> Text {
  finds = totals.find_count.with_noun("find", "finds")
  searched = index.chart_count.with_noun("chart", "charts")
  "{finds} in {totals.chart_count.with_commas()} of {searched}.\n"
}

// What to look for. Only an exact motif can be looked up in the index's lists.
pub type Wanted = exact(Chart) | loose(Loose)

pub type Form =
  | list                // A line for each chart that has the motif.
  | pictures(Pictures)  // That, and its finds in their surroundings.

// A brief answer only names the finds that are repeats.
pub data Pictures { margin: Size, is_brief: Bool = false }

pub fn print(index: Index, wanted: Wanted, form: Form, sizes: Sizes = Sizes {}) -> Totals {
  // A chart is only ever opened from bytes that match their checksum.
  claim never uses records.open except [search.open_record]

  // Nothing is printed until the search has read all its charts.
  claim never uses Stdout except [io.with_stdout]
  claim before io.with_stdout(_) {
    if wanted is :exact(_) { search.search returned _ } else { search.search_near returned _ }
  }

  match form {
    :list => list(index, wanted)
    :pictures(pictures) => show(index, wanted, pictures, sizes)
  }
}

data Headings { canvas: Canvas, totals: Totals }

fn Headings.add<Rows>(edit self, chart: Record, take hit: search.Hit<Rows>) {
  @canvas.add_heading(chart, hit.find_count, hit.least_off)
  @totals.add(Totals { chart_count: 1, find_count: hit.find_count })
}

fn list(index: Index, wanted: Wanted) -> Totals {
  empty = Headings { canvas: Canvas.new(), totals: Totals {} }
  parts = match wanted {
    :exact(motif) => search.search(index, Sought.new(motif.grid), empty, Headings.add)
    :loose(motif) => search.search_near(index, motif, empty, Headings.add)
  }

  var totals = Totals {}
  io.with_stdout(add => {
    for part in parts {
      add(part.canvas.text())
      totals.add(part.totals)
    }

    add(summary(index, totals))
  })

  totals
}

// A chart that has finds, and about how many bytes each takes to show.
data Hit {
  section: Section,
  find_count: Size,
  find_size: Size,
  strips: StripSet = 0,
  tally: near.Tally? = none,  // Only for a loose motif.
}

fn show(index: Index, wanted: Wanted, pictures: Pictures, sizes: Sizes) -> Totals {
  Pictures { margin, is_brief } = pictures
  match wanted {
    :exact(motif) => {
      (sought, style) = (Sought.new(motif.grid), Style.new(motif, margin))
      parts = search.search(index, sought, List<Hit>(), (edit hits, chart, take hit) => {
        find_size = style.find_size(chart.stitches)
        hits.push(Hit {
          section: hit.section,
          find_count: hit.find_count,
          find_size,
          strips: hit.rows,
        })
      })

      tools: Tools = if is_brief {
        :brief(motif, Matcher.new(sought), margin)
      } else {
        :exact(style, Painter.new(), Matcher.new(sought), [])
      }

      print_hits(index, parts, tools, sizes)
    }
    :loose(motif) => {
      parts = search.search_near(index, motif, List<Hit>(), (edit hits, chart, take hit) => {
        find_size = report.near_size(chart.stitches, motif, margin)
        tally = near.Tally { counts: hit.rows, least_off: hit.least_off }
        hits.push(Hit { section: hit.section, find_count: hit.find_count, find_size, tally })
      })

      print_hits(index, parts, :near(near.Matcher.new(motif), margin, is_brief), sizes)
    }
  }
}

fn print_hits(index: Index, parts: [List<Hit>], tools: Tools, sizes: Sizes) -> Totals {
  var totals = Totals {}, work = 0.0
  for hits in parts {
    for hit in hits {
      totals.add(Totals { chart_count: 1, find_count: hit.find_count })
      work += F64(hit.find_count) * F64(hit.find_size) + F64(bytes_per_chart_read)
    }
  }

  if work < F64(sizes.for_cores) {
    var cursor = Cursor {}, easel = Easel.new(tools)
    while cursor.next(parts, sizes.piece) is some(piece) {
      easel.paint(index, parts, piece)
      write(easel.canvas.text())
    }
  } else {
    with Easels = Rack {} {
      _ = cores.fold_stream(
        Cursor {},
        (edit cursor) => cursor.next(parts, sizes.piece),
        :in_order,
        0,
        piece => {
          var easel = Easels.borrow() else Easel.new(tools)
          easel.paint(index, parts, piece)
          easel
        },
        (edit _, take easel) => {
          write(easel.canvas.text())
          Easels.give_back(easel)
        },
      )
    }
  }

  write(summary(index, totals))
  totals
}

fn write(text: [u8]) { io.with_stdout(add => add(text)) }

// Some of one part's hits. It starts at find number `from` of the first, and ends before find
// number `to` of the last.
data Piece { part: Size, first_hit: Size, last_hit: Size, from: Size, to: Size }

// Where the next piece starts.
data Cursor { part: Size = 0, hit: Size = 0, find: Size = 0 }

fn Cursor.next(edit self, parts: [List<Hit>], size: Size) -> Piece? {
  while @hit == (try parts.get(@part)).size { self = Cursor { part: @part + 1 } }

  hits = parts[@part]
  var piece = Piece { part: @part, first_hit: @hit, last_hit: @hit, from: @find, to: @find }
  var room = max(size, piece_to_chart_ratio * hits[@hit].section.size)
  while room > 0 and hits.get(@hit) is some(hit) {
    count = min(hit.find_count - @find, room.ceil_div(hit.find_size))
    room -= count * hit.find_size
    (piece.last_hit, piece.to) = (@hit, @find + count)
    (@hit, @find) = if piece.to == hit.find_count { (@hit + 1, 0) } else { (@hit, piece.to) }
  }

  piece
}

// All that it takes to paint a piece.
data Easel { canvas: Canvas, tools: Tools }

type Tools =
  | exact(Style, Painter, Matcher, List<Find>)
  | brief(motif: Chart, Matcher, margin: Size)
  | near(near.Matcher, margin: Size, is_brief: Bool)

fn Easel.new(tools: Tools) -> Easel { Easel { canvas: Canvas.new(), tools } }

fn Easel.paint(edit self, index: Index, parts: [List<Hit>], piece: Piece) {
  @canvas.clear()
  hits = parts[piece.part][piece.first_hit..=piece.last_hit]
  var done = 0
  search.each_record(
    index,
    hits,
    hit => hit.section,
    (hit, chart) => {
      from = if done == 0 { piece.from } else { 0 }
      done += 1
      to = if done == hits.size { piece.to } else { hit.find_count }
      match edit @tools {
        :exact(style, painter, matcher, finds) => {
          if from == 0 { @canvas.add_heading(chart, hit.find_count, 0) }
          matcher.list(chart.stitches, chart.knitting, hit.strips, from, to, edit finds)
          painter.paint(style, chart, finds, edit @canvas)
        }
        :brief(motif, matcher, margin) => {
          if from == 0 { @canvas.add_heading(chart, hit.find_count, 0) }
          finds = whole_rows(edit matcher, chart, hit, from, to)
          var text = ""
          drawable = Drawable.of(chart)
          described = report.describe(drawable, motif, finds)
          repeats.show(edit text, drawable, motif.palette, described, margin)
          @canvas.add(text)
        }
        :near(matcher, margin, is_brief) => {
          tally = hit.tally else panic("a loose motif's hits have one")
          if from == 0 {
            @canvas.add(report.heading(chart, hit.find_count, tally.least_off))
          }

          paint_near(
            edit matcher,
            Drawable.of(chart),
            tally,
            from,
            to,
            margin,
            is_brief,
            edit @canvas,
          )
        }
      }
    },
  )
}

// Returns all the finds of each row whose first is from number `from` up to number `to`. A piece
// may end in the middle of a row, and this keeps the row's repeats together.
fn whole_rows(edit matcher: Matcher, chart: Record, hit: Hit, from: Size, to: Size) -> List<Find> {
  var finds = List<Find>()
  first = row_start(edit matcher, chart, hit, from, limit: to)
  if first == to { return finds }

  // A row has at most one find for each column.
  end = row_start(edit matcher, chart, hit, to, limit: to + chart.stitches.width)
  matcher.list(chart.stitches, chart.knitting, hit.strips, first, end, edit finds)
  finds
}

// Returns the first number from `from` on at which a row's finds start, or all the finds end. It
// looks no further than `limit`.
fn row_start(edit matcher: Matcher, chart: Record, hit: Hit, from: Size, limit: Size) -> Size {
  if from == 0 or from == hit.find_count { return from }

  var finds = List<Find>()
  matcher.list(chart.stitches, chart.knitting, hit.strips, from - 1, limit, edit finds)
  from - 1 + finds.count(find => find.y == finds[0].y)
}

// Adds a chart's finds from number `from` up to number `to`. Only their rows are unpacked and
// searched again, since a large chart may be cut into thousands of pieces. In a brief answer, all
// of a row's finds go with its first, as in `whole_rows`.
fn paint_near(
  edit matcher: near.Matcher,
  chart: Drawable,
  tally: near.Tally,
  from: Size,
  to: Size,
  margin: Size,
  is_brief: Bool,
  edit canvas: Canvas,
) {
  var above = 0, rows = List<(Size, Size, Size)>()
  for y, count in tally.counts {
    (first, end) = (max(from - above, 0), min(to - above, count))
    above += count
    if first >= end or (is_brief and first > 0) { continue }
    rows.push((y, first, end))
  }

  (top, _, _) = rows.first() else return
  sheet = near.unpack_rows(matcher.motif, chart, top, rows[rows.size - 1].0)
  var finds = List<near.Find>(), text = ""
  for (y, first, end) in rows {
    matcher.list_row(sheet, y - top, edit finds)
    described = (if is_brief { finds[..] } else { finds[first..end] }).map(find => {
      details = matcher.details(sheet, find)
      report.Description.of_near(matcher.motif, find, details, top)
    })

    if is_brief {
      repeats.show(edit text, chart, matcher.motif.palette, described, margin)
    } else {
      for find in described {
        report.show(edit text, chart, matcher.motif.palette, find, margin)
      }
    }
  }

  canvas.add(text)
}

// The easels that aren't in use. New memory costs more than painting it does.
type Rack { easels: List<Easel> = [] }

fn Rack.borrow(edit self) -> Easel? { @easels.pop() }
fn Rack.give_back(edit self, take easel: Easel) { @easels.push(easel) }

locked port Easels = Rack { borrow, give_back }
