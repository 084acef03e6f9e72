// Prints a search's answer. Nothing is printed until every chart has been read and counted.
import cores
import io
import ./charts { Chart }
import ./finders { ExactFinder, Finder, NearFinder }
import ./index { Index }
import ./loose { Loose }
import ./matcher { Sought, StripSet }
import ./painter { Canvas, Style }
import ./records { Record }
import ./repeats
import ./report { Drawable }
import ./search { Hit, RowEnds }

// These count bytes of pictures. Only tests change them.
pub data Sizes {
  piece: Size = 128 * 1024,  // About how many are made and printed at a time.
  // With fewer, one core is done before the others have started.
  for_cores: Size = 4 * 1024 * 1024,
}

// Each piece of a chart reads all of it again, so a piece may be this many times a chart's size.
const piece_to_chart_ratio = 2

// Reading a chart again takes about as long as painting this many bytes.
const bytes_per_chart_read = 12 * 1024

pub data Totals { chart_count: Size = 0, find_count: Size = 0 }

fn Totals.add(edit self, other: Totals) {
  @chart_count += other.chart_count
  @find_count += other.find_count
}

fn summary(index: Index, totals: Totals) -> Text {
  finds = totals.find_count.with_noun("find", "finds")
  searched = index.chart_count.with_noun("chart", "charts")
  "{finds} in {totals.chart_count.with_commas()} of {searched}.\n"
}

// What to look for. Only an exact motif can be looked up in the index's lists.
pub type Wanted = exact(Chart) | loose(Loose)

pub type Form =
  | list                // A line for each chart that has the motif.
  | pictures(Pictures)  // That, and its finds in their surroundings.

// A brief answer only names the finds that are repeats.
pub data Pictures { margin: Size, is_brief: Bool = false }

pub fn print(index: Index, wanted: Wanted, form: Form, sizes: Sizes = Sizes {}) -> Totals {
  // A chart is only ever opened from bytes that match their checksum.
  claim never uses records.open except [search.open_record]

  // Nothing is printed until the search has read all its charts.
  claim never uses Stdout except [io.with_stdout]
  claim before io.with_stdout(_) {
    if wanted is :exact(_) { search.search returned _ } else { search.search_near returned _ }
  }

  match form {
    :list => list(index, wanted)
    :pictures(pictures) => show(index, wanted, pictures, sizes)
  }
}

data Headings { canvas: Canvas, totals: Totals }

fn Headings.add<Rows>(edit self, chart: Record, take hit: Hit<Rows>) {
  @canvas.add_heading(chart, hit.find_count, hit.least_off)
  @totals.add(Totals { chart_count: 1, find_count: hit.find_count })
}

fn list(index: Index, wanted: Wanted) -> Totals {
  empty = Headings { canvas: Canvas.new(), totals: Totals {} }
  parts = match wanted {
    :exact(motif) => search.search(index, Sought.new(motif.grid), empty, Headings.add)
    :loose(motif) => search.search_near(index, motif, empty, Headings.add)
  }

  var totals = Totals {}
  io.with_stdout(add => {
    for part in parts {
      add(part.canvas.text())
      totals.add(part.totals)
    }

    add(summary(index, totals))
  })

  totals
}

// A hit, and about how many bytes each of its finds takes to show.
data SizedHit<Rows> { hit: Hit<Rows>, find_size: Size }

fn show(index: Index, wanted: Wanted, pictures: Pictures, sizes: Sizes) -> Totals {
  totals = match wanted {
    :exact(motif) => {
      (sought, style) = (Sought.new(motif.grid), Style.new(motif, pictures.margin))
      parts = search.search(
        index,
        sought,
        List<SizedHit<StripSet>>(),
        (edit part, chart, take hit) => {
          part.push(SizedHit { hit, find_size: style.find_size(chart.stitches) })
        },
      )

      print_hits(index, parts, Easel.new(ExactFinder.new(sought, style), pictures), sizes)
      totals_of(parts)
    }
    :loose(motif) => {
      parts = search.search_near(
        index,
        motif,
        List<SizedHit<RowEnds>>(),
        (edit part, chart, take hit) => {
          part.push(SizedHit {
            hit,
            find_size: report.near_size(chart.stitches, motif, pictures.margin),
          })
        },
      )

      print_hits(index, parts, Easel.new(NearFinder.new(motif, pictures.margin), pictures), sizes)
      totals_of(parts)
    }
  }

  write(summary(index, totals))
  totals
}

fn totals_of<Rows>(parts: [List<SizedHit<Rows>>]) -> Totals {
  Totals {
    chart_count: parts.sum(part => part.size),
    find_count: parts.sum(part => part.sum(sized => sized.hit.find_count)),
  }
}

// Each core paints on a copy of the blank easel.
fn print_hits<F: Finder>(
  index: Index,
  parts: [List<SizedHit<F.Rows>>],
  blank: Easel<F>,
  sizes: Sizes,
) {
  var work = 0.0
  for part in parts {
    for SizedHit { hit, find_size } in part {
      work += F64(hit.find_count) * F64(find_size) + F64(bytes_per_chart_read)
    }
  }

  if work < F64(sizes.for_cores) {
    var cursor = Cursor {}, easel = copy blank
    while cursor.next(parts, sizes.piece) is some(piece) {
      easel.paint(index, parts, piece)
      write(easel.canvas.text())
    }

    return
  }

  with Spares<Easel<F>> = Rack<Easel<F>> {} {
    _ = cores.fold_stream(
      Cursor {},
      (edit cursor) => cursor.next(parts, sizes.piece),
      :in_order,
      0,
      piece => {
        var easel = Spares<Easel<F>>.borrow() else copy blank
        easel.paint(index, parts, piece)
        easel
      },
      (edit _, take easel) => {
        write(easel.canvas.text())
        Spares<Easel<F>>.give_back(easel)
      },
    )
  }
}

fn write(text: [u8]) { io.with_stdout(add => add(text)) }

// Some of one part's hits. It starts at find number `from` of the first, and ends before find
// number `to` of the last.
data Piece { part: Size, first_hit: Size, last_hit: Size, from: Size, to: Size }

// Where the next piece starts.
data Cursor { part: Size = 0, hit: Size = 0, find: Size = 0 }

fn Cursor.next<Rows>(edit self, parts: [List<SizedHit<Rows>>], size: Size) -> Piece? {
  while @hit == (try parts.get(@part)).size { self = Cursor { part: @part + 1 } }

  hits = parts[@part]
  var piece = Piece { part: @part, first_hit: @hit, last_hit: @hit, from: @find, to: @find }
  var room = max(size, piece_to_chart_ratio * hits[@hit].hit.section.size)
  while room > 0 and hits.get(@hit) is some(SizedHit { hit, find_size }) {
    count = min(hit.find_count - @find, room.ceil_div(find_size))
    room -= count * find_size
    (piece.last_hit, piece.to) = (@hit, @find + count)
    (@hit, @find) = if piece.to == hit.find_count { (@hit + 1, 0) } else { (@hit, piece.to) }
  }

  piece
}

// All that it takes to paint a piece.
type Easel<F: Finder> { canvas: Canvas, finder: F, pictures: Pictures }

fn Easel.new<F: Finder>(take finder: F, pictures: Pictures) -> Easel<F> {
  Easel { canvas: Canvas.new(), finder, pictures }
}

// Replaces what's on the canvas.
fn Easel.paint(edit self, index: Index, parts: [List<SizedHit<F.Rows>>], piece: Piece) {
  @canvas.clear()
  hits = parts[piece.part][piece.first_hit..=piece.last_hit]
  var done = 0
  search.each_record(
    index,
    hits,
    sized => sized.hit.section,
    (sized, chart) => {
      from = if done == 0 { piece.from } else { 0 }
      done += 1
      to = if done == hits.size { piece.to } else { sized.hit.find_count }
      @add_finds(chart, sized.hit, from, to)
    },
  )
}

// Adds a chart's finds from number `from` up to number `to`. Its heading goes with the first.
fn Easel.add_finds(edit self, chart: Record, hit: Hit<F.Rows>, from: Size, to: Size) {
  if from == 0 { @canvas.add_heading(chart, hit.find_count, hit.least_off) }
  if @pictures.is_brief {
    @add_briefly(chart, hit, from, to)
  } else {
    @finder.draw(chart, hit, from, to, edit @canvas)
  }
}

fn Easel.add_briefly(edit self, chart: Record, hit: Hit<F.Rows>, from: Size, to: Size) {
  // A piece may end in the middle of a row, but a row's repeats have to be named together. So all
  // of a row's finds go with the piece that has its first.
  first = if from == 0 { from } else { @finder.row_end(chart, hit, from - 1, limit: to) }
  if first == to { return }

  // A row has at most one find for each column.
  limit = to + chart.stitches.width
  end = if to == hit.find_count { to } else { @finder.row_end(chart, hit, to - 1, limit) }

  drawable = Drawable.of(chart)
  finds = @finder.describe(drawable, hit, first, end)
  var text = ""
  repeats.show(edit text, drawable, @finder.shape(), finds, @pictures.margin)
  @canvas.add(text)
}

// The easels that aren't in use. New memory costs more than painting it does.
port Spares<T: Owned> {
  borrow() -> T?
  give_back(take spare: T)
}

locked type Rack<T: Owned> { spares: List<T> = [] }

Rack<T> is Spares<T> {
  fn borrow(edit self) -> T? { @spares.pop() }
  fn give_back(edit self, take spare: T) { @spares.push(spare) }
}
