// Paints one piece of an answer: its charts' headings, and their finds.
import ./finders { Finder }
import ./index { Index }
import ./painter { Canvas }
import ./pieces { Piece, SizedHit }
import ./records { Record }
import ./repeats
import ./report { Drawable }
import ./search { Hit }

// A brief answer only names the finds that are repeats.
pub data Pictures { margin: Size, is_brief: Bool = false }

// All that it takes to paint a piece.
pub type Easel<F: Finder> { pub readonly canvas: Canvas, finder: F, pictures: Pictures }

pub fn Easel.new<F: Finder>(take finder: F, pictures: Pictures) -> Easel<F> {
  Easel { canvas: Canvas.new(), finder, pictures }
}

pub fn Easel.sized(self, chart: Record, take hit: Hit<F.Rows>) -> SizedHit<F.Rows> {
  SizedHit { hit, find_size: @finder.find_size(chart.stitches) }
}

// Replaces what's on the canvas.
pub fn Easel.paint(edit self, index: Index, parts: [List<SizedHit<F.Rows>>], piece: Piece) {
  @canvas.clear()
  hits = parts[piece.part][piece.first_hit..=piece.last_hit]
  var done = 0
  search.each_record(
    index,
    hits,
    sized => sized.hit.section,
    (sized, chart) => {
      from = if done == 0 { piece.from } else { 0 }
      done += 1
      to = if done == hits.size { piece.to } else { sized.hit.find_count }
      @add_finds(chart, sized.hit, from, to)
    },
  )
}

// Adds a chart's finds from number `from` up to number `to`. Its heading goes with the first.
fn Easel.add_finds(edit self, chart: Record, hit: Hit<F.Rows>, from: Size, to: Size) {
  if from == 0 { @canvas.add_heading(chart, hit.find_count, hit.least_off) }
  if @pictures.is_brief {
    @add_briefly(chart, hit, from, to)
  } else {
    @finder.draw(chart, hit, from, to, edit @canvas)
  }
}

fn Easel.add_briefly(edit self, chart: Record, hit: Hit<F.Rows>, from: Size, to: Size) {
  // A piece may end in the middle of a row, but a row's repeats have to be named together. So all
  // of a row's finds go with the piece that has its first.
  first = if from == 0 { from } else { @finder.row_end(chart, hit, from - 1, limit: to) }
  if first == to { return }

  // A row has at most one find for each column.
  limit = to + chart.stitches.width
  end = if to == hit.find_count { to } else { @finder.row_end(chart, hit, to - 1, limit) }

  drawable = Drawable.of(chart)
  finds = @finder.describe(drawable, hit, first, end)
  var text = ""
  repeats.show(edit text, drawable, @finder.shape(), finds, @pictures.margin)
  @canvas.add(text)
}
