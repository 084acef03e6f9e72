// Some rows of a chart, unpacked to the symbol of each stitch, for near.stet.
import ./charts { Knitting }
import ./grid { Extent }
import ./report { Drawable }
import ./sections { Unreadable }

// How many neighboring places are looked at together.
pub const run_size = 32

// A row starts every `stride` symbols, and goes on with its first stitches again, so that a motif
// that crosses the side edge is in one piece. There's a spare run at the end.
pub type Sheet {
  pub readonly knitting: Knitting,
  pub readonly width: Extent,
  pub readonly height: Extent,
  pub readonly stride: Size,
  pub readonly symbols: List<Char>,
}
  claim @width <= @stride and @is_unrolled()

// A symbol that isn't there counts as a space.
pub spec fn symbol_at(symbols: [Char], at: Int) -> Char {
  if 0 <= at < symbols.size { symbols[at] } else { ' ' }
}

// A stitch's symbol. A column past the side edge is one of the first again.
pub spec fn Sheet.symbol(self, x: Int, y: Int) -> Char {
  symbol_at(@symbols, y * @stride + if x < @width { x } else { x - @width })
}

pub spec fn Sheet.is_unrolled(self) -> Bool {
  opaque
  every y in 0..@height {
    every x in 0..@stride { symbol_at(@symbols, y * @stride + x) == @symbol(x, y) }
  }
}

// Whether these are the chart's stitches, in `height` rows from row `top` down.
pub spec fn Sheet.shows(self, chart: Drawable, top: Int, height: Int) -> Bool {
  @knitting == chart.knitting
    and @width == chart.stitches.width
    and @height == height
    and every y in 0..@height {
      every x in 0..@width { @symbol(x, y) == symbol_in(chart, x, top + y) }
    }
}

pub spec fn symbol_in(chart: Drawable, x: Int, y: Int) -> Char {
  opaque
  chart.palette.get(chart.stitches.color(chart.stitches.wrap(x), y)) else ' '
}

// Each row gets its first `again` stitches once more.
pub fn Sheet.of(chart: Drawable, top: Size, height: Extent, again: Size) -> Sheet {
  require top + height <= chart.stitches.height, again < chart.stitches.width
  claim if succeeds {
    result.shows(chart, top, height) and result.stride == result.width + again
  }

  width = chart.stitches.width
  stride = width + again
  var symbols = List.filled(height * stride + run_size, ' ')
  for y in 0..height {
    invariant has_rows(symbols, chart, stride, top, y)

    fill_row(chart, top + y, edit symbols[y * stride..(y + 1) * stride])
  }

  Sheet { knitting: chart.knitting, width, height, stride, symbols }
}

inline fn fill_row(chart: Drawable, y: Size, edit row: [Char]) {
  require chart.stitches.width <= row.size < 2 * chart.stitches.width
  claim if succeeds {
    every x in 0..row.size { row[x] == symbol_in(chart, x, y) }
  }

  width = chart.stitches.width
  for x in 0..width {
    row[x] = chart.palette.get(chart.stitches.color_at(x, y)) else fail Unreadable.damaged
  }

  for x in width..row.size { row[x] = row[x - width] }
}

spec fn has_rows(symbols: [Char], chart: Drawable, stride: Int, top: Int, count: Int) -> Bool {
  every y in 0..count {
    every x in 0..stride {
      symbol_at(symbols, y * stride + x) == symbol_in(chart, x, top + y)
    }
  }
}

// Returns the symbols from (x, y) on.
pub inline fn Sheet.from(self, x: Size, y: Size) -> [Char] { @symbols[y * @stride + x..] }
