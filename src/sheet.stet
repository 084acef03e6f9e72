// A chart unpacked to the symbol of each stitch, for near.stet.
import ./charts { Knitting }
import ./grid { Extent }
import ./report { Drawable }
import ./sections { Unreadable }

// How many neighboring places are looked at together.
pub const run_size = 32

// A row starts every `stride` symbols, and goes on with its first stitches again, so that a motif
// that crosses the side edge is in one piece. There's a spare run at the end.
pub type Sheet {
  pub readonly knitting: Knitting,
  pub readonly width: Extent,
  pub readonly height: Extent,
  pub readonly stride: Size,
  pub readonly symbols: List<Char>,
}

// Each row gets its first `again` stitches once more.
pub fn Sheet.of(chart: Drawable, again: Size) -> Sheet {
  require again < chart.stitches.width

  (width, height) = (chart.stitches.width, chart.stitches.height)
  stride = width + again
  var symbols = List.filled(height * stride + run_size, ' ')
  for y in 0..height {
    edit row = symbols[y * stride..(y + 1) * stride]
    for x in 0..width {
      row[x] = chart.palette.get(chart.stitches.color_at(x, y)) else fail Unreadable.damaged
    }

    for x in 0..again { row[width + x] = row[x] }
  }

  Sheet { knitting: chart.knitting, width, height, stride, symbols }
}

// Returns the symbols from (x, y) on.
pub inline fn Sheet.from(self, x: Size, y: Size) -> [Char] { @symbols[y * @stride + x..] }
