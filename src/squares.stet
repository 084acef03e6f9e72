// Keys for squares of 4 by 4 stitches. A key records only which neighbors have the same color, so
// it doesn't change when the square is knitted in other colors.
//
//   bits 0 to 11   whether a stitch matches the one on its right: 4 rows of 3
//   bits 12 to 23  whether a stitch matches the one below it: 3 rows of 4
//
// Squares with the same key can still differ, as when a third color doesn't touch the second.
import ./charts { Knitting }
import ./grid { Extent, Grid }
import ./packed { Packed, run_size }

pub const side = 4
pub const key_count = 1 << 24

// A run has to have the whole of its last square.
const squares_per_run = run_size - (side - 1)

pub type Key = u32 where it < key_count

// Returns the key of the square whose top left corner is (x, y).
pub fn key_at(grid: Grid, x: Int, y: Int) -> Key {
  require 0 <= x <= grid.width - side, 0 <= y <= grid.height - side

  var key = u32(0)
  for down in 0..side {
    for across in 0..side {
      color = grid.color_at(x + across, y + down)
      if across < side - 1 and color == grid.color_at(x + across + 1, y + down) {
        key |= 1 << (3 * down + across)
      }

      if down < side - 1 and color == grid.color_at(x + across, y + down + 1) {
        key |= 1 << (12 + 4 * down + across)
      }
    }
  }

  key
}

// Calls `visit` with the key of each square in a chart and the number of its top left stitch, in
// reading order. In a round chart, that includes the squares that cross the side edge.
pub fn each_square(chart: Packed, knitting: Knitting, visit: fn(Key, Int)) {
  columns = knitting.start_columns(chart.width, side)
  for y in 0..=chart.height - side {
    for x in 0..columns by squares_per_run {
      var right = [u64(0); side], below = [u64(0); side - 1]
      for row in 0..side { right[row] = chart.same_colors(x, y + row, x + 1, y + row) }
      for row in 0..side - 1 { below[row] = chart.same_colors(x, y + row, x, y + row + 1) }

      for i in 0..min(squares_per_run, columns - x) {
        var key = u64(0)
        for row in 0..side { key |= ((right[row] >> i) & 0b111) << (3 * row) }
        for row in 0..side - 1 { key |= ((below[row] >> i) & 0b1111) << (12 + 4 * row) }
        visit(Key(key), y * chart.width + x + i)
      }
    }
  }
}
