// Keys for squares of 4 by 4 stitches. A key records only which neighbors have the same color, so
// it doesn't change when the square is knitted in other colors.
//
//   bits 0 to 11   whether a stitch matches the one on its right: 4 rows of 3
//   bits 12 to 23  whether a stitch matches the one below it: 3 rows of 4
//
// Squares with the same key can still differ, as when a third color doesn't touch the second.
import ./charts { Knitting }
import ./grid { Color, Grid }
import ./packed { Packed, run_size }

pub const side = 4
pub const key_count = 1 << 24

// A run has to have the whole of its last square.
const squares_per_run = run_size - (side - 1)

pub type Key = u32 where it < key_count

// A square's stitches, in reading order.
pub type Square = [Color; 16]

// Returns the key of the square whose top left corner is (x, y).
pub fn key_at(grid: Grid, x: Int, y: Int) -> Key {
  require 0 <= x <= grid.width - side, 0 <= y <= grid.height - side

  var square: Square = [0; 16]
  for i in 0..16 { square[i] = grid.color_at(x + i % side, y + i / side) }
  key_of(square)
}

fn key_of(square: Square) -> Key {
  var key = u32(0)
  for row in 0..side {
    for column in 0..side - 1 {
      key |= u32(square[4 * row + column] == square[4 * row + column + 1]) << (3 * row + column)
    }
  }

  for i in 0..12 { key |= u32(square[i] == square[i + side]) << (12 + i) }
  key
}

// Knitting a square in other colors doesn't change its key, so the index can't miss it for that.
pub proof fn key_ignores_colors(a: Square, b: Square) {
  require every i in 0..16 {
    every j in 0..16 { (a[i] == a[j]) == (b[i] == b[j]) }
  }

  claim key_of(a) == key_of(b) by bits
}

// Calls `visit` with the key of each square in a chart and the number of its top left stitch, in
// reading order. In a round chart, that includes the squares that cross the side edge.
pub fn each_square(chart: Packed, knitting: Knitting, visit: fn(Key, Int)) {
  columns = knitting.start_columns(chart.width, side)
  for y in 0..=chart.height - side {
    for x in 0..columns by squares_per_run {
      var right = [u64(0); side], below = [u64(0); side - 1]
      for row in 0..side { right[row] = chart.same_colors(x, y + row, x + 1, y + row) }
      for row in 0..side - 1 { below[row] = chart.same_colors(x, y + row, x, y + row + 1) }

      for i in 0..min(squares_per_run, columns - x) {
        var key = u64(0)
        for row in 0..side { key |= ((right[row] >> i) & 0b111) << (3 * row) }
        for row in 0..side - 1 { key |= ((below[row] >> i) & 0b1111) << (12 + 4 * row) }
        visit(Key(key), y * chart.width + x + i)
      }
    }
  }
}
