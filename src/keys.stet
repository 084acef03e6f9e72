// Keys for squares of 4 by 4 stitches. A key records only which neighbors have different colors,
// so it doesn't change when the square is knitted in other colors.
//
//   bits 0 to 11   whether a stitch differs from the one on its right: 3 columns of 4
//   bits 12 to 14  whether a stitch in the first column differs from the one below it
//
// That tells all squares of two colors apart. But a square and its mirror image both go by the
// lesser of their keys, since a symmetrical motif puts the two in the same rows anyway.
import masks
import ./blocks { block_size, load, store }
import ./charts { Knitting }
import ./grid { Color, Grid }
import ./strips { Strips, strip_height }

pub const side = 4
pub const key_count = 1 << 15

pub type Key = u16 where it < key_count

// A square's stitches, in reading order.
pub type Square = [Color; 16]

// Returns the key of the square whose top left corner is (x, y).
pub fn key_at(grid: Grid, x: Int, y: Int) -> Key {
  require 0 <= x <= grid.width - side, 0 <= y <= grid.height - side

  var square: Square = [0; 16]
  for row in 0..side {
    stitches = grid.stitches[(y + row) * grid.width + x..][..side]
    for column in 0..side { square[side * row + column] = stitches[column] }
  }

  key_of(square)
}

inline fn key_of(square: Square) -> Key {
  var across = [u16(0); 3], left = u16(0), right = u16(0)
  for column in 0..3 {
    for row in 0..4 {
      across[column] |= u16(square[4 * row + column] != square[4 * row + column + 1]) << row
    }
  }

  for row in 0..3 {
    left |= u16(square[4 * row] != square[4 * row + 4]) << row
    right |= u16(square[4 * row + 3] != square[4 * row + 7]) << row
  }

  join(across[0], across[1], across[2], left, right)
}

// Makes a key from the low bits of each column's differences.
inline fn join(first: u16, second: u16, third: u16, left: u16, right: u16) -> Key {
  as_drawn = (first & 15) | ((third & 15) << 8) | ((left & 7) << 12)
  mirrored = (third & 15) | ((first & 15) << 8) | ((right & 7) << 12)
  min(as_drawn, mirrored) | ((second & 15) << 4)
}

// Knitting a square in other colors doesn't change its key, so the index can't miss it for that.
pub proof fn key_ignores_colors(a: Square, b: Square) {
  require every i in 0..16 {
    every j in 0..16 { (a[i] == a[j]) == (b[i] == b[j]) }
  }

  claim key_of(a) == key_of(b) by bits
}

// Nor does mirroring it from left to right.
pub proof fn key_ignores_mirroring(a: Square, b: Square) {
  require every row in 0..4 {
    every column in 0..4 { a[4 * row + column] == b[4 * row + 3 - column] }
  }

  claim key_of(a) == key_of(b) by bits
}

// The keys of the squares whose tops are in rows 0, 2, 4 and so on of a chart. A key is there once
// for each such row, however often a band repeats it. In a round chart, that includes the squares
// that cross the side edge.
pub type ChartKeys { marked: List<u16> }  // The top bit marks the first key of each row.

const row_mark: u16 = 1 << 15

pub fn ChartKeys.count(self) -> Size { @marked.size }

// Calls `visit` with each key and half the number of its row, from the top down.
pub inline fn ChartKeys.each(self, visit: fn(Key, Int)) {
  var half_row = -1
  for entry in @marked {
    half_row += entry >> 15
    visit(entry & ~row_mark, half_row)
  }
}

// Working space, for one chart after another.
pub type Lister {
  bits: List<u8> = [],    // One bit of the colors, unrolled.
  across: List<u8> = [],  // Strips of whether each stitch differs from the one on its right.
  down: List<u8> = [],    // And from the one below it.
  keys: List<u16> = [],   // For the four rows of a strip.
  distinct: List<u16> = [],
  last_seen: List<u8>,  // For each key, the stamp of the last row that had it.
  stamp: u8 = 0,
}

pub fn Lister.new() -> Lister { Lister { last_seen: List.filled(key_count, 0) } }

pub simd fn Lister.keys_of(edit self, chart: Strips, knitting: Knitting) -> ChartKeys {
  columns = knitting.start_columns(chart.width, side)
  if columns == 0 or chart.height < side { return ChartKeys { marked: [] } }

  stride = columns + side - 1
  @find_differences(chart, stride)
  room = columns.round_up(32)
  @keys.grow_to(4 * room + block_size, 0)

  var count = 0
  for y in 0..=chart.height - side by 2 {
    if y % strip_height == 0 { @make_keys(y / strip_height * stride, stride, room) }
    if @stamp == 255 {
      @last_seen.fill(0)
      @stamp = 0
    }

    @stamp += 1
    @distinct.grow_to(count + columns, 0)
    row = @keys[y % strip_height / 2 * room..]
    added = keep_distinct(row, columns, edit @last_seen, @stamp, edit @distinct[count..])
    @distinct[count] |= row_mark
    count += added
  }

  ChartKeys { marked: copy @distinct[..count] }
}

inline fn Lister.find_differences(edit self, chart: Strips, stride: Int) {
  size = chart.count() * stride
  room = size + stride + 2 * block_size
  @bits.grow_to(room, 0)
  @across.grow_to(room, 0)
  @down.grow_to(room, 0)
  for plane in 0..chart.color_bits {
    chart.unroll(:color(plane), 0, chart.count(), stride, edit @bits)
    kept: u8 = if plane == 0 { 0 } else { 0xff }
    for at in 0..size by block_size {
      (here, right, below) = (load(@bits, at), load(@bits, at + 1), load(@bits, at + stride))
      var across = load(@across, at), down = load(@down, at)
      for k in 0..64 {
        across[k] = (across[k] & kept) | (here[k] ^ right[k])
        down[k] = (down[k] & kept) | (here[k] ^ ((here[k] >> 1) | (below[k] <<% 7)))
      }

      store(edit @across, at, across)
      store(edit @down, at, down)
    }
  }
}

// Fills `@keys` for the strip at `start`, with `room` for each of its rows 0, 2, 4 and 6.
inline fn Lister.make_keys(edit self, start: Int, stride: Int, room: Int) {
  for x in 0..room by 32 {
    first = tall_columns(@across, start + x, stride)
    second = tall_columns(@across, start + x + 1, stride)
    third = tall_columns(@across, start + x + 2, stride)
    left = tall_columns(@down, start + x, stride)
    right = tall_columns(@down, start + x + 3, stride)
    for half_row in 0..4 {
      y = 2 * half_row
      edit keys = @keys[half_row * room + x..][..32]
      for k in 0..32 {
        keys[k] = join(first[k] >> y, second[k] >> y, third[k] >> y, left[k] >> y, right[k] >> y)
      }
    }
  }
}

// Returns 32 columns of a strip, each with the next strip's rows in its high byte.
inline fn tall_columns(strips: [u8], at: Int, stride: Int) -> [u16; 32] {
  (upper, lower) = (strips[at..at + 32], strips[at + stride..at + stride + 32])
  var columns = [u16(0); 32]
  for k in 0..32 { columns[k] = u16(upper[k]) | (u16(lower[k]) << 8) }
  columns
}

// Copies each of the first `count` keys that doesn't have this stamp yet, and returns how many
// there were. Most of a band repeats what's further left, so that's passed over a block at a time.
inline fn keep_distinct(
  keys: [u16],
  count: Int,
  edit last_seen: [u8],
  stamp: u8,
  edit out: [u16],
) -> Size {
  period = min(guess_period(keys), count)
  var kept = 0
  for key in keys[..period] { keep_if_new(key, edit last_seen, stamp, edit out, edit kept) }
  for x in period..count by 64 {
    var fresh = ~same_keys(keys, x, x - period) & (~u64(0) >> max(64 - (count - x), 0))
    while fresh != 0 {
      keep_if_new(keys[x + fresh.trailing_zeros()], edit last_seen, stamp, edit out, edit kept)
      fresh &= fresh - 1
    }
  }

  kept
}

inline fn keep_if_new(key: u16, edit last_seen: [u8], stamp: u8, edit out: [u16], edit kept: Int) {
  out[kept] = key
  kept += Int(last_seen[key] != stamp)
  last_seen[key] = stamp
}

// Returns how far on the first four keys come again, up to 33. A wrong guess only costs time.
inline fn guess_period(keys: [u16]) -> Int {
  window = keys[..36]
  var again = ~u32(0)
  for i in 0..4 {
    again &= masks.bitmask_x32(k => window[i + 1 + k] == window[i])
  }

  again.trailing_zeros() + 1
}

// Compares the 64 keys from two places.
inline fn same_keys(keys: [u16], first: Int, second: Int) -> u64 {
  (a, b) = (keys[first..first + 64], keys[second..second + 64])
  u64(masks.bitmask_x32(k => a[k] == b[k]))
    | (u64(masks.bitmask_x32(k => a[32 + k] == b[32 + k])) << 32)
}
