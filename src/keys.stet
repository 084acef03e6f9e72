// Keys for squares of 4 by 4 stitches. A key records only which neighbors have different colors,
// so it doesn't change when the square is knitted in other colors.
//
//   bits 0 to 11   whether a stitch differs from the one on its right: 3 columns of 4
//   bits 12 to 14  whether a stitch in the first column differs from the one below it
//
// That tells all squares of two colors apart. But a square and its mirror image both go by the
// lesser of their keys, since a symmetrical motif puts the two in the same rows anyway.
import masks
import ./blocks { Block, block_size, byte_at, is_set, load, store }
import ./charts { Knitting }
import ./grid { Color, Grid }
import ./motif { Mirror, View }
import ./places
import ./strips { Strips, strip_height }

part proofs/keys

pub const side = 4
pub const key_count = 1 << 15

pub type Key = u16 where it < key_count

// A square's stitches, in reading order.
pub type Square = [Color; 16]

// Returns the key of the square whose top left corner is (x, y).
pub fn key_at(grid: Grid, x: Int, y: Int) -> Key {
  require 0 <= x <= grid.width - side, 0 <= y <= grid.height - side
  claim result == key_on(grid, x, y)

  var square: Square = [0; 16]
  for row in 0..side {
    stitches = grid.stitches[(y + row) * grid.width + x..][..side]
    for column in 0..side { square[side * row + column] = stitches[column] }
  }

  prove square == square_of(grid, x, y)
  key_of(square)
}

pub spec fn key_on(grid: Grid, x: Int, y: Int) -> Key {
  opaque
  key_of(square_of(grid, x, y))
}

spec fn square_of(grid: Grid, x: Int, y: Int) -> Square {
  opaque

  claim every i in 0..16 { result[i] == grid.color(x + i % 4, y + i / 4) }

  var square: Square = [0; 16]
  for i in 0..16 { square[i] = grid.color(x + i % 4, y + i / 4) }
  square
}

// The same for a chart, whose square may cross the side edge.
spec fn square_in(chart: Strips, x: Int, y: Int) -> Square {
  opaque

  claim every i in 0..16 { result[i] == chart.color(chart.wrap(x + i % 4), y + i / 4) }

  var square: Square = [0; 16]
  for i in 0..16 { square[i] = chart.color(chart.wrap(x + i % 4), y + i / 4) }
  square
}

pub spec fn key_in(chart: Strips, x: Int, y: Int) -> Key {
  opaque
  key_of(square_in(chart, x, y))
}

// Whether a chart has a square at (x, y) whose key belongs in the index.
pub spec fn is_indexed(chart: Strips, knitting: Knitting, x: Int, y: Int) -> Bool {
  y % 2 == 0
    and 0 <= y <= chart.height - side
    and 0 <= x < chart.width
    and side <= chart.width
    and (x + side <= chart.width or knitting is :round)
}

inline fn key_of(square: Square) -> Key {
  var across = [u16(0); 3], left = u16(0), right = u16(0)
  for column in 0..3 {
    for row in 0..4 {
      across[column] |= u16(square[4 * row + column] != square[4 * row + column + 1]) << row
    }
  }

  for row in 0..3 {
    left |= u16(square[4 * row] != square[4 * row + 4]) << row
    right |= u16(square[4 * row + 3] != square[4 * row + 7]) << row
  }

  join(across[0], across[1], across[2], left, right)
}

// Makes a key from the low bits of each column's differences.
inline fn join(first: u16, second: u16, third: u16, left: u16, right: u16) -> Key {
  as_drawn = (first & 15) | ((third & 15) << 8) | ((left & 7) << 12)
  mirrored = (third & 15) | ((first & 15) << 8) | ((right & 7) << 12)
  min(as_drawn, mirrored) | ((second & 15) << 4)
}

// Knitting a square in other colors doesn't change its key, so the index can't miss it for that.
pub proof fn key_ignores_colors(a: Square, b: Square) {
  require every i in 0..16 {
    every j in 0..16 { (a[i] == a[j]) == (b[i] == b[j]) }
  }

  claim key_of(a) == key_of(b) by bits
}

// Nor does mirroring it from left to right.
pub proof fn key_ignores_mirroring(a: Square, b: Square) {
  require every row in 0..4 {
    every column in 0..4 { a[4 * row + column] == b[4 * row + 3 - column] }
  }

  claim key_of(a) == key_of(b) by bits
}

// So where one mirror image is knitted, the chart has the key of each square of a view that's the
// same way up, in the same row.
pub proof fn knitted_square_has_key(
  view: View,
  motif: Grid,
  mirror: Mirror,
  chart: Strips,
  knitting: Knitting,
  x: Int,
  y: Int,
  dx: Int,
  dy: Int,
) {
  require view.mirror.gives(view.grid, motif), view.mirror.flips_y == mirror.flips_y
  require places.fits(motif, chart, knitting, x, y), places.pairs_up(motif, mirror, chart, x, y)
  require 0 <= dx <= motif.width - side, 0 <= dy <= motif.height - side, (y + dy) % 2 == 0
  claim any column in 0..chart.width {
    is_indexed(chart, knitting, column, y + dy)
      and key_in(chart, column, y + dy) == key_on(view.grid, dx, dy)
  }

  is_same_way = view.mirror.flips_x == mirror.flips_x
  left = if is_same_way { dx } else { motif.width - side - dx }
  column = chart.wrap(x + left)
  (drawn, knitted) = (image_square(motif, mirror, left, dy), square_in(chart, column, y + dy))
  seen = image_square(motif, view.mirror, dx, dy)
  view_square(view, motif, dx, dy)
  knitted_square(motif, mirror, chart, x, y, left, dy)
  key_ignores_colors(square_of(view.grid, dx, dy), seen)
  key_ignores_colors(drawn, knitted)
  if is_same_way { prove seen == drawn } else { key_ignores_mirroring(seen, drawn) }
  prove is_indexed(chart, knitting, column, y + dy)
    and key_in(chart, column, y + dy) == key_on(view.grid, dx, dy)
}

// The keys of the squares whose tops are in rows 0, 2, 4 and so on of a chart. A key is there once
// for each such row, however often a band repeats it. In a round chart, that includes the squares
// that cross the side edge.
pub type ChartKeys { marked: List<u16> }  // The top bit marks the first key of each row.

const row_mark: u16 = 1 << 15

pub spec fn ChartKeys.has(self, key: Key, half_row: Int) -> Bool {
  is_among(@marked, @marked.size, key, half_row)
}

// The same, among the first `count` keys, as `ChartKeys.key` numbers them.
pub spec fn ChartKeys.has_among_first(self, count: Int, key: Key, half_row: Int) -> Bool {
  is_among(@marked, count, key, half_row)
}

// Whether no square's key is missing.
pub spec fn ChartKeys.cover(self, chart: Strips, knitting: Knitting) -> Bool {
  every y in 0..chart.height {
    every x in 0..chart.width {
      not is_indexed(chart, knitting, x, y) or @has(key_in(chart, x, y), y / 2)
    }
  }
}

pub fn ChartKeys.count(self) -> Size { @marked.size }

// Returns key number i. The keys have to be taken in order, with a `half_row` that starts at -1,
// and is left as half the number of the key's row.
pub inline fn ChartKeys.key(self, i: Size, edit half_row: Int) -> Key {
  proved require half_row == @half_row_before(i)
  claim half_row == @half_row_before(i + 1)
  claim every key: Key {
    every row: Size {
      @has_among_first(i + 1, key, row)
        == (@has_among_first(i, key, row) or (key == result and row == half_row))
    }
  }

  entry = @marked[i]
  half_row += entry >> 15
  entry & ~row_mark
}

pub spec fn ChartKeys.half_row_before(self, i: Int) -> Int { marks_in(@marked, i) - 1 }

// Working space, for one chart after another.
pub type Lister {
  bits: List<u8> = [],    // One bit of the colors, unrolled.
  across: List<u8> = [],  // Strips of whether each stitch differs from the one on its right.
  down: List<u8> = [],    // And from the one below it.
  keys: List<u16> = [],   // For the four rows of a strip.
  distinct: List<u16> = [],
  last_seen: List<u8>,  // For each key, the stamp of the last row that had it.
  stamp: u8 = 0,
}
  claim every seen in @last_seen { seen <= @stamp }

pub fn Lister.new() -> Lister { Lister { last_seen: List.filled(key_count, 0) } }

pub simd fn Lister.keys_of(edit self, chart: Strips, knitting: Knitting) -> ChartKeys {
  // Each square gets the key that `key_of` gives it, and none is lost.
  claim if chart.is_well_packed() { result.cover(chart, knitting) }

  columns = knitting.start_columns(chart.width, side)
  if columns == 0 or chart.height < side { return ChartKeys { marked: [] } }

  stride = columns + side - 1
  @find_differences(chart, stride)
  room = columns.round_up(32)
  @keys.grow_to(4 * room + block_size, 0)

  var count: Size = 0
  for half_row in 0..(chart.height - side) / 2 + 1 {
    invariant count <= @distinct.size and has_rows(@distinct[..count], chart, columns, half_row)
    invariant half_row % 4 == 0
      or has_keys(@keys, @across, @down, half_row / 4 * stride, stride, room, room)

    if half_row % 4 == 0 {
      make_keys(@across, @down, half_row / 4 * stride, stride, room, edit @keys)
    }

    if @stamp == 255 {
      @last_seen.fill(0)
      @stamp = 0
    }

    @stamp += 1
    spec before = @distinct[..count]
    @distinct.grow_to(count + columns, 0)
    row = @keys[half_row % 4 * room..]
    proof row_has_keys(chart, @across, @down, @keys, columns, room, half_row)
    added = keep_distinct(row, columns, edit @last_seen, @stamp, edit @distinct[count..])
    spec kept = @distinct[count..][..added]
    @distinct[count] |= row_mark
    proof one_more_row(before, kept, @distinct[..count + added], row, chart, columns, half_row)
    count += added
  }

  ChartKeys { marked: copy @distinct[..count] }
}

inline fn Lister.find_differences(edit self, chart: Strips, stride: Size) {
  claim has_differences(@across, @down, chart, stride, chart.color_bits)

  size = chart.count() * stride
  room = size + stride + 2 * block_size
  @bits.grow_to(room, 0)
  @across.grow_to(room, 0)
  @down.grow_to(room, 0)
  for plane in 0..chart.color_bits {
    chart.unroll(:color(plane), 0, chart.count(), stride, edit @bits)
    spec (across, down) = (@across, @down)
    add_differences(
      @bits,
      size,
      stride,
      if plane == 0 { 0 } else { 0xff },
      edit @across,
      edit @down,
    )
    proof one_more_plane(chart, stride, plane, @bits, across, down, @across, @down)
  }
}

// Adds where one bit of the colors differs, to the differences that are `kept`.
inline fn add_differences(
  bits: [u8],
  size: Size,
  stride: Size,
  kept: u8,
  edit across: [u8],
  edit down: [u8],
) {
  claim are_added(bits, size, stride, kept, old across, old down, across, down)

  var at: Size = 0
  while at < size {
    invariant are_added(bits, at, stride, kept, old across, old down, across, down)
    invariant across.size == old across.size
      and every i in at..across.size { across[i] == (old across)[i] }
    invariant down.size == old down.size and every i in at..down.size { down[i] == (old down)[i] }

    here = load(bits, at)
    store(edit across, at, with_unlike(load(across, at), kept, here, load(bits, at + 1)))
    store(
      edit down,
      at,
      with_unlike(load(down, at), kept, here, moved_up(here, load(bits, at + stride))),
    )
    at += block_size
  }
}

inline fn with_unlike(block: Block, kept: u8, a: Block, b: Block) -> Block {
  claim every k in 0..64 { result[k] == (block[k] & kept) | (a[k] ^ b[k]) }

  var changed = block
  for k in 0..64 { changed[k] = (block[k] & kept) | (a[k] ^ b[k]) }
  changed
}

// Moves a strip's columns up by a row.
inline fn moved_up(here: Block, below: Block) -> Block {
  claim every k in 0..64 { result[k] == (here[k] >> 1) | (below[k] <<% 7) }

  var moved = here
  for k in 0..64 { moved[k] = (here[k] >> 1) | (below[k] <<% 7) }
  moved
}

// Fills `keys` for the strip at `start`, with `room` for each of its rows 0, 2, 4 and 6.
inline fn make_keys(
  across: [u8],
  down: [u8],
  start: Size,
  stride: Size,
  room: Size,
  edit keys: [u16],
) {
  proved require room % 32 == 0
  claim has_keys(keys, across, down, start, stride, room, room)

  var x: Size = 0
  while x < room {
    invariant x % 32 == 0 and x <= room and has_keys(keys, across, down, start, stride, room, x)

    first = tall_columns(across, start + x, stride)
    second = tall_columns(across, start + x + 1, stride)
    third = tall_columns(across, start + x + 2, stride)
    left = tall_columns(down, start + x, stride)
    right = tall_columns(down, start + x + 3, stride)
    for half_row in 0..4 {
      invariant every done in 0..4 {
        has_row_keys(
          keys,
          done * room,
          across,
          down,
          start,
          stride,
          2 * done,
          if done < half_row { x + 32 } else { x },
        )
      }

      join_columns(first, second, third, left, right, 2 * half_row, edit keys, half_row * room + x)
    }

    x += 32
  }
}

type Columns = [u16; 32]

// Puts the keys of 32 squares, whose top is row y of the columns, at `at`.
inline fn join_columns(
  first: Columns,
  second: Columns,
  third: Columns,
  left: Columns,
  right: Columns,
  y: Int,
  edit keys: [u16],
  at: Int,
) {
  proved require 0 <= y < 8
  claim keys.size == old keys.size and 0 <= at <= keys.size - 32
  claim every i in 0..keys.size { at <= i < at + 32 or keys[i] == (old keys)[i] }
  claim every k in 0..32 {
    keys[at + k] == joined(first[k], second[k], third[k], left[k], right[k], y)
  }

  edit part = keys[at..][..32]
  for k in 0..32 {
    part[k] = join(first[k] >> y, second[k] >> y, third[k] >> y, left[k] >> y, right[k] >> y)
  }
}

// Returns 32 columns of a strip, each with the next strip's rows in its high byte.
inline fn tall_columns(strips: [u8], at: Int, stride: Int) -> Columns {
  claim every k in 0..32 { result[k] == tall(strips, at + k, stride) }

  (upper, lower) = (strips[at..at + 32], strips[at + stride..at + stride + 32])
  var columns = [u16(0); 32]
  for k in 0..32 { columns[k] = u16(upper[k]) | (u16(lower[k]) << 8) }
  columns
}

// Copies each of the first `count` keys that doesn't have this stamp yet, and returns how many
// there were. Most of a band repeats what's further left, so that's passed over a block at a time.
inline fn keep_distinct(
  keys: [u16],
  count: Int,
  edit last_seen: [u8],
  stamp: u8,
  edit out: [u16],
) -> Size {
  proved require 0 < count <= keys.size, every seen in last_seen { seen < stamp }
  claim out.size == old out.size and are_kept(keys[..count], count, last_seen, stamp, out, result)

  spec row = keys[..count]
  period = min(guess_period(keys), count)
  var kept = 0
  for done, key in keys[..period] {
    keep_if_new(proof_only(row), proof_only(done), key, edit last_seen, stamp, edit out, edit kept)
  }

  var x = period
  while x < count {
    var fresh = fresh_keys(keys, x, period, count)
    spec var done = x
    while fresh != 0 {
      at = x + fresh.trailing_zeros()
      proof next_fresh(fresh, row, x, period, done)
      proof repeats_are_kept(row, done, at, period, last_seen, stamp, out, kept)
      keep_if_new(
        proof_only(row),
        proof_only(at),
        keys[at],
        edit last_seen,
        stamp,
        edit out,
        edit kept,
      )
      fresh &= fresh - 1
      spec done = at + 1
    }

    proof repeats_are_kept(row, done, x + 64, period, last_seen, stamp, out, kept)
    x += 64
  }

  kept
}

inline fn keep_if_new(
  row: ProofOnly<List<u16>>,
  at: ProofOnly<Int>,
  key: u16,
  edit last_seen: [u8],
  stamp: u8,
  edit out: [u16],
  edit kept: Int,
) {
  proved require 0 <= at < row.size, row[at] == key, are_kept(row, at, last_seen, stamp, out, kept)
  claim out.size == old out.size and are_kept(row, at + 1, last_seen, stamp, out, kept)

  out[kept] = key
  kept += Int(last_seen[key] != stamp)
  last_seen[key] = stamp
}

// Returns how far on the first four keys come again, up to 33. A wrong guess only costs time.
inline fn guess_period(keys: [u16]) -> Int {
  claim result > 0

  window = keys[..36]
  var again = ~u32(0)
  for i in 0..4 {
    again &= masks.bitmask_x32(k => window[i + 1 + k] == window[i])
  }

  again.trailing_zeros() + 1
}

// Returns which of the 64 keys from x on differ from the one that's `period` before.
inline fn fresh_keys(keys: [u16], x: Int, period: Int, count: Int) -> u64 {
  proved require 0 < period <= x, x < count <= keys.size
  claim are_fresh(result, keys[..count], x, period, x)

  (a, b) = (keys[x..x + 64], keys[x - period..x - period + 64])
  (low, high) =
    (masks.bitmask_x32(k => a[k] == b[k]), masks.bitmask_x32(k => a[32 + k] == b[32 + k]))
  same = u64(low) | (u64(high) << 32)

  ~same & blocks.first_bits(count - x)
}
