// Why the keys that are made with vectors are those of `key_of`, and why none is dropped.
part of keys

// The differences between neighbors.

// Whether two stitches differ in one of the first `count` bits of their colors.
spec fn differ(chart: Strips, count: Int, x: Int, y: Int, x2: Int, y2: Int) -> Bool {
  any plane in 0..min(count, 32) {
    chart.has(:color(plane), chart.wrap(x), y) != chart.has(:color(plane), chart.wrap(x2), y2)
  }
}

spec fn bit_in(strips: [u8], stride: Int, x: Int, y: Int) -> Bool {
  is_set(byte_at(strips, y / 8 * stride + x), y % 8)
}

spec fn has_differences(across: [u8], down: [u8], chart: Strips, stride: Int, count: Int) -> Bool {
  opaque
  every y in 0..chart.height {
    every x in 0..stride { has_difference(across, down, chart, stride, count, x, y) }
  }
}

spec fn has_difference(
  across: [u8],
  down: [u8],
  chart: Strips,
  stride: Int,
  count: Int,
  x: Int,
  y: Int,
) -> Bool {
  (x + 1 == stride or bit_in(across, stride, x, y) == differ(chart, count, x, y, x + 1, y))
    and (y + 1 == chart.height
      or bit_in(down, stride, x, y) == differ(chart, count, x, y, x, y + 1))
}

spec fn are_added(
  bits: [u8],
  size: Int,
  stride: Int,
  kept: u8,
  old_across: [u8],
  old_down: [u8],
  across: [u8],
  down: [u8],
) -> Bool {
  every i in 0..size {
    here = byte_at(bits, i)
    byte_at(across, i) == (byte_at(old_across, i) & kept) | (here ^ byte_at(bits, i + 1))
      and byte_at(down, i)
        == (byte_at(old_down, i) & kept)
          | (here ^ ((here >> 1) | (byte_at(bits, i + stride) <<% 7)))
  }
}

proof fn one_more_plane(
  chart: Strips,
  stride: Size,
  plane: Int,
  bits: [u8],
  old_across: [u8],
  old_down: [u8],
  across: [u8],
  down: [u8],
) {
  spec count = (chart.height + 7) / 8

  require 0 <= plane < 32, plane == 0 or has_differences(old_across, old_down, chart, stride, plane)
  require every strip in 0..count {
    every x in 0..stride {
      chart.is_column(:color(plane), strip, x, byte_at(bits, strip * stride + x))
    }
  }

  spec kept = u8(if plane == 0 { 0 } else { 0xff })

  require are_added(bits, count * stride, stride, kept, old_across, old_down, across, down)

  claim has_differences(across, down, chart, stride, plane + 1)

  prove every y in 0..chart.height {
    every x in 0..stride {
      bit_in(bits, stride, x, y) == chart.has(:color(plane), chart.wrap(x), y)
    }
  } by {
    prove chart.is_column(:color(plane), y / 8, x, byte_at(bits, y / 8 * stride + x))
  }

  prove every y in 0..chart.height {
    every x in 0..stride { has_difference(across, down, chart, stride, plane + 1, x, y) }
  } by {
    added_bits(bits, count * stride, stride, kept, old_across, old_down, across, down, x, y)
    prove plane == 0 or has_difference(old_across, old_down, chart, stride, plane, x, y)
  }
}

proof fn added_bits(
  bits: [u8],
  size: Int,
  stride: Int,
  kept: u8,
  old_across: [u8],
  old_down: [u8],
  across: [u8],
  down: [u8],
  x: Int,
  y: Int,
) {
  require y >= 0, 0 <= y / 8 * stride + x < size, kept == 0 or kept == 0xff
  require are_added(bits, size, stride, kept, old_across, old_down, across, down)
  claim bit_in(across, stride, x, y)
    == ((kept != 0 and bit_in(old_across, stride, x, y))
      or bit_in(bits, stride, x, y) != bit_in(bits, stride, x + 1, y))
  claim bit_in(down, stride, x, y)
      == ((kept != 0 and bit_in(old_down, stride, x, y))
        or bit_in(bits, stride, x, y) != bit_in(bits, stride, x, y + 1)) by {
    cases y % 8
  }
}

// The keys of a strip.

spec fn tall(strips: [u8], at: Int, stride: Int) -> u16 {
  u16(byte_at(strips, at)) | (u16(byte_at(strips, at + stride)) << 8)
}

spec fn joined(first: u16, second: u16, third: u16, left: u16, right: u16, y: Int) -> Key {
  opaque
  if 0 <= y < 8 {
    join(first >> y, second >> y, third >> y, left >> y, right >> y)
  } else {
    0
  }
}

spec fn raw_key(across: [u8], down: [u8], at: Int, stride: Int, y: Int) -> Key {
  joined(
    tall(across, at, stride),
    tall(across, at + 1, stride),
    tall(across, at + 2, stride),
    tall(down, at, stride),
    tall(down, at + 3, stride),
    y,
  )
}

spec fn has_row_keys(
  keys: [u16],
  base: Int,
  across: [u8],
  down: [u8],
  start: Int,
  stride: Int,
  y: Int,
  count: Int,
) -> Bool {
  every x in 0..count {
    keys.get(base + x) == raw_key(across, down, start + x, stride, y)
  }
}

spec fn has_keys(
  keys: [u16],
  across: [u8],
  down: [u8],
  start: Int,
  stride: Int,
  room: Int,
  count: Int,
) -> Bool {
  every half_row in 0..4 {
    has_row_keys(keys, half_row * room, across, down, start, stride, 2 * half_row, count)
  }
}

spec fn has_row(column: u16, row: Int) -> Bool { 0 <= row < 16 and (column >> row) & 1 == 1 }

proof fn join_is_key(square: Square, first: u16, second: u16, third: u16, left: u16, right: u16) {
  require every r in 0..4 {
    has_row(first, r) == (square[4 * r] != square[4 * r + 1])
      and has_row(second, r) == (square[4 * r + 1] != square[4 * r + 2])
      and has_row(third, r) == (square[4 * r + 2] != square[4 * r + 3])
  }

  require every r in 0..3 {
    has_row(left, r) == (square[4 * r] != square[4 * r + 4])
      and has_row(right, r) == (square[4 * r + 3] != square[4 * r + 7])
  }

  claim join(first, second, third, left, right) == key_of(square) by bits
}

// A column of differences, from row y down.
spec fn column_from(strips: [u8], stride: Int, x: Int, y: Size) -> u16 {
  tall(strips, y / 8 * stride + x, stride) >> (y % 8)
}

proof fn column_rows(strips: [u8], stride: Int, x: Int, y: Size, r: Int) {
  require 0 <= r < 4
  claim has_row(column_from(strips, stride, x, y), r) == bit_in(strips, stride, x, y + r)
}

// What the differences say of the stitch in column c and row r of a square.
proof fn stitch_differs(
  chart: Strips,
  across: [u8],
  down: [u8],
  stride: Int,
  x: Int,
  y: Size,
  c: Int,
  r: Int,
) {
  require chart.is_well_packed(), has_differences(across, down, chart, stride, chart.color_bits)
  require 0 <= x <= stride - 4,
    stride <= 2 * chart.width,
    y + 4 <= chart.height,
    0 <= c < 4,
    0 <= r < 4

  spec square = square_in(chart, x, y)
  claim c == 3
    or has_row(column_from(across, stride, x + c, y), r)
      == (square[4 * r + c] != square[4 * r + c + 1])
  claim r == 3
    or has_row(column_from(down, stride, x + c, y), r)
      == (square[4 * r + c] != square[4 * r + c + 4])

  column_rows(across, stride, x + c, y, r)
  prove has_difference(across, down, chart, stride, chart.color_bits, x + c, y + r)
  prove square[4 * r + c] == chart.color(chart.wrap(x + c), y + r)
  if c < 3 {
    prove square[4 * r + c + 1] == chart.color(chart.wrap(x + c + 1), y + r)
    strips.same_bits_same_color(chart, chart.wrap(x + c), y + r, chart.wrap(x + c + 1), y + r)
  }

  if r < 3 {
    prove square[4 * r + c + 4] == chart.color(chart.wrap(x + c), y + r + 1)
    strips.same_bits_same_color(chart, chart.wrap(x + c), y + r, chart.wrap(x + c), y + r + 1)
  }
}

proof fn raw_key_is_key(chart: Strips, across: [u8], down: [u8], stride: Int, x: Int, y: Size) {
  require chart.is_well_packed(), has_differences(across, down, chart, stride, chart.color_bits)
  require 0 <= x <= stride - 4, stride <= 2 * chart.width, y + 4 <= chart.height
  claim raw_key(across, down, y / 8 * stride + x, stride, y % 8) == key_in(chart, x, y)

  square = square_in(chart, x, y)
  first = column_from(across, stride, x, y)
  second = column_from(across, stride, x + 1, y)
  third = column_from(across, stride, x + 2, y)
  (left, right) = (column_from(down, stride, x, y), column_from(down, stride, x + 3, y))
  prove every r in 0..4 {
    has_row(first, r) == (square[4 * r] != square[4 * r + 1])
      and has_row(second, r) == (square[4 * r + 1] != square[4 * r + 2])
      and has_row(third, r) == (square[4 * r + 2] != square[4 * r + 3])
  } by {
    stitch_differs(chart, across, down, stride, x, y, 0, r)
    stitch_differs(chart, across, down, stride, x, y, 1, r)
    stitch_differs(chart, across, down, stride, x, y, 2, r)
  }

  prove every r in 0..3 {
    has_row(left, r) == (square[4 * r] != square[4 * r + 4])
      and has_row(right, r) == (square[4 * r + 3] != square[4 * r + 7])
  } by {
    stitch_differs(chart, across, down, stride, x, y, 0, r)
    stitch_differs(chart, across, down, stride, x, y, 3, r)
  }

  join_is_key(square, first, second, third, left, right)
}

spec fn is_row(row: [u16], chart: Strips, columns: Int, half_row: Int) -> Bool {
  columns <= row.size and every x in 0..columns {
    row[x] < key_count and (not chart.is_well_packed() or row[x] == key_in(chart, x, 2 * half_row))
  }
}

proof fn row_has_keys(
  chart: Strips,
  across: [u8],
  down: [u8],
  keys: [u16],
  columns: Int,
  room: Int,
  half_row: Size,
) {
  spec stride = columns + 3

  require has_differences(across, down, chart, stride, chart.color_bits),
    2 * half_row + 4 <= chart.height
  require 0 < columns <= room, columns <= chart.width, side <= chart.width
  require has_keys(keys, across, down, half_row / 4 * stride, stride, room, room)

  spec base = half_row % 4 * room
  claim base <= keys.size and is_row(keys[base..], chart, columns, half_row)

  prove every x in 0..columns {
    keys[base + x] < key_count
      and (not chart.is_well_packed() or keys[base + x] == key_in(chart, x, 2 * half_row))
  } by {
    if chart.is_well_packed() { raw_key_is_key(chart, across, down, stride, x, 2 * half_row) }
  }
}

// Dropping the repeats in a row.

// Whether `out` has the row's first `done` keys and only keys of the row, and the stamps agree.
spec fn are_kept(row: [u16], done: Int, last_seen: [u8], stamp: u8, out: [u16], kept: Int) -> Bool {
  0 <= kept <= out.size
    and (every key, seen in last_seen {
      seen < stamp or (seen == stamp and any j in 0..kept { out[j] == key })
    })
    and (every j in 0..kept { row.has(out[j]) })
    and every i in 0..min(done, row.size) { last_seen.get(Int(row[i])) == stamp }
}

spec fn is_fresh(row: [u16], at: Int, period: Int) -> Bool {
  0 < period <= at and at < row.size and row[at] != row[at - period]
}

spec fn are_fresh(fresh: u64, row: [u16], x: Int, period: Int, done: Int) -> Bool {
  every k in 0..64 {
    has_bit(fresh, k) == (x + k >= done and is_fresh(row, x + k, period))
  }
}

proof fn next_fresh(fresh: u64, row: [u16], x: Int, period: Int, done: Int) {
  require fresh != 0, x <= done, are_fresh(fresh, row, x, period, done)

  spec at = x + fresh.trailing_zeros()
  claim done <= at < min(row.size, x + 64) and every i in done..at { not is_fresh(row, i, period) }
  claim are_fresh(fresh & (fresh -% 1), row, x, period, at + 1)

  blocks.lowest_bit(fresh)
}

proof fn repeats_are_kept(
  row: [u16],
  done: Int,
  end: Int,
  period: Int,
  last_seen: [u8],
  stamp: u8,
  out: [u16],
  kept: Int,
) {
  require 0 < period <= done, are_kept(row, done, last_seen, stamp, out, kept)
  require every i in done..end { not is_fresh(row, i, period) }
  claim are_kept(row, end, last_seen, stamp, out, kept)

  if end > done {
    repeats_are_kept(row, done, end - 1, period, last_seen, stamp, out, kept)
  }
}

// Marking where each row starts.

spec fn marks_in(marked: [u16], count: Int) -> Int {
  if count <= 0 or count > marked.size {
    0
  } else {
    marks_in(marked, count - 1) + Int(marked[count - 1] >= row_mark)
  }
}

spec fn is_among(marked: [u16], count: Int, key: Key, half_row: Int) -> Bool {
  any i in 0..min(count, marked.size) {
    marked[i] & ~row_mark == key and marks_in(marked, i + 1) == half_row + 1
  }
}

spec fn has_rows(marked: [u16], chart: Strips, columns: Int, count: Int) -> Bool {
  marks_in(marked, marked.size) == count
    and (not chart.is_well_packed() or every half_row in 0..count {
      every x in 0..columns {
        is_among(marked, marked.size, key_in(chart, x, 2 * half_row), half_row)
      }
    })
}

proof fn marks_with_row(before: [u16], after: [u16], count: Int) {
  require before.is_prefix_of(after), 0 <= count <= after.size
  require every i in before.size..after.size { (after[i] >= row_mark) == (i == before.size) }
  claim marks_in(after, count)
    == if count <= before.size {
      marks_in(before, count)
    } else {
      marks_in(before, before.size) + 1
    }

  if count > 0 { marks_with_row(before, after, count - 1) }
}

proof fn one_more_row(
  before: [u16],
  kept: [u16],
  after: [u16],
  row: [u16],
  chart: Strips,
  columns: Int,
  half_row: Int,
) {
  require has_rows(before, chart, columns, half_row),
    columns > 0,
    is_row(row, chart, columns, half_row)
  require every key in kept { row[..columns].has(key) }
  require every x in 0..columns { kept.has(row[x]) }
  require before.is_prefix_of(after), after.size == before.size + kept.size
  require every j, key in kept {
    after[before.size + j] == if j == 0 { key | row_mark } else { key }
  }

  claim has_rows(after, chart, columns, half_row + 1)

  prove kept.has(row[0]) and every key in kept { key < key_count }

  prove every i in 0..after.size {
    marks_in(after, i + 1) == if i < before.size { marks_in(before, i + 1) } else { half_row + 1 }
  }

  marks_with_row(before, after, after.size)
}

// The motif's squares.

spec fn image_square(motif: Grid, mirror: Mirror, x: Int, y: Int) -> Square {
  opaque

  claim every i in 0..16 { result[i] == mirror.color(motif, x + i % 4, y + i / 4) }

  var square: Square = [0; 16]
  for i in 0..16 { square[i] = mirror.color(motif, x + i % 4, y + i / 4) }
  square
}

spec fn are_alike(a: Square, b: Square) -> Bool {
  every i in 0..16 {
    every j in 0..16 { (a[i] == a[j]) == (b[i] == b[j]) }
  }
}

proof fn view_square(view: View, motif: Grid, x: Int, y: Int) {
  require view.mirror.gives(view.grid, motif),
    0 <= x <= motif.width - side,
    0 <= y <= motif.height - side
  claim are_alike(square_of(view.grid, x, y), image_square(motif, view.mirror, x, y))
}

proof fn knitted_square(
  motif: Grid,
  mirror: Mirror,
  chart: Strips,
  x: Int,
  y: Int,
  dx: Int,
  dy: Int,
) {
  require places.fits(motif, chart, :round, x, y), places.pairs_up(motif, mirror, chart, x, y)
  require 0 <= dx <= motif.width - side, 0 <= dy <= motif.height - side

  spec knitted = square_in(chart, chart.wrap(x + dx), y + dy)
  claim are_alike(image_square(motif, mirror, dx, dy), knitted)

  prove every i in 0..16 {
    knitted[i] == places.under(chart, x, y, dx + i % 4, dy + i / 4)
  }
}
