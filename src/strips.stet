// A chart's stitches, packed so that one vector holds a bit of 512 of them.
//
// A strip is 8 rows, with a byte for each column and the top row in bit 0. There are two layouts.
//
// Yarns: stranded knitting carries two yarns along a row, so one bit says which of them a stitch
// is in, and two bytes for each row give their colors. A color that's in two neighboring rows is
// the same yarn in both, which the search relies on.
//
// Planes: any other chart has all its strips for bit 0 of the colors, then for bit 1, and so on.
//
// The bytes are the width, the height, how many bits a color has, and the layout, as varints. Then
// come yarn 0's colors and yarn 1's, if there are yarns, and last the strips.
import leb128
import ./blocks { Block, block_size, byte_at, first_bytes, is_set, is_zero, load, store }
import ./grid { Color, Extent, Grid }

part proofs/strips

pub const strip_height = 8

pub type ColorBits = Int where 1 <= it <= 32
pub type Layout = yarns | planes

// This borrows the packed bytes, and a spare block after them.
pub type Strips {
  pub readonly width: Extent,
  pub readonly height: Extent,
  pub readonly color_bits: ColorBits,
  pub readonly layout: Layout,
  yarns: [u8],  // From the first yarn's color on.
  bits: [u8],   // From the first strip on.
}
  claim @layout is :planes or @color_bits <= 8

// The bit that a plane has for a stitch.
pub spec fn Strips.bit_at(self, plane: Int, x: Int, y: Int) -> Bool {
  is_set(byte_at(@bits, (plane * ((@height + 7) / 8) + y / 8) * @width + x), y % 8)
}

// The color of one of a row's yarns.
pub spec fn Strips.yarn(self, is_second: Bool, y: Int) -> u8 {
  byte_at(@yarns, if is_second { @height + y } else { y })
}

// A stitch's color, which is what the packed bytes mean.
pub spec fn Strips.color(self, x: Int, y: Int) -> Color {
  if @layout is :yarns { @yarn(@bit_at(0, x, y), y) } else { @low_bits(x, y, @color_bits) }
}

spec fn Strips.low_bits(self, x: Int, y: Int, count: Int) -> Color {
  if count <= 0 or count > 32 { return 0 }
  @low_bits(x, y, count - 1) | (Color(@bit_at(count - 1, x, y)) <<% (count - 1))
}

// Whether these are the grid's stitches.
pub spec fn Strips.shows(self, grid: Grid) -> Bool {
  @width == grid.width and @height == grid.height and every y in 0..@height {
    every x in 0..@width { @color(x, y) == grid.color(x, y) }
  }
}

// A column past the side edge is one of the first again.
pub spec fn Strips.wrap(self, x: Int) -> Int {
  if x < @width { x } else { x - @width }
}

// What a search relies on, and `open` doesn't check: no color has more bits than the header says,
// and a color is the same yarn all along a row, and in the row below.
pub spec fn Strips.is_well_packed(self) -> Bool {
  opaque
  @layout is :planes
    or (every y in 0..@height {
      every x in 0..@width { @color(x, y) < 1 << @color_bits and @keeps_yarn(x, y) }
    })
}

pub spec fn Strips.keeps_yarn(self, x: Int, y: Int) -> Bool {
  every other_y in y..min(y + 2, @height) {
    every other_x in 0..@width {
      if @color(x, y) == @color(other_x, other_y) {
        @bit_at(0, x, y) == @bit_at(0, other_x, other_y)
      }
    }
  }
}

// Reads packed stitches from all of `bytes` but a spare block, or returns none if they don't fit.
pub inline fn open(bytes: [u8]) -> Strips? {
  var at = 0
  width = try Extent.of(try leb128.read(bytes, edit at))
  height = try Extent.of(try leb128.read(bytes, edit at))
  color_bits = try ColorBits.of(try leb128.read(bytes, edit at))
  layout = try Layout.all.get(try Int.of(try leb128.read(bytes, edit at)))

  (yarn_size, planes) = if layout is :yarns { (2 * height, 1) } else { (0, color_bits) }
  if layout is :yarns and color_bits > 8 { return none }
  strip_size = try width.checked_mul(height.ceil_div(strip_height) * planes)
  if strip_size != bytes.size - block_size - at - yarn_size { return none }
  Strips { width, height, color_bits, layout, yarns: bytes[at..], bits: bytes[at + yarn_size..] }
}

pub fn add_header(
  edit out: List<u8>,
  width: Extent,
  height: Extent,
  color_bits: ColorBits,
  layout: Layout,
) {
  claim out == old out + header(width, height, color_bits, layout)

  for number in [width, height, color_bits, Int(layout)] { leb128.put(edit out, u64(number)) }
}

pub spec fn header(width: Extent, height: Extent, color_bits: ColorBits, layout: Layout) -> [u8] {
  leb128.encoding(width)
    + leb128.encoding(height)
    + leb128.encoding(color_bits)
    + leb128.encoding(Int(layout))
}

pub fn bits_for(highest: Color) -> ColorBits {
  claim highest < 1 << result and (highest > 255 or result <= 8)

  max(highest.bit_width(), 1)
}

// Appends the packed stitches, and a spare block.
pub fn pack(grid: Grid, edit out: List<u8>) {
  // Every stitch reads back, and the search can rely on the packing.
  claim (old out).is_prefix_of(out)
  claim open(out[old out.size..]) is some(chart) and chart.shows(grid) and chart.is_well_packed()

  color_bits = bits_for(grid.stitches.max() else 0)
  if color_bits <= 8 {
    var bytes = grid.stitches.map(color => u8(color))
    bytes.grow_by(block_size, 0)
    rows = Rows { bytes, width: grid.width, height: grid.height, pitch: grid.width }
    if pack_yarns(rows) is some(packed) {
      add_header(edit out, grid.width, grid.height, color_bits, :yarns)
      out.extend(packed)
      prove every y in 0..grid.height {
        every x in 0..grid.width { rows.color(x, y) == grid.color(x, y) }
      }

      proof yarns_read_back(out[old out.size..], packed, rows, color_bits)
      return
    }
  }

  add_header(edit out, grid.width, grid.height, color_bits, :planes)
  spec head = out
  for plane in 0..color_bits {
    spec before = out
    add_plane(grid, plane, edit out)
    proof one_more_plane(before[head.size..], out[before.size..], grid, plane)
  }

  spec planes = out[head.size..]
  out.grow_by(block_size, 0)
  proof planes_read_back(out[old out.size..], planes, grid, color_bits)
}

simd fn add_plane(grid: Grid, plane: Int, edit out: List<u8>) {
  require 0 <= plane < 32
  claim (old out).is_prefix_of(out)
  claim has_strips(out[old out.size..], grid, plane, (grid.height + 7) / 8)

  for strip in 0..grid.height.ceil_div(strip_height) {
    invariant (old out).is_prefix_of(out) and has_strips(out[old out.size..], grid, plane, strip)

    out.grow_by(grid.width, 0)
    fill_strip(grid, plane, strip, edit out.last_items(grid.width))
  }
}

inline fn fill_strip(grid: Grid, plane: Int, strip: Int, edit columns: [u8]) {
  proved require 0 <= plane < 32, strip >= 0, columns.size == grid.width
  proved require every byte in columns { byte == 0 }
  claim columns.size == grid.width and is_strip(columns, grid, plane, strip)

  top = strip * strip_height
  for y in 0..min(grid.height - top, strip_height) {
    invariant every x in 0..columns.size {
      every r in 0..8 {
        is_set(columns[x], r) == (r < y and has_color_bit(grid, plane, x, top + r))
      }
    }

    row = grid.stitches.chunk(top + y, columns.size)
    bit = u8(1) << y
    for x in 0..columns.size {
      columns[x] |= if (row[x] >> plane) & 1 == 1 { bit } else { 0 }
    }
  }
}

// A byte for each stitch, with a spare block at the end. A row starts every `pitch` bytes.
pub data Rows { bytes: [u8], width: Extent, height: Extent, pitch: Size }

pub spec fn Rows.color(self, x: Int, y: Int) -> u8 { byte_at(@bytes, y * @pitch + x) }

// Whether `packed` has the first `count` rows as yarns.
pub spec fn Rows.are_in(self, packed: [u8], count: Int) -> Bool {
  packed.size == 2 * @height + (@height + 7) / 8 * @width + block_size and every y in 0..count {
    every x in 0..@width {
      @is_packed_at(packed, x, y) and (y == 0 or @keeps_yarn(packed, x, y))
    }
  }
}

// A stitch is in yarn 1 only if it doesn't have yarn 0's color.
pub spec fn Rows.is_packed_at(self, packed: [u8], x: Int, y: Int) -> Bool {
  is_second = is_set(byte_at(packed, 2 * @height + y / 8 * @width + x), y % 8)
  is_second == (@color(x, y) != byte_at(packed, y))
    and (not is_second or @color(x, y) == byte_at(packed, @height + y))
}

pub spec fn Rows.keeps_yarn(self, packed: [u8], x: Int, y: Int) -> Bool {
  keeps_color(
    @color(x, y),
    (byte_at(packed, y - 1), byte_at(packed, @height + y - 1)),
    byte_at(packed, y),
  )
}

// Whether each of a row's yarns was in hand or is in the row, and two new ones are in its order.
pub spec fn Rows.takes_up_yarns(self, packed: [u8], y: Int) -> Bool {
  opaque
  (first, second) = (byte_at(packed, y), byte_at(packed, @height + y))
  had_first =
    y > 0 and (first == byte_at(packed, y - 1) or first == byte_at(packed, @height + y - 1))
  had_second =
    y > 0 and (second == byte_at(packed, y - 1) or second == byte_at(packed, @height + y - 1))
  (had_first or any x in 0..@width { @color(x, y) == first })
    and (had_second or any x in 0..@width { @color(x, y) == second })
    and (had_first or had_second or first == @color(0, y))
}

// Whether a color that was in hand stays the same yarn, when yarn 0 gets the color `first`.
pub spec fn keeps_color(color: u8, before: (u8, u8), first: u8) -> Bool {
  if color == before.0 or color == before.1 { (color == before.0) == (color == first) }
}

// Returns the yarns' colors, the strips and a spare block, or none if a row has three colors.
pub simd fn pack_yarns(rows: Rows) -> List<u8>? {
  claim if result is some(packed) {
    rows.are_in(packed, rows.height)
      and every y in 0..rows.height { rows.takes_up_yarns(packed, y) }
  }

  (width, height) = (rows.width, rows.height)
  var packed = List.filled(2 * height + height.ceil_div(strip_height) * width + block_size, u8(0))
  var yarns = (rows.bytes[0], rows.bytes[0])
  for y in 0..height {
    invariant every above in 0..y { rows.takes_up_yarns(packed, above) }
    invariant y > 0 or yarns == (rows.color(0, 0), rows.color(0, 0))
    invariant y == 0 or yarns == (byte_at(packed, y - 1), byte_at(packed, height + y - 1))

    spec before = packed
    spec in_hand = yarns
    row = rows.bytes[y * rows.pitch..]
    edit strip = packed[2 * height + y / strip_height * width..]
    bit = u8(1) << (y % strip_height)
    if not set_row(edit strip, bit, row, width, yarns) {
      yarns = change_yarns(yarns, row[..width])
      if not set_row(edit strip, bit, row, width, yarns) { return none }
    }

    packed[y] = yarns.0
    packed[height + y] = yarns.1
    prove every x in 0..width {
      rows.color(x, y) == row[x] and keeps_color(row[x], in_hand, yarns.0)
    }

    proof one_more_row(rows, before, packed, y)
    prove rows.takes_up_yarns(packed, y)
  }

  packed
}

// Sets `bit` in the columns that aren't in yarn 0, and returns whether they're all in yarn 1.
inline fn set_row(edit strip: [u8], bit: u8, row: [u8], width: Int, yarns: (u8, u8)) -> Bool {
  proved require width > 0
  claim strip.size == old strip.size and width <= strip.size and width <= row.size
  claim every i in 0..strip.size { strip[i] & ~bit == (old strip)[i] & ~bit }
  claim every i in 0..width {
    strip[i] & bit == if row[i] != yarns.0 { bit } else { 0 }
  }

  claim result == has_only(row, width, width, yarns)

  var strays: Block = [0; 64]
  for x in 0..width by block_size {
    invariant x <= strip.size and x <= row.size
    invariant every i in 0..min(x, width) {
      strip[i] & bit == if row[i] != yarns.0 { bit } else { 0 }
    }

    invariant (every k in 0..64 { strays[k] == 0 }) == has_only(row, x, width, yarns)

    var columns = load(strip, x)
    set_block(edit columns, edit strays, bit, load(row, x), width - x, yarns)
    store(edit strip, x, columns)
  }

  is_zero(strays)
}

// Does that for the first `count` stitches of a block, and marks those that are in neither yarn.
inline fn set_block(
  edit columns: Block,
  edit strays: Block,
  bit: u8,
  stitches: Block,
  count: Int,
  yarns: (u8, u8),
) {
  claim every k in 0..64 {
    columns[k] & ~bit == (old columns)[k] & ~bit
      and (k >= count or columns[k] & bit == if stitches[k] != yarns.0 { bit } else { 0 })
      and (strays[k] == 0) == ((old strays)[k] == 0 and (k >= count or is_yarn(stitches[k], yarns)))
  }

  inside = first_bytes(count)
  for k in 0..64 {
    is_other: u8 = if stitches[k] != yarns.0 { inside[k] } else { 0 }
    strays[k] |= is_other & (stitches[k] ^ yarns.1)
    columns[k] = (columns[k] & ~bit) | (is_other & bit)
  }
}

// Returns yarns for the first two colors of a row. One that's in hand stays where it is.
inline fn change_yarns(yarns: (u8, u8), row: [u8]) -> (u8, u8) {
  proved require any color in row { color != yarns.0 and color != yarns.1 }
  claim every color in row {
    if color == result.0 or color == result.1 { keeps_color(color, yarns, result.0) }
  }

  claim result == (row[0], yarns.1)
    or (row.has(result.0)
      and row.has(result.1)
      and (result.0 == row[0] or result.0 == yarns.0 or result.1 == yarns.1))

  first = row[0]
  second = row.first_where(color => color != first) else return (first, yarns.1)
  is_crossed = second == yarns.0 or (first == yarns.1 and first != yarns.0)
  if is_crossed { (second, first) } else { (first, second) }
}

pub inline fn Strips.count(self) -> Size { @height.ceil_div(strip_height) }

// Returns a yarn's color in row y and in those below, and then at least a spare block.
pub inline fn Strips.yarn_from(self, yarn: Int, y: Int) -> [u8] {
  claim every i in 0..result.size {
    if 0 <= yarn <= 1 { result[i] == @yarn(yarn == 1, y + i) }
  }

  @yarns[yarn * @height + y..]
}

// Returns a strip's columns, and then at least a spare block. With yarns, the only plane is 0.
pub inline fn Strips.columns(self, plane: Int, strip: Int) -> [u8] {
  @bits[(plane * @count() + strip) * @width..]
}

pub inline fn Strips.color_at(self, x: Int, y: Int) -> Color {
  require 0 <= x < @width, 0 <= y < @height
  claim result == @color(x, y)

  (strip, row) = (y / strip_height, y % strip_height)
  if @layout is :yarns {
    return @yarn_from(Int((@columns(0, strip)[x] >> row) & 1), y)[0]
  }

  var color = Color(0)
  for plane in 0..@color_bits {
    invariant color == @low_bits(x, y, plane)

    color |= Color((@columns(plane, strip)[x] >> row) & 1) << plane
  }

  color
}

// Which bit of each stitch to read. Only a chart that has yarns can give `yarn`.
pub type Bit = yarn | color(Int)

pub spec fn Strips.has(self, bit: Bit, x: Int, y: Int) -> Bool {
  match bit {
    :yarn => @bit_at(0, x, y)
    :color(n) if @layout is :planes => @bit_at(n, x, y)
    :color(n) => is_set(@yarn(@bit_at(0, x, y), y), n)
  }
}

// Whether a byte has that bit for a column of a strip. The column may be past the side edge.
pub spec fn Strips.is_column(self, bit: Bit, strip: Int, x: Int, byte: u8) -> Bool {
  opaque
  every row in 0..8 { is_set(byte, row) == @has(bit, @wrap(x), 8 * strip + row) }
}

// Copies one bit of the stitches in strips `from..to`, with a strip every `stride` bytes. Each is
// followed by its first columns again, so that a motif that crosses the side edge is in one piece.
// Strips that the chart doesn't have are left as they were.
pub inline fn Strips.unroll(self, bit: Bit, from: Int, to: Int, stride: Int, edit out: [u8]) {
  require @width <= stride <= 2 * @width
  proved require from >= 0 and (if bit is :color(n) { 0 <= n < @color_bits })
  claim out.size == old out.size
  claim every strip in from..min(to, @count()) {
    every x in 0..stride {
      @is_column(bit, strip, x, byte_at(out, (strip - from) * stride + x))
    }
  }

  for strip in from..min(to, @count()) {
    var plane = 0, kept = u8(0xff), flipped = u8(0)
    if bit is :color(number) {
      if @layout is :planes {
        plane = number
      } else {
        flipped = gather(@yarn_from(0, strip * strip_height), number)
        kept = flipped ^ gather(@yarn_from(1, strip * strip_height), number)
      }
    }

    columns = @columns(plane, strip)
    start = (strip - from) * stride
    copy_columns(edit out, start, columns, @width, kept, flipped)
    copy_columns(edit out, start + @width, columns, stride - @width, kept, flipped)
    prove every x in 0..stride {
      byte_at(out, start + x) == (byte_at(columns, @wrap(x)) & kept) ^ flipped
    }

    prove every x in 0..stride { @is_column(bit, strip, x, byte_at(out, start + x)) } by {
      column_has_bit(self, bit, strip, x, plane, kept, flipped)
    }
  }
}

inline fn copy_columns(edit out: [u8], at: Int, columns: [u8], count: Int, kept: u8, flipped: u8) {
  claim out.size == old out.size and every i in 0..at { byte_at(out, i) == byte_at(old out, i) }
  claim every i in at..at + count {
    byte_at(out, i) == (byte_at(columns, i - at) & kept) ^ flipped
  }

  for x in 0..count by block_size {
    store(edit out, at + x, recolored(load(columns, x), kept, flipped))
  }
}

inline fn recolored(block: Block, kept: u8, flipped: u8) -> Block {
  claim every k in 0..64 { result[k] == (block[k] & kept) ^ flipped }

  var changed = block
  for k in 0..64 { changed[k] = (block[k] & kept) ^ flipped }
  changed
}

// Returns one bit of each of the first 8 bytes. The product moves them all into its top byte.
inline fn gather(bytes: [u8], bit: Int) -> u8 {
  proved require 0 <= bit < 8
  claim every row in 0..8 { is_set(result, row) == is_set(byte_at(bytes, row), bit) }

  u8((((bytes.load_le64(0) >> bit) & 0x0101_0101_0101_0101) *% 0x0102_0408_1020_4080) >> 56)
}
