// A chart's stitches, packed so that one vector holds a bit of 512 of them.
//
// A strip is 8 rows, with a byte for each column and the top row in bit 0. There are two layouts.
//
// Yarns: stranded knitting carries two yarns along a row, so one bit says which of them a stitch
// is in, and two bytes for each row give their colors. A color that's in two neighboring rows is
// the same yarn in both, which the search relies on.
//
// Planes: any other chart has all its strips for bit 0 of the colors, then for bit 1, and so on.
//
// The bytes are the width, the height, how many bits a color has, and the layout, as varints. Then
// come yarn 0's colors and yarn 1's, if there are yarns, and last the strips.
import leb128
import ./blocks { Block, block_size, byte_at, first_bytes, is_set, is_zero, load, store }
import ./grid { Color, Extent, Grid }

part proofs/strips

pub const strip_height = 8

pub type ColorBits = Int where 1 <= it <= 32
pub type Layout = yarns | planes

// This borrows the packed bytes, and a spare block after them.
pub type Strips {
  pub readonly width: Extent,
  pub readonly height: Extent,
  pub readonly color_bits: ColorBits,
  pub readonly layout: Layout,
  yarns: [u8],  // From the first yarn's color on.
  bits: [u8],   // From the first strip on.
}
  claim @layout is :planes or @color_bits <= 8

// The bit that a plane has for a stitch.
pub spec fn Strips.bit_at(self, plane: Int, x: Int, y: Int) -> Bool {
  is_set(byte_at(@bits, (plane * ((@height + 7) / 8) + y / 8) * @width + x), y % 8)
}

// The color of one of a row's yarns.
pub spec fn Strips.yarn(self, is_second: Bool, y: Int) -> u8 {
  byte_at(@yarns, if is_second { @height + y } else { y })
}

// A stitch's color, which is what the packed bytes mean.
pub spec fn Strips.color(self, x: Int, y: Int) -> Color {
  if @layout is :yarns { @yarn(@bit_at(0, x, y), y) } else { @low_bits(x, y, @color_bits) }
}

spec fn Strips.low_bits(self, x: Int, y: Int, count: Int) -> Color {
  if count <= 0 or count > 32 { return 0 }
  @low_bits(x, y, count - 1) | (Color(@bit_at(count - 1, x, y)) <<% (count - 1))
}

// A column past the side edge is one of the first again.
pub spec fn Strips.wrap(self, x: Int) -> Int {
  if x < @width { x } else { x - @width }
}

// What a search relies on, and `open` doesn't check: no color has more bits than the header says,
// and a color is the same yarn all along a row, and in the row below.
pub spec fn Strips.is_well_packed(self) -> Bool {
  opaque
  @layout is :planes
    or (every y in 0..@height {
      every x in 0..@width { @color(x, y) < 1 << @color_bits and @keeps_yarn(x, y) }
    })
}

pub spec fn Strips.keeps_yarn(self, x: Int, y: Int) -> Bool {
  every other_y in y..min(y + 2, @height) {
    every other_x in 0..@width {
      if @color(x, y) == @color(other_x, other_y) {
        @bit_at(0, x, y) == @bit_at(0, other_x, other_y)
      }
    }
  }
}

// Reads packed stitches from all of `bytes` but a spare block, or returns none if they don't fit.
pub inline fn open(bytes: [u8]) -> Strips? {
  var at = 0
  width = try Extent.of(try leb128.read(bytes, edit at))
  height = try Extent.of(try leb128.read(bytes, edit at))
  color_bits = try ColorBits.of(try leb128.read(bytes, edit at))
  layout = try Layout.all.get(try Int.of(try leb128.read(bytes, edit at)))

  (yarn_size, planes) = if layout is :yarns { (2 * height, 1) } else { (0, color_bits) }
  if layout is :yarns and color_bits > 8 { return none }
  strip_size = try width.checked_mul(height.ceil_div(strip_height) * planes)
  if strip_size != bytes.size - block_size - at - yarn_size { return none }
  Strips { width, height, color_bits, layout, yarns: bytes[at..], bits: bytes[at + yarn_size..] }
}

pub fn add_header(
  edit out: List<u8>,
  width: Extent,
  height: Extent,
  color_bits: ColorBits,
  layout: Layout,
) {
  for number in [width, height, color_bits, Int(layout)] { leb128.put(edit out, u64(number)) }
}

pub fn bits_for(highest: Color) -> ColorBits { max(highest.bit_width(), 1) }

// Appends the packed stitches, and a spare block.
pub fn pack(grid: Grid, edit out: List<u8>) {
  color_bits = bits_for(grid.stitches.max() else 0)
  if color_bits <= 8 {
    var bytes = grid.stitches.map(color => u8(color))
    bytes.grow_by(block_size, 0)
    rows = Rows { bytes, width: grid.width, height: grid.height, pitch: grid.width }
    if pack_yarns(rows) is some(packed) {
      add_header(edit out, grid.width, grid.height, color_bits, :yarns)
      out.extend(packed)
      return
    }
  }

  add_header(edit out, grid.width, grid.height, color_bits, :planes)
  for plane in 0..color_bits { add_plane(grid, plane, edit out) }
  out.grow_by(block_size, 0)
}

simd fn add_plane(grid: Grid, plane: Int, edit out: List<u8>) {
  require 0 <= plane < 32

  for strip in grid.stitches.chunks(strip_height * grid.width) {
    out.grow_by(grid.width, 0)
    edit columns = out.last_items(grid.width)
    for y in 0..strip.size / grid.width {
      row = strip.chunk(y, columns.size)
      bit = u8(1) << y
      for x in 0..columns.size {
        columns[x] |= if (row[x] >> plane) & 1 == 1 { bit } else { 0 }
      }
    }
  }
}

// A byte for each stitch, with a spare block at the end. A row starts every `pitch` bytes.
pub data Rows { bytes: [u8], width: Extent, height: Extent, pitch: Size }

// Returns the yarns' colors, the strips and a spare block, or none if a row has three colors.
pub simd fn pack_yarns(rows: Rows) -> List<u8>? {
  (width, height) = (rows.width, rows.height)
  var packed = List.filled(2 * height + height.ceil_div(strip_height) * width + block_size, u8(0))
  var yarns = (rows.bytes[0], rows.bytes[0])
  for y in 0..height {
    row = rows.bytes[y * rows.pitch..]
    edit strip = packed[2 * height + y / strip_height * width..]
    bit = u8(1) << (y % strip_height)
    if not set_row(edit strip, bit, row, width, yarns) {
      yarns = change_yarns(yarns, row[..width])
      if not set_row(edit strip, bit, row, width, yarns) { return none }
    }

    packed[y] = yarns.0
    packed[height + y] = yarns.1
  }

  packed
}

// Sets `bit` in the columns that aren't in yarn 0, and returns whether they're all in yarn 1.
inline fn set_row(edit strip: [u8], bit: u8, row: [u8], width: Int, yarns: (u8, u8)) -> Bool {
  var strays: Block = [0; 64]
  for x in 0..width by block_size {
    stitches = load(row, x)
    inside = first_bytes(width - x)
    var columns = load(strip, x)
    for k in 0..64 {
      is_other: u8 = if stitches[k] != yarns.0 { inside[k] } else { 0 }
      strays[k] |= is_other & (stitches[k] ^ yarns.1)
      columns[k] = (columns[k] & ~bit) | (is_other & bit)
    }

    store(edit strip, x, columns)
  }

  is_zero(strays)
}

// Returns yarns for the first two colors of a row. One that's in hand stays where it is.
inline fn change_yarns(yarns: (u8, u8), row: [u8]) -> (u8, u8) {
  first = row[0]
  second = row.first_where(color => color != first) else return (first, yarns.1)
  is_crossed = second == yarns.0 or (first == yarns.1 and first != yarns.0)
  if is_crossed { (second, first) } else { (first, second) }
}

pub inline fn Strips.count(self) -> Size { @height.ceil_div(strip_height) }

// Returns a yarn's color in row y and in those below, and then at least a spare block.
pub inline fn Strips.yarn_from(self, yarn: Int, y: Int) -> [u8] { @yarns[yarn * @height + y..] }

// Returns a strip's columns, and then at least a spare block. With yarns, the only plane is 0.
pub inline fn Strips.columns(self, plane: Int, strip: Int) -> [u8] {
  @bits[(plane * @count() + strip) * @width..]
}

pub inline fn Strips.color_at(self, x: Int, y: Int) -> Color {
  require 0 <= x < @width, 0 <= y < @height
  claim result == @color(x, y)

  (strip, row) = (y / strip_height, y % strip_height)
  if @layout is :yarns {
    return @yarn_from(Int((@columns(0, strip)[x] >> row) & 1), y)[0]
  }

  var color = Color(0)
  for plane in 0..@color_bits {
    invariant color == @low_bits(x, y, plane)

    color |= Color((@columns(plane, strip)[x] >> row) & 1) << plane
  }

  color
}

// Which bit of each stitch to read. Only a chart that has yarns can give `yarn`.
pub type Bit = yarn | color(Int)

pub spec fn Strips.has(self, bit: Bit, x: Int, y: Int) -> Bool {
  match bit {
    :yarn => @bit_at(0, x, y)
    :color(n) if @layout is :planes => @bit_at(n, x, y)
    :color(n) => is_set(@yarn(@bit_at(0, x, y), y), n)
  }
}

// Whether a byte has that bit for a column of a strip. The column may be past the side edge.
pub spec fn Strips.is_column(self, bit: Bit, strip: Int, x: Int, byte: u8) -> Bool {
  opaque
  every row in 0..8 { is_set(byte, row) == @has(bit, @wrap(x), 8 * strip + row) }
}

// Copies one bit of the stitches in strips `from..to`, with a strip every `stride` bytes. Each is
// followed by its first columns again, so that a motif that crosses the side edge is in one piece.
// Strips that the chart doesn't have are left as they were.
pub inline fn Strips.unroll(self, bit: Bit, from: Int, to: Int, stride: Int, edit out: [u8]) {
  require @width <= stride <= 2 * @width
  proved require from >= 0 and (if bit is :color(n) { 0 <= n < @color_bits })
  claim out.size == old out.size
  claim every strip in from..min(to, @count()) {
    every x in 0..stride {
      @is_column(bit, strip, x, byte_at(out, (strip - from) * stride + x))
    }
  }

  for strip in from..min(to, @count()) {
    invariant every done in from..strip {
      every x in 0..stride {
        @is_column(bit, done, x, byte_at(out, (done - from) * stride + x))
      }
    }

    var plane = 0, kept = u8(0xff), flipped = u8(0)
    if bit is :color(number) {
      if @layout is :planes {
        plane = number
      } else {
        flipped = gather(@yarn_from(0, strip * strip_height), number)
        kept = flipped ^ gather(@yarn_from(1, strip * strip_height), number)
      }
    }

    columns = @columns(plane, strip)
    start = (strip - from) * stride
    spec before = out
    copy_columns(edit out, start, columns, @width, kept, flipped)
    copy_columns(edit out, start + @width, columns, stride - @width, kept, flipped)
    prove every x in 0..stride {
      byte_at(out, start + x) == (byte_at(columns, @wrap(x)) & kept) ^ flipped
    }

    prove every x in 0..stride { @is_column(bit, strip, x, byte_at(out, start + x)) } by {
      column_has_bit(self, bit, strip, x, plane, kept, flipped)
    }

    prove every done in from..strip {
      every x in 0..stride {
        byte_at(out, (done - from) * stride + x) == byte_at(before, (done - from) * stride + x)
      }
    }
  }
}

inline fn copy_columns(edit out: [u8], at: Int, columns: [u8], count: Int, kept: u8, flipped: u8) {
  claim out.size == old out.size and every i in 0..at { byte_at(out, i) == byte_at(old out, i) }
  claim every i in at..at + count {
    byte_at(out, i) == (byte_at(columns, i - at) & kept) ^ flipped
  }

  for x in 0..count by block_size {
    invariant every i in 0..at { byte_at(out, i) == byte_at(old out, i) }
    invariant every i in at..at + x {
      byte_at(out, i) == (byte_at(columns, i - at) & kept) ^ flipped
    }

    store(edit out, at + x, recolored(load(columns, x), kept, flipped))
  }
}

inline fn recolored(block: Block, kept: u8, flipped: u8) -> Block {
  claim every k in 0..64 { result[k] == (block[k] & kept) ^ flipped }

  var changed = block
  for k in 0..64 { changed[k] = (block[k] & kept) ^ flipped }
  changed
}

// Returns one bit of each of the first 8 bytes. The product moves them all into its top byte.
inline fn gather(bytes: [u8], bit: Int) -> u8 {
  proved require 0 <= bit < 8
  claim every row in 0..8 { is_set(result, row) == is_set(byte_at(bytes, row), bit) }

  u8((((bytes.load_le64(0) >> bit) & 0x0101_0101_0101_0101) *% 0x0102_0408_1020_4080) >> 56)
}
