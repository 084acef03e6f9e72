// Why a packed chart reads back with the same stitches, in either layout, and why comparing the
// bits of two stitches compares their colors.
part of strips

proof fn column_has_bit(
  chart: Strips,
  bit: Bit,
  strip: Int,
  x: Int,
  plane: Int,
  kept: u8,
  flipped: u8,
) {
  require strip >= 0
  require if bit is :color(n) and chart.layout is :yarns {
    plane == 0 and every row in 0..8 {
      is_set(flipped, row) == is_set(chart.yarn(false, 8 * strip + row), n)
        and is_set(kept ^ flipped, row) == is_set(chart.yarn(true, 8 * strip + row), n)
    }
  } else {
    kept == 0xff and flipped == 0 and plane == if bit is :color(n) { n } else { 0 }
  }

  spec byte =
    byte_at(chart.bits, (plane * ((chart.height + 7) / 8) + strip) * chart.width + chart.wrap(x))
  claim chart.is_column(bit, strip, x, (byte & kept) ^ flipped)
}

// Two stitches have the same color exactly if each bit of it is the same.
pub proof fn same_bits_same_color(chart: Strips, x: Int, y: Int, other_x: Int, other_y: Int) {
  require chart.is_well_packed()
  require 0 <= x < chart.width, 0 <= y < chart.height
  require 0 <= other_x < chart.width, 0 <= other_y < chart.height
  claim (chart.color(x, y) == chart.color(other_x, other_y)) == every n in 0..chart.color_bits {
    chart.has(:color(n), x, y) == chart.has(:color(n), other_x, other_y)
  }

  if chart.layout is :planes {
    same_low_bits(chart, x, y, other_x, other_y, chart.color_bits)
  } else {
    prove chart.color(x, y) < 1 << chart.color_bits
      and chart.color(other_x, other_y) < 1 << chart.color_bits
  }
}

proof fn same_low_bits(chart: Strips, x: Int, y: Int, other_x: Int, other_y: Int, count: Int) {
  require 0 <= count <= 32
  claim chart.low_bits(x, y, count) < 1 << count
    and chart.low_bits(other_x, other_y, count) < 1 << count
  claim (chart.low_bits(x, y, count) == chart.low_bits(other_x, other_y, count))
    == every n in 0..count { chart.bit_at(n, x, y) == chart.bit_at(n, other_x, other_y) }

  if count > 0 {
    same_low_bits(chart, x, y, other_x, other_y, count - 1)
    one_more_bit(chart.low_bits(x, y, count - 1), chart.bit_at(count - 1, x, y), count - 1)
    one_more_bit(
      chart.low_bits(other_x, other_y, count - 1),
      chart.bit_at(count - 1, other_x, other_y),
      count - 1,
    )
  }
}

proof fn one_more_bit(low: Color, bit: Bool, count: Int) {
  require 0 <= count < 32, low < 1 << count
  claim low | (Color(bit) <<% count) == low + if bit { 1 << count } else { 0 } by bits
}

// Packing reads back.

proof fn header_reads_back(
  bytes: [u8],
  width: Extent,
  height: Extent,
  color_bits: ColorBits,
  layout: Layout,
  rest: [u8],
) {
  require bytes.size <= 1 << 48, bytes == header(width, height, color_bits, layout) + rest

  spec yarn_size = if layout is :yarns { 2 * height } else { 0 }
  spec planes = if layout is :yarns { 1 } else { color_bits }

  require layout is :planes or color_bits <= 8
  require rest.size == yarn_size + width * ((height + 7) / 8 * planes) + block_size

  claim open(bytes) is some(chart)
    and chart.width == width
    and chart.height == height
    and chart.color_bits == color_bits
    and chart.layout == layout
    and chart.yarns == rest
    and chart.bits == rest[yarn_size..]

  second = leb128.encoding(width).size
  third = second + leb128.encoding(height).size
  fourth = third + leb128.encoding(color_bits).size
  leb128.reads_back(bytes[0..], u64(width))
  leb128.reads_back(bytes[second..], u64(height))
  leb128.reads_back(bytes[third..], u64(color_bits))
  leb128.reads_back(bytes[fourth..], u64(Int(layout)))
  prove bytes[fourth + leb128.encoding(Int(layout)).size..] == rest
}

spec fn has_colors_below(grid: Grid, limit: Int) -> Bool {
  limit > 0 and every color in grid.stitches { color < limit }
}

proof fn one_more_row(rows: Rows, before: [u8], after: [u8], y: Int) {
  spec start = 2 * rows.height + y / 8 * rows.width

  require 0 <= y < rows.height, rows.are_in(before, y), after.size == before.size

  spec bit = u8(1 << (y % 8))

  require every i in 0..after.size {
    if i >= start {
      after[i] & ~bit == before[i] & ~bit
    } else {
      i == y or i == rows.height + y or after[i] == before[i]
    }
  }

  require every x in 0..rows.width {
    byte_at(after, start + x) & bit == (if rows.color(x, y) != byte_at(after, y) { bit } else { 0 })
      and (rows.color(x, y) == byte_at(after, y)
        or rows.color(x, y) == byte_at(after, rows.height + y))
      and (y == 0 or rows.keeps_yarn(after, x, y))
  }

  claim rows.are_in(after, y + 1)

  prove every x in 0..rows.width { rows.is_packed_at(after, x, y) }
}

pub proof fn yarns_read_back(bytes: [u8], packed: [u8], rows: Rows, color_bits: ColorBits) {
  require bytes.size <= 1 << 48,
    bytes == header(rows.width, rows.height, color_bits, :yarns) + packed
  require color_bits <= 8, rows.are_in(packed, rows.height)
  require every y in 0..rows.height {
    every x in 0..rows.width { rows.color(x, y) < 1 << color_bits }
  }

  claim open(bytes) is some(chart)
    and chart.width == rows.width
    and chart.height == rows.height
    and chart.is_well_packed()
    and every y in 0..rows.height {
      every x in 0..rows.width { chart.color(x, y) == rows.color(x, y) }
    }

  header_reads_back(bytes, rows.width, rows.height, color_bits, :yarns, packed)
  if open(bytes) is some(chart) { yarns_show_rows(chart, packed, rows) }
}

proof fn yarns_show_rows(chart: Strips, packed: [u8], rows: Rows) {
  require chart.layout is :yarns, chart.width == rows.width, chart.height == rows.height
  require rows.are_in(packed, rows.height),
    chart.yarns == packed,
    chart.bits == packed[2 * rows.height..]
  claim every y in 0..rows.height {
    every x in 0..rows.width {
      chart.color(x, y) == rows.color(x, y) and chart.keeps_yarn(x, y)
    }
  }

  prove every y in 0..rows.height {
    every x in 0..rows.width {
      rows.is_packed_at(packed, x, y)
        and chart.bit_at(0, x, y) == (rows.color(x, y) != byte_at(packed, y))
        and chart.color(x, y) == rows.color(x, y)
    }
  }
}

spec fn has_color_bit(grid: Grid, plane: Int, x: Int, y: Int) -> Bool {
  0 <= plane < 32 and (grid.color(x, y) >> plane) & 1 == 1
}

spec fn is_strip(bytes: [u8], grid: Grid, plane: Int, strip: Int) -> Bool {
  every x in 0..grid.width {
    every r in 0..min(grid.height - 8 * strip, 8) {
      is_set(byte_at(bytes, x), r) == has_color_bit(grid, plane, x, 8 * strip + r)
    }
  }
}

spec fn has_strips(bytes: [u8], grid: Grid, plane: Int, count: Int) -> Bool {
  opaque
  bytes.size == count * grid.width and every y in 0..min(8 * count, grid.height) {
    every x in 0..grid.width {
      is_set(byte_at(bytes, y / 8 * grid.width + x), y % 8) == has_color_bit(grid, plane, x, y)
    }
  }
}

spec fn has_planes(bytes: [u8], grid: Grid, count: Int) -> Bool {
  opaque
  strips = (grid.height + 7) / 8
  bytes.size == grid.width * (strips * count) and every plane in 0..count {
    every y in 0..grid.height {
      every x in 0..grid.width {
        is_set(byte_at(bytes, (plane * strips + y / 8) * grid.width + x), y % 8)
          == has_color_bit(grid, plane, x, y)
      }
    }
  }
}

proof fn one_more_plane(earlier: [u8], bytes: [u8], grid: Grid, plane: Int) {
  spec strips = (grid.height + 7) / 8

  require plane >= 0, has_planes(earlier, grid, plane), has_strips(bytes, grid, plane, strips)

  claim has_planes(earlier + bytes, grid, plane + 1)

  prove every p in 0..plane + 1 {
    every y in 0..grid.height {
      every x in 0..grid.width {
        byte_at(earlier + bytes, (p * strips + y / 8) * grid.width + x)
          == if p < plane {
            byte_at(earlier, (p * strips + y / 8) * grid.width + x)
          } else {
            byte_at(bytes, y / 8 * grid.width + x)
          }
      }
    }
  }
}

proof fn planes_read_back(bytes: [u8], planes: [u8], grid: Grid, color_bits: ColorBits) {
  spec head = header(grid.width, grid.height, color_bits, :planes)

  require bytes.size <= 1 << 48, bytes.size == head.size + planes.size + block_size
  require (head + planes).is_prefix_of(bytes)
  require has_planes(planes, grid, color_bits), has_colors_below(grid, 1 << color_bits)

  claim open(bytes) is some(chart) and chart.shows(grid) and chart.is_well_packed()

  header_reads_back(bytes, grid.width, grid.height, color_bits, :planes, bytes[head.size..])
  if open(bytes) is some(chart) {
    prove every y in 0..grid.height {
      every x in 0..grid.width { chart.color(x, y) == grid.color(x, y) }
    } by {
      planes_show_stitch(chart, planes, grid, x, y, color_bits)
      keeps_low_bits(grid.color(x, y), color_bits)
    }
  }
}

proof fn planes_show_stitch(chart: Strips, planes: [u8], grid: Grid, x: Int, y: Int, count: Int) {
  require chart.width == grid.width, chart.height == grid.height, 0 <= count <= chart.color_bits
  require planes.is_prefix_of(chart.bits), has_planes(planes, grid, chart.color_bits)
  require 0 <= x < grid.width, 0 <= y < grid.height
  claim chart.low_bits(x, y, count) == grid.color(x, y) & Color((1 << count) - 1)

  if count > 0 {
    planes_show_stitch(chart, planes, grid, x, y, count - 1)
    prove ((count - 1) * ((grid.height + 7) / 8) + y / 8) * grid.width + x < planes.size
    prove chart.bit_at(count - 1, x, y) == has_color_bit(grid, count - 1, x, y)
  }
}

spec fn is_yarn(color: u8, yarns: (u8, u8)) -> Bool { color == yarns.0 or color == yarns.1 }

spec fn has_only(row: [u8], end: Int, width: Int, yarns: (u8, u8)) -> Bool {
  every x in 0..min(end, width) { is_yarn(byte_at(row, x), yarns) }
}

proof fn keeps_low_bits(color: Color, count: Int) {
  require 0 <= count <= 32, color < 1 << count
  claim color & Color((1 << count) - 1) == color by bits
}
