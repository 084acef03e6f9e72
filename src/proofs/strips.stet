part of strips

proof fn column_has_bit(
  chart: Strips,
  bit: Bit,
  strip: Int,
  x: Int,
  plane: Int,
  kept: u8,
  flipped: u8,
) {
  require strip >= 0
  require if bit is :color(n) and chart.layout is :yarns {
    plane == 0 and every row in 0..8 {
      is_set(flipped, row) == is_set(chart.yarn(false, 8 * strip + row), n)
        and is_set(kept ^ flipped, row) == is_set(chart.yarn(true, 8 * strip + row), n)
    }
  } else {
    kept == 0xff and flipped == 0 and plane == if bit is :color(n) { n } else { 0 }
  }

  spec byte =
    byte_at(chart.bits, (plane * ((chart.height + 7) / 8) + strip) * chart.width + chart.wrap(x))
  claim chart.is_column(bit, strip, x, (byte & kept) ^ flipped)

  prove every row in 0..8 {
    chart.bit_at(plane, chart.wrap(x), 8 * strip + row) == is_set(byte, row)
  }

  prove every row in 0..8 {
    is_set((byte & kept) ^ flipped, row)
      == if is_set(byte, row) { is_set(kept ^ flipped, row) } else { is_set(flipped, row) }
  }
}

// Two stitches have the same color exactly if each bit of it is the same.
pub proof fn same_bits_same_color(chart: Strips, x: Int, y: Int, other_x: Int, other_y: Int) {
  require chart.is_well_packed()
  require 0 <= x < chart.width, 0 <= y < chart.height
  require 0 <= other_x < chart.width, 0 <= other_y < chart.height
  claim (chart.color(x, y) == chart.color(other_x, other_y)) == every n in 0..chart.color_bits {
    chart.has(:color(n), x, y) == chart.has(:color(n), other_x, other_y)
  }

  if chart.layout is :planes {
    same_low_bits(chart, x, y, other_x, other_y, chart.color_bits)
  } else {
    prove chart.color(x, y) < 1 << chart.color_bits
      and chart.color(other_x, other_y) < 1 << chart.color_bits
    same_byte(
      chart.yarn(chart.bit_at(0, x, y), y),
      chart.yarn(chart.bit_at(0, other_x, other_y), other_y),
      chart.color_bits,
    )
  }
}

proof fn same_byte(a: u8, b: u8, bits: Int) {
  require 1 <= bits <= 8, a < 1 << bits, b < 1 << bits
  claim (a == b) == every n in 0..8 { n >= bits or is_set(a, n) == is_set(b, n) } by bits
}

proof fn same_low_bits(chart: Strips, x: Int, y: Int, other_x: Int, other_y: Int, count: Int) {
  require 0 <= count <= 32
  claim chart.low_bits(x, y, count) < 1 << count
    and chart.low_bits(other_x, other_y, count) < 1 << count
  claim (chart.low_bits(x, y, count) == chart.low_bits(other_x, other_y, count))
    == every n in 0..count { chart.bit_at(n, x, y) == chart.bit_at(n, other_x, other_y) }

  if count > 0 {
    same_low_bits(chart, x, y, other_x, other_y, count - 1)
    one_more_bit(chart.low_bits(x, y, count - 1), chart.bit_at(count - 1, x, y), count - 1)
    one_more_bit(
      chart.low_bits(other_x, other_y, count - 1),
      chart.bit_at(count - 1, other_x, other_y),
      count - 1,
    )
  }
}

proof fn one_more_bit(low: Color, bit: Bool, count: Int) {
  require 0 <= count < 32, low < 1 << count
  claim low | (Color(bit) <<% count) == low + if bit { 1 << count } else { 0 } by bits
}
