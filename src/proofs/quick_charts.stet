// Why the quick reader's records are the plain reader's charts.
part of quick_charts

// Whether a record reads back as a chart that's written this way.
spec fn is_record(sketch: Sketch, bytes: [u8], file: Str) -> Bool {
  opaque
  palette = palette_of(sketch.symbols)
  bytes.size <= 1 << 48
    and records.open(bytes) is some(record)
    and record.knitting == sketch.knitting
    and record.title == records.title_of(sketch.name, file, sketch.line)
    and record.palette == palette
    and record.stitches.width == sketch.width
    and record.stitches.height == sketch.height
    and record.stitches.is_well_packed()
    and every y in 0..sketch.height {
      every x in 0..sketch.width {
        palette.get(Int(record.stitches.color(x, y)))
          == byte_at(sketch.symbols, y * sketch.width + x)
      }
    }
}

spec fn are_records(all: [Sketch], packed: [List<u8>], file: Str) -> Bool {
  all.size == packed.size and every i, sketch in all { is_record(sketch, packed[i], file) }
}

proof fn readers_agree(text: List<u8>, packed: [List<u8>], file: Str) {
  require usual.sketches(text) is some(all) and are_records(all, packed, file)
  claim every found: List<Chart> {
    if usual.sketches(text) is some(all) and usual.are_charts(all, found) {
      hold_all(packed, found, file)
    }
  } by {
    all_agree(usual.sketches(text) else [], packed, found, file)
  }
}

proof fn all_agree(all: [Sketch], packed: [List<u8>], found: [Chart], file: Str) {
  require are_records(all, packed, file), usual.are_charts(all, found)
  claim hold_all(packed, found, file)

  prove every i, chart in found { records.holds(packed[i], chart, file) } by {
    one_agrees(all[i], packed[i], chart, file)
  }
}

proof fn one_agrees(sketch: Sketch, bytes: [u8], chart: Chart, file: Str) {
  require is_record(sketch, bytes, file), sketch.is_chart(chart)
  claim records.holds(bytes, chart, file)

  unfold is_record(sketch, bytes, file)
  palette = palette_of(sketch.symbols)
  prove every symbol in palette { symbol < 128 } by { prove sketch.symbols.has(symbol) }
  ascii_palette(chart.palette, palette)
  if records.open(bytes) is some(record) {
    prove every y in 0..sketch.height {
      every x in 0..sketch.width { record.stitches.color(x, y) == chart.grid.color(x, y) }
    }
  }
}

proof fn ascii_palette(symbols: [charts.Symbol], palette: [u8]) {
  require symbols.size == palette.size,
    every i, symbol in symbols { Int(symbol) == palette[i] and palette[i] < 128 }
  claim records.utf8_of_all(symbols) == palette

  if symbols.size > 0 {
    ascii_palette(symbols[..symbols.size - 1], palette[..palette.size - 1])
  }
}

// Lines.

spec fn lines_from(text: [u8], at: Int) -> List<List<u8>> {
  if 0 <= at < text.size { text[at..].line_list() } else { [] }
}

// Whether the text ends at `end`, or has an ending of this size there.
spec fn ends_line(text: [u8], end: Int, size: Int) -> Bool {
  1 <= size <= 2
    and 0 <= end <= text.size
    and (end == text.size
      or (byte_at(text, end + size - 1) == '\n' and (size == 1 or text[end] == '\r')))
}

spec fn are_lines(rows: Rows, size: Int, count: Int) -> Bool {
  0 <= size <= rows.bytes.size and every y in 0..count {
    ends_line(rows.bytes[..size], y * rows.pitch + rows.width, rows.pitch - rows.width)
  }
}

spec fn is_heading(outline: Outline, heading: Heading?, line: Int) -> Bool {
  if heading is some(Heading { knitting, name }) {
    outline.open == Sketch { name: name.bytes, line, knitting }
  } else {
    not outline.needs_rows()
  }
}

spec fn row_of(rows: Rows, y: Int) -> [u8] {
  opaque

  claim result.size == rows.width and every x in 0..rows.width { result[x] == rows.color(x, y) }

  range_list(0, rows.width).map(x => rows.color(x, y))
}

spec fn symbols_of(rows: Rows, count: Int) -> [u8] {
  if count <= 0 { [] } else { symbols_of(rows, count - 1) + row_of(rows, count - 1) }
}

spec fn with_rows(empty: Sketch, rows: Rows, count: Int) -> Sketch {
  Sketch { ..empty, width: rows.width, height: count, symbols: symbols_of(rows, count) }
}

spec fn has_two_symbols(row: [u8]) -> Bool {
  every i in 0..row.size {
    every j in 0..row.size { row[i] == row[0] or row[j] == row[0] or row[i] == row[j] }
  }
}

spec fn is_usual_row(rows: Rows, y: Int) -> Bool {
  opaque
  is_visible(row_of(rows, y)) and has_two_symbols(row_of(rows, y))
}

// A note or a heading has three different symbols, so it's never taken for a row.
proof fn row_is_no_other_line(row: [u8]) {
  require row.size > 0, is_visible(row), has_two_symbols(row)
  claim is_utf8(row)
    and row.trim() == row
    and usual.indent_of(row).is_empty()
    and not usual.is_note(row)
    and usual.knitting_of(row) is none
}

proof fn row_is_line(text: [u8], at: Int, row: [u8], pitch: Int) {
  require at >= 0, row.size > 0, is_visible(row), ends_line(text, at + row.size, pitch - row.size)
  require every x in 0..row.size { text[at + x] == row[x] }
  claim lines_from(text, at) == [row] + lines_from(text, at + pitch)
}

proof fn rows_are_read(
  text: [u8],
  size: Size,
  at: Size,
  rows: Rows,
  outline: Outline,
  number: Int,
  empty: Sketch,
  count: Int,
) {
  require at <= size <= text.size, rows.bytes == text[at..], are_lines(rows, size - at, rows.height)
  require every y in 0..rows.height { is_usual_row(rows, y) }
  require outline.begun(number) == empty,
    empty.height == 0,
    empty.indent.is_empty(),
    empty.symbols.is_empty(),
    1 <= count <= rows.height

  spec after = Outline { done: outline.done, open: with_rows(empty, rows, count) }
  claim outline.with_lines(lines_from(text[..size], at), number)
    == after.with_lines(lines_from(text[..size], at + count * rows.pitch), number + count)

  y = count - 1
  (row, start) = (row_of(rows, y), at + y * rows.pitch)
  before = if y == 0 {
    outline
  } else {
    Outline { done: outline.done, open: with_rows(empty, rows, y) }
  }

  if y > 0 {
    rows_are_read(text, size, at, rows, outline, number, empty, y)
  }

  prove ends_line(rows.bytes[..size - at], y * rows.pitch + rows.width, rows.pitch - rows.width)
  row_is_no_other_line(row)
  row_is_line(text[..size], start, row, rows.pitch)
  prove before.with_line(row, number + y) == after
  prove before.with_lines(lines_from(text[..size], start), number + y)
    == after.with_lines(lines_from(text[..size], start + rows.pitch), number + count)
}

// Numbering the colors.

spec fn are_numbers(numbers: Numbers, palette: [u8]) -> Bool {
  is_visible(palette)
    and (every color, symbol in palette { numbers[symbol] == color + 1 })
    and every symbol: u8 {
      numbers[symbol] == 0 or palette.get(numbers[symbol] - 1) == symbol
    }
}

// Whether the yarns of the first `count` rows have been given their numbers, and the rest is as it
// was.
spec fn is_renumbered(
  stitches: [u8],
  yarns: [u8],
  height: Int,
  count: Int,
  numbers: Numbers,
) -> Bool {
  stitches.size == yarns.size and every i, symbol in yarns {
    if i < count or height <= i < height + count {
      stitches[i] + 1 == numbers[symbol]
    } else {
      stitches[i] == symbol
    }
  }
}

// The palette after the start of a row in two yarns.
proof fn palette_in_row(earlier: [u8], row: [u8], first: u8, second: u8, count: Int) {
  spec palette = palette_of(earlier)

  require 0 < count <= row.size, every symbol in row { symbol == first or symbol == second }
  require palette.has(first) or palette.has(second) or row[0] == first

  spec with_first = if row[..count].has(first) { with_symbol(palette, first) } else { palette }
  claim palette_of(earlier + row[..count])
    == if row[..count].has(second) { with_symbol(with_first, second) } else { with_first }

  if count > 1 { palette_in_row(earlier, row, first, second, count - 1) }
}

proof fn one_more_palette(rows: Rows, yarns: [u8], y: Int, stitches: [u8], numbers: Numbers) {
  spec palette = palette_of(symbols_of(rows, y))

  require 0 <= y < rows.height, rows.are_in(yarns, rows.height), rows.takes_up_yarns(yarns, y)
  require are_numbers(numbers, palette), is_renumbered(stitches, yarns, rows.height, y, numbers)

  spec (first, second) = (byte_at(yarns, y), byte_at(yarns, rows.height + y))
  claim palette_of(symbols_of(rows, y + 1)) == with_symbol(with_symbol(palette, first), second)

  row = row_of(rows, y)
  prove every x in 0..rows.width { row[x] == first or row[x] == second }

  prove y == 0 or (palette.has(yarns[y - 1]) and palette.has(yarns[rows.height + y - 1])) by {
    if y > 0 {
      prove numbers[yarns[y - 1]] != 0 and numbers[yarns[rows.height + y - 1]] != 0
    }
  }

  palette_in_row(symbols_of(rows, y), row, first, second, row.size)
}

proof fn stitch_has_number(
  rows: Rows,
  yarns: [u8],
  stitches: [u8],
  numbers: Numbers,
  x: Int,
  y: Int,
) {
  require rows.are_in(yarns, rows.height),
    is_renumbered(stitches, yarns, rows.height, rows.height, numbers)
  require 0 <= x < rows.width, 0 <= y < rows.height
  claim numbers[rows.color(x, y)] != 0 and rows.is_packed_at(yarns, x, y)
  claim numbers[byte_at(yarns, y)] == byte_at(stitches, y) + 1
  claim numbers[byte_at(yarns, rows.height + y)] == byte_at(stitches, rows.height + y) + 1
}

proof fn row_is_usual(
  rows: Rows,
  yarns: [u8],
  stitches: [u8],
  numbers: Numbers,
  palette: [u8],
  y: Int,
) {
  require rows.are_in(yarns, rows.height),
    is_renumbered(stitches, yarns, rows.height, rows.height, numbers)
  require are_numbers(numbers, palette), 0 <= y < rows.height
  claim is_usual_row(rows, y)
}

proof fn symbol_of_stitch(rows: Rows, count: Int, x: Int, y: Int) {
  require 0 <= x < rows.width, y >= 0, count >= 0
  claim symbols_of(rows, count).size == count * rows.width
  claim if y < count {
    y * rows.width + x < count * rows.width
      and byte_at(symbols_of(rows, count), y * rows.width + x) == rows.color(x, y)
  }

  if count > 0 { symbol_of_stitch(rows, count - 1, x, y) }
}

// The same rows in the colors' numbers are packed as the renumbered yarns.
proof fn numbered_rows(
  rows: Rows,
  numbered: Rows,
  yarns: [u8],
  stitches: [u8],
  numbers: Numbers,
  palette: [u8],
) {
  require rows.are_in(yarns, rows.height),
    is_renumbered(stitches, yarns, rows.height, rows.height, numbers)
  require are_numbers(numbers, palette),
    numbered.width == rows.width,
    numbered.height == rows.height
  require every y in 0..rows.height {
    every x in 0..rows.width { numbered.color(x, y) + 1 == numbers[rows.color(x, y)] }
  }

  claim numbered.are_in(stitches, rows.height)
}

proof fn renumbered_reads_back(
  rows: Rows,
  yarns: [u8],
  stitches: [u8],
  numbers: Numbers,
  palette: [u8],
  color_bits: strips.ColorBits,
  empty: Sketch,
  file: Str,
  bytes: [u8],
) {
  spec title = records.title_of(empty.name, file, empty.line)
  spec head = records.head(empty.knitting, title, palette)

  require rows.are_in(yarns, rows.height),
    is_renumbered(stitches, yarns, rows.height, rows.height, numbers)
  require are_numbers(numbers, palette), palette == palette_of(symbols_of(rows, rows.height))
  require color_bits <= 8,
    palette.size <= 1 << color_bits,
    bytes.size <= 1 << 48,
    rows.bytes.size <= 1 << 48
  require bytes == head + strips.header(rows.width, rows.height, color_bits, :yarns) + stitches

  claim is_record(with_rows(empty, rows, rows.height), bytes, file)

  numbered = Rows { ..rows, bytes: rows.bytes.map(symbol => numbers[symbol] -% 1) }
  prove every y in 0..rows.height {
    every x in 0..rows.width {
      numbered.color(x, y) + 1 == numbers[rows.color(x, y)]
        and palette.get(numbered.color(x, y))
          == byte_at(symbols_of(rows, rows.height), y * rows.width + x)
    }
  } by {
    stitch_has_number(rows, yarns, stitches, numbers, x, y)
    symbol_of_stitch(rows, rows.height, x, y)
  }

  numbered_rows(rows, numbered, yarns, stitches, numbers, palette)
  strips.yarns_read_back(bytes[head.size..], stitches, numbered, color_bits)
  records.head_reads_back(bytes, empty.knitting, title, palette)
}
