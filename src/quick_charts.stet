// Packs the usual kind of chart file straight from its text: rows of ASCII with nothing around
// them, and at most two colors in each. Anything else is left to charts.parse, mistakes included.
import ./blocks { block_size, byte_at }
import ./charts { Chart, Heading, Knitting, Mistake }
import ./records
import ./strips { Rows }
import ./usual { Outline, Sketch, is_visible, palette_of, with_symbol }

part proofs/quick_charts

// Returns a record for each chart in a file.
pub fn records_of(take text: List<u8>, file: Str) -> List<List<u8>> fails Mistake {
  // It gives the plain reader's charts, or its mistake.
  claim if charts.parse(old text) returns found { succeeds and hold_all(result, found, file) }
  claim if charts.parse(old text) fails mistake { fails mistake }

  // They're even the same bytes, though nothing relies on that.
  tested claim same as plain_records_of

  size = text.size
  text.grow_by(block_size, 0)
  if pack_usual(text, size, file) is some(packed) {
    proof readers_agree(old text, packed, file)
    return packed
  }

  text.truncate(size)
  plain_records_of(text, file)
}

spec fn hold_all(packed: [List<u8>], found: [Chart], file: Str) -> Bool {
  packed.size == found.size and every i, chart in found { records.holds(packed[i], chart, file) }
}

fn plain_records_of(take text: List<u8>, file: Str) -> List<List<u8>> fails Mistake {
  charts.parse(text).map(chart => records.pack(chart, file))
}

// The file is the first `size` bytes of `text`, and a spare block follows.
fn pack_usual(text: [u8], size: Size, file: Str) -> List<List<u8>>? {
  proved require size + block_size == text.size, every i in size..text.size { text[i] == 0 }
  claim if result is some(packed) {
    usual.sketches(text[..size]) is some(all) and are_records(all, packed, file)
  }

  var packed = List<List<u8>>(), heading: Heading? = none, heading_line: Size = 0
  var at: Size = if text[..size].starts_with(charts.byte_order_mark) {
    charts.byte_order_mark.size
  } else {
    0
  }

  var number: Size = 1
  spec var outline = Outline {}
  while at < size {
    invariant outline.with_lines(lines_from(text[..size], at), number)
      == usual.sketches(text[..size])
    invariant are_records(outline.all(), packed, file)
      and is_heading(outline, heading, heading_line)

    (raw_line, pitch) = line_at(text[..size], at)
    line = (try raw_line.utf8()).trim()
    if line.has('\r') { return none }
    is_ignored = line.is_empty() or charts.is_note(line)
    if is_ignored or charts.parse_heading(line) is not none {
      if not is_ignored {
        if heading is not none { return none }
        (heading, heading_line) = (charts.parse_heading(line), number)
      }

      prove outline.with_line(raw_line, number) is some(next)
        and next.all() == outline.all()
        and is_heading(next, heading, heading_line)
      spec outline = outline.with_line(raw_line, number) else outline
      (at, number) = (at + pitch, number + 1)
      continue
    }

    if heading is none {
      if not packed.is_empty() { return none }
      (heading, heading_line) = (Heading { knitting: :flat, name: "" }, number)
    }

    rows = rows_from(text[at..], size - at, raw_line.size, pitch)
    chart = try heading.take()
    spec empty = Sketch { name: chart.name.bytes, line: heading_line, knitting: chart.knitting }
    packed.push(try pack_rows(rows, chart, file, heading_line))
    proof rows_are_read(text, size, at, rows, outline, number, empty, rows.height)
    spec outline = Outline { done: outline.done, open: with_rows(empty, rows, rows.height) }
    (at, number) = (at + rows.height * rows.pitch, number + rows.height)
  }

  if heading is none { packed } else { none }
}

// Returns a line without its ending, and how far it is to the next one.
inline fn line_at(text: [u8], at: Size) -> ([u8], Size) {
  proved require at < text.size
  claim lines_from(text, at) == [result.0] + lines_from(text, at + result.1)
  claim result.0 == text[at..at + result.0.size]
    and ends_line(text[at..], result.0.size, result.1 - result.0.size)

  rest = text[at..]
  end = rest.find_or_end('\n')
  has_return = 0 < end < rest.size and rest[end - 1] == '\r'
  (rest[..end - Int(has_return)], end + 1)
}

// Takes in each line that ends where the first one does. If one of those isn't a row, it has a
// character that `pack_rows` refuses, or three different ones as a heading or a note does.
fn rows_from(text: [u8], size: Size, width: Size, pitch: Size) -> Rows {
  proved require size + block_size == text.size, every i in size..text.size { text[i] == 0 }
  proved require ends_line(text[..size], width, pitch - width)
  claim result.bytes == text and result.width == width and result.pitch == pitch
  claim are_lines(result, size, result.height)

  has_returns = pitch - width == 2
  var height: Size = 1
  loop {
    end = height * pitch + width
    if end > size { break }
    if end < size
        and (text[end + Int(has_returns)] != '\n' or (has_returns and text[end] != '\r')) {
      break
    }

    height += 1
  }

  Rows { bytes: text, width, height, pitch }
}

fn pack_rows(rows: Rows, heading: Heading, file: Str, line: Size) -> List<u8>? {
  spec empty = Sketch { name: heading.name.bytes, line, knitting: heading.knitting }
  claim if result is some(record) {
    (every y in 0..rows.height { is_usual_row(rows, y) })
      and is_record(with_rows(empty, rows, rows.height), record, file)
  }

  var stitches = try strips.pack_yarns(rows)
  spec yarns = stitches

  // The yarns are symbols so far. Colors are numbered as they first appear.
  var palette = List<u8>(), numbers: Numbers = [0; 256]
  for y in 0..rows.height {
    invariant are_numbers(numbers, palette) and palette == palette_of(symbols_of(rows, y))

    spec (before, earlier) = (stitches, numbers)
    (first, second) = (stitches[y], stitches[rows.height + y])
    stitches[y] = try color_of(first, edit palette, edit numbers)
    stitches[rows.height + y] = try color_of(second, edit palette, edit numbers)
    proof one_more_palette(rows, yarns, y, before, earlier)
  }

  title = records.title(heading.name, file, line)
  color_bits = strips.bits_for(u32(palette.size - 1))
  var record = records.start(heading.knitting, title, palette)
  strips.add_header(edit record, rows.width, rows.height, color_bits, :yarns)
  record.extend(stitches)
  proof renumbered_reads_back(
    rows, yarns, stitches, numbers, palette, color_bits, empty, file, record,
  )
  prove every y in 0..rows.height { is_usual_row(rows, y) } by {
    row_is_usual(rows, yarns, stitches, numbers, palette, y)
  }

  record
}

// For each symbol, 1 more than its color, or 0 if it has none yet.
type Numbers = [u8; 256]

// Returns none unless the symbol is visible ASCII.
inline fn color_of(symbol: u8, edit palette: List<u8>, edit numbers: Numbers) -> u8? {
  proved require are_numbers(numbers, palette)
  claim if result is some(color) {
    are_numbers(numbers, palette)
      and palette == with_symbol(old palette, symbol)
      and numbers[symbol] == color + 1
      and every other: u8 {
        (old numbers)[other] == 0 or numbers[other] == (old numbers)[other]
      }
  }

  if numbers[symbol] == 0 {
    if symbol < '!' or symbol > '~' { return none }
    palette.push(symbol)
    numbers[symbol] = u8(palette.size)
  }

  numbers[symbol] - 1
}
