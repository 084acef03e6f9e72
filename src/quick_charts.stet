// Packs the usual kind of chart file straight from its text: rows of ASCII with nothing around
// them, and at most two colors in each. Anything else is left to charts.parse, mistakes included.
import ./blocks { block_size }
import ./charts { Heading, Mistake }
import ./records
import ./strips { Rows }

// Returns a record for each chart in a file.
pub fn records_of(take text: List<u8>, file: Str) -> List<List<u8>> fails Mistake {
  tested claim same as plain_records_of

  size = text.size
  text.grow_by(block_size, 0)
  if pack_usual(text, size, file) is some(packed) { return packed }
  text.truncate(size)
  plain_records_of(text, file)
}

fn plain_records_of(take text: List<u8>, file: Str) -> List<List<u8>> fails Mistake {
  charts.parse(text).map(chart => records.pack(chart, file))
}

// The file is the first `size` bytes of `text`, and a spare block follows.
fn pack_usual(text: [u8], size: Size, file: Str) -> List<List<u8>>? {
  var packed = List<List<u8>>(), heading: Heading? = none, heading_line = 0
  var at = if text.starts_with(charts.byte_order_mark) { charts.byte_order_mark.size } else { 0 }
  var number = 1
  while at < size {
    raw_line = text[at..at + text[at..size].find_or_end('\n')]
    line = (try raw_line.utf8()).trim()
    is_ignored = line.is_empty() or charts.is_note(line)
    if is_ignored or charts.parse_heading(line) is not none {
      if not is_ignored {
        if heading is not none { return none }
        (heading, heading_line) = (charts.parse_heading(line), number)
      }

      (at, number) = (at + raw_line.size + 1, number + 1)
      continue
    }

    if heading is none {
      if not packed.is_empty() { return none }
      (heading, heading_line) = (Heading { knitting: :flat, name: "" }, number)
    }

    rows = rows_from(text[at..], size - at, raw_line)
    packed.push(try pack_rows(rows, try heading.take(), file, heading_line))
    (at, number) = (at + rows.height * rows.pitch, number + rows.height)
  }

  if heading is none { packed } else { none }
}

// Takes in each line that ends where the first one does. If one of those isn't a row, it has a
// character that `pack_rows` refuses, or three different ones as a heading or a note does.
fn rows_from(text: [u8], size: Size, first: [u8]) -> Rows {
  pitch = first.size + 1
  has_returns = first.ends_with("\r")
  width = first.size - Int(has_returns)
  var height = 1
  loop {
    end = height * pitch + width
    if end > size { break }
    if end < size
        and (text[end + Int(has_returns)] != '\n' or (has_returns and text[end] != '\r')) {
      break
    }

    height += 1
  }

  Rows { bytes: text, width, height, pitch }
}

fn pack_rows(rows: Rows, heading: Heading, file: Str, line: Size) -> List<u8>? {
  var stitches = try strips.pack_yarns(rows)

  // The yarns are symbols so far. Colors are numbered as they first appear.
  var palette = List<u8>(), numbers = [u8(0); 256]  // 1 more than each symbol's color, or 0.
  for y in 0..rows.height {
    for at in [y, rows.height + y] {
      symbol = stitches[at]
      if numbers[symbol] == 0 {
        if symbol < '!' or symbol > '~' { return none }
        palette.push(symbol)
        numbers[symbol] = u8(palette.size)
      }

      stitches[at] = numbers[symbol] - 1
    }
  }

  var record = records.start(heading.knitting, records.title(heading.name, file, line), palette)
  strips.add_header(
    edit record,
    rows.width,
    rows.height,
    strips.bits_for(u32(palette.size - 1)),
    :yarns,
  )
  record.extend(stitches)
  record
}
