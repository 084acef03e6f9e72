// A chart as the index stores it, which a search reads in place:
//
//   a byte for whether it's flat or round
//   its title, and then the symbol of each color, as UTF-8 after their size as a varint
//   its packed stitches (strips.stet)
//
// In memory, a record is followed by a spare block.
import leb128
import ./charts { Chart, Knitting }
import ./strips { Strips }

// The text may come from a file, so it has to be checked before it's printed.
pub data Record { knitting: Knitting, title: [u8], palette: [u8], stitches: Strips }

// Returns a title such as "Cuff (mittens.chart:12)".
pub fn title(name: Str, file: Str, line: Size) -> Text {
  claim result.bytes == title_of(name.bytes, file, line)

  if name.is_empty() { "{file}:{line}" } else { "{name} ({file}:{line})" }
}

pub spec fn title_of(name: [u8], file: Str, line: Int) -> [u8] {
  opaque
  place = file.bytes + [':'] + signed_decimal(line)
  if name.is_empty() { place } else { name + " (".bytes + place + [')'] }
}

// Returns a record that still needs its stitches.
pub fn start(knitting: Knitting, title: Str, palette: [u8]) -> List<u8> {
  claim result == head(knitting, title.bytes, palette)

  var bytes = List<u8>()
  bytes.push(u8(Int(knitting)))
  for text in [title.bytes, palette] {
    leb128.put(edit bytes, u64(text.size))
    bytes.extend(text)
  }

  bytes
}

pub spec fn head(knitting: Knitting, title: [u8], palette: [u8]) -> [u8] {
  [u8(Int(knitting))]
    + leb128.encoding(title.size)
    + title
    + leb128.encoding(palette.size)
    + palette
}

pub proof fn head_reads_back(bytes: [u8], knitting: Knitting, title: [u8], palette: [u8]) {
  spec size = head(knitting, title, palette).size

  require bytes.size <= 1 << 48, head(knitting, title, palette).is_prefix_of(bytes)

  claim if strips.open(bytes[size..]) is some(stitches) {
    open(bytes) is some(record)
      and record.knitting == knitting
      and record.title == title
      and record.palette == palette
      and record.stitches == stitches
  }
}

pub fn palette_text(symbols: [charts.Symbol]) -> Text {
  claim result.bytes == utf8_of_all(symbols)

  var text = ""
  for symbol in symbols { text.push_char(symbol) }

  text
}

pub spec fn utf8_of_all(symbols: [charts.Symbol]) -> [u8] {
  last = symbols.last() else return []
  utf8_of_all(symbols[..symbols.size - 1]) + "{last}".bytes
}

// Whether a record reads back as this chart, and the search can rely on its packing.
pub spec fn holds(bytes: [u8], chart: Chart, file: Str) -> Bool {
  opaque
  bytes.size <= 1 << 48
    and open(bytes) is some(record)
    and record.knitting == chart.knitting
    and record.title == title_of(chart.name.bytes, file, chart.line)
    and record.palette == utf8_of_all(chart.palette)
    and record.stitches.shows(chart.grid)
    and record.stitches.is_well_packed()
}

pub fn pack(chart: Chart, file: Str) -> List<u8> {
  claim holds(result, chart, file)

  (heading, palette) = (title(chart.name, file, chart.line), palette_text(chart.palette))
  var bytes = start(chart.knitting, heading, palette)
  strips.pack(chart.grid, edit bytes)
  bytes
}

// Returns none unless the bytes are a record and a spare block.
pub inline fn open(bytes: [u8]) -> Record? {
  knitting = try Knitting.all.get(try bytes.first())
  var at = 1
  title = try read_text(bytes, edit at)
  palette = try read_text(bytes, edit at)
  Record { knitting, title, palette, stitches: try strips.open(bytes[at..]) }
}

inline fn read_text(bytes: [u8], edit at: Int) -> [u8]? {
  size = try Size.of(try leb128.read(bytes, edit at))
  text = try bytes.slice(at, at + size)
  at += size
  text
}
