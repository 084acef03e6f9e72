// A chart as the index stores it, which a search reads in place:
//
//   a byte for whether it's flat or round
//   its title, and then the symbol of each color, as UTF-8 after their size as a varint
//   its packed stitches (strips.stet)
//
// In memory, a record is followed by a spare block.
import leb128
import ./charts { Chart, Knitting }
import ./strips { Strips }

// The text may come from a file, so it has to be checked before it's printed.
pub data Record { knitting: Knitting, title: [u8], palette: [u8], stitches: Strips }

// Returns a title such as "Cuff (mittens.chart:12)".
pub fn title(name: Str, file: Str, line: Size) -> Text {
  if name.is_empty() { "{file}:{line}" } else { "{name} ({file}:{line})" }
}

// Returns a record that still needs its stitches.
pub fn start(knitting: Knitting, title: Str, palette: [u8]) -> List<u8> {
  var bytes = List<u8>()
  bytes.push(u8(Int(knitting)))
  for text in [title.bytes, palette] {
    leb128.put(edit bytes, u64(text.size))
    bytes.extend(text)
  }

  bytes
}

pub fn palette_text(symbols: [charts.Symbol]) -> Text {
  var text = ""
  for symbol in symbols { text.push_char(symbol) }
  text
}

pub fn pack(chart: Chart, file: Str) -> List<u8> {
  var bytes =
    start(chart.knitting, title(chart.name, file, chart.line), palette_text(chart.palette))
  strips.pack(chart.grid, edit bytes)
  bytes
}

// Returns none unless the bytes are a record and a spare block.
pub inline fn open(bytes: [u8]) -> Record? {
  knitting = try Knitting.all.get(try bytes.first())
  var at = 1
  title = try read_text(bytes, edit at)
  palette = try read_text(bytes, edit at)
  Record { knitting, title, palette, stitches: try strips.open(bytes[at..]) }
}

inline fn read_text(bytes: [u8], edit at: Int) -> [u8]? {
  size = try Size.of(try leb128.read(bytes, edit at))
  text = try bytes.slice(at, at + size)
  at += size
  text
}
