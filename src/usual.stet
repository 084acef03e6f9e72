// What the usual kind of chart file means: one with no mistakes, whose stitches are all ASCII. Only
// claims use this. Both readers are proved to follow it, and so to agree.
import ./charts { Chart, Knitting, Symbol }
import ./grid { Color }

// A chart as it's written, with its symbols in reading order.
pub spec data Sketch {
  name: List<u8>,
  line: Int,
  knitting: Knitting,
  indent: List<u8> = [],
  width: Int = 0,
  height: Int = 0,
  symbols: List<u8> = [],
}

// The charts so far.
pub spec data Outline { done: List<Sketch> = [], open: Sketch? = none }

// Returns a file's charts, or none if it isn't the usual kind.
pub spec fn sketches(file: [u8]) -> List<Sketch>? { Outline {}.with_lines(lines_of(file), 1) }

pub spec fn lines_of(file: [u8]) -> List<List<u8>> {
  mark = charts.byte_order_mark.bytes
  (if mark.is_prefix_of(file) { file[mark.size..] } else { file }).line_list()
}

// The first of the lines has this number.
pub spec fn Outline.with_lines(self, lines: [List<u8>], number: Int) -> List<Sketch>? {
  decreases lines.size

  if lines.is_empty() {
    return if @needs_rows() { none } else { @all() }
  }

  next = @with_line(lines[0], number) else return none
  next.with_lines(lines[1..], number + 1)
}

pub spec fn Outline.with_line(self, raw_line: [u8], number: Int) -> Outline? {
  if not is_utf8(raw_line) { return none }
  line = raw_line.trim()
  if line.has('\r') { return none }
  if is_note(line) { return self }
  if line.is_empty() {
    return if @needs_rows() { self } else { Outline { done: @all() } }
  }

  if knitting_of(line) is some(knitting) {
    if @needs_rows() { return none }
    return Outline { done: @all(), open: Sketch { name: name_of(line), line: number, knitting } }
  }

  sketch = @begun(number) else return none
  indent = indent_of(raw_line)
  if not is_visible(line) { return none }
  if sketch.height > 0 and (indent != sketch.indent or line.size != sketch.width) { return none }
  Outline { done: @done, open: Sketch { ..sketch, indent }.with_row(line) }
}

// The chart that a row on this line belongs to.
pub spec fn Outline.begun(self, number: Int) -> Sketch? {
  if @open is none and @done.is_empty() {
    Sketch { name: [], line: number, knitting: :flat }
  } else {
    @open
  }
}

pub spec fn Outline.needs_rows(self) -> Bool { @open is some(sketch) and sketch.height <= 0 }

// The charts that have rows.
pub spec fn Outline.all(self) -> List<Sketch> {
  if @open is some(sketch) and sketch.height > 0 { @done + [sketch] } else { @done }
}

pub spec fn Sketch.with_row(self, row: [u8]) -> Sketch {
  Sketch { ..self, width: row.size, height: @height + 1, symbols: @symbols + row }
}

pub spec fn is_note(line: [u8]) -> Bool {
  opaque
  line.starts_with_no_case_ascii("note:".bytes)
}

// Returns none unless the line is a heading.
pub spec fn knitting_of(line: [u8]) -> Knitting? {
  opaque
  (word, name) = line.cut(':')
  if name is none { return none }
  if word.lower_ascii() == "flat".bytes { return Knitting.flat }
  if word.lower_ascii() == "round".bytes { Knitting.round } else { none }
}

pub spec fn name_of(heading: [u8]) -> [u8] {
  opaque
  (heading.cut(':').1 else []).trim()
}

// The spaces and tabs that a line starts with.
pub spec fn indent_of(raw_line: [u8]) -> [u8] {
  opaque
  raw_line[..raw_line.size - raw_line.trim_start().size].filter(byte => byte is ' ' | '\t')
}

pub spec fn is_visible(symbols: [u8]) -> Bool {
  every symbol in symbols { '!' <= symbol <= '~' }
}

// The different symbols, in order of first appearance.
pub spec fn palette_of(symbols: [u8]) -> [u8] {
  claim every j in 0..result.size {
    every i in 0..j { result[i] != result[j] }
  }

  claim every symbol: u8 { result.has(symbol) == symbols.has(symbol) }

  last = symbols.last() else return []
  with_symbol(palette_of(symbols[..symbols.size - 1]), last)
}

pub spec fn with_symbol(palette: [u8], symbol: u8) -> [u8] {
  if palette.has(symbol) { palette } else { palette + [symbol] }
}

// Whether these are the symbols' palette and their colors.
pub spec fn spells(palette: [Symbol], stitches: [Color], symbols: [u8]) -> Bool {
  is_visible(symbols)
    and palette.size == palette_of(symbols).size
    and (every color, symbol in palette { Int(symbol) == palette_of(symbols)[color] })
    and stitches.size == symbols.size
    and every i, color in stitches {
      color < palette.size and palette_of(symbols)[color] == symbols[i]
    }
}

pub spec fn Sketch.is_chart(self, chart: Chart) -> Bool {
  opaque
  chart.name.bytes == @name
    and chart.line == @line
    and chart.knitting == @knitting
    and chart.grid.width == @width
    and chart.grid.height == @height
    and spells(chart.palette, chart.grid.stitches, @symbols)
}

pub spec fn are_charts(all: [Sketch], found: [Chart]) -> Bool {
  all.size == found.size and every i, sketch in all { sketch.is_chart(found[i]) }
}
