// How the parser's state stands for an outline of the file.
part of charts

spec fn Draft.sketch(self) -> Sketch {
  Sketch {
    name: @name.bytes,
    line: @line,
    knitting: @knitting,
    indent: @indent,
    width: @width,
    height: @height,
    symbols: @symbols,
  }
}

spec fn Draft.has_symbols(self, symbols: [u8]) -> Bool {
  spells(@palette, @stitches, symbols)
    and (every color, symbol in @palette {
      @colors.get(symbol) is some(number) and number == color
    })
    and every symbol: Char {
      if @colors.get(symbol) is some(color) { color < @palette.size and @palette[color] == symbol }
    }
}

spec fn Draft.is_spelled(self) -> Bool { @has_symbols(@symbols) }

spec fn follows(outline: Outline, charts: [Chart], draft: Draft?) -> Bool {
  are_charts(outline.done, charts)
    and if draft is some(current) {
      current.is_spelled() and outline.open == current.sketch()
    } else {
      outline.open is none
    }
}

spec fn open_indent(draft: Draft?) -> List<u8>? {
  if draft is some(current) and current.height > 0 { current.indent } else { none }
}

// Whether each row is indented as the one above it in its chart is.
spec fn are_aligned(lines: [List<u8>]) -> Bool {
  last = lines.last() else return true
  above = lines[..lines.size - 1]
  are_aligned(above) and may_follow(last_indent(above), last)
}

spec fn may_follow(indent: List<u8>?, raw_line: [u8]) -> Bool {
  indent is none or not is_row(raw_line.trim()) or indent == usual.indent_of(raw_line)
}

spec fn is_row(line: [u8]) -> Bool {
  not (line.is_empty() or usual.is_note(line)) and usual.knitting_of(line) is none
}

// Returns none unless the last line that isn't a note is a row.
spec fn last_indent(lines: [List<u8>]) -> List<u8>? {
  last = lines.last() else return none
  indent_after(last_indent(lines[..lines.size - 1]), last)
}

spec fn indent_after(indent: List<u8>?, raw_line: [u8]) -> List<u8>? {
  if usual.is_note(raw_line.trim()) { return indent }
  if is_row(raw_line.trim()) { usual.indent_of(raw_line) } else { none }
}
