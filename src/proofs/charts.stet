// How the parser's state stands for an outline of the file.
part of charts

spec fn Draft.sketch(self) -> Sketch {
  Sketch {
    name: @name.bytes,
    line: @line,
    knitting: @knitting,
    width: @width,
    height: @height,
    symbols: @symbols,
  }
}

spec fn Draft.has_symbols(self, symbols: [u8]) -> Bool {
  spells(@palette, @stitches, symbols)
    and (every color, symbol in @palette {
      @colors.get(symbol) is some(number) and number == color
    })
    and every symbol: Char {
      if @colors.get(symbol) is some(color) { color < @palette.size and @palette[color] == symbol }
    }
}

spec fn Draft.is_spelled(self) -> Bool { @has_symbols(@symbols) }

spec fn follows(outline: Outline, charts: [Chart], draft: Draft?) -> Bool {
  are_charts(outline.done, charts)
    and if draft is some(current) {
      current.is_spelled() and outline.open == current.sketch()
    } else {
      outline.open is none
    }
}
