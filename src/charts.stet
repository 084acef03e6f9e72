// Reads charts from text, in which each character is a stitch:
//
//     round: Selbu cuff
//     note: This line is ignored.
//     .#..#.
//     #.##.#
//
// A heading, `flat: NAME` or `round: NAME`, starts each chart. The first may go without, and is
// then flat. A blank line ends a chart. A chart's rows may be indented, if they all are alike.
import unicode
import ./grid { Color, Extent, Grid }
import ./usual { Outline, Sketch, are_charts, is_visible, palette_of, spells }

part proofs/charts

pub const byte_order_mark = "\u{feff}"

pub type Knitting = flat | round

// Returns how many of a chart's columns, from the left, something of this width can start in.
pub fn Knitting.start_columns(self, chart_width: Extent, width: Extent) -> Size {
  // A flat chart allows exactly the columns from which it doesn't cross the edge.
  claim if self is :flat {
    every x: Size { (x < result) == (x + width <= chart_width) }
  }

  // A round one allows every column, unless a stitch would be used twice.
  claim if self is :round and width <= chart_width { result == chart_width }
  claim if width > chart_width { result == 0 }

  if width > chart_width { return 0 }
  match self {
    :flat => chart_width - width + 1
    :round => chart_width
  }
}

// A character that can be drawn as a stitch. An index may have any of these, though the reader
// also asks for `stands_alone`.
pub type Symbol = Char
  where not it.is_space() and not it.is_unsafe_to_print() and unicode.char_width(it) > 0

// Whether a character is seen by itself. Some that aren't still take up a column in a terminal.
fn stands_alone(character: Char) -> Bool {
  character <= '~'
    or not (unicode.is_default_ignorable(character)
      or unicode.category(character) is :nonspacing_mark | :spacing_mark | :enclosing_mark)
}

// Returns none unless the text is one character that could be a stitch.
pub fn lone_stitch(text: [u8]) -> Symbol? {
  [character] = (try text.utf8()).char_list() else return none
  if stands_alone(character) { Symbol.of(character) } else { none }
}

pub data Chart {
  name: Text,  // This is empty if the chart has none.
  line: Size,  // Where it starts in its file.
  knitting: Knitting,
  palette: List<Symbol>,  // The symbol of each color, in order of first appearance.
  grid: Grid,
}

pub type Problem =
  | not_utf8
  | inner_return
  | not_a_stitch(Char)
  | uneven_indent
  | uneven_row(expected: Size, found: Size)
  | missing_heading
  | no_rows

pub data Mistake { line: Size, problem: Problem }

Problem is Shown {
  fn text(self) -> Text {
    match self {
      :not_utf8 => "this line isn't UTF-8"
      :inner_return =>
        "this line has a carriage return inside it, so save the file with LF or CR LF line endings"
      :not_a_stitch(' ') => "a row can't have spaces, and a heading starts with flat: or round:"
      :not_a_stitch(symbol) => "U+{Int(symbol).hex(4).upper_ascii()} isn't a visible stitch"
      :uneven_indent =>
        "this row is indented differently from the one above, and a space can't be a stitch"
      :uneven_row(expected, found) =>
        "this row has {found.with_noun("stitch", "stitches")}, but the one above has {expected}"
      :missing_heading => "a chart after a blank line needs a heading, such as flat: NAME"
      :no_rows => "this chart has no rows"
    }
  }
}

pub fn parse(file: [u8]) -> List<Chart> fails Mistake {
  claim if usual.sketches(file) is some(all) { succeeds and are_charts(all, result) }

  // No row is shifted against the others, whatever its stitches are.
  claim if succeeds { are_aligned(usual.lines_of(file)) }

  // No line hides others that only a carriage return sets apart.
  claim if succeeds {
    every line in usual.lines_of(file) { not line.trim().has('\r') }
  }

  lines = (file.strip_prefix(byte_order_mark) else file).lines()
  var charts = List<Chart>(), draft: Draft? = none
  spec var outline = Outline {}
  for index, raw_line in lines {
    invariant if usual.sketches(file) is not none {
      outline.with_lines(lines[index..], index + 1) == usual.sketches(file)
        and follows(outline, charts, draft)
    }

    invariant are_aligned(lines[..index]) and last_indent(lines[..index]) == open_indent(draft)

    spec before = outline
    spec outline = outline.with_line(raw_line, index + 1) else outline

    read_line(raw_line, index + 1, edit charts, edit draft, proof_only(before))
  }

  if draft.take() is some(finished) { charts.push(finished.into_chart()) }
  charts
}

fn read_line(
  raw_line: [u8],
  number: Size,
  edit charts: List<Chart>,
  edit draft: Draft?,
  outline: ProofOnly<Outline>,
) fails Mistake {
  claim if follows(outline, old charts, old draft)
      and outline.with_line(raw_line, number) is some(next) {
    succeeds and follows(next, charts, draft)
  }

  claim if succeeds {
    may_follow(open_indent(old draft), raw_line)
      and open_indent(draft) == indent_after(open_indent(old draft), raw_line)
  }

  line = (raw_line.utf8() else fail Mistake { line: number, problem: :not_utf8 }).trim()
  if line.has('\r') { fail Mistake { line: number, problem: :inner_return } }
  if is_note(line) { return }

  heading = parse_heading(line)
  if line.is_empty() or heading is not none {
    // A blank line may also set a heading apart from its rows.
    if line.is_empty() and draft?.height == 0 { return }
    if draft.take() is some(finished) { charts.push(finished.into_chart()) }
    if heading is some(Heading { knitting, name }) {
      draft = Draft { name, line: number, knitting }
    }

    return
  }

  if draft is none and charts.is_empty() {
    draft = Draft { name: "", line: number, knitting: :flat }
  }

  edit current = draft else fail Mistake { line: number, problem: :missing_heading }
  indent = indent_of(raw_line)
  if current.height > 0 and indent != current.indent {
    fail Mistake { line: number, problem: :uneven_indent }
  }

  current.indent = indent
  current.add_row(line) catch problem { fail Mistake { line: number, problem } }
}

// A carriage return or a form feed may come before a row too, but doesn't shift it.
fn indent_of(raw_line: [u8]) -> List<u8> {
  claim result == usual.indent_of(raw_line)

  raw_line[..raw_line.size - raw_line.trim_start().size].filter(byte => byte is ' ' | '\t')
}

pub fn is_note(line: Str) -> Bool {
  claim result == usual.is_note(line.bytes)

  line.starts_with_no_case_ascii("note:")
}

pub data Heading { knitting: Knitting, name: Str }

pub fn parse_heading(line: Str) -> Heading? {
  claim result?.knitting == usual.knitting_of(line.bytes)
  claim if result is some(heading) {
    not line.is_empty() and heading.name.bytes == usual.name_of(line.bytes)
  }

  (word, some(name)) = line.cut(':') else return none
  Heading { knitting: try Knitting.from_name(word.lower_ascii()), name: name.trim() }
}

// A chart whose rows are still being read.
type Draft {
  name: Text,
  line: Size,
  knitting: Knitting,
  indent: List<u8> = [],
  width: Size = 0,
  height: Size = 0,
  palette: List<Symbol> = [],
  colors: Map<Char, Color> = Map(),
  stitches: List<Color> = [],
  symbols: ProofOnly<List<u8>> = proof_only([]),
}

fn Draft.add_row(edit self, row: Str) fails Problem {
  spec is_usual = (old self).is_spelled() and is_visible(row.bytes)
  claim if is_usual and (old @height == 0 or row.size == old @width) {
    succeeds and @is_spelled() and @sketch() == (old self).sketch().with_row(row.bytes)
  }

  start = @stitches.size
  for symbol in row.chars {
    invariant if is_usual {
      done = row.size - _rest.size
      0 <= done
        and _rest.bytes == row.bytes[done..]
        and @has_symbols(old @symbols + row.bytes[..done])
    }

    @add_stitch(symbol)
  }

  @symbols = proof_only(@symbols + row.bytes)
  width = @stitches.size - start
  if @height > 0 and width != @width { fail :uneven_row(@width, width) }
  @width = width
  @height += 1
}

fn Draft.add_stitch(edit self, symbol: Char) fails Problem {
  claim every symbols: List<u8> {
    if (old self).has_symbols(symbols) and '!' <= symbol <= '~' {
      succeeds and @has_symbols(symbols + [u8(Int(symbol))])
    }
  }

  @stitches.push(@color_of(symbol))
}

fn Draft.color_of(edit self, character: Char) -> Color fails Problem {
  if @colors.get(character) is some(color) { return color }
  if not stands_alone(character) { fail :not_a_stitch(character) }
  color = Color(@palette.size)
  @palette.push(Symbol.of(character) else fail :not_a_stitch(character))
  @colors[character] = color
  color
}

fn Draft.into_chart(take self) -> Chart fails Mistake {
  claim if (old self).is_spelled() and old @height > 0 {
    succeeds and (old self).sketch().is_chart(result)
  }

  if @height == 0 { fail Mistake { line: @line, problem: :no_rows } }
  Chart {
    name: @name,
    line: @line,
    knitting: @knitting,
    palette: @palette,
    grid: Grid { width: @width, height: @height, stitches: @stitches },
  }
}
