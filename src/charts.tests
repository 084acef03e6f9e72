import random

test "a file may have several charts, and notes" {
  [cuff, scarf] = parse(
    "note: Aino's\nround: Selbu cuff\n.#.\nNote: thumb\n#o#\n\nFlat: Scarf\n\nab\n"
  ) else {
    panic("expected two charts")
  }

  expect cuff == Chart {
    name: "Selbu cuff",
    line: 2,
    knitting: :round,
    palette: ['.', '#', 'o'],
    grid: Grid { width: 3, height: 2, stitches: [0, 1, 0, 1, 2, 1] },
  }

  expect scarf.name == "Scarf" and scarf.line == 7 and scarf.knitting == :flat
}

test "a chart with no heading is flat" {
  chart = parse("\n##\n#.")[0]
  expect chart.name == "" and chart.line == 2 and chart.knitting == :flat
  expect chart.grid == Grid { width: 2, height: 2, stitches: [0, 0, 0, 1] }
}

test "a heading ends the chart above it" { expect parse("ab\nround: B\nabc").size == 2 }

test "a stitch is a character, and not a byte" {
  chart = parse("round: Tähti\nä■🟥\n")[0]
  expect chart.name == "Tähti" and chart.palette == ['ä', '■', '🟥'] and chart.grid.width == 3
}

test "what an editor adds around the rows is ignored" {
  expect parse("\u{feff}round: A\r\n\tab \r\n\tba\r\n") == parse("round: A\nab\nba")
}

test "a shifted row is a mistake whatever its width" {
  text = each("ab\n ab", "ab\n a", "ab\n abc", " ab\nabc", " ab\n\tab", "\u{feff} ab\nab")
  expect parse(text) fails Mistake { line: 2, problem: :uneven_indent }
}

test "only spaces and tabs shift a row" {
  expect parse("\r ab\n ba\n\u{c} ab") == parse("ab\nba\nab")
}

test "indents change nothing, or the first row that's shifted is the mistake" (seed: u64) {
  var rng = random.new(seed), text = "", bare = "", shifted: Size? = none
  indents = ["", " ", "\t", "  ", " \t", "\t "]
  for _ in 0..1 + rng.below(3) {
    indent = indents[rng.below(6)]
    var has_rows = false
    others = List.filled_by(rng.below(5), _ => ["#ä", "..", "note: x"][rng.below(3)])
    for line in ["flat: A", ""] + others + ["#.", ""] {
      is_row = line.char_count() == 2
      own = if is_row and (not has_rows or rng.below(6) > 0) {
        indent
      } else {
        indents[rng.below(6)]
      }

      text.add("{own}{line}{indents[rng.below(6)]}\n")
      bare.add("{line}\n")
      if is_row and own != indent and shifted is none { shifted = bare.count("\n") }
      has_rows = has_rows or is_row
    }
  }

  if shifted is some(number) {
    expect parse(text) fails Mistake { line: number, problem: :uneven_indent }
  } else {
    expect parse(text) == parse(bare)
  }
}

test "a carriage return is a mistake inside a line, and is ignored at its ends" {
  line = each("note: Aino's", "round: Cuff", "ab")
  expect parse("\r{line}\r \r\r\nba\r") == parse("{line}\nba")
  for at in 1..line.size {
    expect parse("ab\n{line[..at]}\r{line[at..]}\nba") fails Mistake {
      line: 2,
      problem: :inner_return,
    }
  }
}

test "any punctuation can be a stitch" { expect parse("#:\n//\n::")[0].grid.height == 3 }

expect parse("") == []

test "a mistake is reported with its line" {
  expect parse("ab\nabc") fails Mistake { line: 2, problem: :uneven_row(2, 3) }
  expect parse("ab\n\nab") fails Mistake { line: 3, problem: :missing_heading }
  expect parse("ab\n\nflat: A\n\nflat: B\nab") fails Mistake { line: 3, problem: :no_rows }
  expect parse("round: A") fails Mistake { line: 1, problem: :no_rows }
  expect parse("rund: A\nab") fails Mistake { line: 1, problem: :not_a_stitch(' ') }
  expect parse("a\u{1b}") fails Mistake { line: 1, problem: :not_a_stitch('\u{1b}') }
  expect parse("a\u{308}") fails Mistake { line: 1, problem: :not_a_stitch('\u{308}') }
  expect parse(['a', '\n', 0xe4]) fails Mistake { line: 2, problem: :not_utf8 }
}

test "a soft hyphen, a filler or a mark that takes up room isn't a stitch" {
  character = each('\u{ad}', '\u{3164}', '\u{93e}')
  expect parse("a{character}b") fails Mistake { line: 1, problem: :not_a_stitch(character) }
}

// Returns the characters that Unicode gives a category or a property.
fn characters(property: Str) -> List<Char> {
  var all = List<Char>()
  for range in (unicode.property_ranges(property) else panic("no such property")).chunks(2) {
    for code in range[0]..=range[1] { all.push(Char.of(u32(code)) else continue) }
  }

  all
}

test "no mark, space or invisible character is a stitch" {
  property = each("Mark", "White_Space", "Control", "Default_Ignorable_Code_Point")
  for character in characters(property).filter(it => it != '\n') {
    problem: Problem = if character == '\r' { :inner_return } else { :not_a_stitch(character) }
    expect parse("a{character}b") fails Mistake { line: 1, problem }
  }
}

test "every symbol, number and punctuation mark is a stitch" {
  for character in characters(each("Symbol", "Number", "Punctuation")) {
    expect parse("{character}")[0].palette.map(symbol => Char(symbol)) == [character]
  }
}
