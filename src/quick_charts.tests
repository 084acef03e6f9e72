import random
import ./samples { any_chart, random_bands }

fn is_usual(text: [u8]) -> Bool {
  pack_usual(text + List.filled(block_size, u8(0)), text.size, "f") is not none
}

test is_usual {
  "round: Tähti\nnote: Aino's\n\nab\nbc\n\nflat: B\n#\nflat:\n##" => true
  "\u{feff}ab\r\nba\r\n"  => true
  "abc"                   => false
  "ä"                     => false
  " ab"                   => false
  "ab\nnote: between\nab" => false
}

fn agrees_with_plain(text: [u8]) {
  quick = records_of(text, "f") catch mistake {
    expect plain_records_of(text, "f") fails Mistake { .. }
    _ = plain_records_of(text, "f") catch other { expect other == mistake }
    return
  }

  expect quick == plain_records_of(text, "f")
}

test "lines that only look like more rows aren't taken for them" {
  agrees_with_plain(
    each(
      "ababa\nflat:\nababa",
      "ababa\nnote:\nababa",
      "aaa\na\na\n",
      "aaa\n\n\n\n\n",
      "aa\r\naaa\n",
      "aa\naa\r",
      "aa\r\naa\r",
      "aa\r\naa",
      "aa\n  \naa",
      "a\0\na",
    )
  )
}

test "the records are the plain parser's, for files with slips in them too" (seed: u64) {
  var rng = random.new(seed), text = List<u8>()
  ending = ["\n", "\r\n"][rng.below(2)]
  for _ in 0..1 + rng.below(3) {
    text.extend(
      [
        "round: A{ending}",
        "{ending}Flat:{ending}{ending}",
        "note: x{ending}flat: ä {ending}",
        "",
      ][rng.below(4)]
    )
    grid = if rng.below(8) == 0 { any_chart(edit rng) } else { random_bands(edit rng) }
    for row in grid.stitches.chunks(grid.width) {
      for color in row { text.push(".#:!~"[color]) }
      text.extend(ending)
    }
  }

  agrees_with_plain(text)
  agrees_with_plain(text[..text.size - 1 - rng.below(2)])
  for _ in 0..4 {
    var slipped = copy text
    (at, byte) =
      (rng.below(text.size), [u8('\n'), '\r', ' ', '\t', '.', 'x', 0, 0x7f, 0xc3][rng.below(9)])
    match rng.below(3) {
      0 => slipped[at] = byte
      1 => slipped.insert(at, byte)
      else => slipped.remove(at)
    }

    agrees_with_plain(slipped)
  }
}
