import random
import ./model

// Takes what's under each color as a word. Returns how many stitches are off, and the pairing.
fn paired(words: Str, max_off: OffCount) -> Text? {
  var pairer = Pairer.new()
  off = try pairer.pair(words.words().map(word => word.char_list()), max_off)
  "{off} {pairer.best.map(symbol => "{symbol}").join("")}"
}

test paired {
  "xxx oo", 0      => "0 xo"
  "xxo oo", 0      => none
  "xxo oo", 1      => "1 xo"
  "ooo o", 9       => none  // Each color keeps a stitch, and they can't share a symbol.
  "xxo x", 1       => none
  "xxo x", 2       => "2 ox"  // The commonest symbol has to give way.
  "xxxo xxxo", 9   => "4 ox"
  "x cba", 2       => "2 xa"
  "ba ab", 2       => "2 ab"
  "äz 🟥ä", 2      => "2 zä"
  "abcdefghijj", 9 => "9 j"
  "abcdefghijk", 9 => none
}

test "the best pairing is the model's" (seed: u64) {
  var rng = random.new(seed), pairer = Pairer.new()
  for _ in 0..10 {
    symbols = ['x', '#', 'ä', '.', 'o'][..2 + rng.below(4)]
    under = List.filled_by(1 + rng.below(4), _ => {
      List.filled_by(1 + rng.below(6), _ => symbols[rng.below(symbols.size)])
    })

    var stitches = List<(Int, Char)>()
    for color, seen in under { stitches.extend(seen.map(symbol => (color, symbol))) }

    max_off = OffCount(rng.below(10))
    within = model.pairings(stitches, under.size).filter(((off, _)) => off <= max_off)
    off = pairer.pair(under, max_off)
    expect off.map(count => (Int(count), copy pairer.best)) == within.sorted().first()
  }
}

test "many colors take neither a deep stack nor a long search" {
  var under: List<List<Char>> =
    List.filled_by(1500, color => [Char.of(u32(0x4e00 + color)) else panic("it's CJK")])
  expected = List.filled_by(1500, color => if color < 1491 {
    under[color][0]
  } else {
    Char(u8(color - 1400))
  })

  for color in 1491..1500 { under[color].push(expected[color]) }

  var pairer = Pairer.new()
  expect pairer.pair(under, 9) == 9 and pairer.best == expected
  expect pairer.pair(under, 8) is none
}
