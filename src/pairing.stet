// Pairs a motif's colors one to one with a chart's at one place, so that the fewest stitches are
// off.
//
// Throughout, `under` has a list for each of the motif's colors, of the chart's symbols under its
// stitches. A pairing has a symbol for each color.
import ./loose { OffCount }

part proofs/pairing

// Whether the pairing is one to one, and each color keeps a stitch that's right.
pub spec fn is_allowed(under: [List<Char>], pairing: [Char]) -> Bool {
  pairing.size == under.size and is_start(under, pairing)
}

// The same for a pairing of the first few colors.
pub spec fn is_start(under: [List<Char>], pairing: [Char]) -> Bool {
  pairing.size <= under.size and every color in 0..pairing.size {
    under[color].has(pairing[color])
      and every other in 0..color { pairing[other] != pairing[color] }
  }
}

// How many stitches of the first `count` colors are off.
pub spec fn off_in(under: [List<Char>], pairing: [Char], count: Int) -> Int {
  claim result >= 0

  if count <= 0 or count > under.size or count > pairing.size { return 0 }
  off_in(under, pairing, count - 1) + unlike(under[count - 1], pairing[count - 1])
}

pub spec fn unlike(symbols: [Char], symbol: Char) -> Int { symbols.count(other => other != symbol) }

// Working space, for one place after another.
pub type Pairer {
  pub readonly best: List<Char> = [],
  best_off: Size = 0,
  choices: List<List<Choice>> = [],  // For each color.
  trial: List<Char> = [],
}

// A symbol that a color could be paired with, and how many of its stitches would then be off.
data Choice { symbol: Char, off: Size }

pub fn Pairer.new() -> Pairer { Pairer {} }

// Returns the fewest stitches that can be off, unless that's more than `max_off`. The first
// pairing by code point that has so few is then in `best`.
pub fn Pairer.pair(edit self, under: [List<Char>], max_off: OffCount) -> OffCount? {
  claim if result is some(off) {
    off <= max_off and is_allowed(under, @best) and off == off_in(under, @best, under.size)
  }

  claim every rival: List<Char> {
    if is_within(under, rival, max_off) {
      result is some(off) and is_no_worse(off, @best, off_in(under, rival, under.size), rival)
    }
  }

  @choices.grow_to(under.size, [])
  var least = 0
  for color, symbols in under {
    invariant every rival: List<Char> {
      if is_within(under, rival, max_off) {
        least <= off_in(under, rival, color) and is_chosen(@choices, rival, color)
      }
    }

    least += try list_choices(symbols, max_off - least, edit @choices[color])
  }

  // A color has at most one more choice than its fewest stitches off. So by now there are at most
  // 2^9 ways to choose, however many colors there are.
  @best.clear()
  @best_off = max_off + 1
  @trial.clear()
  @try_choices(under, 0)
  if @best_off <= max_off { @best_off } else { none }
}

// Lists the symbols that leave at most `max_off` of one color's stitches off, and returns the
// fewest that any does.
inline fn list_choices(symbols: [Char], max_off: OffCount, edit choices: List<Choice>) -> Size? {
  claim if result is some(least) { least <= max_off and are_for(choices, symbols) }
  claim every rival: Char {
    if symbols.has(rival) and unlike(symbols, rival) <= max_off {
      result is some(least) and least <= unlike(symbols, rival) and has_choice(choices, rival)
    }
  }

  choices.clear()
  var least: Size = max_off + 1, counted = 0
  for at, symbol in symbols {
    invariant counted == count_among(symbols, symbols[..at])
    invariant least > max_off or choices.size > 0
    invariant every choice in choices { choice.is_for(symbols) }
    invariant every rival: Char {
      if symbols[..at].has(rival) and unlike(symbols, rival) <= max_off {
        least <= unlike(symbols, rival) and has_choice(choices, rival)
      }
    }

    proof one_more_symbol(symbols, at)
    if symbols[..at].has(symbol) { continue }
    right = symbols.count(other => other == symbol)
    off = symbols.size - right
    if off <= max_off { choices.push(Choice { symbol, off }) }
    least = min(least, off)

    // With any other symbol, all the stitches that have been counted would be off.
    counted += right
    if counted > max_off or counted == symbols.size {
      prove every rival: Char {
        if symbols.has(rival) and unlike(symbols, rival) <= max_off { symbols[..at + 1].has(rival) }
      } by {
        others_are_off(symbols, symbols[..at + 1], rival)
      }

      break
    }
  }

  if least <= max_off { least } else { none }
}

// Tries each way to go on from `trial`, which has `spent` stitches off so far. A color's first
// choice is taken in the loop, so this only recurses for the few colors that have several.
fn Pairer.try_choices(edit self, under: [List<Char>], spent: Size) {
  proved require are_choices(@choices, under, under.size)
  proved require is_start(under, @trial), off_in(under, @trial, @trial.size) == spent <= @best_off
  claim @choices == old @choices and (old @trial).is_prefix_of(@trial)
  claim @improves_on(old self, under)
  claim every rival: List<Char> {
    if is_way(old @choices, under, rival, old @trial) { @beats(under, rival) }
  }

  var off = spent
  for color in @trial.size..under.size {
    invariant @trial.size == color and (old @trial).is_prefix_of(@trial)
    invariant is_start(under, @trial) and off_in(under, @trial, color) == off <= @best_off
    invariant @choices == old @choices and @improves_on(old self, under)
    invariant every rival: List<Char> {
      if is_way(old @choices, under, rival, old @trial) {
        @beats(under, rival) or is_way(old @choices, under, rival, @trial)
      }
    }

    spec start = @trial
    for other in 1..@choices[color].size {
      invariant @trial == start
      invariant @choices == old @choices and @improves_on(old self, under)
      invariant every rival: List<Char> {
        if is_way(old @choices, under, rival, old @trial) {
          @beats(under, rival)
            or (is_way(old @choices, under, rival, start)
              and every tried in 1..other { rival[color] != (old @choices)[color][tried].symbol })
        }
      }

      choice = @choices[color][other]
      proof one_more_color(@choices, under, start, choice)
      if off + choice.off > @best_off or @trial.has(choice.symbol) { continue }
      @trial.push(choice.symbol)
      @try_choices(under, off + choice.off)
      @trial.truncate(color)
    }

    first = @choices[color][0]
    proof one_more_color(@choices, under, start, first)
    off += first.off
    if off > @best_off or @trial.has(first.symbol) { return }
    @trial.push(first.symbol)
  }

  if off < @best_off or @trial < @best {
    @best_off = off
    @best.clear()
    @best.extend(@trial)
  }
}
