// Pairs a motif's colors one to one with a chart's at one place, so that the fewest stitches are
// off.
//
// Throughout, `under` has a list for each of the motif's colors, of the chart's symbols under its
// stitches. A pairing has a symbol for each color.
import ./loose { OffCount }

// Working space, for one place after another.
pub type Pairer {
  pub readonly best: List<Char> = [],
  best_off: Size = 0,
  choices: List<List<Choice>> = [],  // For each color.
  trial: List<Char> = [],
}

// A symbol that a color could be paired with, and how many of its stitches would then be off.
data Choice { symbol: Char, off: Size }

pub fn Pairer.new() -> Pairer { Pairer {} }

// Returns the fewest stitches that can be off, unless that's more than `max_off`. The first
// pairing by code point that has so few is then in `best`.
pub fn Pairer.pair(edit self, under: [List<Char>], max_off: OffCount) -> OffCount? {
  @choices.grow_to(under.size, [])
  var least = 0
  for color, symbols in under {
    least += try list_choices(symbols, max_off - least, edit @choices[color])
  }

  // A color has at most one more choice than its fewest stitches off. So by now there are at most
  // 2^9 ways to choose, however many colors there are.
  @best.clear()
  @best_off = max_off + 1
  @trial.clear()
  @try_choices(under.size, 0)
  if @best_off <= max_off { @best_off } else { none }
}

// Lists the symbols that leave at most `max_off` of one color's stitches off, and returns the
// fewest that any does.
inline fn list_choices(symbols: [Char], max_off: OffCount, edit choices: List<Choice>) -> Size? {
  choices.clear()
  var least: Size = max_off + 1, counted = 0
  for at, symbol in symbols {
    if symbols[..at].has(symbol) { continue }
    right = symbols.count(other => other == symbol)
    off = symbols.size - right
    if off <= max_off { choices.push(Choice { symbol, off }) }
    least = min(least, off)

    // With any other symbol, all the stitches that have been counted would be off.
    counted += right
    if counted > max_off or counted == symbols.size { break }
  }

  if least <= max_off { least } else { none }
}

// Tries each way to go on from `trial`, which has `spent` stitches off so far. A color's first
// choice is taken in the loop, so this only recurses for the few colors that have several.
fn Pairer.try_choices(edit self, color_count: Size, spent: Size) {
  var off = spent
  for color in @trial.size..color_count {
    for other in 1..@choices[color].size {
      choice = @choices[color][other]
      if off + choice.off > @best_off or @trial.has(choice.symbol) { continue }
      @trial.push(choice.symbol)
      @try_choices(color_count, off + choice.off)
      @trial.truncate(color)
    }

    first = @choices[color][0]
    off += first.off
    if off > @best_off or @trial.has(first.symbol) { return }
    @trial.push(first.symbol)
  }

  if off < @best_off or @trial < @best {
    @best_off = off
    @best.clear()
    @best.extend(@trial)
  }
}
