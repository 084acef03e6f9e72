// Why no pairing is better than the one that's picked.
part of pairing

pub spec fn is_within(under: [List<Char>], pairing: [Char], max_off: Int) -> Bool {
  is_allowed(under, pairing) and off_in(under, pairing, under.size) <= max_off
}

pub spec fn is_no_worse(off: Int, pairing: [Char], rival_off: Int, rival: [Char]) -> Bool {
  off < rival_off or (off == rival_off and not rival < pairing)
}

spec fn Choice.is_for(self, symbols: [Char]) -> Bool {
  symbols.has(@symbol) and @off == unlike(symbols, @symbol)
}

spec fn are_for(choices: [Choice], symbols: [Char]) -> Bool {
  choices.size > 0 and every choice in choices { choice.is_for(symbols) }
}

spec fn are_choices(choices: [List<Choice>], under: [List<Char>], count: Int) -> Bool {
  count <= under.size <= choices.size
    and every color in 0..count { are_for(choices[color], under[color]) }
}

spec fn has_choice(choices: [Choice], symbol: Char) -> Bool {
  any choice in choices { choice.symbol == symbol }
}

// Whether the first `count` symbols of a pairing are among their colors' choices.
spec fn is_chosen(choices: [List<Choice>], pairing: [Char], count: Int) -> Bool {
  count <= choices.size
    and count <= pairing.size
    and every color in 0..count { has_choice(choices[color], pairing[color]) }
}

// Whether the choices lead to this pairing from `start`.
spec fn is_way(
  choices: [List<Choice>],
  under: [List<Char>],
  pairing: [Char],
  start: [Char],
) -> Bool {
  is_allowed(under, pairing)
    and is_chosen(choices, pairing, under.size)
    and start.is_prefix_of(pairing)
}

spec fn Pairer.beats(self, under: [List<Char>], rival: [Char]) -> Bool {
  is_no_worse(@best_off, @best, off_in(under, rival, under.size), rival)
}

// Whether the best pairing is still the one from before, or an allowed one that's no worse.
spec fn Pairer.improves_on(self, before: Pairer, under: [List<Char>]) -> Bool {
  (@best_off == before.best_off and @best == before.best)
    or (is_allowed(under, @best)
      and @best_off == off_in(under, @best, under.size)
      and is_no_worse(@best_off, @best, before.best_off, before.best))
}

proof fn one_more_color(
  choices: [List<Choice>],
  under: [List<Char>],
  start: [Char],
  choice: Choice,
) {
  require is_start(under, start), start.size < under.size, choice.is_for(under[start.size])

  spec next = start + [choice.symbol]
  spec off = off_in(under, start, start.size) + choice.off
  claim off_in(under, next, start.size + 1) == off
  claim start.has(choice.symbol) or is_start(under, next)
  claim every rival: List<Char> {
    if is_way(choices, under, rival, start) and rival[start.size] == choice.symbol {
      is_way(choices, under, rival, next)
        and not start.has(choice.symbol)
        and off <= off_in(under, rival, under.size)
    }
  }
}

spec fn count_among(symbols: [Char], some_symbols: [Char]) -> Int {
  symbols.count(symbol => some_symbols.has(symbol))
}

proof fn one_more_symbol(symbols: [Char], at: Int) {
  require 0 <= at < symbols.size

  spec right = symbols.count(other => other == symbols[at])
  claim unlike(symbols, symbols[at]) == symbols.size - right
  claim count_among(symbols, symbols[..at + 1])
    == count_among(symbols, symbols[..at]) + if symbols[..at].has(symbols[at]) { 0 } else { right }
}

proof fn others_are_off(symbols: [Char], counted: [Char], rival: Char) {
  claim if symbols.has(rival) and not counted.has(rival) {
    count_among(symbols, counted) <= unlike(symbols, rival)
      and count_among(symbols, counted) < symbols.size
  }
}
