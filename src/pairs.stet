// Sets of the 1,024 places that are checked at once: 128 columns, with a bit for each of 8 rows.
import ./blocks { Block, block_size, byte_at, is_set, is_zero }

pub type Pair = [Block; 2]

pub const pair_size = 2 * block_size

pub spec fn column_of(pair: Pair, column: Int) -> u8 {
  if 0 <= column < 64 {
    pair[0][column]
  } else if 64 <= column < 128 {
    pair[1][column - 64]
  } else {
    0
  }
}

pub spec fn has_place(pair: Pair, column: Int, row: Int) -> Bool {
  opaque
  is_set(column_of(pair, column), row)
}

pub inline fn load(bytes: [u8], at: Int) -> Pair {
  claim at >= 0 and every j in 0..pair_size { column_of(result, j) == byte_at(bytes, at + j) }
  claim every j in 0..pair_size {
    every r in 0..8 { has_place(result, j, r) == is_set(byte_at(bytes, at + j), r) }
  }

  part = bytes[at..at + pair_size]
  [blocks.load(part, 0), blocks.load(part, block_size)]
}

pub inline fn filled(rows: u8) -> Pair {
  claim every j in 0..pair_size {
    every r in 0..8 { has_place(result, j, r) == is_set(rows, r) }
  }

  [[rows; 64]; 2]
}

pub inline fn both(a: Pair, b: Pair) -> Pair {
  claim every j in 0..pair_size {
    every r in 0..8 {
      has_place(result, j, r) == (has_place(a, j, r) and has_place(b, j, r))
    }
  }

  var pair = a
  for half in 0..2 {
    for k in 0..64 { pair[half][k] &= b[half][k] }
  }

  pair
}

pub inline fn either(a: Pair, b: Pair) -> Pair {
  claim every j in 0..pair_size {
    every r in 0..8 {
      has_place(result, j, r) == (has_place(a, j, r) or has_place(b, j, r))
    }
  }

  var pair = a
  for half in 0..2 {
    for k in 0..64 { pair[half][k] |= b[half][k] }
  }

  pair
}

pub inline fn unlike(a: Pair, b: Pair) -> Pair {
  claim every j in 0..pair_size {
    every r in 0..8 {
      has_place(result, j, r) == (has_place(a, j, r) != has_place(b, j, r))
    }
  }

  var pair = a
  for half in 0..2 {
    for k in 0..64 { pair[half][k] ^= b[half][k] }
  }

  pair
}

pub inline fn without(a: Pair, b: Pair) -> Pair {
  claim every j in 0..pair_size {
    every r in 0..8 {
      has_place(result, j, r) == (has_place(a, j, r) and not has_place(b, j, r))
    }
  }

  var pair = a
  for half in 0..2 {
    for k in 0..64 { pair[half][k] &= ~b[half][k] }
  }

  pair
}

pub inline fn is_empty(pair: Pair) -> Bool {
  claim if result {
    every j in 0..pair_size {
      every r in 0..8 { not has_place(pair, j, r) }
    }
  }

  var halves = pair[0]
  for k in 0..64 { halves[k] |= pair[1][k] }
  is_zero(halves)
}

// Gives each column the byte that its number picks.
pub inline fn look_up(bytes: [u8; 16], numbers: Pair) -> Pair {
  claim every j in 0..pair_size { column_of(result, j) == bytes[column_of(numbers, j) & 15] }

  var pair = numbers
  for half in 0..2 {
    for k in 0..64 { pair[half][k] = bytes[numbers[half][k] & 15] }
  }

  pair
}

// Keeps the bits of `bytes` that are in `kept`, and adds those of `pair` that are in `added`.
pub inline fn merge(edit bytes: [u8], at: Int, kept: u8, pair: Pair, added: u8) {
  claim every i: Int {
    byte_at(bytes, i)
      == if at <= i < at + pair_size {
        (byte_at(old bytes, i) & kept) | (column_of(pair, i - at) & added)
      } else {
        byte_at(old bytes, i)
      }
  }

  edit part = bytes[at..at + pair_size]
  merge_block(edit part, 0, kept, pair[0], added)
  merge_block(edit part, block_size, kept, pair[1], added)
}

inline fn merge_block(edit bytes: [u8], at: Int, kept: u8, block: Block, added: u8) {
  claim bytes.size == old bytes.size and every i in 0..bytes.size {
    bytes[i]
      == if at <= i < at + block_size {
        ((old bytes)[i] & kept) | (block[i - at] & added)
      } else {
        (old bytes)[i]
      }
  }

  var merged = blocks.load(bytes, at)
  for k in 0..64 { merged[k] = (merged[k] & kept) | (block[k] & added) }
  blocks.store(edit bytes, at, merged)
}
