// A patch is a set among the 1,024 places that are checked at once: 128 columns, with a bit for
// each of 8 rows.
import ./blocks { Block, block_size, byte_at, is_set, is_zero }

pub type Patch = [Block; 2]

pub const patch_size = 2 * block_size

pub spec fn column_of(patch: Patch, column: Int) -> u8 {
  if 0 <= column < 64 {
    patch[0][column]
  } else if 64 <= column < 128 {
    patch[1][column - 64]
  } else {
    0
  }
}

pub spec fn has_place(patch: Patch, column: Int, row: Int) -> Bool {
  opaque
  is_set(column_of(patch, column), row)
}

pub inline fn load(bytes: [u8], at: Int) -> Patch {
  claim at >= 0 and every j in 0..patch_size { column_of(result, j) == byte_at(bytes, at + j) }
  claim every j in 0..patch_size {
    every r in 0..8 { has_place(result, j, r) == is_set(byte_at(bytes, at + j), r) }
  }

  part = bytes[at..at + patch_size]
  [blocks.load(part, 0), blocks.load(part, block_size)]
}

pub inline fn filled(rows: u8) -> Patch {
  claim every j in 0..patch_size {
    every r in 0..8 { has_place(result, j, r) == is_set(rows, r) }
  }

  [[rows; 64]; 2]
}

pub inline fn both(a: Patch, b: Patch) -> Patch {
  claim every j in 0..patch_size {
    every r in 0..8 {
      has_place(result, j, r) == (has_place(a, j, r) and has_place(b, j, r))
    }
  }

  var patch = a
  for half in 0..2 {
    for k in 0..64 { patch[half][k] &= b[half][k] }
  }

  patch
}

pub inline fn either(a: Patch, b: Patch) -> Patch {
  claim every j in 0..patch_size {
    every r in 0..8 {
      has_place(result, j, r) == (has_place(a, j, r) or has_place(b, j, r))
    }
  }

  var patch = a
  for half in 0..2 {
    for k in 0..64 { patch[half][k] |= b[half][k] }
  }

  patch
}

pub inline fn unlike(a: Patch, b: Patch) -> Patch {
  claim every j in 0..patch_size {
    every r in 0..8 {
      has_place(result, j, r) == (has_place(a, j, r) != has_place(b, j, r))
    }
  }

  var patch = a
  for half in 0..2 {
    for k in 0..64 { patch[half][k] ^= b[half][k] }
  }

  patch
}

pub inline fn without(a: Patch, b: Patch) -> Patch {
  claim every j in 0..patch_size {
    every r in 0..8 {
      has_place(result, j, r) == (has_place(a, j, r) and not has_place(b, j, r))
    }
  }

  var patch = a
  for half in 0..2 {
    for k in 0..64 { patch[half][k] &= ~b[half][k] }
  }

  patch
}

pub inline fn is_empty(patch: Patch) -> Bool {
  claim if result {
    every j in 0..patch_size {
      every r in 0..8 { not has_place(patch, j, r) }
    }
  }

  var halves = patch[0]
  for k in 0..64 { halves[k] |= patch[1][k] }
  is_zero(halves)
}

// Gives each column the byte that its number picks.
pub inline fn look_up(bytes: [u8; 16], numbers: Patch) -> Patch {
  claim every j in 0..patch_size { column_of(result, j) == bytes[column_of(numbers, j) & 15] }

  var patch = numbers
  for half in 0..2 {
    for k in 0..64 { patch[half][k] = bytes[numbers[half][k] & 15] }
  }

  patch
}

// Keeps the bits of `bytes` that are in `kept`, and adds those of `patch` that are in `added`.
pub inline fn merge(edit bytes: [u8], at: Int, kept: u8, patch: Patch, added: u8) {
  claim every i: Int {
    byte_at(bytes, i)
      == if at <= i < at + patch_size {
        (byte_at(old bytes, i) & kept) | (column_of(patch, i - at) & added)
      } else {
        byte_at(old bytes, i)
      }
  }

  edit part = bytes[at..at + patch_size]
  merge_block(edit part, 0, kept, patch[0], added)
  merge_block(edit part, block_size, kept, patch[1], added)
}

inline fn merge_block(edit bytes: [u8], at: Int, kept: u8, block: Block, added: u8) {
  claim bytes.size == old bytes.size and every i in 0..bytes.size {
    bytes[i]
      == if at <= i < at + block_size {
        ((old bytes)[i] & kept) | (block[i - at] & added)
      } else {
        (old bytes)[i]
      }
  }

  var merged = blocks.load(bytes, at)
  for k in 0..64 { merged[k] = (merged[k] & kept) | (block[k] & added) }
  blocks.store(edit bytes, at, merged)
}
