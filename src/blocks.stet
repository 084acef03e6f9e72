// Blocks of bytes, which a `simd fn` handles as vectors.
//
// A loop over blocks goes past the end of its data, rather than finish it a byte at a time. So the
// buffers that it works on end with a spare block, whose contents don't matter.
import masks

pub const block_size = 64

pub type Block = [u8; 64]

// For claims, which look at one bit at a time. A byte that isn't there counts as 0.
pub spec fn byte_at(bytes: [u8], at: Int) -> u8 {
  if 0 <= at < bytes.size { bytes[at] } else { 0 }
}

pub spec fn is_set(byte: u8, bit: Int) -> Bool { 0 <= bit < 8 and (byte >> bit) & 1 == 1 }

pub inline fn load(bytes: [u8], at: Int) -> Block {
  claim 0 <= at <= bytes.size - block_size and every k in 0..64 { result[k] == bytes[at + k] }

  part = bytes[at..at + block_size]
  var block: Block = [0; 64]
  for k in 0..64 { block[k] = part[k] }
  block
}

pub inline fn store(edit bytes: [u8], at: Int, block: Block) {
  claim 0 <= at <= bytes.size - block_size and bytes.size == old bytes.size
  claim every i in 0..bytes.size {
    bytes[i] == if at <= i < at + block_size { block[i - at] } else { (old bytes)[i] }
  }

  edit part = bytes[at..at + block_size]
  for k in 0..64 { part[k] = block[k] }
}

const ones_then_zeros: List<u8> = List.filled_by(2 * block_size, i => if i < 64 { 0xff } else { 0 })

// Returns a block whose first `count` bytes are all ones, and the rest zeros.
pub inline fn first_bytes(count: Int) -> Block {
  require count >= 0
  claim every k in 0..64 {
    result[k] == if k < count { 0xff } else { 0 }
  }

  load(ones_then_zeros, block_size - min(count, block_size))
}

// The same bytes, for work on bits alone. Processors can shift and repeat words faster than bytes.
pub type Words = [u64; 8]

pub spec fn byte_of(word: u64, i: Int) -> u8 {
  if 0 <= i < 8 { u8.wrap(word >> (8 * i)) } else { 0 }
}

pub spec fn byte_in(words: Words, i: Int) -> u8 {
  if 0 <= i < 64 { byte_of(words[i / 8], i % 8) } else { 0 }
}

pub inline fn load_words(bytes: [u8], at: Int) -> Words {
  claim at >= 0 and every i in 0..64 { byte_in(result, i) == byte_at(bytes, at + i) }

  part = bytes[at..at + block_size]
  var words: Words = [0; 8]
  for k in 0..8 { words[k] = part.load_le64(8 * k) }
  words
}

pub inline fn store_words(edit bytes: [u8], at: Int, words: Words) {
  claim 0 <= at <= bytes.size - block_size and bytes.size == old bytes.size
  claim every i in 0..bytes.size {
    bytes[i] == if at <= i < at + block_size { byte_in(words, i - at) } else { (old bytes)[i] }
  }

  edit part = bytes[at..at + block_size]
  for k in 0..8 { part.store_le64(8 * k, words[k]) }
}

// Returns a word with this in every byte.
pub inline fn repeated(byte: u8) -> u64 { u64(byte) * 0x0101_0101_0101_0101 }

pub inline fn is_zero(block: Block) -> Bool {
  claim result == every k in 0..64 { block[k] == 0 }

  masks.bitmask_x64(k => block[k] != 0) == 0
}

// Returns a word whose lowest `count` bits are set, or all of them.
pub inline fn first_bits(count: Int) -> u64 {
  proved require count > 0
  claim every k in 0..64 { has_bit(result, k) == (k < count) }

  ~u64(0) >> (64 - min(count, 64))
}

// How a loop takes the bits of a word, lowest first.
pub proof fn lowest_bit(word: u64) {
  require word != 0

  spec lowest = word.trailing_zeros()
  claim has_bit(word, lowest) by bits
  claim every k in 0..64 { k >= lowest or not has_bit(word, k) } by bits
  claim every k in 0..64 {
    has_bit(word & (word -% 1), k) == (has_bit(word, k) and k != lowest)
  } by bits
}
