// Rising lists of numbers, each stored as a varint of how many numbers were skipped before it.
// A number that's within 128 of the last takes one byte.
import leb128

must not panic

pub type Writer {
  pub readonly bytes: List<u8> = [],
  pub readonly count: Size = 0,
  pub readonly next: Size = 0,  // The least number that may be added.
  pub readonly numbers: ProofOnly<List<Size>> = proof_only([]),  // All that have been added.
  pub readonly forgotten: ProofOnly<List<u8>> = proof_only([]),  // The bytes before `bytes`.
} where count <= next
  claim is_coding(@forgotten + @bytes, @numbers, @next)
  claim @count == @numbers.size and @next == next_after(@numbers)

// Whether the bytes are the list of these numbers, which rise and stay below `limit`.
pub spec fn is_coding(bytes: [u8], numbers: [Size], limit: Int) -> Bool {
  (every i, number in numbers { number < limit and (i == 0 or numbers[i - 1] < number) })
    and bytes == coded(numbers)
}

spec fn coded(numbers: [Size]) -> [u8] {
  last = numbers.last() else return []
  earlier = numbers[..numbers.size - 1]
  coded(earlier) + leb128.encoding(max(last - next_after(earlier), 0))
}

spec fn next_after(numbers: [Size]) -> Int {
  if numbers.is_empty() { 0 } else { numbers[numbers.size - 1] + 1 }
}

pub fn Writer.new() -> Writer { Writer {} }

pub inline fn Writer.add(edit self, number: Int) {
  require @next <= number < 1 << 56
  claim @numbers == old @numbers + [number] and @forgotten == old @forgotten

  gap = number - @next
  if gap < 1 << 14 {
    // Whether it takes one byte or two is too hard to predict for a branch.
    has_two = Int(gap >= 128)
    end = @bytes.size + 1 + has_two
    @bytes.put_le16(u16(gap % 128 + 128 * has_two + 256 * (gap / 128)))
    @bytes.truncate(end)
  } else {
    leb128.put(edit @bytes, u64(gap))
  }

  @next = number + 1
  @count += 1
  @numbers = proof_only(@numbers + [number])
}

// Makes room, once the bytes have been written out. The list goes on from where it was.
pub fn Writer.forget_bytes(edit self) {
  claim @numbers == old @numbers and @forgotten == old @forgotten + old @bytes

  @forgotten = proof_only(@forgotten + @bytes)
  @bytes.clear()
}

// Returns the numbers, or none if the bytes aren't a list of numbers below `limit`.
pub fn decode(bytes: [u8], limit: Size) -> List<Size>? {
  claim never panics
  claim if result is some(numbers) {
    (every number in numbers { number < limit })
      and (every i in 1..numbers.size { numbers[i - 1] < numbers[i] })
  }

  // What a Writer wrote comes back.
  claim every added: List<Size> {
    if is_coding(bytes, added, limit) { result is some(numbers) and numbers == added }
  }

  var numbers = List<Size>(), at = 0, next: Size = 0
  while at < bytes.size {
    invariant 0 <= at <= bytes.size and next == next_after(numbers)
    invariant every added: List<Size> {
      if is_coding(bytes, added, limit) { has_read(numbers, at, added) }
    }

    prove every added: List<Size> {
      if is_coding(bytes, added, limit) {
        numbers.size < added.size
          and leb128.end(bytes[at..], 0) > 0
          and leb128.first(bytes[at..]) == added[numbers.size] - next
          and has_read(numbers + [added[numbers.size]], at + leb128.end(bytes[at..], 0), added)
      }
    } by {
      next_gap(bytes, added, limit, numbers, at)
    }

    gap = try leb128.read(bytes, edit at)
    if gap >= u64(limit - next) { return none }
    number = next + Int(gap)
    numbers.push(number)
    next = number + 1
  }

  prove every added: List<Size> {
    if is_coding(bytes, added, limit) { numbers == added }
  } by {
    if numbers.size < added.size { next_gap(bytes, added, limit, numbers, at) }
  }

  numbers
}

// Whether `numbers` are the first of those that were added, and their bytes end at `at`.
spec fn has_read(numbers: [Size], at: Int, added: [Size]) -> Bool {
  numbers.size <= added.size and numbers == added[..numbers.size] and at == coded(numbers).size
}

proof fn coded_prefix(numbers: [Size], count: Int) {
  require 0 <= count <= numbers.size
  claim coded(numbers[..count]).is_prefix_of(coded(numbers))

  if count < numbers.size { coded_prefix(numbers[..numbers.size - 1], count) }
}

proof fn next_gap(bytes: [u8], added: [Size], limit: Size, numbers: [Size], at: Int) {
  require is_coding(bytes, added, limit), has_read(numbers, at, added)
  require at < bytes.size or numbers.size < added.size
  claim numbers.size < added.size and at < bytes.size and leb128.end(bytes[at..], 0) > 0
  claim leb128.first(bytes[at..]) == added[numbers.size] - next_after(numbers)
  claim has_read(numbers + [added[numbers.size]], at + leb128.end(bytes[at..], 0), added)

  coded_prefix(added, numbers.size + 1)
}
