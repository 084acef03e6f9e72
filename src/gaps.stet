// Rising lists of numbers, each stored as a varint of how many numbers were skipped before it.
// A number that's within 128 of the last takes one byte.
import leb128

must not panic

pub type Writer {
  pub readonly bytes: List<u8> = [],
  pub readonly count: Size = 0,
  pub readonly next: Size = 0,  // The least number that may be added.
} where count <= next

pub fn Writer.new() -> Writer { Writer {} }

pub inline fn Writer.add(edit self, number: Int) {
  require @next <= number < 1 << 56

  gap = number - @next
  if gap < 1 << 14 {
    // Whether it takes one byte or two is too hard to predict for a branch.
    has_two = Int(gap >= 128)
    end = @bytes.size + 1 + has_two
    @bytes.put_le16(u16(gap % 128 + 128 * has_two + 256 * (gap / 128)))
    @bytes.truncate(end)
  } else {
    leb128.put(edit @bytes, u64(gap))
  }

  @next = number + 1
  @count += 1
}

// Makes room, once the bytes have been written out. The list goes on from where it was.
pub fn Writer.forget_bytes(edit self) { @bytes.clear() }

// Returns the numbers, or none if the bytes aren't a list of numbers below `limit`.
pub fn decode(bytes: [u8], limit: Size) -> List<Size>? {
  claim never panics
  claim if result is some(numbers) {
    (every number in numbers { number < limit })
      and (every i in 1..numbers.size { numbers[i - 1] < numbers[i] })
  }

  var numbers = List<Size>(), at = 0, next: Size = 0
  while at < bytes.size {
    gap = try leb128.read(bytes, edit at)
    if gap >= u64(limit - next) { return none }
    number = next + Int(gap)
    numbers.push(number)
    next = number + 1
  }

  numbers
}
