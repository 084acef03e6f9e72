fn encoded(numbers: [Size]) -> List<u8> {
  var writer = Writer.new()
  for number in numbers { writer.add(number) }
  writer.bytes
}

test "the format, worked by hand" {
  expect encoded([]) == []
  expect encoded([0, 1, 5, 133, 262]) == [0, 0, 3, 127, 0x80, 1]
}

test "a gap is the usual varint, at the edges of each size too" {
  gap = each(127, 128, 255, 256, 16_383, 16_384, 1 << 55)
  var expected = List<u8>()
  leb128.put(edit expected, u64(gap))
  expect encoded([gap]) == expected
}

test "decoding undoes encoding" (steps: List<u32>) {
  var numbers = List<Size>(), next = 0
  for step in steps {
    numbers.push(next + step)
    next += Int(step) + 1
  }

  expect decode(encoded(numbers), next) == numbers
}

test "a list that's cut short or runs past its limit is refused" {
  expect decode([3, 0x80], 1000) is none
  expect decode([3, 0], 4) is none
  expect decode([3, 0], 5) == [3, 4]
  expect decode([0xff, 0xff, 0xff, 0xff, 0xff, 0xff, 0xff, 0xff, 0xff, 1], 1 << 56) is none
}
