import system { FakeDisk }
import ./samples { drawn, index_of }

with Fs, Disk, FileInfo, FileControl = FakeDisk.new()

const plain = "...... ...... ...... ...... ...... ...... ...... ......"
const dotted = "...... ...... ...... ...... ...... ...... .....# ......"

test "a search starts from the rarest square" {
  index = index_of([(:flat, drawn(plain)), (:flat, drawn(dotted)), (:flat, drawn(plain))])
  motif = drawn("..... ..... ..... ....# .....")
  rarest = rarest_squares(motif, 1, try index.lists())
  expect rarest[0] == Square { rarity: 1, key: keys.key_at(motif, 1, 1), down: 1 }

  found = find(index, Sought.new(motif))
  expect found.count == 1 and found.among(0, 3) == 0b010
}

test "a motif with a square that's in no chart has no leads" {
  index = index_of([(:flat, drawn(dotted))])
  expect find(index, Sought.new(drawn("..... ..... ..#.. ..... ....."))).count == 0
}

test "a motif without a square in both an even and an odd row may be anywhere" {
  index = index_of([(:flat, drawn(plain))])
  motif = drawn(each("#... .#.. ..#. ...#", "#.. .#. ..# .#. #.."))
  expect find(index, Sought.new(motif)).among(0, 1) == every_strip
}

test "tops are kept if a row is the right distance below" {
  var tops: List<Size> = [0, 3, 4, 9, 12]
  keep_those_above(edit tops, [1, 2, 6, 7, 14, 20], 2)
  expect tops == [0, 4, 12]
}
