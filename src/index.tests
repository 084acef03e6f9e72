import random
import system { FakeDisk }
import ./samples { drawn, index_of, random_grid }

with Fs, Disk, FileInfo, FileControl = FakeDisk.new()

const plain_key = 0xff_ffff

test "squares are numbered through all the charts" {
  plain = drawn("..... ..... ..... .....")
  index = index_of([(:flat, plain), (:flat, drawn("..")), (:round, plain)])
  listing = try index.look_up(plain_key)
  expect listing.square_count == 7
  expect index.squares(listing) == [0, 1, 22, 23, 24, 25, 26]
  expect index.look_up(0) is none
}

test "charts that are too small for a square are kept" {
  index = index_of([(:round, drawn("#. .#"))])
  expect index.charts.size == 1 and index.charts[0].stitches == packed.pack(drawn("#. .#"))
  expect index.look_up(0) is none
}

test "every square is listed under its key, in a directory of many buckets" {
  var rng = random.new(7)
  chart = random_grid(edit rng, 24, 24, 3)
  index = index_of([(:flat, chart)])
  expect index.buckets.size > 3
  for y in 0..=20 {
    for x in 0..=20 {
      expect index.squares(try index.look_up(squares.key_at(chart, x, y))).has(y * 24 + x)
    }
  }
}

test "a root that has the right checksum but makes no sense is refused" {
  io.save_with("index", output => {
    var writer = sections.start(output)
    writer.finish("nonsense", output)
  })

  expect open("index") fails Unreadable.damaged
}
