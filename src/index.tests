import random
import system { FakeDisk }
import ./samples { drawn, index_of, packed, random_grid }

with Fs, Disk, FileInfo, FileControl = FakeDisk.new()

const plain_key = 0

test "even rows are numbered through all the charts' strips" {
  plain = drawn("..... ..... ..... ..... ..... ..... .....")
  index = index_of([(:flat, plain), (:flat, drawn("..")), (:round, plain)])
  lists = try index.lists()
  expect lists.rows(plain_key) == [0, 1, 8, 9] and lists.rough_count(plain_key) == 4
  expect lists.rows(0x7fff) == [] and lists.rarity(0x7fff) == 0
}

test "charts that are too small for a square are kept" {
  index = index_of([(:round, drawn("#. .#"))])
  var found = List<Section>()
  index.each_on_shelf(index.shelves[0], (section, _, _) => found.push(section))
  expect index.chart_count == 1 and found.size == 1
  expect (index.file.read(found[0]) + List.filled(block_size, u8(0))).ends_with(
    packed(drawn("#. .#"))
  )
  expect (try index.lists()).rows(0x7fff) == []
}

test "every even row is listed under its keys, in a directory of many buckets" {
  var rng = random.new(7)
  chart = random_grid(edit rng, 32, 24, 3)
  index = index_of([(:flat, chart)])
  lists = try index.lists()
  for y in 0..=20 by 2 {
    for x in 0..=28 { expect lists.rows(keys.key_at(chart, x, y)).has(y / 2) }
  }
}

test "a root that has the right checksum but makes no sense is refused" {
  io.save_with("index", output => {
    var writer = sections.start(output)
    writer.finish("{each("", version_tag)}nonsense", output)
  })

  expect open("index") fails Unreadable.damaged
}
