import random
import system { FakeDisk }
import ./samples { drawn, index_of, packed, random_grid }

with Fs, Disk, FileInfo, FileControl = FakeDisk.new()

const plain_key = 0

test "even rows are numbered through all the charts' strips" {
  plain = drawn("..... ..... ..... ..... ..... ..... .....")
  index = index_of([(:flat, plain), (:flat, drawn("..")), (:round, plain)])
  lists = try index.lists()
  expect lists.rows(plain_key) == [0, 1, 8, 9] and lists.rough_count(plain_key) == 4
  expect lists.rows(0x7fff) == [] and lists.rarity(0x7fff) == 0
}

test "charts that are too small for a square are kept" {
  index = index_of([(:round, drawn("#. .#"))])
  var found = List<Section>()
  index.each_on_shelf(index.shelves[0], (section, _, _) => found.push(section))
  expect index.chart_count == 1 and found.size == 1
  expect (index.file.read(found[0]) + List.filled(block_size, u8(0))).ends_with(
    packed(drawn("#. .#")).bytes
  )
  expect (try index.lists()).rows(0x7fff) == []
}

test "every even row is listed under its keys, in a directory of many buckets" {
  var rng = random.new(7)
  chart = random_grid(edit rng, 32, 24, 3)
  index = index_of([(:flat, chart)])
  lists = try index.lists()
  for y in 0..=20 by 2 {
    for x in 0..=28 { expect lists.rows(keys.key_at(chart, x, y)).has(y / 2) }
  }
}

test "a root that has the right checksum but makes no sense is refused" {
  io.save_with("index", output => {
    var writer = sections.start(output)
    writer.finish("{each("", version_tag)}nonsense", output)
  })

  expect open("index") fails Unreadable.damaged
}

test "a table that has the right checksum names only what's on its shelf" (table: List<u8>) {
  var file = List<u8>()
  var writer = sections.start(piece => file.extend(piece))
  records_at = writer.size
  _ = writer.add(List.filled(100, u8(0)), piece => file.extend(piece))
  shelf = Shelf {
    first_strip: 5,
    strip_count: 50,
    records_at,
    table: writer.add(table, piece => file.extend(piece)),
  }

  index = Index {
    chart_count: 1,
    shelves: [shelf],
    strip_count: 55,
    file: sections.of_bytes(file),
    directory: none,
  }

  index.each_on_shelf(shelf, (section, first_strip, strip_count) => {
    expect section.at + section.size <= records_at + 100 and first_strip + strip_count <= 55
  }) catch Unreadable(why) {
    expect why is :damaged
  }
}
