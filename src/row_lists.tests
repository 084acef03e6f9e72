import random
import ./samples { packed, random_grid }

test "each key has its rows, through any number of installments" (seed: u64) {
  var rng = random.new(seed), file = List<u8>(), lister = keys.Lister.new(), builder = Builder.new()
  var writer = sections.start(piece => file.extend(piece))
  var expected = Map<Key, List<Size>>(), first_row = 0
  for _ in 0..3 {
    grid = random_grid(edit rng, 8, 4 + rng.below(9), 1 + rng.below(2))
    chart = lister.keys_of(packed(grid).open(), :round)
    for (key, half_row) in samples.listed(chart) {
      expected.get_or_insert(key, []).push(first_row + half_row)
    }

    builder.add(chart, first_row)
    first_row += 8 + rng.below(1000)
    if rng.below(2) == 0 {
      builder.write_installment(edit writer, piece => file.extend(piece))
    }
  }

  section = builder.finish(edit writer, piece => file.extend(piece))
  reader = sections.of_bytes(file)
  directory = open(reader, section, first_row)
  for key, rows in expected {
    expect directory.rows(key) == rows and directory.rough_count(key) == rows.size
  }

  expect directory.bytes[..key_count].count(rarity => rarity > 0) == expected.size
}

test "a rarer key never seems more common" (a: Size, b: Size) {
  expect rarity_of(min(a, b)) <= rarity_of(max(a, b))
  expect (rarity_of(a) == 0) == (a == 0)
}

test "a bucket that makes no sense is refused, or names pieces" (tail: List<u8>, list: u8) {
  bucket = List.filled(checksums_size, u8(0)) + tail
  _ = locate(bucket, list % 128) catch e {
    expect e is :damaged
    return
  }

  expect tail.is_empty() or tail.size > keys_per_bucket
}

// Returns the rows of the plain square, whose key is 0.
fn plain_rows(file: [u8], directory: Section) -> List<Size> {
  reader = sections.of_bytes(file)
  open(reader, directory, 2000).rows(0)
}

test "damage to any byte of a list, its bucket or its place in the directory is noticed" {
  var file = List<u8>(), lister = keys.Lister.new(), builder = Builder.new()
  var writer = sections.start(piece => file.extend(piece))
  lists_at = writer.size
  plain = packed(samples.drawn("aaaa aaaa aaaa aaaa aaaa aaaa")).open()
  for first_row in [0, 1000] {
    builder.add(lister.keys_of(plain, :flat), first_row)
    builder.write_installment(edit writer, piece => file.extend(piece))
  }

  section = builder.finish(edit writer, piece => file.extend(piece))
  expect plain_rows(file, section) == [0, 1, 1000, 1001]

  // No other key has a list, so every byte up to the directory is needed.
  for at in lists_at..section.at + key_count + section_size {
    if section.at < at < section.at + key_count { continue }
    var changed = copy file
    changed[at] ^= 1
    expect plain_rows(changed, section) fails Unreadable.damaged
  }
}
