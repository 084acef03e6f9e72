import random
import ./samples { any_chart, drawn, listed, packed, random_grid }

fn key_drawn(rows: Str) -> Key { key_at(drawn(rows), 0, 0) }

test key_drawn {
  "aaaa aaaa aaaa aaaa" => 0
  "abab baba abab baba" => 0x7fff
  "aaaa bbbb aaaa bbbb" => 0x7000
  "abab abab abab abab" => 0x0fff
  "aaab aaaa aaaa aaaa" => 0x0100
  "baaa aaaa aaaa aaaa" => 0x0100
  "aaaa aaaa aaaa aaab" => 0x0800
}

fn Lister.agrees_with_squares(edit self, chart: Grid, knitting: Knitting) {
  var expected = List<(Key, Int)>()
  for y in 0..=chart.height - side by 2 {
    var keys = Set<Key>()
    for x in 0..chart.width {
      if chart.width < side or (knitting is :flat and x + side > chart.width) { continue }
      stitches = List.filled_by(16, i => chart.color_at((x + i % 4) % chart.width, y + i / 4))
      key = key_at(Grid { width: 4, height: 4, stitches }, 0, 0)
      if keys.add(key) { expected.push((key, y / 2)) }
    }
  }

  expect listed(@keys_of(packed(chart).open(), knitting)) == expected
}

test "a chart's rows have the keys that their squares would have alone" (seed: u64) {
  var rng = random.new(seed), lister = Lister.new()
  for _ in 0..3 {
    chart = any_chart(edit rng)
    lister.agrees_with_squares(chart, Knitting.all[rng.below(2)])
  }
}

test "no key is lost when the stamps start again" {
  var rng = random.new(1), lister = Lister.new()
  chart = random_grid(edit rng, 4, 4 + 2 * 254, 2)
  for _ in 0..2 { lister.agrees_with_squares(chart, :flat) }
}
