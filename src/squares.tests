import random
import ./packed { pack }
import ./samples { drawn, random_chart }

fn key_drawn(rows: Str) -> Key { key_at(drawn(rows), 0, 0) }

test key_drawn {
  "aaaa aaaa aaaa aaaa" => 0xff_ffff
  "abab baba abab baba" => 0
  "aaaa bbbb aaaa bbbb" => 0x00_0fff
  "abab abab abab abab" => 0xff_f000
  "baaa aaaa aaaa aaaa" => 0xff_effe
  "aaaa aaaa aaaa aaab" => 0x7f_f7ff
}

test "a chart's squares have the keys that they'd have alone" (seed: u64, knitting: Knitting) {
  var rng = random.new(seed)
  chart = random_chart(edit rng)
  var expected = List<(Key, Int)>()
  for y in 0..=chart.height - side {
    for x in 0..chart.width {
      if chart.width < side or (knitting is :flat and x + side > chart.width) { continue }
      stitches = List.filled_by(16, i => chart.color_at((x + i % 4) % chart.width, y + i / 4))
      expected.push((key_at(Grid { width: 4, height: 4, stitches }, 0, 0), y * chart.width + x))
    }
  }

  var visited = List<(Key, Int)>()
  each_square(pack(chart), knitting, (key, stitch) => visited.push((key, stitch)))
  expect visited == expected
}
