import random
import ./model
import ./packed { first_bits, pack, run_size }
import ./samples { drawn, random_chart, random_piece }

fn mirrors_of(rows: Str) -> List<Mirror> { views(drawn(rows)).map(view => view.mirror) }

test "a symmetrical motif has fewer views" {
  expect mirrors_of("#.. ###") == [:as_drawn, :left_right, :top_bottom, :both]
  expect mirrors_of(".#. ###") == [:as_drawn, :top_bottom]
  expect mirrors_of("#. ## #.") == [:as_drawn, :left_right]
  expect mirrors_of("##. .#. .##") == [:as_drawn, :left_right]
  expect mirrors_of(".#. ### .#.") == [:as_drawn]
}

test "a mirror image that only trades colors is the same view" {
  expect mirrors_of("#. .#") == [:as_drawn]
  expect mirrors_of("abc") == [:as_drawn]
  expect mirrors_of("#.. ##.") == [:as_drawn, :left_right]
}

fn is_match(motif: Str, chart: Str) -> Bool {
  views(drawn(motif))[0].matches(pack(drawn(chart)), 0, 0, 1) == 1
}

test is_match {
  "aba", "xyx"     => true
  "aba", "xyz"     => false  // One color of the motif would be two.
  "abc", "xyx"     => false  // Two colors of the motif would be one.
  "aa aa", "xx xx" => true
  "ab ba", "xy zx" => false
}

test "a run of places is checked as the model checks each" (seed: u64) {
  var rng = random.new(seed)
  chart = random_chart(edit rng)
  motif = random_piece(edit rng, chart, 6)
  (packed, rows) = (pack(chart), model.rows_of(chart))
  images = model.mirror_images(model.rows_of(motif))
  for view in views(motif) {
    for y in 0..=chart.height - motif.height {
      x = rng.below(chart.width)
      count = min(run_size, chart.width - x)
      found = view.matches(packed, x, y, first_bits(count))
      expect found >> count == 0
      for i in 0..count {
        expect ((found >> i) & 1 == 1)
          == model.is_at(images[Int(view.mirror)], rows, true, x + i, y)
      }
    }
  }
}
