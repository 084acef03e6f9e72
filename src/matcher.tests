import random
import ./model
import ./samples { any_chart, drawn, packed, random_bands, random_grid, random_piece }

// Returns the finds as the model gives them, once they've been compared with their tally.
fn Matcher.places(edit self, grid: Grid, knitting: Knitting) -> List<(Int, Int, Int)> {
  chart = packed(grid).open()
  tally = @count(chart, knitting, every_strip)
  var finds = List<Find>()
  @list(chart, knitting, tally.strips, 0, Size.largest(), edit finds)
  expect finds.size == tally.count
  finds.map(find => (Int(find.x), Int(find.y), Int(find.mirror)))
}

fn is_match(motif: Str, chart: Str) -> Bool {
  var matcher = Matcher.new(Sought.new(drawn(motif)))
  matcher.places(drawn(chart), :flat) == [(0, 0, 0)]
}

test is_match {
  "aba", "xyx"           => true
  "aba", "xyz"           => false  // One color of the motif would be two.
  "abc", "xyx"           => false  // Two colors of the motif would be one.
  "aa aa", "xx xx"       => true
  "ab ba", "xy zx"       => false
  "ab aa ab", "xy xx xz" => false  // A yarn changes while it's carried.
  "ab aa ac", "xy xx xz" => true
  "ab aa ac", "xy xx xy" => false
  "aa bb aa", "xx yy xx" => true  // These rows share no color.
  "aa bb aa", "xx yy zz" => false
}

fn agrees_with_model(motif: Grid, charts: [Grid]) {
  var matcher = Matcher.new(Sought.new(motif))
  for chart in charts {
    for knitting in Knitting.all {
      expect matcher.places(chart, knitting) == model.places(motif, chart, knitting is :round)
    }
  }
}

test "a color may come back as the other yarn, after rows that share none" {
  agrees_with_model(drawn("ab aa bb ab"), [drawn("xyx xxz yyz xyx")])
  expect model.places(drawn("ab aa bb ab"), drawn("xyx xxz yyz xyx"), false) == [(0, 0, 0)]
}

test "one matcher agrees with the model on chart after chart" (seed: u64) {
  var rng = random.new(seed)
  charts = List.filled_by(2, _ => any_chart(edit rng))
  agrees_with_model(random_piece(edit rng, charts[1], [3, 6, 20][rng.below(3)]), charts)
}

test "every motif of 2 by 3 stitches in three colors is found in bands as the model finds it" {
  var rng = random.new(2)
  var stitches = List<u32>()
  for _ in 0..20 {
    yarns = [u32(rng.below(3)), u32(rng.below(3))]
    for _ in 0..4 { stitches.push(yarns[rng.below(2)]) }
  }

  for number in 0..243 {
    colors = List.filled_by(6, i => u32(number / 3.pow(i) % 3))
    agrees_with_model(Grid { width: 2, height: 3, stitches: colors }, [
      Grid { width: 4, height: 20, stitches },
    ])
  }
}

test "charts may be taller than a set of strips, and wider than the room for the copies" {
  set_time_limit(120s)
  var rng = random.new(4)
  agrees_with_model(drawn("ab bb"), [
    random_grid(edit rng, 3, 530, 2),
    random_grid(edit rng, 3, 530, 3),
  ])

  (narrow, wide) = (random_grid(edit rng, 2, 70, 2), random_grid(edit rng, 150, 70, 2))
  agrees_with_model(Grid { width: 2, height: 50, stitches: narrow.stitches[..100] }, [
    narrow,
    wide,
    narrow,
  ])
  column = List.filled_by(50, y => wide.color_at(140, y + 17))
  agrees_with_model(Grid { width: 1, height: 50, stitches: column }, [narrow, wide])
}

test "any range of a chart's finds can be listed" (seed: u64) {
  var rng = random.new(seed)
  chart = packed(random_bands(edit rng)).open()
  sought = Sought.new(drawn("aab"))
  var matcher = Matcher.new(sought), all = List<Find>(), some_finds = List<Find>()
  matcher.list(chart, :round, every_strip, 0, Size.largest(), edit all)
  to = rng.below(all.size + 1)
  from = rng.below(to + 1)
  matcher.list(chart, :round, every_strip, from, to, edit some_finds)
  expect some_finds == all[from..to]
}
