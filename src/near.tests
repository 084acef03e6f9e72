import random
import ./blocks { block_size }
import ./charts { Chart, Knitting }
import ./grid { Color, Grid }
import ./model { NearPlace }
import ./records
import ./samples { any_chart, chart_of, charted, half_remembered, stored }
import ./sections { Unreadable }

// Returns the finds as the model gives them, once they've been compared with their tally.
fn Matcher.places(edit self, chart: Chart) -> List<NearPlace> {
  sheet = unpack(@motif, stored(chart).drawable()) else return []
  tally = @count(sheet) else return []
  var places = List<NearPlace>(), finds = List<Find>()
  for y, count in tally.counts {
    @list_row(sheet, y, edit finds)
    expect finds.size == count
    for find in finds {
      Details { knitted_as, off } = @details(sheet, find)
      expect off.size == find.off
      points = off.map(at => (Int(at.x), Int(at.y)))
      places.push(NearPlace { x: find.x, y, mirror: Int(find.mirror), knitted_as, off: points })
    }
  }

  expect places.map(place => place.off.size).min() == tally.least_off
  places
}

fn matcher_for(motif: Chart, max_off: OffCount) -> Matcher {
  Matcher.new(Loose.of(motif, '?', max_off) else panic("it has a stitch that isn't marked"))
}

// Returns each find's column, mirror image and number of stitches off.
fn found(motif: Str, max_off: OffCount, chart: Str) -> List<(Int, Int, Int)> {
  var matcher = matcher_for(chart_of(motif), max_off)
  matcher.places(chart_of(chart)).map(place => (place.x, place.mirror, Int(place.off.size)))
}

test found {
  "#?..", 0, "xzoo"               => [(0, 0, 0)]
  "#?..", 0, "oozx"               => [(0, 1, 0)]  // The mark is mirrored too.
  "#?..", 0, "xooz"               => []
  "??? ?#. ???", 0, "xo"          => [(0, 0, 0)]  // What's dropped needn't fit.
  "#??.", 0, "round: xoo"         => []           // What's left must.
  "#?.", 0, "round: oxoo"         => [(1, 0, 0), (3, 0, 0)]
  "#?.", 0, "oxoo"                => [(1, 0, 0)]
  "... .#. ...", 9, "ooo ooo ooo" => []  // Plain knitting isn't a dot.
  "#...", 2, "ooox"               => [(0, 1, 0)]  // Fewer stitches off beat an earlier mirror image.
  "#...", 2, "xcba"               => [(0, 0, 2)]
  "#...", 1, "xcba"               => []
}

test "one matcher agrees with the model on chart after chart" (seed: u64) {
  var rng = random.new(seed)
  all = List.filled_by(2, _ => charted(any_chart(edit rng), Knitting.all[rng.below(2)], "x.ä#o"))
  motif = half_remembered(edit rng, all[1].grid, [3, 5, 9][rng.below(3)])
  max_off = OffCount([0, 1, 2, 3, rng.below(10)][rng.below(5)])
  var matcher = matcher_for(motif, max_off)
  for chart in all {
    expect matcher.places(chart) == model.near_places(motif, '?', max_off, chart)
  }
}

// Returns plain knitting with up to `count` stitches in other colors.
fn flecked(edit rng: random.Rng, width: Int, height: Int, count: Int) -> Grid {
  var stitches = List.filled(width * height, Color(0))
  colors = 1 + rng.below(2)
  for _ in 0..count {
    stitches[rng.below(stitches.size)] = Color(1 + rng.below(colors))
  }

  Grid { width, height, stitches }
}

// Pairing the colors at a place takes far longer than sifting it.
test "plain knitting never gets past the sieve, unless the motif is plain" (seed: u64) {
  var rng = random.new(seed)
  (width, height) = (1 + rng.below(14), 1 + rng.below(14))
  drawn = charted(flecked(edit rng, width, height, 1 + rng.below(20)), :flat, each(".#o", ".#?"))
  var matcher = matcher_for(drawn, rng.below(10))
  plain = charted(flecked(edit rng, 50, 14, 0), :round, "x")
  sheet = try unpack(matcher.motif, stored(plain).drawable())
  matcher.lay_out(sheet)
  for bounds in matcher.sift(sheet, 0, 0) {
    expect sieve.are_ruled_out(bounds, matcher.motif.max_off) == (matcher.motif.palette.size > 1)
  }
}

test "a few dots are found among a few flecks as the model says" (seed: u64) {
  var rng = random.new(seed)
  (width, height) = (1 + rng.below(6), 1 + rng.below(4))
  drawn = charted(flecked(edit rng, width, height, 1 + rng.below(5)), :flat, each(".#o", ".#?"))
  chart = charted(flecked(edit rng, 36, 5, rng.below(12)), Knitting.all[rng.below(2)], "xä.")
  max_off = OffCount(rng.below(10))
  var matcher = matcher_for(drawn, max_off)
  expect matcher.places(chart) == model.near_places(drawn, '?', max_off, chart)
}

test "a star is found whichever two of its stitches are wrong" {
  set_time_limit(120s)
  star = chart_of("..#.. .###. ##.## .###. ..#..")
  chart = chart_of("round: bwbbbbb wwwbbbb wbwwbbw wwwbbbb bwbbbbb")
  for first in 0..25 {
    for second in 0..first {
      var motif = copy star
      for at in [first, second] { motif.grid.stitches[at] ^= 1 }
      var matcher = matcher_for(motif, 2)
      expect matcher.places(chart).any(place => place.x == 6 and place.off.size == 2)
    }
  }
}

// A checksum only catches accidents. This changes a record as a faulty writer might.
test "a wrong record can't crash a search, or print what isn't safe" {
  whole = stored(chart_of(each("round: abab bbcb aaaa", "abcä bbab"))).bytes
  var matcher = matcher_for(chart_of("a? bb"), 1), finds = List<Find>()
  for at in 0..whole.size - block_size {
    for bit in 0..8 {
      var bytes = copy whole, text = ""
      bytes[at] ^= u8(1) << bit
      {
        chart = Drawable.of(records.open(bytes) else continue)
        sheet = unpack(matcher.motif, chart) else continue
        for y, _ in (matcher.count(sheet) else continue).counts {
          matcher.list_row(sheet, y, edit finds)
          for find in finds {
            details = matcher.details(sheet, find)
            described = report.Description.of_near(find, details, 0)
            report.show(edit text, chart, report.Shape.of_loose(matcher.motif), described, 2)
          }
        }
      } catch Unreadable(_) {}

      expect text.chars.all(c => c == '\n' or not c.is_unsafe_to_print())
    }
  }
}
