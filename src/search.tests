import random
import system { FakeDisk }
import ./charts { Knitting }
import ./grid { Grid }
import ./keys
import ./model
import ./samples { any_chart, drawn, index_of, random_piece }

with Fs, Disk, FileInfo, FileControl = FakeDisk.new()

// Returns the finds in each chart that has any, as the model gives them.
fn found(index: Index, sought: Grid) -> List<List<(Int, Int, Int)>> {
  motif = Sought.new(sought)
  search(index, motif, List<List<(Int, Int, Int)>>(), (edit part, chart, take hit) => {
    var checker = Matcher.new(motif), finds = List<matcher.Find>()
    checker.list(chart.stitches, chart.knitting, hit.rows, 0, Size.largest(), edit finds)
    if finds.size != hit.find_count { panic("the finds were counted wrongly") }
    part.push(finds.map(find => (Int(find.x), Int(find.y), Int(find.mirror))))
  }).flatten()
}

fn modeled(grids: [(Knitting, Grid)], sought: Grid) -> List<List<(Int, Int, Int)>> {
  grids
    .map(((knitting, chart)) => model.places(sought, chart, knitting is :round))
    .filter(places => not places.is_empty())
}

fn found_in(knitting: Knitting, chart: Str, sought: Str) -> List<(Int, Int, Int)> {
  found(index_of([(knitting, drawn(chart))]), drawn(sought)).flat_map(places => places)
}

const flag = "###. #.#. #... #..."

test "a motif is found mirrored and in other colors" {
  expect found_in(:flat, "oxxxo oxoxo oooxo oooxo", flag) == [(0, 0, 1)]
  expect found_in(:flat, "oxooo oxooo oxoxo oxxxo", flag) == [(1, 0, 2)]
}

test "only a round chart lets a motif cross the side edge" {
  expect found_in(:round, "#...## #...#. ....#. ....#.", flag) == [(4, 0, 0)]
  expect found_in(:flat, "#...## #...#. ....#. ....#.", flag) == []
  expect found_in(:round, "#..#", "##") == [(1, 0, 0), (3, 0, 0)]
  expect found_in(:flat, "#..#", "##") == [(1, 0, 0)]
}

test "a motif doesn't cross the top, or use a stitch twice" {
  expect found_in(:round, "# . #", "# #") == []
  expect found_in(:round, "#.", "#.#") == []
  expect found_in(:round, ".... .... .... ....", "..... ..... ..... .....") == []
}

test "a symmetrical motif is found once in each place" {
  ring = ".##. #..# #..# .##."
  expect found_in(:flat, ring, ring) == [(0, 0, 0)]
  expect found_in(:flat, "#.", "#.") == [(0, 0, 0)]
}

test "squares that share a key aren't taken for each other" {
  (two_colors, three_colors) = ("#... .... .... ...# ....", "#... .... .... ...o ....")
  expect keys.key_at(drawn(two_colors), 0, 0) == keys.key_at(drawn(three_colors), 0, 0)
  expect found_in(:flat, two_colors, three_colors) == []
  expect found_in(:flat, three_colors, two_colors) == []
}

test "every small two-color motif is found as the model finds it" {
  var rng = random.new(3)
  grids =
    [Knitting.flat, :round].map(knitting => (knitting, samples.random_grid(edit rng, 7, 6, 2)))
  index = index_of(grids)
  for (width, height) in [
    (1, 1),
    (2, 1),
    (1, 3),
    (2, 2),
    (3, 2),
    (7, 1),
    (8, 1),
    (1, 6),
    (1, 7),
    (3, 3),
  ] {
    for bits in 0..1 << (width * height - 1) {
      sought = Grid {
        width,
        height,
        stitches: List.filled_by(width * height, i => u32((bits >> i) & 1)),
      }

      expect found(index, sought) == modeled(grids, sought)
    }
  }
}

test "the search agrees with the model" (seed: u64) {
  var rng = random.new(seed)
  grids = List.filled_by(4, _ => (Knitting.all[rng.below(2)], any_chart(edit rng)))
  index = index_of(grids)
  for (_, chart) in grids {
    for max_size in [4, 8, 8, 130] {
      sought = random_piece(edit rng, chart, max_size)
      expect found(index, sought) == modeled(grids, sought)
    }
  }
}

test "finds stay with their charts from one shelf and one job to the next" {
  set_time_limit(120s)
  var rng = random.new(5)
  grids = List.filled_by(
    min_leads_for_cores + 3,
    i => (Knitting.round, samples.random_grid(edit rng, 4 + i % 3, 5, 2)),
  )

  // Long names fill several shelves.
  index = index_of(grids, name: "Mitten ".repeat(60))
  expect index.shelves.size > 2
  for i in [0, 130, 131, grids.size - 1] {
    expect found(index, grids[i].1) == modeled(grids, grids[i].1)
  }

  expect found(index, drawn("#.. ###")) == modeled(grids, drawn("#.. ###"))
}

test "a motif is found at every height of a tall chart, either way up" {
  set_time_limit(120s)
  var rng = random.new(6)
  chart = samples.random_grid(edit rng, 5, 540, 2)
  index = index_of([(:flat, drawn("#")), (:flat, chart)])
  for top in [0, 1, 6, 7, 8, 63, 64, 255, 256, 511, 512, 513, 534] {
    var stitches = copy chart.stitches[5 * top..5 * (top + 6)]
    expect found(index, Grid { width: 5, height: 6, stitches }) == [[(0, top, 0)]]
    stitches.reverse()
    expect found(index, Grid { width: 5, height: 6, stitches }) == [[(0, top, 3)]]
  }
}
