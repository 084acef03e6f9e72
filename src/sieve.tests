import ./samples { chart_of }

// Returns the clashes at the first place, in a chart that's as wide as the motif. The probe is left
// out.
fn clashes_in(motif: Str, chart: Str) -> Int {
  sought = Loose.of(chart_of(motif), '?', 9) else panic("it has a stitch that isn't marked")
  mesh = Mesh { ..Sieve.new(sought).mesh(sought, :as_drawn, sought.width), probe_offsets: [] }
  mesh.bounds((chart.replace(" ", "") + " ".repeat(run_size)).char_list(), 9)[0]
}

const star = "??#.#?? ?.###.? ###.### .#...#. ###.### ?.###.? ??#.#??"

test "a stitch that's off makes at most one clash" {
  expect clashes_in(star, star.replace("#", "x").replace("?", "x")) == 0
  expect clashes_in(star, star.replace(".#...#.", ".#.#.#.")) <= 1
}

test "plain knitting and stripes are ruled out for a star" {
  expect clashes_in(star, "o".repeat(49)) > 4
  expect clashes_in(star, "ooooooo xxxxxxx ".repeat(4)) > 4
  expect clashes_in(star, "oxoxoxo ".repeat(7)) > 4
}
