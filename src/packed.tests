import random
import ./samples { drawn, random_grid, random_width }

test "the layout, worked by hand" {
  // The colors are 0 1 2 and 1 1 0, so the planes are 010 001 and 110 000, from the lowest bit.
  expect pack(drawn("abc bba")).bits == [0b11_100_010, 0, 0, 0, 0, 0, 0, 0, 0]
}

test "two colors take a bit a stitch" {
  var rng = random.new(1)
  expect pack(random_grid(edit rng, 60, 80, 2)).bits.size == 600 + spare_bytes
}

fn any_grid(edit rng: random.Rng) -> Grid {
  width = random_width(edit rng)
  height = 1 + rng.below(4)
  colors = [1, 2, 3, 4, 5, 300, 1 << 32][rng.below(7)]
  random_grid(edit rng, width, height, colors)
}

test "every stitch keeps its color" (seed: u64) {
  var rng = random.new(seed)
  grid = any_grid(edit rng)
  packed = pack(grid)
  for y in 0..grid.height {
    for x in 0..grid.width { expect packed.color_at(x, y) == grid.color_at(x, y) }
  }
}

test "runs compare as their stitches do, across the edge too" (seed: u64) {
  var rng = random.new(seed)
  grid = any_grid(edit rng)
  packed = pack(grid)
  for _ in 0..20 {
    (x1, y1) = (rng.below(2 * grid.width), rng.below(grid.height))
    (x2, y2) = (rng.below(2 * grid.width), rng.below(grid.height))
    same = packed.same_colors(x1, y1, x2, y2)
    for i in 0..min(run_size, 2 * grid.width - max(x1, x2)) {
      expect ((same >> i) & 1 == 1)
        == (grid.color_at((x1 + i) % grid.width, y1) == grid.color_at((x2 + i) % grid.width, y2))
    }
  }
}
