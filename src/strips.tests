import random
import ./samples { Packed, drawn, packed, random_bands, random_grid, random_width }

fn without_spare(chart: Packed) -> [u8] { chart.bytes[..chart.bytes.size - block_size] }

test "the layouts, worked by hand" {
  // Yarn 0 is a and then c, and yarn 1 stays b.
  expect without_spare(packed(drawn("aba bbc"))) == [3, 2, 2, 0, 0, 2, 1, 1, 0b10, 0b11, 0b00]
  expect without_spare(packed(drawn("abc bba"))) == [3, 2, 2, 1, 0b10, 0b11, 0, 0, 0, 0b01]
}

test "two colors in a row take a bit a stitch" {
  var rng = random.new(1)
  expect without_spare(packed(random_grid(edit rng, 60, 80, 2))).size == 4 + 2 * 80 + 600
}

fn any_grid(edit rng: random.Rng) -> Grid {
  if rng.below(2) == 0 { return random_bands(edit rng) }
  width = random_width(edit rng)
  height = 1 + rng.below(10)
  colors = [1, 2, 3, 4, 5, 300, 1 << 32][rng.below(7)]
  random_grid(edit rng, width, height, colors)
}

test "every stitch keeps its color" (seed: u64) {
  var rng = random.new(seed)
  grid = any_grid(edit rng)
  strips = packed(grid).open()
  for y in 0..grid.height {
    for x in 0..grid.width { expect strips.color_at(x, y) == grid.color_at(x, y) }
  }
}

test "a color that's in two neighboring rows is the same yarn in both" (seed: u64) {
  var rng = random.new(seed)
  grid = random_bands(edit rng)
  strips = packed(grid).open()
  expect strips.layout is :yarns

  var above = Map<Color, u8>()
  for y in 0..grid.height {
    var here = Map<Color, u8>()
    for x in 0..grid.width {
      (color, yarn) = (grid.color_at(x, y), (strips.columns(0, y / 8)[x] >> (y % 8)) & 1)
      expect here.get_or_insert(color, yarn) == yarn and (above.get(color) else yarn) == yarn
    }

    above = here
  }
}

test "unrolled strips have the colors' bits, across the edge too" (seed: u64) {
  var rng = random.new(seed)
  grid = any_grid(edit rng)
  strips = packed(grid).open()
  (bit, stride) = (rng.below(strips.color_bits), grid.width + rng.below(grid.width + 1))
  var out = List.filled(strips.count() * stride + block_size, u8(0))
  strips.unroll(:color(bit), 0, strips.count(), stride, edit out)
  for y in 0..grid.height {
    for x in 0..stride {
      expect Color(out[y / 8 * stride + x] >> (y % 8)) & 1
        == (grid.color_at(x % grid.width, y) >> bit) & 1
    }
  }
}

test "bytes of the wrong size are refused" {
  bytes = packed(drawn("abc bba")).bytes
  for size in 0..bytes.size { expect open(bytes[..size]) is none }
  expect open(bytes + [0]) is none
}
