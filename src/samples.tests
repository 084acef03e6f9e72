// Charts for the tests of every module.
import io
import random
import ./charts { Chart, Knitting }
import ./grid { Color, Grid }
import ./index { Entry, Index }
import ./keys
import ./records { Record }
import ./report { Drawable }
import ./strips { Strips }

// Reads rows that are split by spaces, such as ".#. ###" or "round: .#. ###".
pub fn chart_of(rows: Str) -> Chart {
  (charts.parse(rows.replace(" ", "\n")) catch e { panic("{e.problem}") })[0]
}

pub fn drawn(rows: Str) -> Grid { chart_of(rows).grid }

// A grid as the index stores it.
pub data Packed { bytes: List<u8> }

pub fn packed(grid: Grid) -> Packed {
  var bytes = List<u8>()
  strips.pack(grid, edit bytes)
  Packed { bytes }
}

pub fn Packed.open(self) -> Strips { strips.open(@bytes) else panic("it was just packed") }

// A chart as the index stores it. Its file is named "f".
pub data Stored { bytes: List<u8> }

pub fn stored(chart: Chart) -> Stored { Stored { bytes: records.pack(chart, "f") } }
pub fn Stored.open(self) -> Record { records.open(@bytes) else panic("it was just packed") }
pub fn Stored.drawable(self) -> Drawable { Drawable.of(@open()) }

// Returns each key with half the number of its row.
pub fn listed(chart: keys.ChartKeys) -> List<(keys.Key, Int)> {
  var all = List<(keys.Key, Int)>(), half_row = -1
  for i in 0..chart.count() {
    key = chart.key(i, edit half_row)
    all.push((key, half_row))
  }

  all
}

pub fn random_grid(edit rng: random.Rng, width: Int, height: Int, colors: Int) -> Grid {
  Grid { width, height, stitches: List.filled_by(width * height, _ => Color(rng.below(colors))) }
}

// Favors narrow charts, and those that end near the end of a block.
pub fn random_width(edit rng: random.Rng) -> Int {
  match rng.below(4) {
    0 => 50 + rng.below(18)
    1 => 1 + rng.below(130)
    else => 1 + rng.below(10)
  }
}

// Cuts a piece of at most `max_size` each way from a chart, perhaps across its side edge. It gets
// other colors, may be mirrored, and sometimes has one stitch changed, so that it nearly matches.
pub fn random_piece(edit rng: random.Rng, chart: Grid, max_size: Int) -> Grid {
  width = 1 + rng.below(min(chart.width, max_size))
  height = 1 + rng.below(min(chart.height, max_size))
  (x, y) = (rng.below(chart.width), rng.below(chart.height - height + 1))
  var stitches = List<Color>()
  for down in 0..height {
    for across in 0..width {
      stitches.push(chart.color_at((x + across) % chart.width, y + down) ^ 5)
    }
  }

  if rng.below(2) == 0 { stitches.reverse() }
  if rng.below(2) == 0 {
    for row in 0..height { stitches[row * width..(row + 1) * width].reverse() }
  }

  if rng.below(4) == 0 { stitches[rng.below(stitches.size)] = Color(4 + rng.below(4)) }
  Grid { width, height, stitches }
}

// Repeats a small tile, as real charts do, with a few stitches changed.
pub fn random_chart(edit rng: random.Rng) -> Grid {
  (width, height, colors) = (random_width(edit rng), 1 + rng.below(9), 1 + rng.below(5))
  (tile_width, tile_height) = (1 + rng.below(7), 1 + rng.below(7))
  tile = random_grid(edit rng, tile_width, tile_height, colors)
  var stitches = List.filled_by(
    width * height,
    i => tile.color_at(i % width % tile_width, i / width % tile_height),
  )

  for _ in 0..rng.below(6) {
    stitches[rng.below(stitches.size)] = Color(rng.below(colors))
  }

  Grid { width, height, stitches }
}

// Stacks bands of two colors, as stranded knitting does. Each repeats a tile, and some are plain.
pub fn random_bands(edit rng: random.Rng) -> Grid {
  (width, height, colors) = (random_width(edit rng), 1 + rng.below(26), 2 + rng.below(4))
  var stitches = List<Color>()
  while stitches.size < width * height {
    yarns = [Color(rng.below(colors)), Color(rng.below(colors))]
    tile = random_grid(edit rng, 1 + rng.below(7), 1 + rng.below(6), 2)
    for y in 0..tile.height {
      for x in 0..width { stitches.push(yarns[tile.color_at(x % tile.width, y)]) }
    }
  }

  stitches.truncate(width * height)
  Grid { width, height, stitches }
}

pub fn any_chart(edit rng: random.Rng) -> Grid {
  if rng.below(2) == 0 { random_chart(edit rng) } else { random_bands(edit rng) }
}

// Gives a grid's colors these symbols, in order of first appearance.
pub fn charted(grid: Grid, knitting: Knitting, symbols: Str) -> Chart {
  var numbers = Map<Color, Color>()
  stitches = grid.stitches.map(color => numbers.get_or_insert(color, Color(numbers.size)))
  palette = symbols.char_list()[..numbers.size].map(symbol => charts.Symbol(symbol))
  Chart { name: "", line: 1, knitting, palette, grid: Grid { ..grid, stitches } }
}

// Cuts a piece from a chart, gets up to three of its stitches wrong, and marks some with `?`.
pub fn half_remembered(edit rng: random.Rng, chart: Grid, max_size: Int) -> Chart {
  var piece = random_piece(edit rng, chart, max_size)
  size = piece.stitches.size
  for _ in 0..rng.below(4) {
    piece.stitches[rng.below(size)] = piece.stitches[rng.below(size)]
  }

  marked = Color(99)
  for _ in 0..rng.below(2) * rng.below(size) { piece.stitches[rng.below(size)] = marked }

  var motif = charted(piece, :flat, "hgfedcbaz")
  if piece.stitches.find(marked) is some(at) { motif.palette[motif.grid.stitches[at]] = '?' }
  motif
}

// Saves these charts on the test's disk, and opens their index.
pub fn index_of_charts(all: [Chart]) -> Index {
  var lister = keys.Lister.new()
  io.save_with("index", output => {
    var builder = index.Builder.start(output)
    for chart in all {
      builder.add(Entry.of(stored(chart).bytes, edit lister), output)
    }

    builder.finish(output)
  })

  index.open("index")
}

pub fn index_of(grids: [(Knitting, Grid)], name: Str = "") -> Index {
  index_of_charts(grids.map(((knitting, grid)) => {
    Chart { name, line: 1, knitting, palette: ['.', '#', 'o', 'x', '+'], grid }
  }))
}
