// What a match is, in the spec's words and as plainly as possible. It shares no code with the
// search.
import ./grid { Grid }

// Returns the grid as rows of colors.
pub fn rows_of(grid: Grid) -> List<List<u32>> {
  List.filled_by(grid.height, y => copy grid.stitches[y * grid.width..(y + 1) * grid.width])
}

// Returns the rows as drawn, mirrored, upside down and both.
pub fn mirror_images(rows: List<List<u32>>) -> List<List<List<u32>>> {
  mirrored = rows.map(row => row.reversed())
  [rows, mirrored, rows.reversed(), mirrored.reversed()]
}

// Whether the motif, with its top left corner at (x, y), lies on different stitches of the chart,
// and pairs its colors one to one with theirs.
pub fn is_at(motif: [List<u32>], chart: [List<u32>], is_round: Bool, x: Int, y: Int) -> Bool {
  var pairs = List<(u32, u32)>()
  for down, motif_row in motif {
    chart_row = chart.get(y + down) else return false
    if motif_row.size > chart_row.size { return false }
    for across, color in motif_row {
      column = if is_round { (x + across) % chart_row.size } else { x + across }
      other = chart_row.get(column) else return false
      if pairs.any(pair => (pair.0 == color) != (pair.1 == other)) { return false }
      _ = pairs.push_unique((color, other))
    }
  }

  true
}

// Returns each place (x, y) that has the motif, in reading order, with the first mirror image that
// fits there.
pub fn places(motif: Grid, chart: Grid, is_round: Bool) -> List<(Int, Int, Int)> {
  (images, rows) = (mirror_images(rows_of(motif)), rows_of(chart))
  var found = List<(Int, Int, Int)>()
  for y in 0..chart.height {
    for x in 0..chart.width {
      if images.find_where(image => is_at(image, rows, is_round, x, y)) is some(which) {
        found.push((x, y, which))
      }
    }
  }

  found
}

// Takes the color of each of a motif's stitches with the chart's symbol under it. Returns every
// pairing that's one to one and keeps a stitch of each color, after how many stitches it has off.
pub fn pairings(stitches: [(Int, Char)], color_count: Int) -> List<(Int, List<Char>)> {
  symbols = Set.of(stitches.map(stitch => stitch.1)).keys()
  var all: List<List<Char>> = [[]]
  for color in 0..color_count {
    all = all.flat_map(start => {
      symbols
        .filter(symbol => not start.has(symbol) and stitches.has((color, symbol)))
        .map(symbol => start + [symbol])
    })
  }

  all.map(pairing => (Int(stitches.count(((color, symbol)) => pairing[color] != symbol)), pairing))
}
