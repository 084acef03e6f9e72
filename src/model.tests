// What a match is, in the spec's words and as plainly as possible. It shares no code with the
// search.
import ./charts { Chart }
import ./grid { Grid }

// Returns the grid as rows of colors.
pub fn rows_of(grid: Grid) -> List<List<u32>> {
  List.filled_by(grid.height, y => copy grid.stitches[y * grid.width..(y + 1) * grid.width])
}

// Returns the rows as drawn, mirrored, upside down and both.
pub fn mirror_images<T: Copy + Owned>(rows: List<List<T>>) -> List<List<List<T>>> {
  mirrored = rows.map(row => row.reversed())
  [rows, mirrored, rows.reversed(), mirrored.reversed()]
}

// Whether the motif, with its top left corner at (x, y), lies on different stitches of the chart,
// and pairs its colors one to one with theirs.
pub fn is_at(motif: [List<u32>], chart: [List<u32>], is_round: Bool, x: Int, y: Int) -> Bool {
  var pairs = List<(u32, u32)>()
  for down, motif_row in motif {
    chart_row = chart.get(y + down) else return false
    if motif_row.size > chart_row.size { return false }
    for across, color in motif_row {
      column = if is_round { (x + across) % chart_row.size } else { x + across }
      other = chart_row.get(column) else return false
      if pairs.any(pair => (pair.0 == color) != (pair.1 == other)) { return false }
      _ = pairs.push_unique((color, other))
    }
  }

  true
}

// Returns each place (x, y) that has the motif, in reading order, with the first mirror image that
// fits there.
pub fn places(motif: Grid, chart: Grid, is_round: Bool) -> List<(Int, Int, Int)> {
  (images, rows) = (mirror_images(rows_of(motif)), rows_of(chart))
  var found = List<(Int, Int, Int)>()
  for y in 0..chart.height {
    for x in 0..chart.width {
      if images.find_where(image => is_at(image, rows, is_round, x, y)) is some(which) {
        found.push((x, y, which))
      }
    }
  }

  found
}

// Takes the color of each of a motif's stitches with the chart's symbol under it. Returns every
// pairing that's one to one and keeps a stitch of each color, after how many stitches it has off.
pub fn pairings(stitches: [(Int, Char)], color_count: Int) -> List<(Int, List<Char>)> {
  symbols = Set.of(stitches.map(stitch => stitch.1)).keys()
  var all: List<List<Char>> = [[]]
  for color in 0..color_count {
    all = all.flat_map(start => {
      symbols
        .filter(symbol => not start.has(symbol) and stitches.has((color, symbol)))
        .map(symbol => start + [symbol])
    })
  }

  all.map(pairing => (Int(stitches.count(((color, symbol)) => pairing[color] != symbol)), pairing))
}

fn symbols_of(chart: Chart) -> List<List<Char>> {
  rows_of(chart.grid).map(row => row.map(color => Char(chart.palette[color])))
}

// Drops the outer rows and columns that have only the mark.
fn trimmed(take rows: List<List<Char>>, mark: Char) -> List<List<Char>> {
  while rows[0].all(symbol => symbol == mark) { _ = rows.remove(0) }
  while rows[rows.size - 1].all(symbol => symbol == mark) { _ = rows.pop() }
  while rows.all(row => row[0] == mark) {
    for edit row in rows { _ = row.remove(0) }
  }

  while rows.all(row => row[row.size - 1] == mark) {
    for edit row in rows { _ = row.pop() }
  }

  rows
}

// `off` has each stitch as (across, down) from the place.
pub data NearPlace { x: Int, y: Int, mirror: Int, knitted_as: List<Char>, off: List<(Int, Int)> }

// Returns each place that's within `max_off` stitches of the motif, in reading order.
pub fn near_places(motif: Chart, mark: Char, max_off: Int, chart: Chart) -> List<NearPlace> {
  (sought, rows) = (trimmed(symbols_of(motif), mark), symbols_of(chart))
  colors = Set.of(sought.flatten().filter(symbol => symbol != mark)).keys()
  (images, width) = (mirror_images(sought), chart.grid.width)
  var found = List<NearPlace>()
  for y in 0..=rows.size - sought.size {
    for x in 0..width {
      if sought[0].size > if chart.knitting is :round { width } else { width - x } { continue }

      var ways = List<NearPlace>()
      for mirror, image in images {
        var points = List<(Int, Int)>(), stitches = List<(Int, Char)>()
        for down, row in image {
          for across, symbol in row {
            color = colors.find(symbol) else continue
            points.push((across, down))
            stitches.push((color, rows[y + down][(x + across) % width]))
          }
        }

        for (off_count, knitted_as) in pairings(stitches, colors.size) {
          if off_count > max_off { continue }
          var off = List<(Int, Int)>()
          for i, (color, symbol) in stitches {
            if knitted_as[color] != symbol { off.push(points[i]) }
          }

          ways.push(NearPlace { x, y, mirror, knitted_as, off })
        }
      }

      if ways.min_by(way => (way.off.size, way.mirror, way.knitted_as[..])) is some(best) {
        found.push(best)
      }
    }
  }

  found
}

// Adds what each of the motif's colors is knitted as to one of `places`.
pub fn colored(motif: Chart, chart: Chart, place: (Int, Int, Int)) -> NearPlace {
  (x, y, mirror) = place
  var knitted_as = List.filled(motif.palette.size, ' ')
  for down, row in mirror_images(rows_of(motif.grid))[mirror] {
    for across, color in row {
      under = chart.grid.color_at((x + across) % chart.grid.width, y + down)
      knitted_as[color] = chart.palette[under]
    }
  }

  NearPlace { x, y, mirror, knitted_as, off: [] }
}

// Returns the column of each of a place's repeats, or none if it has one on its left.
pub fn again(place: NearPlace, all: [NearPlace]) -> List<Size>? {
  in_row = all.filter(other => other.y == place.y and other.x != place.x)
  others = in_row.filter(other => NearPlace { ..other, x: place.x } == place)
  if others.any(other => other.x < place.x) { return none }
  others.map(other => Size(other.x)).sorted()
}
