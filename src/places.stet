// What it means for a motif to be in a chart, in the words of NOTES.md. Only claims use this.
import ./charts { Knitting }
import ./grid { Color, Grid }
import ./motif { Mirror, View }
import ./strips { Strips }

// Whether some mirror image of the motif is knitted with its top left corner at (x, y).
pub spec fn is_place(motif: Grid, chart: Strips, knitting: Knitting, x: Int, y: Int) -> Bool {
  fits(motif, chart, knitting, x, y) and any mirror: Mirror { pairs_up(motif, mirror, chart, x, y) }
}

// Whether it stays between the top and the bottom, covers no stitch twice, and crosses the side
// edge only if the chart is round.
pub spec fn fits(motif: Grid, chart: Strips, knitting: Knitting, x: Int, y: Int) -> Bool {
  0 <= y <= chart.height - motif.height
    and 0 <= x < chart.width
    and motif.width <= chart.width
    and (x + motif.width <= chart.width or knitting is :round)
}

// Whether the colors pair one to one: any two of the motif's stitches have the same color exactly
// if the two under them do.
pub spec fn pairs_up(motif: Grid, mirror: Mirror, chart: Strips, x: Int, y: Int) -> Bool {
  opaque
  every dy in 0..motif.height {
    every dx in 0..motif.width {
      every dy2 in 0..motif.height {
        every dx2 in 0..motif.width {
          (mirror.color(motif, dx, dy) == mirror.color(motif, dx2, dy2))
            == (under(chart, x, y, dx, dy) == under(chart, x, y, dx2, dy2))
        }
      }
    }
  }
}

// The chart's color under the motif's stitch (dx, dy).
pub spec fn under(chart: Strips, x: Int, y: Int, dx: Int, dy: Int) -> Color {
  opaque
  chart.color(chart.wrap(x + dx), y + dy)
}

// A search of a chart, for the places whose top row is in some of its strips.
pub spec data Search { motif: Grid, chart: Strips, knitting: Knitting, strips: u64 }

pub spec fn Search.has(self, x: Int, y: Int) -> Bool {
  has_strip(@strips, y / 8) and is_place(@motif, @chart, @knitting, x, y)
}

// How many of its places come before (x, y), in reading order.
pub spec fn Search.number(self, x: Int, y: Int) -> Int {
  decreases (y, x)

  if x > 0 { return @number(x - 1, y) + Int(@has(x - 1, y)) }
  if y > 0 { @number(@chart.width, y - 1) } else { 0 }
}

pub spec fn Search.total(self) -> Int { @number(0, @chart.height) }

// Whether this is the first mirror image that pairs up at (x, y).
pub spec fn is_first_image(motif: Grid, mirror: Mirror, chart: Strips, x: Int, y: Int) -> Bool {
  pairs_up(motif, mirror, chart, x, y) and every other: Mirror {
    Int(other) >= Int(mirror) or not pairs_up(motif, other, chart, x, y)
  }
}

// Whether a set of strips (matcher.StripSet) has this one.
pub spec fn has_strip(strips: u64, strip: Int) -> Bool { has_bit(strips, strip % 64) }

// The same as `pairs_up`, for a grid that's already mirrored.
pub spec fn is_at(grid: Grid, chart: Strips, x: Int, y: Int) -> Bool {
  opaque
  every dy in 0..grid.height {
    every dx in 0..grid.width {
      every dy2 in 0..grid.height {
        every dx2 in 0..grid.width {
          (grid.color(dx, dy) == grid.color(dx2, dy2))
            == (under(chart, x, y, dx, dy) == under(chart, x, y, dx2, dy2))
        }
      }
    }
  }
}

// A view can stand in for the mirror image that it is.
pub proof fn view_stands_in(
  grid: Grid,
  motif: Grid,
  mirror: Mirror,
  chart: Strips,
  x: Int,
  y: Int,
) {
  require mirror.gives(grid, motif)
  claim is_at(grid, chart, x, y) == pairs_up(motif, mirror, chart, x, y)
}

// No two different views are at the same place.
pub proof fn one_view_at_a_place(a: View, b: View, chart: Strips, x: Int, y: Int) {
  require a.grid.width == b.grid.width, a.grid.height == b.grid.height
  require is_at(a.grid, chart, x, y), is_at(b.grid, chart, x, y)
  claim a.grid == b.grid

  (first, second, width) = (a.grid.stitches, b.grid.stitches, a.grid.width)
  prove every i in 0..first.size {
    i / width < a.grid.height
      and first[i] == a.grid.color(i % width, i / width)
      and second[i] == b.grid.color(i % width, i / width)
  }

  motif.numbering_is_unique(first, second, a.anchors.size, b.anchors.size, first.size)
}

pub proof fn two_stitches(
  grid: Grid,
  chart: Strips,
  x: Int,
  y: Int,
  dx: Int,
  dy: Int,
  dx2: Int,
  dy2: Int,
) {
  require is_at(grid, chart, x, y)
  require 0 <= dx < grid.width, 0 <= dy < grid.height, 0 <= dx2 < grid.width, 0 <= dy2 < grid.height
  claim (grid.color(dx, dy) == grid.color(dx2, dy2))
    == (under(chart, x, y, dx, dy) == under(chart, x, y, dx2, dy2))
}
