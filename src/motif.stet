// The ways that a motif can look in a chart.
import ./grid { Color, Grid }

pub table Mirror | flips_x: Bool | flips_y: Bool | description: Str {
  as_drawn       | false         | false         | "as drawn"
  left_right     | true          | false         | "mirrored"
  top_bottom     | false         | true          | "upside down"
  both           | true          | true          | "mirrored and upside down"
}

pub data Point { x: Size, y: Size }

// Returns the stitch of a grid that trades places with this one.
pub fn Mirror.apply(self, point: Point, grid: Grid) -> Point {
  require point.x < grid.width, point.y < grid.height

  Point {
    x: if @flips_x { grid.width - 1 - point.x } else { point.x },
    y: if @flips_y { grid.height - 1 - point.y } else { point.y },
  }
}

// A motif after one way of mirroring. Its colors are numbered in order of first appearance, so two
// views have equal grids exactly if one is the other in different colors.
pub type View {
  pub readonly mirror: Mirror,
  pub readonly grid: Grid,
  pub readonly anchors: List<Point>,  // The first stitch of each color.
}

// Returns the views that differ by more than their colors. No two of those can match at the same
// place, which is why a symmetrical motif is found there once.
pub fn views(motif: Grid) -> List<View> {
  claim every view in result {
    view.grid.width == motif.width and view.grid.height == motif.height
  }

  var distinct = List<View>()
  for mirror in Mirror.all {
    view = view_of(motif, mirror)
    if not distinct.any(earlier => earlier.grid == view.grid) { distinct.push(view) }
  }

  distinct
}

fn view_of(motif: Grid, mirror: Mirror) -> View {
  var renumbered = Map<Color, Color>(), stitches = List<Color>(), anchors = List<Point>()
  for y in 0..motif.height {
    for x in 0..motif.width {
      source = mirror.apply(Point { x, y }, motif)
      color = motif.color_at(source.x, source.y)
      stitches.push(renumbered.get_or_insert(color, Color(anchors.size)))
      if renumbered.size > anchors.size { anchors.push(Point { x, y }) }
    }
  }

  View { mirror, grid: Grid { width: motif.width, height: motif.height, stitches }, anchors }
}
