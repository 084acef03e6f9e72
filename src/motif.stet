// The ways that a motif can look in a chart.
import ./grid { Color, Grid }

pub table Mirror | flips_x: Bool | flips_y: Bool | description: Str {
  as_drawn       | false         | false         | "as drawn"
  left_right     | true          | false         | "mirrored"
  top_bottom     | false         | true          | "upside down"
  both           | true          | true          | "mirrored and upside down"
}

pub data Point { x: Size, y: Size }

// Returns the stitch of a grid that trades places with this one.
pub fn Mirror.apply(self, point: Point, grid: Grid) -> Point {
  require point.x < grid.width, point.y < grid.height

  Point {
    x: if @flips_x { grid.width - 1 - point.x } else { point.x },
    y: if @flips_y { grid.height - 1 - point.y } else { point.y },
  }
}

// The color at (x, y) once a motif has been mirrored.
pub spec fn Mirror.color(self, motif: Grid, x: Int, y: Int) -> Color {
  motif.color(
    if self is :left_right | :both { motif.width - 1 - x } else { x },
    if self is :top_bottom | :both { motif.height - 1 - y } else { y },
  )
}

// Whether a grid is this mirror image of the motif, in any colors.
pub spec fn Mirror.gives(self, grid: Grid, motif: Grid) -> Bool {
  opaque
  grid.width == motif.width and grid.height == motif.height and every y in 0..grid.height {
    every x in 0..grid.width {
      every y2 in 0..grid.height {
        every x2 in 0..grid.width {
          (grid.color(x, y) == grid.color(x2, y2)) == (@color(motif, x, y) == @color(motif, x2, y2))
        }
      }
    }
  }
}

// A motif after one way of mirroring. Its colors are numbered in order of first appearance, so two
// views have equal grids exactly if one is the other in different colors.
pub type View {
  pub readonly mirror: Mirror,
  pub readonly grid: Grid,
  pub readonly anchors: List<Point>,  // The first stitch of each color.
}
  claim is_numbered(@grid.stitches, @anchors.size) and are_anchors(@anchors, @grid)

// Whether the colors are below `count`, and each comes only after all the lower ones have.
pub spec fn is_numbered(stitches: [Color], count: Int) -> Bool {
  every i, color in stitches {
    color < count and every lower in 0..Int(color) {
      any j in 0..i { stitches[j] == lower }
    }
  }
}

pub spec fn are_anchors(anchors: [Point], grid: Grid) -> Bool {
  every color, at in anchors {
    at.x < grid.width and at.y < grid.height and grid.color(at.x, at.y) == color
  }
}

// Whether these stand for all of the motif's mirror images, each under the first name that fits.
pub spec fn are_views(views: [View], motif: Grid) -> Bool {
  (every view in views { view.mirror.gives(view.grid, motif) })
    and (every mirror: Mirror { has_view(views, motif, mirror) })
    and every j in 0..views.size {
      every i in 0..j { views[i].grid != views[j].grid }
    }
}

pub spec fn has_view(views: [View], motif: Grid, mirror: Mirror) -> Bool {
  any view in views {
    Int(view.mirror) <= Int(mirror) and mirror.gives(view.grid, motif)
  }
}

// Returns the views that differ by more than their colors. No two of those can match at the same
// place, which is why a symmetrical motif is found there once.
pub fn views(motif: Grid) -> List<View> {
  claim every view in result {
    view.grid.width == motif.width and view.grid.height == motif.height
  }

  claim 0 < result.size <= 4 and are_views(result, motif)

  var distinct = List<View>()
  for done, mirror in Mirror.all {
    invariant every view in distinct {
      Int(view.mirror) < done and view.mirror.gives(view.grid, motif)
    }

    invariant every each: Mirror { Int(each) >= done or has_view(distinct, motif, each) }

    view = view_of(motif, mirror)
    if not distinct.any(earlier => earlier.grid == view.grid) { distinct.push(view) }
  }

  distinct
}

fn view_of(motif: Grid, mirror: Mirror) -> View {
  claim result.mirror == mirror and mirror.gives(result.grid, motif)

  var renumbered = Map<Color, Color>(), stitches = List<Color>(), anchors = List<Point>()
  for y in 0..motif.height {
    invariant stitches.size == y * motif.width
    invariant is_renumbering(renumbered, stitches, anchors, motif, mirror)

    for x in 0..motif.width {
      invariant stitches.size == y * motif.width + x
      invariant is_renumbering(renumbered, stitches, anchors, motif, mirror)

      source = mirror.apply(Point { x, y }, motif)
      color = motif.color_at(source.x, source.y)
      proof index_splits(y, x, motif.width)
      prove color == mirror.color(motif, stitches.size % motif.width, stitches.size / motif.width)
      stitches.push(renumbered.get_or_insert(color, Color(anchors.size)))
      if renumbered.size > anchors.size { anchors.push(Point { x, y }) }
    }
  }

  grid = Grid { width: motif.width, height: motif.height, stitches }
  prove every y in 0..motif.height {
    every x in 0..motif.width {
      renumbered.get(mirror.color(motif, x, y)) == grid.color(x, y)
    }
  } by {
    index_splits(y, x, motif.width)
  }

  View { mirror, grid, anchors }
}

spec fn is_renumbering(
  renumbered: Map<Color, Color>,
  stitches: [Color],
  anchors: [Point],
  motif: Grid,
  mirror: Mirror,
) -> Bool {
  renumbered.size == anchors.size
    and is_numbered(stitches, anchors.size)
    and (every a: Color {
      if renumbered.get(a) is some(number) {
        number < anchors.size and every b: Color { a == b or renumbered.get(b) != number }
      }
    })
    and (every i, number in stitches {
      renumbered.get(mirror.color(motif, i % motif.width, i / motif.width)) == number
    })
    and every number, at in anchors {
      i = at.y * motif.width + at.x
      at.x < motif.width and at.y < motif.height and i < stitches.size and stitches[i] == number
    }
}

// Views that differ only in their colors are numbered alike.
pub proof fn numbering_is_unique(a: [Color], b: [Color], a_count: Int, b_count: Int, size: Int) {
  require a.size == b.size, 0 <= size <= a.size, is_numbered(a, a_count), is_numbered(b, b_count)
  require every i in 0..a.size {
    every j in 0..a.size { (a[i] == a[j]) == (b[i] == b[j]) }
  }

  claim every i in 0..size { a[i] == b[i] }

  if size > 0 { numbering_is_unique(a, b, a_count, b_count, size - 1) }
}
