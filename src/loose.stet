// A motif that's only half remembered. Some of its stitches may be marked as standing for any, and
// some of the others may be wrong.
//
// "Loose" is the word for such a motif, as opposed to an exact one. "Near" is the word for the
// search for it, and for the places and finds that come of that (near.stet).
import ./charts { Chart, Symbol }
import ./grid { Extent, Grid }
import ./motif { Mirror, Point }

// A number of stitches that are off. `--off` takes no more than this.
pub type OffCount = Int where 0 <= it <= 9, "must be 0 to 9"

// `color` is a position in the palette.
pub data Stitch { x: Size, y: Size, color: Size }

pub type Loose {
  pub readonly width: Extent,
  pub readonly height: Extent,
  pub readonly palette: List<Symbol>,   // In order of first appearance, and without the mark.
  pub readonly stitches: List<Stitch>,  // Those that aren't marked.
  pub readonly max_off: OffCount,
}
  where every stitch in stitches {
    stitch.x < width and stitch.y < height and stitch.color < palette.size
  }

// Drops the outer rows and columns that have only the mark. Returns none if that's all there is.
pub fn Loose.of(drawn: Chart, mark: Symbol?, max_off: OffCount) -> Loose? {
  spec marked = color_of(drawn, mark)
  claim (result is none) == every y in 0..drawn.grid.height {
    every x in 0..drawn.grid.width { drawn.grid.color(x, y) == marked }
  }

  claim if result is some(loose) {
    loose.max_off == max_off
      and loose.is_trimmed()
      and are_in_order(loose.stitches)
      and any left: Int {
        any top: Int { loose.is_cut_from(drawn, marked, left, top) }
      }
  }

  skipped = color_of(drawn, mark)
  kept = stitches_of(drawn.grid, skipped)
  (columns, rows) = (kept.map(stitch => stitch.x), kept.map(stitch => stitch.y))
  (left, top) = (try columns.min(), try rows.min())
  var palette = copy drawn.palette
  if skipped < palette.size { _ = palette.remove(skipped) }
  loose = Loose {
    width: (try columns.max()) - left + 1,
    height: (try rows.max()) - top + 1,
    palette,
    stitches: kept.map(stitch => Stitch {
      x: stitch.x - left,
      y: stitch.y - top,
      color: stitch.color - Int(stitch.color > skipped),
    }),
    max_off,
  }

  prove loose.is_cut_from(drawn, marked, left, top)
  loose
}

// Returns a number past the palette if the motif doesn't have the mark.
fn color_of(drawn: Chart, mark: Symbol?) -> Size {
  claim if result < drawn.palette.size {
    mark == drawn.palette[result]
  } else {
    every symbol in drawn.palette { mark != symbol }
  }

  drawn.palette.find_where(symbol => mark == symbol) else drawn.palette.size
}

// Returns the stitches of all but one color.
fn stitches_of(drawn: Grid, skipped: Size) -> List<Stitch> {
  claim are_kept(result, drawn, skipped, 0, drawn.height)

  var kept = List<Stitch>()
  for y in 0..drawn.height {
    for x in 0..drawn.width {
      invariant are_kept(kept, drawn, skipped, x, y)

      color = Int(drawn.color_at(x, y))
      if color != skipped { kept.push(Stitch { x, y, color }) }
    }
  }

  kept
}

// Whether it has just the stitches that aren't marked, with their symbols, once `left` columns and
// `top` rows have been dropped.
spec fn Loose.is_cut_from(self, drawn: Chart, marked: Int, left: Int, top: Int) -> Bool {
  opaque
  (every stitch in @stitches {
    (x, y) = (left + stitch.x, top + stitch.y)
    0 <= x < drawn.grid.width
      and 0 <= y < drawn.grid.height
      and drawn.grid.color(x, y) != marked
      and drawn.palette.get(drawn.grid.color(x, y)) == @palette.get(stitch.color)
  })
    and every y in 0..drawn.grid.height {
      every x in 0..drawn.grid.width {
        drawn.grid.color(x, y) == marked
          or any stitch in @stitches { left + stitch.x == x and top + stitch.y == y }
      }
    }
}

// Whether each outer row and column has a stitch that isn't marked.
spec fn Loose.is_trimmed(self) -> Bool {
  (any stitch in @stitches { stitch.x == 0 })
    and (any stitch in @stitches { stitch.x == @width - 1 })
    and (any stitch in @stitches { stitch.y == 0 })
    and (any stitch in @stitches { stitch.y == @height - 1 })
}

spec fn Stitch.is_before(self, x: Int, y: Int) -> Bool { @y < y or (@y == y and @x < x) }

spec fn are_in_order(stitches: [Stitch]) -> Bool {
  every j in 0..stitches.size {
    every i in 0..j { stitches[i].is_before(stitches[j].x, stitches[j].y) }
  }
}

// Whether these are the stitches before (end_x, end_y) that don't have the skipped color.
spec fn are_kept(kept: [Stitch], drawn: Grid, skipped: Int, end_x: Int, end_y: Int) -> Bool {
  are_in_order(kept)
    and (every stitch in kept {
      stitch.x < drawn.width
        and stitch.is_before(end_x, end_y)
        and drawn.color(stitch.x, stitch.y) == stitch.color
        and stitch.color != skipped
    })
    and every y in 0..drawn.height {
      every x in 0..drawn.width {
        if (y < end_y or (y == end_y and x < end_x)) and drawn.color(x, y) != skipped {
          any stitch in kept { stitch.x == x and stitch.y == y }
        }
      }
    }
}

// Returns where a stitch is once the motif has been mirrored.
pub inline fn Loose.mirrored(self, stitch: Stitch, mirror: Mirror) -> Point {
  Point {
    x: if mirror.flips_x { @width - 1 - stitch.x } else { stitch.x },
    y: if mirror.flips_y { @height - 1 - stitch.y } else { stitch.y },
  }
}

// Returns how far that is from the top left corner, if a row starts every `stride` stitches.
pub fn Loose.offset(self, stitch: Stitch, mirror: Mirror, stride: Size) -> Size {
  claim result == @offset_of(stitch, mirror, stride)

  at = @mirrored(stitch, mirror)
  at.y * stride + at.x
}

pub spec fn Loose.offset_of(self, stitch: Stitch, mirror: Mirror, stride: Int) -> Int {
  opaque
  (if mirror.flips_y { @height - 1 - stitch.y } else { stitch.y }) * stride
    + (if mirror.flips_x { @width - 1 - stitch.x } else { stitch.x })
}
