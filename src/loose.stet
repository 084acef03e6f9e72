// A motif that's only half remembered. Some of its stitches may be marked as standing for any, and
// some of the others may be wrong.
import ./charts { Chart, Symbol }
import ./grid { Extent }
import ./motif { Mirror, Point }

// A number of stitches that are off. The limit comes from the ticket.
pub type OffCount = Int where 0 <= it <= 9, "must be 0 to 9"

// `color` is a position in the palette.
pub data Stitch { x: Size, y: Size, color: Size }

pub type Loose {
  pub readonly width: Extent,
  pub readonly height: Extent,
  pub readonly palette: List<Symbol>,   // In order of first appearance, and without the mark.
  pub readonly stitches: List<Stitch>,  // Those that aren't marked.
  pub readonly max_off: OffCount,
}
  where every stitch in stitches {
    stitch.x < width and stitch.y < height and stitch.color < palette.size
  }

// Drops the outer rows and columns that have only the mark. Returns none if that's all there is.
pub fn Loose.of(drawn: Chart, mark: Symbol?, max_off: OffCount) -> Loose? {
  marked = drawn.palette.find_where(symbol => mark == symbol) else drawn.palette.size
  var kept = List<Stitch>()
  for y in 0..drawn.grid.height {
    for x in 0..drawn.grid.width {
      color = Int(drawn.grid.color_at(x, y))
      if color != marked {
        kept.push(Stitch { x, y, color: color - Int(color > marked) })
      }
    }
  }

  (columns, rows) = (kept.map(stitch => stitch.x), kept.map(stitch => stitch.y))
  (left, top) = (try columns.min(), try rows.min())
  Loose {
    width: (try columns.max()) - left + 1,
    height: (try rows.max()) - top + 1,
    palette: drawn.palette.filter(symbol => mark != symbol),
    stitches: kept.map(stitch => Stitch { ..stitch, x: stitch.x - left, y: stitch.y - top }),
    max_off,
  }
}

// Returns where a stitch is once the motif has been mirrored.
pub inline fn Loose.mirrored(self, stitch: Stitch, mirror: Mirror) -> Point {
  Point {
    x: if mirror.flips_x { @width - 1 - stitch.x } else { stitch.x },
    y: if mirror.flips_y { @height - 1 - stitch.y } else { stitch.y },
  }
}

// Returns how far that is from the top left corner, if a row starts every `stride` stitches.
pub fn Loose.offset(self, stitch: Stitch, mirror: Mirror, stride: Size) -> Size {
  claim result == @offset_of(stitch, mirror, stride)

  at = @mirrored(stitch, mirror)
  at.y * stride + at.x
}

pub spec fn Loose.offset_of(self, stitch: Stitch, mirror: Mirror, stride: Int) -> Int {
  opaque
  (if mirror.flips_y { @height - 1 - stitch.y } else { stitch.y }) * stride
    + (if mirror.flips_x { @width - 1 - stitch.x } else { stitch.x })
}
