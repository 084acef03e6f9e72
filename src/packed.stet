// A chart's stitches in as few bits as its colors need, so that a run of them can be compared with
// another in a few instructions.
//
// Each row is stored as bit planes: bit 0 of all its stitches' colors, then bit 1, and so on. The
// planes and rows follow each other with no padding, lowest bit of each byte first.
import bytes { Bytes }
import ./grid { Color, Extent, Grid }

// How many stitches are handled at once. A 64-bit load at any bit of a byte has at least this many.
pub const run_size = 56

// With these at the end, even the last stitch can be read by a 64-bit load.
const spare_bytes = 7

// One bit for each of `run_size` stitches, with the leftmost in bit 0.
pub type Run = u64

type Planes = Int where 1 <= it <= 32

pub type Packed {
  pub readonly width: Extent,
  pub readonly height: Extent,
  planes: Planes,
  bits: List<u8>,
} where is_right_size(width, height, planes, bits.size)

pub Packed is Bytes

// The numbers may come from a file, so their product may not fit.
fn is_right_size(width: Extent, height: Extent, planes: Planes, byte_count: Size) -> Bool {
  stitch_count = width.checked_mul(height) else return false
  bit_count = stitch_count.checked_mul(planes) else return false
  bit_count.ceil_div(8) == byte_count - spare_bytes
}

pub fn pack(grid: Grid) -> Packed {
  planes = max(u64(grid.stitches.max() else 0).bit_width(), 1)
  var bits = List.filled((grid.stitches.size * planes).ceil_div(8) + spare_bytes, u8(0))
  var at = 0
  for row in grid.stitches.chunks(grid.width) {
    for plane in 0..planes {
      for stitches in row.chunks(run_size) {
        var run = Run(0)
        for i, color in stitches { run |= Run((color >> plane) & 1) << i }
        bits.store_le64(at / 8, bits.load_le64(at / 8) | (run << (at % 8)))
        at += stitches.size
      }
    }
  }

  Packed { width: grid.width, height: grid.height, planes, bits }
}

pub fn Packed.stitch_count(self) -> Size { @width * @height }

pub fn Packed.color_at(self, x: Int, y: Int) -> Color {
  require 0 <= x < @width, 0 <= y < @height

  var color = Color(0)
  for plane in 0..@planes {
    color |= Color(@bits_at(@plane_start(y, plane) + x) & 1) << plane
  }

  color
}

// Compares two runs of stitches, which start at (x1, y1) and (x2, y2). Bit i is set if the ones
// that are i further right have the same color.
//
// Past the right edge, a run goes on from the left edge of its row, but only once. Bits for columns
// from twice the width on, and bits from `run_size` on, mean nothing.
pub inline fn Packed.same_colors(self, x1: Int, y1: Int, x2: Int, y2: Int) -> Run {
  var differences = Run(0)
  for plane in 0..@planes {
    differences |= @run_at(x1, y1, plane) ^ @run_at(x2, y2, plane)
  }

  ~differences
}

// Returns the run whose first `count` bits are set.
pub inline fn first_bits(count: Int) -> Run {
  require 0 <= count <= run_size

  (Run(1) << count) - 1
}

inline fn Packed.run_at(self, x: Int, y: Int, plane: Int) -> Run {
  start = @plane_start(y, plane)
  to_edge = @width - x
  if to_edge <= 0 { return @bits_at(start - to_edge) }

  run = @bits_at(start + x)
  if to_edge >= run_size { return run }
  (run & first_bits(to_edge)) | (@bits_at(start) <<% to_edge)
}

inline fn Packed.plane_start(self, y: Int, plane: Int) -> Int { (y * @planes + plane) * @width }

inline fn Packed.bits_at(self, at: Int) -> u64 { @bits.load_le64(at >> 3) >> (at & 7) }
