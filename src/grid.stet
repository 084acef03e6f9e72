// A rectangle of stitches, one number each. Charts and motifs both start out in this form.

// A color's number. It means nothing outside its own grid.
pub type Color = u32

// A width or a height, in stitches.
pub type Extent = Size where it >= 1

// The stitches are in reading order. Throughout the program, x counts from 0 at the left, and y
// from 0 at the top.
pub data Grid { width: Extent, height: Extent, stitches: List<Color> }
  where stitches.size == width * height

pub fn Grid.color_at(self, x: Int, y: Int) -> Color {
  require 0 <= x < @width, 0 <= y < @height
  claim result == @color(x, y)

  @stitches[y * @width + x]
}

// The same for claims. A stitch that isn't there counts as 0.
pub spec fn Grid.color(self, x: Int, y: Int) -> Color {
  at = y * @width + x
  if 0 <= at < @stitches.size { @stitches[at] } else { 0 }
}
