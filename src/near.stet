// Finds the places in a chart that are within a few stitches of a loose motif.
import ./loose { Loose, OffCount, Stitch }
import ./motif { Mirror, Point }
import ./pairing { Pairer }
import ./report { Drawable }
import ./sheet { Sheet, run_size }
import ./sieve { Clashes, Couple }

// (x, y) is the motif's top left corner in the chart.
pub data Find { x: Size, y: Size, mirror: Mirror, off: OffCount }

// Looks for one motif, in any number of charts.
pub type Matcher {
  pub readonly motif: Loose,
  scattered: List<Stitch>,
  layout: Layout,

  // Working space.
  under: List<List<Char>>,  // For each color, the chart's symbol under each of its stitches.
  pairer: Pairer,
}

pub fn Matcher.new(motif: Loose) -> Matcher {
  scattered = sieve.scatter(motif.stitches)
  layout = Layout.new(motif, scattered, motif.width)
  under = layout.images[0].by_color.map(offsets => List.filled(offsets.size, ' '))
  Matcher { motif, scattered, layout, under, pairer: Pairer.new() }
}

// Where each mirror image's stitches are, in a sheet with this stride.
data Layout { stride: Size, images: List<Image> }
data Image { by_color: List<List<Size>>, couples: List<Couple> }

fn Layout.new(motif: Loose, scattered: [Stitch], stride: Size) -> Layout {
  images = Mirror.all.map(mirror => {
    var by_color = List.filled(motif.palette.size, List<Size>())
    for stitch in motif.stitches {
      by_color[stitch.color].push(motif.offset(stitch, mirror, stride))
    }

    Image { by_color, couples: sieve.couples(motif, scattered, mirror, stride) }
  })

  Layout { stride, images }
}

inline fn Matcher.lay_out(edit self, sheet: Sheet) {
  if @layout.stride != sheet.stride { @layout = Layout.new(@motif, @scattered, sheet.stride) }
}

// Returns none if the chart is too small for the motif.
pub fn unpack(motif: Loose, chart: Drawable) -> Sheet? {
  if motif.width > chart.stitches.width or motif.height > chart.stitches.height { return none }
  Sheet.of(chart, motif.width - 1)
}

// How many finds a chart has with their top in each row, and how far off the closest is.
pub data Tally { counts: List<Size>, least_off: OffCount }

// Returns none if the chart has no finds.
pub fn Matcher.count(edit self, sheet: Sheet) -> Tally? {
  var counts = List<Size>(), least_off: OffCount? = none, finds = List<Find>()
  for y in 0..=sheet.height - @motif.height {
    @list_row(sheet, y, edit finds)
    counts.push(finds.size)
    for find in finds { least_off = min(least_off else find.off, find.off) }
  }

  Tally { counts, least_off: try least_off }
}

// Replaces `finds` with those whose top is in row y, from the left.
pub simd fn Matcher.list_row(edit self, sheet: Sheet, y: Size, edit finds: List<Find>) {
  finds.clear()
  @lay_out(sheet)
  columns = sheet.knitting.start_columns(sheet.width, @motif.width)
  for left in 0..columns by run_size {
    var clashes: [Clashes; 4] = [[0; 32]; 4], is_ruled_out = true
    for number, image in @layout.images {
      clashes[number] = sieve.clashes(image.couples, sheet.from(left, y), @motif.max_off)
      is_ruled_out = is_ruled_out and sieve.are_over(clashes[number], @motif.max_off)
    }

    if is_ruled_out { continue }
    for k in 0..min(columns - left, run_size) {
      least = [clashes[0][k], clashes[1][k], clashes[2][k], clashes[3][k]]
      if @find_at(sheet, left + k, y, least) is some(find) { finds.push(find) }
    }
  }
}

// Picks the first of the mirror images that have the fewest stitches off. Each is known to have
// at least its number in `least`.
inline fn Matcher.find_at(edit self, sheet: Sheet, x: Size, y: Size, least: [u32; 4]) -> Find? {
  var best: Find? = none, allowed = @motif.max_off
  for number, mirror in Mirror.all {
    if least[number] > allowed { continue }
    off = @pair_at(sheet, x, y, mirror, allowed) else continue
    best = Find { x, y, mirror, off }
    if off == 0 { break }
    allowed = off - 1
  }

  best
}

// As `Pairer.pair`, for one mirror image at one place.
fn Matcher.pair_at(
  edit self,
  sheet: Sheet,
  x: Size,
  y: Size,
  mirror: Mirror,
  max_off: OffCount,
) -> OffCount? {
  from_place = sheet.from(x, y)
  for color, offsets in @layout.images[Int(mirror)].by_color {
    edit symbols = @under[color][..offsets.size]
    for i, offset in offsets { symbols[i] = from_place[offset] }
  }

  @pairer.pair(@under, max_off)
}

// What a find's colors are knitted as, and which stitches are off. Those are counted from the
// motif's top left corner in the chart, and are in reading order.
pub data Details { knitted_as: List<Char>, off: List<Point> }

pub fn Matcher.details(edit self, sheet: Sheet, find: Find) -> Details {
  @lay_out(sheet)
  _ = @pair_at(sheet, find.x, find.y, find.mirror, find.off) else panic("it was found there")
  var off = List<Point>()
  for stitch in @motif.stitches {
    symbol = sheet.from(find.x, find.y)[@motif.offset(stitch, find.mirror, sheet.stride)]
    if symbol != @pairer.best[stitch.color] { off.push(@motif.mirrored(stitch, find.mirror)) }
  }

  off.sort_by(at => (at.y, at.x))
  Details { knitted_as: @pairer.best, off }
}
