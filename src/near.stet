// Finds the places in a chart that are within a few stitches of a loose motif.
import ./loose { Loose, OffCount, Stitch }
import ./motif { Mirror, Point }
import ./pairing { Pairer }
import ./report { Drawable }
import ./sheet { Sheet }

// (x, y) is the motif's top left corner in the chart.
pub data Find { x: Size, y: Size, mirror: Mirror, off: OffCount }

// Looks for one motif, in any number of charts.
pub type Matcher {
  pub readonly motif: Loose,
  by_color: List<List<Stitch>>,

  // Working space.
  under: List<List<Char>>,  // The chart's symbol under each stitch of `by_color`.
  pairer: Pairer,
}

pub fn Matcher.new(motif: Loose) -> Matcher {
  var by_color = List.filled(motif.palette.size, List<Stitch>())
  for stitch in motif.stitches { by_color[stitch.color].push(stitch) }

  under = by_color.map(stitches => List.filled(stitches.size, ' '))
  Matcher { motif, by_color, under, pairer: Pairer.new() }
}

// Returns none if the chart is too small for the motif.
pub fn unpack(motif: Loose, chart: Drawable) -> Sheet? {
  if motif.width > chart.stitches.width or motif.height > chart.stitches.height { return none }
  Sheet.of(chart, motif.width - 1)
}

// How many finds a chart has with their top in each row, and how far off the closest is.
pub data Tally { counts: List<Size>, least_off: OffCount }

// Returns none if the chart has no finds.
pub fn Matcher.count(edit self, sheet: Sheet) -> Tally? {
  var counts = List<Size>(), least_off: OffCount? = none, finds = List<Find>()
  for y in 0..=sheet.height - @motif.height {
    @list_row(sheet, y, edit finds)
    counts.push(finds.size)
    for find in finds { least_off = min(least_off else find.off, find.off) }
  }

  Tally { counts, least_off: try least_off }
}

// Replaces `finds` with those whose top is in row y, from the left.
pub fn Matcher.list_row(edit self, sheet: Sheet, y: Size, edit finds: List<Find>) {
  finds.clear()
  for x in 0..sheet.knitting.start_columns(sheet.width, @motif.width) {
    if @find_at(sheet, x, y) is some(find) { finds.push(find) }
  }
}

// Picks the first of the mirror images that have the fewest stitches off.
fn Matcher.find_at(edit self, sheet: Sheet, x: Size, y: Size) -> Find? {
  var best: Find? = none, allowed = @motif.max_off
  for mirror in Mirror.all {
    off = @pair_at(sheet, x, y, mirror, allowed) else continue
    best = Find { x, y, mirror, off }
    if off == 0 { break }
    allowed = off - 1
  }

  best
}

// As `Pairer.pair`, for one mirror image at one place.
fn Matcher.pair_at(
  edit self,
  sheet: Sheet,
  x: Size,
  y: Size,
  mirror: Mirror,
  max_off: OffCount,
) -> OffCount? {
  for color, stitches in @by_color {
    edit symbols = @under[color]
    for i, stitch in stitches {
      at = @motif.mirrored(stitch, mirror)
      symbols[i] = sheet.symbols[(y + at.y) * sheet.stride + x + at.x]
    }
  }

  @pairer.pair(@under, max_off)
}

// What a find's colors are knitted as, and which stitches are off. Those are counted from the
// motif's top left corner in the chart, and are in reading order.
pub data Details { knitted_as: List<Char>, off: List<Point> }

pub fn Matcher.details(edit self, sheet: Sheet, find: Find) -> Details {
  _ = @pair_at(sheet, find.x, find.y, find.mirror, find.off) else panic("it was found there")
  var off = List<Point>()
  for stitch in @motif.stitches {
    at = @motif.mirrored(stitch, find.mirror)
    symbol = sheet.symbols[(find.y + at.y) * sheet.stride + find.x + at.x]
    if symbol != @pairer.best[stitch.color] { off.push(at) }
  }

  off.sort_by(at => (at.y, at.x))
  Details { knitted_as: @pairer.best, off }
}
