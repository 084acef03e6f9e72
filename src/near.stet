// The near search of one chart. It finds the places that are within a few stitches of a loose motif
// (loose.stet).
//
// The claims that matter are on `Matcher.count`, `Matcher.list_row` and `Matcher.details`, in the
// terms of near_places.stet.
import ./loose { Loose, OffCount, Stitch }
import ./motif { Mirror, Point }
import ./near_places { Overlay, fits, is_place, is_within, places_before }
import ./pairing { Pairer }
import ./report { Drawable }
import ./sheet { Sheet, run_size }
import ./sieve { Bounds, Mesh, Sieve, is_bound }

part proofs/near

// (x, y) is the motif's top left corner in the chart.
pub data Find { x: Size, y: Size, mirror: Mirror, off: OffCount }

// Looks for one motif, in any number of charts.
pub type Matcher {
  pub readonly motif: Loose,
  sieve: Sieve,
  layout: Layout,

  // Working space.
  under: List<List<Char>>,  // For each color, the chart's symbol under each of its stitches.
  pairer: Pairer,
}
  claim @sieve.is_for(@motif)
  claim @layout.is_for(@motif, @sieve)
  claim has_room(@under, @motif)

pub fn Matcher.new(motif: Loose) -> Matcher {
  claim result.motif == motif

  sieve = Sieve.new(motif)
  layout = Layout.new(motif, sieve, motif.width)
  under = layout.images[0].by_color.map(offsets => List.filled(offsets.size, ' '))
  Matcher { motif, sieve, layout, under, pairer: Pairer.new() }
}

// Where each mirror image's stitches are, in a sheet with this stride.
data Layout { stride: Size, images: List<Image> }
data Image { by_color: List<List<Size>>, mesh: Mesh }

fn Layout.new(motif: Loose, sieve: Sieve, stride: Size) -> Layout {
  claim result.stride == stride and result.is_for(motif, sieve)

  Layout { stride, images: Mirror.all.map(mirror => Image.new(motif, sieve, mirror, stride)) }
}

fn Image.new(motif: Loose, sieve: Sieve, mirror: Mirror, stride: Size) -> Image {
  claim result.is_for(motif, sieve, mirror, stride)

  var by_color = List.filled(motif.palette.size, List<Size>())
  for done, stitch in motif.stitches {
    invariant are_offsets(by_color, motif.stitches[..done], motif, mirror, stride)

    by_color[stitch.color].push(motif.offset(stitch, mirror, stride))
  }

  Image { by_color, mesh: sieve.mesh(motif, mirror, stride) }
}

inline fn Matcher.lay_out(edit self, sheet: Sheet) {
  require sheet.stride == sheet.width + @motif.width - 1
  claim @is_ready(sheet) and @motif == old @motif

  if @layout.stride != sheet.stride { @layout = Layout.new(@motif, @sieve, sheet.stride) }
}

// Returns none if the chart is too small for the motif.
pub fn unpack(motif: Loose, chart: Drawable) -> Sheet? {
  claim if succeeds {
    if result is some(sheet) {
      sheet.shows(chart, 0, chart.stitches.height) and sheet.stride == sheet.width + motif.width - 1
    } else {
      motif.width > chart.stitches.width or motif.height > chart.stitches.height
    }
  }

  if motif.width > chart.stitches.width or motif.height > chart.stitches.height { return none }
  unpack_rows(motif, chart, 0, chart.stitches.height - motif.height)
}

// Unpacks just enough to list the finds whose top is in the rows from `first` to `last`. In the
// sheet, `first` is row 0.
pub fn unpack_rows(motif: Loose, chart: Drawable, first: Size, last: Size) -> Sheet {
  require first <= last
  claim if succeeds {
    result.shows(chart, first, last - first + motif.height)
      and result.stride == result.width + motif.width - 1
  }

  Sheet.of(chart, first, last - first + motif.height, motif.width - 1)
}

// How many finds a chart has with their top in each row, and how far off the closest is.
pub data Tally { counts: List<Size>, least_off: OffCount }

// Returns none if the chart has no finds.
pub fn Matcher.count(edit self, sheet: Sheet) -> Tally? {
  spec sought = old @motif
  claim @motif == sought

  // Each place is counted once, and nothing else is.
  claim if result is some(tally) {
    tally.counts.size == sheet.height - sought.height + 1
      and every y, count in tally.counts { count == places_before(sought, sheet, sheet.width, y) }
  }

  // Some place has that few stitches off, and none has fewer.
  claim is_closest(result?.least_off, sought, sheet, sheet.height)

  var counts = List<Size>(), least_off: OffCount? = none, finds = List<Find>()
  for y in 0..sheet.height - @motif.height + 1 {
    invariant @motif == sought and counts.size == y and is_closest(least_off, sought, sheet, y)

    @list_row(sheet, y, edit finds)
    counts.push(finds.size)
    spec before = least_off
    least_off = closest(least_off, finds)
    proof one_more_row(sought, sheet, y, finds, before, least_off)
  }

  Tally { counts, least_off: try least_off }
}

inline fn closest(so_far: OffCount?, finds: [Find]) -> OffCount? {
  claim is_least(result, so_far, finds)

  var least = so_far
  for find in finds { least = min(least else find.off, find.off) }
  least
}

// Replaces `finds` with those whose top is in row y, from the left.
pub simd fn Matcher.list_row(edit self, sheet: Sheet, y: Size, edit finds: List<Find>) {
  require y + @motif.height <= sheet.height

  spec sought = old @motif
  claim @motif == sought

  // Each find is a place, under the first of the mirror images that have the fewest stitches off.
  claim every find in finds { find.y == y and find.is_right(sought, sheet) }

  // Every place is found, and none twice.
  claim every x in 0..sheet.width {
    if is_place(sought, sheet, x, y) {
      any find in finds { find.x == x }
    }
  }

  claim are_in_order(finds) and finds.size == places_before(sought, sheet, sheet.width, y)

  finds.clear()
  @lay_out(sheet)
  columns = sheet.knitting.start_columns(sheet.width, @motif.width)
  var left: Size = 0
  while left < columns {
    invariant @motif == sought and @is_ready(sheet) and are_listed(finds, sought, sheet, left, y)

    bounds = @sift(sheet, left, y)
    if bounds.all(each => sieve.are_ruled_out(each, @motif.max_off)) {
      prove every x in left..left + run_size { not is_place(sought, sheet, x, y) }
      proof none_between(finds, sought, sheet, left, left + run_size, y)
    } else {
      @list_run(sheet, left, y, min(columns - left, run_size), bounds, edit finds)
    }

    left += run_size
  }

  proof row_ends(finds, sought, sheet, left, y)
}

// Returns each mirror image's bounds, at a run of places from (left, y) on.
inline fn Matcher.sift(self, sheet: Sheet, left: Size, y: Size) -> [Bounds; 4] {
  proved require @is_ready(sheet)
  claim are_bounds(result, 4, @motif, sheet, left, y)

  var bounds: [Bounds; 4] = [[0; 32]; 4]
  symbols = sheet.from(left, y)
  for number, mirror in Mirror.all {
    mesh = @layout.images[Int(mirror)].mesh
    bounds[number] = mesh.bounds(symbols, @motif.max_off)
    prove every x in left..left + run_size {
      if fits(@motif, sheet, x, y) {
        is_bound(bounds[number][x - left], Overlay { motif: @motif, sheet, x, y, mirror })
      }
    } by {
      if fits(@motif, sheet, x, y) {
        overlay = Overlay { motif: @motif, sheet, x, y, mirror }
        lies_over(overlay, left)
        sieve.bound_holds(overlay, @sieve, mesh, symbols, x - left, bounds[number][x - left])
      }
    }
  }

  bounds
}

// Adds the finds among the first `count` places of a run.
inline fn Matcher.list_run(
  edit self,
  sheet: Sheet,
  left: Size,
  y: Size,
  count: Size,
  bounds: [Bounds; 4],
  edit finds: List<Find>,
) {
  proved require @is_ready(sheet), are_bounds(bounds, 4, @motif, sheet, left, y)
  proved require count <= run_size, every x in left..left + count { fits(@motif, sheet, x, y) }
  proved require are_listed(finds, @motif, sheet, left, y)
  claim @motif == old @motif and @is_ready(sheet)
  claim are_listed(finds, old @motif, sheet, left + count, y)

  for k in 0..count {
    least = [bounds[0][k], bounds[1][k], bounds[2][k], bounds[3][k]]
    if @find_at(sheet, left + k, y, least) is some(find) { finds.push(find) }
  }
}

// Picks the first of the mirror images that have the fewest stitches off. Each is known to have
// at least its number in `least`, or too many.
inline fn Matcher.find_at(edit self, sheet: Sheet, x: Size, y: Size, least: [u32; 4]) -> Find? {
  spec sought = old @motif
  proved require @is_ready(sheet), fits(@motif, sheet, x, y)
  proved require every mirror: Mirror {
    is_bound(least[Int(mirror)], Overlay { motif: @motif, sheet, x, y, mirror })
  }

  claim @motif == sought and @is_ready(sheet)
  claim (result is not none) == is_place(sought, sheet, x, y)
  claim if result is some(find) { find.x == x and find.y == y and find.is_right(sought, sheet) }

  var best: Find? = none, allowed = @motif.max_off
  for number, mirror in Mirror.all {
    invariant is_best_of(best, number, sought, sheet, x, y)
    invariant allowed == if best is some(find) { find.off - 1 } else { sought.max_off }

    if least[number] > allowed { continue }
    off = @pair_at(sheet, x, y, mirror, allowed) else continue
    best = Find { x, y, mirror, off }
    if off == 0 { break }
    allowed = off - 1
  }

  best
}

// As `Pairer.pair`, for one mirror image at one place.
fn Matcher.pair_at(
  edit self,
  sheet: Sheet,
  x: Size,
  y: Size,
  mirror: Mirror,
  max_off: OffCount,
) -> OffCount? {
  spec overlay = Overlay { motif: old @motif, sheet, x, y, mirror }
  proved require @is_ready(sheet), fits(@motif, sheet, x, y)
  claim @motif == old @motif and @is_ready(sheet)
  claim if result is some(off) {
    off <= max_off
      and overlay.is_paired(@pairer.best, off)
      and overlay.can_have(off)
      and overlay.has_at_least(off)
  } else {
    overlay.has_at_least(max_off + 1)
  }

  gather(sheet.from(x, y), @layout.images[Int(mirror)].by_color, edit @under)
  proof lies_over(overlay, x)

  // The pairer counts a color at a time, which comes to the same as counting over the whole motif.
  spec under = @under
  prove every pairing: List<Char> { agree(under, overlay, pairing) } by {
    by_colors(under, overlay, pairing)
  }

  @pairer.pair(@under, max_off)
}

inline fn gather(symbols: [Char], by_color: [List<Size>], edit under: [List<Char>]) {
  proved require under.size == by_color.size,
    every color, offsets in by_color { under[color].size == offsets.size }
  claim under.size == by_color.size
    and every color, offsets in by_color { are_at(under[color], symbols, offsets) }

  for color, offsets in by_color {
    edit gathered = under[color][..offsets.size]
    for i, offset in offsets { gathered[i] = symbols[offset] }
  }
}

// What a find's colors are knitted as, and which stitches are off. Those are counted from the
// motif's top left corner in the chart, and are in reading order.
pub data Details { knitted_as: List<Char>, off: List<Point> }

pub fn Matcher.details(edit self, sheet: Sheet, find: Find) -> Details {
  spec overlay = Overlay { motif: old @motif, sheet, x: find.x, y: find.y, mirror: find.mirror }
  proved require find.is_right(@motif, sheet)
  claim @motif == old @motif

  // Of the allowed pairings with the fewest stitches off, this is the first by code point.
  claim overlay.is_paired(result.knitted_as, find.off)

  // The stitches that are named are exactly those that differ, in reading order.
  claim is_permutation(result.off, off_points(overlay, overlay.motif.stitches, result.knitted_as))
  claim result.off.size == find.off
  claim every i in 1..result.off.size {
    (result.off[i - 1].y, result.off[i - 1].x) <= (result.off[i].y, result.off[i].x)
  }

  @lay_out(sheet)
  _ = @pair_at(sheet, find.x, find.y, find.mirror, find.off) else panic("it was found there")
  var off = List<Point>()
  proof lies_over(overlay, find.x)
  for done, stitch in @motif.stitches {
    invariant off == off_points(overlay, @motif.stitches[..done], @pairer.best)

    symbol = sheet.from(find.x, find.y)[@motif.offset(stitch, find.mirror, sheet.stride)]
    if symbol != @pairer.best[stitch.color] { off.push(@motif.mirrored(stitch, find.mirror)) }
  }

  off.sort_by(at => (at.y, at.x))
  Details { knitted_as: @pairer.best, off }
}
