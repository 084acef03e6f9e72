// Checks a motif's views against a packed chart, 512 places at a time: 64 columns of a strip.
//
// For each of the motif's rows, the strips are copied and moved up by that many rows. Whatever lies
// under one stitch of the motif, at all those places, is then a single block at a fixed offset.
import masks
import ./blocks {
  Words, block_size, first_bytes_as_words, has_any_bit, load_words, repeated, store_words,
}
import ./charts { Knitting }
import ./grid { Extent, Grid }
import ./motif { Mirror, Point, View }
import ./strips { Bit, Strips, strip_height }
import ./yarn_rules { Tops, YarnRules }

// The copies of one bit are kept to about this many bytes, so that they stay in the fastest cache.
const copies_size = 16 * 1024

// How many stitches are checked between looks at whether any place is left.
const stitches_per_look = 16

// A place where the motif is knitted. (x, y) is its top left corner in the chart.
pub data Find { x: Size, y: Size, mirror: Mirror }

// The strips of a chart that may have the top row of a find. Bit i stands for strip i, and for
// strips i + 64, i + 128 and so on.
pub type StripSet = u64

pub const every_strip: StripSet = ~u64(0)

// A motif, as it's looked for.
pub type Sought {
  pub readonly width: Extent,
  pub readonly height: Extent,
  pub readonly views: List<View>,
  plans: List<Plan>,  // One for each view.
}

data Plan {
  rows: List<Size>,  // The busiest come first, as they rule out the most places.
  rules: YarnRules,
}

pub fn Sought.new(grid: Grid) -> Sought {
  views = motif.views(grid)
  plans = views.map(view => Plan {
    rows: List.filled_by(grid.height, y => Size(y)).sorted_by(y => -changes_in(view.grid, y)),
    rules: yarn_rules.of(view.grid),
  })

  Sought { width: grid.width, height: grid.height, views, plans }
}

fn changes_in(grid: Grid, y: Int) -> Int {
  row = grid.stitches.chunk(y, grid.width)
  var changes = 0
  for x in 1..row.size { changes += Int(row[x] != row[x - 1]) }
  changes
}

// The working space of a search. It's for one motif, and any number of charts.
pub type Matcher {
  copy_size: Size = 0,   // The room for one of the motif's rows in `copies`.
  plane_size: Size = 0,  // The room for all the copies of one bit.
  copies: List<u8> = [],
  layouts: List<Layout> = [],  // One for each view.
  // For each block of a strip: the finds, and which are flipped in x and in y.
  found: List<u8> = [],
}

// Where a view's stitches are in the copies.
data Layout {
  stitches: List<Stitch>,
  anchors: List<Size>,  // The first stitch of each color.
  tops: Tops,           // For the rows that are being searched.
  flips_x: u64,         // All ones or all zeros.
  flips_y: u64,
}

data Stitch { offset: Size, anchor: Size, yarn: u64 }  // `yarn` is all ones or all zeros.

pub fn Matcher.new() -> Matcher { Matcher {} }

// How many finds a chart has, and in which strips.
pub data Tally { count: Size = 0, strips: StripSet = 0 }

pub simd fn Matcher.count(
  edit self,
  sought: Sought,
  chart: Strips,
  knitting: Knitting,
  strips: StripSet,
) -> Tally {
  var tally = Tally {}
  @each_strip(sought, chart, knitting, strips, (strip, found) => {
    tally.count += count_finds(found)
    tally.strips |= u64(1) << (strip % 64)
  })

  tally
}

// Replaces `finds` with the chart's finds in reading order, from number `from` up to number `to`.
pub simd fn Matcher.list(
  edit self,
  sought: Sought,
  chart: Strips,
  knitting: Knitting,
  strips: StripSet,
  from: Size,
  to: Size,
  edit finds: List<Find>,
) {
  tested claim all_fit(finds, chart, knitting, sought)

  finds.clear()
  var number = 0
  @each_strip(sought, chart, knitting, strips, (strip, found) => {
    if number >= to { return }
    if number < from and number + count_finds(found) <= from {
      number += count_finds(found)
      return
    }

    for row in 0..strip_height {
      bit = u8(1) << row
      for block in 0..found.size / (3 * block_size) {
        part = found.chunk(block, 3 * block_size)
        var columns = masks.bitmask_x64(k => part[k] & bit != 0)
        while columns != 0 {
          k = columns.trailing_zeros()
          columns &= columns - 1
          flips = Int(part[64 + k] & bit != 0) + 2 * Int(part[128 + k] & bit != 0)
          if from <= number < to {
            finds.push(Find { x: 64 * block + k, y: 8 * strip + row, mirror: Mirror.all[flips] })
          }

          number += 1
        }
      }
    }
  })
}

// Whether each find of this motif stays between the top and the bottom, covers no stitch twice, and
// crosses the side edge only if the chart is round.
spec fn all_fit(finds: [Find], chart: Strips, knitting: Knitting, sought: Sought) -> Bool {
  every find in finds {
    find.y + sought.height <= chart.height
      and find.x < chart.width
      and sought.width <= chart.width
      and (find.x + sought.width <= chart.width or knitting is :round)
  }
}

inline fn count_finds(found: [u8]) -> Size {
  var count = 0
  for at in 0..found.size by 3 * block_size {
    block = found[at..at + block_size]
    for word in 0..8 { count += block.load_le64(8 * word).count_ones() }
  }

  count
}

// Calls `visit` with each strip that has a find, in order, and with what `@found` has for it.
inline fn Matcher.each_strip(
  edit self,
  sought: Sought,
  chart: Strips,
  knitting: Knitting,
  strips: StripSet,
  visit: fn(Int, [u8]),
) {
  columns = knitting.start_columns(chart.width, sought.width)
  top_count = chart.height - sought.height + 1
  rules = sought.plans[0].rules  // Every view has the same kind.
  if columns == 0 or top_count <= 0 or (chart.layout is :yarns and rules is :impossible) { return }

  is_by_yarn = chart.layout is :yarns and rules is :linked(_)
  planes = if is_by_yarn { 1 } else { chart.color_bits }
  stride = columns + sought.width - 1
  found_size = 3 * columns.round_up(block_size)
  if stride + block_size > @copy_size { @lay_out(sought, stride) }
  @copies.grow_to(planes * @plane_size, 0)
  @found.grow_to(found_size, 0)

  for top in 0..top_count by 64 {
    first = top / strip_height
    var wanted = (strips >> (first % 64)) & 0xff
    if wanted == 0 { continue }
    wanted &= @choose_tops(sought, chart, top, min(top_count - top, 64), is_by_yarn)

    // Neighboring strips are copied together.
    while wanted != 0 {
      skipped = wanted.trailing_zeros()
      var count = (~(wanted >> skipped)).trailing_zeros()
      while count * stride + block_size > @copy_size { count -= 1 }
      wanted &= ~u64(0) <<% (skipped + count)

      for plane in 0..planes {
        bit: Bit = if is_by_yarn { :yarn } else { :color(plane) }
        @make_copies(sought, chart, bit, plane, first + skipped, count, stride)
      }

      for i in 0..count {
        if @check_strip(i * stride, columns, skipped + i, planes, is_by_yarn) {
          visit(first + skipped + i, @found[..found_size])
        }
      }
    }
  }
}

// Makes room for strips of this size, and works out where that puts the motif's stitches.
fn Matcher.lay_out(edit self, sought: Sought, stride: Int) {
  @copy_size = max(copies_size / sought.height, 2 * stride + block_size).round_up(block_size)

  // The copy that isn't moved comes last, since it has the strips below as well.
  @plane_size = (sought.height + sought.height / strip_height + 1) * @copy_size
  (height, copy_size) = (sought.height, @copy_size)
  @layouts = List.filled_by(sought.views.size, i => {
    (view, plan) = (sought.views[i], sought.plans[i])
    anchors = view.anchors.map(at => Size((height - 1 - at.y) * copy_size + at.x))
    var stitches = List<Stitch>()
    stitches.reserve(view.grid.stitches.size)
    for y in plan.rows {
      second_yarn = if plan.rules is :linked(linked) { linked.second_yarns[y] } else { none }
      for x, color in view.grid.stitches.chunk(y, sought.width) {
        offset = (height - 1 - y) * copy_size + x
        stitches.push(Stitch { offset, anchor: anchors[color], yarn: mask(second_yarn == color) })
      }
    }

    (flips_x, flips_y) = (mask(view.mirror.flips_x), mask(view.mirror.flips_y))
    Layout { stitches, anchors, tops: Tops { as_is: 0, opposite: 0 }, flips_x, flips_y }
  })
}

fn mask(is_set: Bool) -> u64 {
  if is_set { ~u64(0) } else { 0 }
}

// Works out which of `count` rows could be each view's top, and returns the strips that have any.
inline fn Matcher.choose_tops(
  edit self,
  sought: Sought,
  chart: Strips,
  top: Int,
  count: Int,
  is_by_yarn: Bool,
) -> StripSet {
  fitting = ~u64(0) >> (64 - count)
  var any_top = u64(0)
  for i, plan in sought.plans {
    var tops = Tops { as_is: fitting, opposite: fitting }
    if is_by_yarn and plan.rules is :linked(linked) {
      colored = linked.tops(chart, top)
      tops = Tops { as_is: colored.as_is & fitting, opposite: colored.opposite & fitting }
    }

    @layouts[i].tops = tops
    any_top |= tops.as_is | tops.opposite
  }

  var strips = u64(0)
  for strip in 0..8 { strips |= u64((any_top >> (8 * strip)) & 0xff != 0) << strip }
  strips
}

inline fn Matcher.make_copies(
  edit self,
  sought: Sought,
  chart: Strips,
  bit: Bit,
  plane: Int,
  first: Int,
  count: Int,
  stride: Int,
) {
  (height, copy_size) = (sought.height, @copy_size)
  edit copies = @copies.chunk(plane, @plane_size)
  unmoved = (height - 1) * copy_size
  below = (height - 1).ceil_div(strip_height)
  chart.unroll(bit, first, first + count + below, stride, edit copies[unmoved..])
  for y in 1..height {
    from = unmoved + y / strip_height * stride
    to = unmoved - y * copy_size
    shift = y % strip_height
    from_upper = repeated(0xff >> shift)
    for at in 0..count * stride by block_size {
      var words = load_words(copies, from + at)
      lower = load_words(copies, from + stride + at)
      for k in 0..8 {
        words[k] = ((words[k] >> shift) & from_upper) | ((lower[k] <<% (8 - shift)) & ~from_upper)
      }

      store_words(edit copies, to + at, words)
    }
  }
}

// Fills `@found` for the strip at `start` in the copies, and returns whether it has any finds.
inline fn Matcher.check_strip(
  edit self,
  start: Int,
  columns: Int,
  strip: Int,
  planes: Int,
  is_by_yarn: Bool,
) -> Bool {
  var any_found: Words = [0; 8]
  for x in 0..columns by block_size {
    copies = @copies[start + x..]
    inside = first_bytes_as_words(columns - x)
    var found: Words = [0; 8], flipped_x: Words = [0; 8], flipped_y: Words = [0; 8]
    for layout in @layouts {
      as_is = repeated(u8.wrap(layout.tops.as_is >> (8 * strip)))
      opposite = repeated(u8.wrap(layout.tops.opposite >> (8 * strip)))
      matches = if is_by_yarn {
        match_yarns(layout, copies, inside, as_is, opposite)
      } else {
        match_colors(layout, copies, inside, as_is, planes, @plane_size)
      }

      for k in 0..8 {
        found[k] |= matches[k]
        flipped_x[k] |= matches[k] & layout.flips_x
        flipped_y[k] |= matches[k] & layout.flips_y
      }
    }

    edit part = @found[3 * x..3 * (x + block_size)]
    store_words(edit part, 0, found)
    store_words(edit part, block_size, flipped_x)
    store_words(edit part, 2 * block_size, flipped_y)
    for k in 0..8 { any_found[k] |= found[k] }
  }

  has_any_bit(any_found)
}

// Returns the places whose bits are all the view's, or all the opposite, in rows that allow that.
inline fn match_yarns(
  layout: Layout,
  copies: [u8],
  inside: Words,
  as_is: u64,
  opposite: u64,
) -> Words {
  var same = inside, different = inside, left = inside
  for k in 0..8 {
    same[k] &= as_is
    different[k] &= opposite
  }

  for stitches in layout.stitches.chunks(stitches_per_look) {
    for stitch in stitches {
      bits = load_words(copies, stitch.offset)
      for k in 0..8 {
        same[k] &= ~(bits[k] ^ stitch.yarn)
        different[k] &= bits[k] ^ stitch.yarn
      }
    }

    for k in 0..8 { left[k] = same[k] | different[k] }
    if stitches.size < stitches_per_look or not has_any_bit(left) { break }
  }

  left
}

// Returns the places in the rows `tops` where the view's colors pair one to one with the chart's.
inline fn match_colors(
  layout: Layout,
  copies: [u8],
  inside: Words,
  tops: u64,
  planes: Int,
  plane_size: Int,
) -> Words {
  var left = inside
  for k in 0..8 { left[k] &= tops }

  // No two of the motif's colors may share one of the chart's. This comes first, since it rules out
  // plain background at once.
  for color, anchor in layout.anchors {
    for other in layout.anchors[..color] {
      unlike = compare(copies, anchor, other, planes, plane_size)
      for k in 0..8 { left[k] &= unlike[k] }
    }

    if not has_any_bit(left) { return left }
  }

  // And each of the motif's colors has to be a single one of the chart's.
  for stitches in layout.stitches.chunks(stitches_per_look) {
    for stitch in stitches {
      unlike = compare(copies, stitch.offset, stitch.anchor, planes, plane_size)
      for k in 0..8 { left[k] &= ~unlike[k] }
    }

    if not has_any_bit(left) { break }
  }

  left
}

// Returns the places where the stitches at two offsets have different colors.
inline fn compare(copies: [u8], first: Int, second: Int, planes: Int, plane_size: Int) -> Words {
  var unlike: Words = [0; 8]
  for plane in 0..planes {
    a = load_words(copies, plane * plane_size + first)
    b = load_words(copies, plane * plane_size + second)
    for k in 0..8 { unlike[k] |= a[k] ^ b[k] }
  }

  unlike
}
