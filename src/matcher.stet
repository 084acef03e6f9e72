// Checks a motif's views against a packed chart, 1,024 places at a time: 128 columns of 8 rows.
//
// For each of the motif's rows, the strips are copied and moved up by that many rows. Whatever lies
// under one stitch of the motif, at all those places, is then at a fixed offset. Up to 8
// neighboring strips are copied end to end, and searched as one group.
import masks
import ./blocks { Block, block_size, load, load_words, repeated, store, store_words }
import ./charts { Knitting }
import ./checks { Planes, Stitch }
import ./grid { Extent, Grid }
import ./motif { Mirror, Point, View }
import ./pairs { look_up, merge, pair_size }
import ./strips { Bit, Strips, strip_height }
import ./yarn_rules { Tops, YarnRules }

// The copies of one bit are kept to about this many bytes, so that they stay in the fastest cache.
const copies_size = 16 * 1024

// A place where the motif is knitted. (x, y) is its top left corner in the chart.
pub data Find { x: Size, y: Size, mirror: Mirror }

// The strips of a chart that may have the top row of a find. Bit i stands for strip i, and for
// strips i + 64, i + 128 and so on.
pub type StripSet = u64

pub const every_strip: StripSet = ~u64(0)

// A motif, as it's looked for.
pub type Sought {
  pub readonly width: Extent,
  pub readonly height: Extent,
  pub readonly views: List<View>,
  plans: List<Plan>,  // One for each view.
}

data Plan {
  rows: List<Size>,  // The busiest come first, as they rule out the most places.
  rules: YarnRules,
}

pub fn Sought.new(grid: Grid) -> Sought {
  views = motif.views(grid)
  plans = views.map(view => Plan {
    rows: List.filled_by(grid.height, y => Size(y)).sorted_by(y => -changes_in(view.grid, y)),
    rules: yarn_rules.of(view.grid),
  })

  Sought { width: grid.width, height: grid.height, views, plans }
}

fn changes_in(grid: Grid, y: Int) -> Int {
  row = grid.stitches.chunk(y, grid.width)
  var changes = 0
  for x in 1..row.size { changes += Int(row[x] != row[x - 1]) }
  changes
}

// The working space of a search. It's for one motif, and any number of charts.
pub type Matcher {
  copy_size: Size = 0,   // The room for one of the motif's rows in `copies`.
  plane_size: Size = 0,  // The room for all the copies of one bit.
  copies: List<u8> = [],
  layouts: List<Layout> = [],  // One for each view.

  // These have a byte for each of a group's.
  owners: List<u8> = [],  // Which of its strips it's in, or `no_strip` if no find can start there.
  found: List<u8> = [],
  flipped_x: List<u8> = [],  // The finds that are mirrored.
  flipped_y: List<u8> = [],  // And those that are upside down.

  runs: List<Run> = [],
}

const no_strip: u8 = 8

// Where a view's stitches are in the copies.
data Layout {
  stitches: List<Stitch>,
  anchors: List<Size>,  // The first stitch of each color.
  tops: Tops,           // For the 64 rows that the group is among.
  flips_x: u8,          // All ones or all zeros.
  flips_y: u8,
}

// Neighboring strips, one every `stride` bytes, in whose first `columns` a find can start.
data Group { first: Size, count: Size, stride: Size, columns: Size }

// The finds among 64 columns of a row, with the one at (x, y) in bit 0.
data Run { x: Size, y: Size, finds: u64 }

pub fn Matcher.new() -> Matcher { Matcher {} }

// How many finds a chart has, and in which strips.
pub data Tally { count: Size = 0, strips: StripSet = 0 }

pub simd fn Matcher.count(
  edit self,
  sought: Sought,
  chart: Strips,
  knitting: Knitting,
  strips: StripSet,
) -> Tally {
  var tally = Tally {}
  @each_group(sought, chart, knitting, strips, (edit matcher, group, with_finds) => {
    tally.count += count_bits(matcher.found, group.count * group.stride)
    tally.strips |= u64(with_finds) << (group.first % 64)
    true
  })

  tally
}

// Replaces `finds` with the chart's finds in reading order, from number `from` up to number `to`.
pub simd fn Matcher.list(
  edit self,
  sought: Sought,
  chart: Strips,
  knitting: Knitting,
  strips: StripSet,
  from: Size,
  to: Size,
  edit finds: List<Find>,
) {
  tested claim all_fit(finds, chart, knitting, sought)

  finds.clear()
  var number = 0
  @each_group(sought, chart, knitting, strips, (edit matcher, group, _) => {
    if number < from {
      count = count_bits(matcher.found, group.count * group.stride)
      if number + count <= from {
        number += count
        return true
      }
    }

    run_count = matcher.gather_runs(group)
    for run in matcher.runs[..run_count] {
      var columns = run.finds
      first_number = number
      number += columns.count_ones()
      if number <= from or first_number >= to { continue }
      for _ in first_number..from { columns &= columns - 1 }

      start = (run.y / strip_height - group.first) * group.stride + run.x
      (flipped_x, flipped_y) = (load(matcher.flipped_x, start), load(matcher.flipped_y, start))
      bit = u8(1) << (run.y % strip_height)
      mirrored = masks.bitmask_x64(k => flipped_x[k] & bit != 0)
      upside_down = masks.bitmask_x64(k => flipped_y[k] & bit != 0)
      for _ in max(first_number, from)..min(number, to) {
        k = columns.trailing_zeros()
        columns &= columns - 1
        mirror = Mirror.all[((mirrored >> k) & 1) + 2 * ((upside_down >> k) & 1)]
        finds.push(Find { x: run.x + k, y: run.y, mirror })
      }
    }

    number < to
  })
}

// Whether each find of this motif stays between the top and the bottom, covers no stitch twice, and
// crosses the side edge only if the chart is round.
spec fn all_fit(finds: [Find], chart: Strips, knitting: Knitting, sought: Sought) -> Bool {
  every find in finds {
    find.y + sought.height <= chart.height
      and find.x < chart.width
      and sought.width <= chart.width
      and (find.x + sought.width <= chart.width or knitting is :round)
  }
}

// Counts through the end of the block that has the last of `size` bytes.
inline fn count_bits(bytes: [u8], size: Int) -> Size {
  var counts = [u64(0); 8]
  for at in 0..size by block_size {
    words = load_words(bytes, at)
    for k in 0..8 { counts[k] +%= u64(words[k].count_ones()) }
  }

  Size(counts.sum())
}

// Fills `@runs` with those that have finds, in reading order, and returns how many there are.
inline fn Matcher.gather_runs(edit self, group: Group) -> Size {
  blocks_across = group.columns.ceil_div(block_size)
  @runs.grow_to(group.count * strip_height * blocks_across + 1, Run { x: 0, y: 0, finds: 0 })
  var count = 0
  for strip in 0..group.count {
    for row in 0..strip_height {
      (y, bit) = ((group.first + strip) * strip_height + row, u8(1) << row)
      for x in 0..group.columns by block_size {
        found = load(@found, strip * group.stride + x)
        inside = ~u64(0) >> max(block_size - (group.columns - x), 0)
        finds = masks.bitmask_x64(k => found[k] & bit != 0) & inside

        // Which rows have finds is too hard to predict for a branch.
        @runs[count] = Run { x, y, finds }
        count += Int(finds != 0)
      }
    }
  }

  count
}

// Calls `visit` with each group that has a find, in order, and a bit for each of its strips that
// does. The finds are then in `@found`. It stops once `visit` returns false.
inline fn Matcher.each_group(
  edit self,
  sought: Sought,
  chart: Strips,
  knitting: Knitting,
  strips: StripSet,
  visit: fn(edit Matcher, Group, u8) -> Bool,
) {
  columns = knitting.start_columns(chart.width, sought.width)
  top_count = chart.height - sought.height + 1
  rules = sought.plans[0].rules  // Every view has the same kind.
  if columns == 0 or top_count <= 0 or (chart.layout is :yarns and rules is :impossible) { return }

  is_by_yarn = chart.layout is :yarns and rules is :linked(_)
  planes = if is_by_yarn { 1 } else { chart.color_bits }
  stride = columns + sought.width - 1
  if stride + pair_size > @copy_size { @lay_out(sought, stride) }
  @copies.grow_to(planes * @plane_size, 0)

  for top in 0..top_count by 64 {
    first = top / strip_height
    var wanted = (strips >> (first % 64)) & 0xff
    if wanted == 0 { continue }
    wanted &= @choose_tops(sought, chart, top, min(top_count - top, 64), is_by_yarn)

    while wanted != 0 {
      skipped = wanted.trailing_zeros()
      var count = (~(wanted >> skipped)).trailing_zeros()
      while count * stride + pair_size > @copy_size { count -= 1 }
      wanted &= ~u64(0) <<% (skipped + count)

      group = Group { first: first + skipped, count, stride, columns }
      @mark_owners(group)
      for plane in 0..planes {
        @make_copies(sought, chart, if is_by_yarn { :yarn } else { :color(plane) }, plane, group)
      }

      with_finds = @check(group, planes, is_by_yarn)
      if with_finds != 0 and not visit(edit self, group, with_finds) { return }
    }
  }
}

// Makes room for strips of this size, and works out where that puts the motif's stitches.
fn Matcher.lay_out(edit self, sought: Sought, stride: Int) {
  @copy_size = max(copies_size / sought.height, 2 * stride + pair_size).round_up(block_size)
  @owners.grow_to(@copy_size + pair_size, 0)
  @found.grow_to(@copy_size, 0)
  @flipped_x.grow_to(@copy_size, 0)
  @flipped_y.grow_to(@copy_size, 0)

  // The copy that isn't moved comes last, since it has the strips below as well.
  @plane_size = (sought.height + sought.height / strip_height + 1) * @copy_size
  (height, copy_size) = (sought.height, @copy_size)
  @layouts = List.filled_by(sought.views.size, i => {
    (view, plan) = (sought.views[i], sought.plans[i])
    anchors = view.anchors.map(at => Size((height - 1 - at.y) * copy_size + at.x))
    var stitches = List<Stitch>()
    stitches.reserve(view.grid.stitches.size)
    for y in plan.rows {
      second_yarn = if plan.rules is :linked(linked) { linked.second_yarns[y] } else { none }
      for x, color in view.grid.stitches.chunk(y, sought.width) {
        offset = (height - 1 - y) * copy_size + x
        stitches.push(Stitch { offset, anchor: anchors[color], yarn: mask(second_yarn == color) })
      }
    }

    (flips_x, flips_y) = (mask(view.mirror.flips_x), mask(view.mirror.flips_y))
    Layout { stitches, anchors, tops: Tops { as_is: 0, opposite: 0 }, flips_x, flips_y }
  })
}

fn mask(is_set: Bool) -> u8 {
  if is_set { 0xff } else { 0 }
}

// Works out which of `count` rows could be each view's top, and returns the strips that have any.
inline fn Matcher.choose_tops(
  edit self,
  sought: Sought,
  chart: Strips,
  top: Int,
  count: Int,
  is_by_yarn: Bool,
) -> StripSet {
  fitting = ~u64(0) >> (64 - count)
  var any_top = u64(0)
  for i, plan in sought.plans {
    var tops = Tops { as_is: fitting, opposite: fitting }
    if is_by_yarn and plan.rules is :linked(linked) {
      colored = linked.tops(chart, top)
      tops = Tops { as_is: colored.as_is & fitting, opposite: colored.opposite & fitting }
    }

    @layouts[i].tops = tops
    any_top |= tops.as_is | tops.opposite
  }

  var strips = u64(0)
  for strip in 0..8 { strips |= u64((any_top >> (8 * strip)) & 0xff != 0) << strip }
  strips
}

inline fn Matcher.make_copies(
  edit self,
  sought: Sought,
  chart: Strips,
  bit: Bit,
  plane: Int,
  group: Group,
) {
  Group { first, count, stride, .. } = group
  (height, copy_size) = (sought.height, @copy_size)
  edit copies = @copies.chunk(plane, @plane_size)
  unmoved = (height - 1) * copy_size
  below = (height - 1).ceil_div(strip_height)
  chart.unroll(bit, first, first + count + below, stride, edit copies[unmoved..])
  for y in 1..height {
    from = unmoved + y / strip_height * stride
    to = unmoved - y * copy_size
    shift = y % strip_height
    from_upper = repeated(0xff >> shift)
    for at in 0..count * stride by block_size {
      var words = load_words(copies, from + at)
      lower = load_words(copies, from + stride + at)
      for k in 0..8 {
        words[k] = ((words[k] >> shift) & from_upper) | ((lower[k] <<% (8 - shift)) & ~from_upper)
      }

      store_words(edit copies, to + at, words)
    }
  }
}

inline fn Matcher.mark_owners(edit self, group: Group) {
  edit owners = @owners[..]
  for strip in 0..group.count {
    start = strip * group.stride
    for x in 0..group.columns by block_size { store(edit owners, start + x, [u8(strip); 64]) }
    for x in group.columns..group.stride by block_size {
      store(edit owners, start + x, [no_strip; 64])
    }
  }

  for half in 0..2 {
    store(edit owners, group.count * group.stride + half * block_size, [no_strip; 64])
  }
}

// Fills `@found` and the flips, and returns a bit for each of the group's strips that has finds.
simd fn Matcher.check(edit self, group: Group, planes: Int, is_by_yarn: Bool) -> u8 {
  size = group.count * group.stride
  for number, layout in @layouts {
    (as_is, opposite) = (by_strip(layout.tops.as_is, group), by_strip(layout.tops.opposite, group))
    earlier = mask(number > 0)
    for at in 0..size by pair_size {
      owners = pairs.load(@owners, at)
      matches = if is_by_yarn {
        checks.match_yarns(
          layout.stitches,
          @copies,
          at,
          look_up(as_is, owners),
          look_up(opposite, owners),
        )
      } else {
        // Colors are told apart first, since that rules out plain background at once.
        copies = Planes { bytes: @copies, count: planes, size: @plane_size }
        copies.keep_steady(
          layout.stitches,
          at,
          copies.keep_apart(layout.anchors, at, look_up(as_is, owners)),
        )
      }

      merge(edit @found, at, earlier, matches, 0xff)
      merge(edit @flipped_x, at, earlier, matches, layout.flips_x)
      merge(edit @flipped_y, at, earlier, matches, layout.flips_y)
    }
  }

  var with_finds: Block = [0; 64]
  bits: ByStrip = [1, 2, 4, 8, 16, 32, 64, 128, 0, 0, 0, 0, 0, 0, 0, 0]
  for at in 0..size by block_size {
    (found, owners) = (load(@found, at), load(@owners, at))
    for k in 0..64 {
      with_finds[k] |= if found[k] != 0 { bits[owners[k] & 15] } else { 0 }
    }
  }

  var strips = u8(0)
  for k in 0..64 { strips |= with_finds[k] }
  strips
}

// A byte for each strip of a group, and zeros from `no_strip` on.
type ByStrip = [u8; 16]

inline fn by_strip(tops: u64, group: Group) -> ByStrip {
  var bytes: ByStrip = [0; 16]
  bytes.store_le64(0, tops >> (8 * (group.first % 8)))
  bytes
}
