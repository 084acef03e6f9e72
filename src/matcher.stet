// Checks a motif's views against a packed chart, 1,024 places at a time: 128 columns of 8 rows.
//
// For each of the motif's rows, the strips are copied and moved up by that many rows. Whatever lies
// under one stitch of the motif, at all those places, is then at a fixed offset. Up to 8
// neighboring strips are copied end to end, and searched as one group.
//
// The claims that matter are on `Matcher.count` and `Matcher.list`, in the terms of places.stet.
import masks
import ./blocks {
  Block, block_size, byte_at, is_set, load, load_words, repeated, store, store_words,
}
import ./charts { Knitting }
import ./checks { Planes, Stitch }
import ./grid { Extent, Grid }
import ./motif { Mirror, Point, View }
import ./patches { Patch, has_place, look_up, merge, patch_size }
import ./places { Search }
import ./strips { Bit, Strips, strip_height }
import ./yarn_rules { Tops, YarnRules }

part proofs/copies, proofs/groups, proofs/counts, proofs/matches

// The copies of one bit are kept to about this many bytes, so that they stay in the fastest cache.
const copies_size = 16 * 1024

// A place where the motif is knitted. (x, y) is its top left corner in the chart.
pub data Find { x: Size, y: Size, mirror: Mirror }

// The strips of a chart that may have the top row of a find. Bit i stands for strip i, and for
// strips i + 64, i + 128 and so on.
pub type StripSet = u64

pub const every_strip: StripSet = ~u64(0)

// A motif, as it's looked for.
pub type Sought {
  pub readonly motif: ProofOnly<Grid>,
  pub readonly width: Extent,
  pub readonly height: Extent,
  pub readonly views: List<View>,
  plans: List<Plan>,  // One for each view.

  // What the rules of all the views are, for a chart that has yarns.
  is_linked: Bool,
  is_impossible: Bool,
}
  claim @width == @motif.width and @height == @motif.height and motif.are_views(@views, @motif)
  claim 0 < @views.size <= 4 and @plans.size == @views.size
  claim every view in @views { view.grid.width == @width and view.grid.height == @height }
  claim every i, plan in @plans { plan.is_for(@views[i].grid) }
  claim every plan in @plans {
    (not @is_linked or plan.rules is :linked(_))
      and (not @is_impossible or plan.rules is :impossible)
  }

data Plan {
  rows: List<Size>,  // The busiest come first, as they rule out the most places.
  rules: YarnRules,
}

pub fn Sought.new(grid: Grid) -> Sought {
  claim result.motif == grid

  views = motif.views(grid)
  plans = views.map(view => Plan.of(view.grid))
  Sought {
    motif: proof_only(grid),
    width: grid.width,
    height: grid.height,
    is_linked: plans.all(plan => plan.rules is :linked(_)),
    is_impossible: plans.all(plan => plan.rules is :impossible),
    views,
    plans,
  }
}

fn Plan.of(grid: Grid) -> Plan {
  claim result.is_for(grid)

  var rows = List.filled_by(grid.height, y => Size(y))
  rows.sort_by(y => -changes_in(grid, y))
  Plan { rows, rules: yarn_rules.of(grid) }
}

fn changes_in(grid: Grid, y: Int) -> Int {
  row = grid.stitches.chunk(y, grid.width)
  var changes = 0
  for x in 1..row.size { changes += Int(row[x] != row[x - 1]) }
  changes
}

// Looks for one motif, in any number of charts.
pub type Matcher { pub readonly sought: Sought, space: Space }
  claim @space.is_for(@sought)

// A matcher's working space.
type Space {
  copy_size: Size = 0,   // The room for one of the motif's rows in `copies`.
  plane_size: Size = 0,  // The room for all the copies of one bit.
  copies: List<u8> = [],
  layouts: List<Layout> = [],                             // One for each view.
  tops: [Tops; 4] = [Tops { as_is: 0, opposite: 0 }; 4],  // Each one's, in the strips taken on.

  // These have a byte for each of a group's.
  owners: List<u8> = [],  // Which of its strips it's in, or `no_strip` if no find can start there.
  marks: Marks = Marks {},

  runs: List<Run> = [],
}

// A bit for each place of a group.
data Marks {
  found: List<u8> = [],
  flipped_x: List<u8> = [],  // The finds that are mirrored.
  flipped_y: List<u8> = [],  // And those that are upside down.
}

const no_strip: u8 = 8

// Where a view's stitches are in the copies.
data Layout {
  stitches: List<Stitch>,
  anchors: List<Size>,  // The first stitch of each color.
  flips_x: u8,          // All ones or all zeros.
  flips_y: u8,
}

// Neighboring strips, which are copied with one every `stride` bytes of the task.
data Group { first: Size, count: Size }

// The finds among 64 columns of a row, with the one at (x, y) in bit 0.
data Run { x: Size, y: Size, finds: u64 }

pub fn Matcher.new(sought: Sought) -> Matcher {
  claim result.sought.motif == sought.motif

  Matcher { sought, space: Space {} }
}

// What's looked for in one chart, and how.
type Task {
  sought: read Sought,
  chart: Strips,
  knitting: ProofOnly<Knitting>,
  strips: StripSet,
  columns: Size,    // A find can start in this many, from the left,
  top_count: Size,  // and in this many rows, from the top.
  stride: Size,
  is_by_yarn: Bool,
  planes: Size,
}
  claim @columns <= @chart.width and @stride == @columns + @sought.width - 1
  claim @top_count == 0
    or (@columns > 0
      and @sought.width <= @chart.width
      and @top_count == @chart.height - @sought.height + 1)
  claim @columns == @knitting.start_columns(@chart.width, @sought.width)
  claim @top_count > 0
    or @columns == 0
    or @chart.height < @sought.height
    or (@chart.layout is :yarns and @sought.is_impossible)
  claim @is_by_yarn == (@chart.layout is :yarns and @sought.is_linked)
  claim @planes == if @is_by_yarn { 1 } else { @chart.color_bits }

inline fn Task.new(sought: Sought, chart: Strips, knitting: Knitting, strips: StripSet) -> Task {
  columns = knitting.start_columns(chart.width, sought.width)
  is_ruled_out = columns == 0 or (chart.layout is :yarns and sought.is_impossible)
  is_by_yarn = chart.layout is :yarns and sought.is_linked
  Task {
    sought,
    chart,
    knitting: proof_only(knitting),
    strips,
    columns,
    top_count: if is_ruled_out { 0 } else { max(chart.height - sought.height + 1, 0) },
    stride: columns + sought.width - 1,
    is_by_yarn,
    planes: if is_by_yarn { 1 } else { chart.color_bits },
  }
}

// How far a task has got. Strips are taken on 8 at a time.
data Progress {
  end: Size = 0,                          // The first strip that hasn't been taken on.
  wanted: u64 = 0,                        // Those of the 8 before it that are still to be searched.
  done: ProofOnly<Size> = proof_only(0),  // The strips before this have been searched.
}

// How many finds a chart has, and in which strips.
pub data Tally { count: Size = 0, strips: StripSet = 0 }

pub simd fn Matcher.count(edit self, chart: Strips, knitting: Knitting, strips: StripSet) -> Tally {
  spec search = Search { motif: (old @sought).motif, chart, knitting, strips }

  // Each place is counted once, and nothing else is.
  claim if chart.is_well_packed() { result.count == search.total() }

  // Searching just the tally's strips gives the same places.
  claim if chart.is_well_packed() {
    every y in 0..chart.height {
      every x in 0..chart.width {
        Search { ..search, strips: result.strips }.has(x, y) == search.has(x, y)
      }
    }
  }

  task = Task.new(@sought, chart, knitting, strips)
  var tally = Tally {}, progress = Progress {}
  loop {
    invariant tally.count == task.above(8 * progress.done)

    spec done = progress.done
    (group, with_finds) = @space.next_group(task, edit progress) else {
      proof none_are_left(task, done, progress.end)
      proof count_is_right(task, tally.strips, done, progress.end)
      return tally
    }

    proof group_count(task, done, group, @space.marks.found)
    proof one_more_group(task, tally.strips, done, group, with_finds)
    tally.count += count_bits(@space.marks.found, group.count * task.stride)
    tally.strips |= u64(with_finds) <<% (group.first % 64)
  }
}

// Replaces `finds` with the chart's finds in reading order, from number `from` up to number `to`.
pub simd fn Matcher.list(
  edit self,
  chart: Strips,
  knitting: Knitting,
  strips: StripSet,
  from: Size,
  to: Size,
  edit finds: List<Find>,
) {
  spec search = Search { motif: (old @sought).motif, chart, knitting, strips }

  // These two hold whatever bytes the chart has. The second means that no place comes twice.
  claim all_fit(finds, chart, knitting, @sought)
  claim are_in_order(finds)

  // What's found really is the motif, and is named for the first mirror image that fits.
  claim if chart.is_well_packed() {
    every find in finds {
      places.is_first_image(search.motif, find.mirror, chart, find.x, find.y)
    }
  }

  // No place in the range is missed, and there are no others.
  claim if chart.is_well_packed() { are_places(finds, search, from, to) }

  finds.clear()
  task = Task.new(@sought, chart, knitting, strips)
  @space.list(task, from, to, edit finds)

  // The finds are those of the checks, in order. In a well packed chart, those are the places.
  proof list_fits(task, finds, from)
  proof if chart.is_well_packed() { list_is_right(task, finds, from, to) }
}

inline fn Space.list(edit self, task: Task, from: Size, to: Size, edit finds: List<Find>) {
  proved require @is_for(task.sought), finds.is_empty()
  claim @is_for(task.sought) and task.are_listed(finds, from, min(to, task.total()))

  var number: Size = 0, progress = Progress {}
  while number < to {
    invariant number == task.above(8 * progress.done)
      and task.are_listed(finds, from, min(to, number))

    spec done = progress.done
    (group, _) = @next_group(task, edit progress) else {
      proof none_are_left(task, done, progress.end)
      return
    }

    proof group_count(task, done, group, @marks.found)
    if number < from {
      count = count_bits(@marks.found, group.count * task.stride)
      if number + count <= from {
        number += count
        continue
      }
    }

    run_count = gather_runs(@marks.found, task, group, edit @runs)
    spec start = number
    for i, run in @runs[..run_count] {
      invariant number == task.after_runs(@runs, i, start)
        and task.are_listed(finds, from, min(to, number))

      proof run_count_is_right(task, group, run)
      first_number = number
      number += run.finds.count_ones()
      if number <= from or first_number >= to { continue }
      @marks.list_run(task, group, run, first_number, from, min(number, to), edit finds)
    }
  }

  proof above_total(task, 8 * progress.done)
}

// Adds a run's finds from number `from` up to number `to`. Its first one has this `number`.
inline fn Marks.list_run(
  self,
  task: Task,
  group: Group,
  run: Run,
  number: Size,
  from: Size,
  to: Size,
  edit finds: List<Find>,
) {
  proved require @are_right(task, group, task.sought.views.size), task.is_run(group, run)
  proved require number == task.rank(run.x, run.y),
    number <= to,
    max(from, to) <= task.rank(run.x + 64, run.y)
  proved require task.are_listed(finds, from, number)
  claim task.are_listed(finds, from, to)

  var columns = run.finds
  proof whole_run(task, group, run)
  for skipped in number..from {
    proof next_find(task, run, columns, skipped)
    columns &= columns - 1
  }

  start = (run.y / strip_height - group.first) * task.stride + run.x
  mirrored = row_of(@flipped_x, start, run.y % strip_height)
  upside_down = row_of(@flipped_y, start, run.y % strip_height)
  for next in max(number, from)..to {
    invariant task.is_rest(run, columns, next) and task.are_listed(finds, from, next)

    proof next_find(task, run, columns, next)
    k = columns.trailing_zeros()
    columns &= columns - 1
    proof mark_at(
      task,
      group,
      :flipped_x,
      @flipped_x,
      run.y / 8 - group.first,
      run.x + k,
      run.y % 8,
    )
    proof mark_at(
      task,
      group,
      :flipped_y,
      @flipped_y,
      run.y / 8 - group.first,
      run.x + k,
      run.y % 8,
    )
    find = Find { x: run.x + k, y: run.y, mirror: mirror_at(mirrored, upside_down, k) }
    finds.push(find)
  }
}

inline fn mirror_at(mirrored: u64, upside_down: u64, k: Int) -> Mirror {
  claim result.flips_x == has_bit(mirrored, k) and result.flips_y == has_bit(upside_down, k)

  Mirror.all[((mirrored >> k) & 1) + 2 * ((upside_down >> k) & 1)]
}

// Returns one bit of each byte of a block.
inline fn row_of(bytes: [u8], at: Int, row: Int) -> u64 {
  claim every k in 0..64 { has_bit(result, k) == is_set(byte_at(bytes, at + k), row) }

  (block, bit) = (load(bytes, at), u8(1) << row)
  masks.bitmask_x64(k => block[k] & bit != 0)
}

// Whether each find of this motif stays between the top and the bottom, covers no stitch twice, and
// crosses the side edge only if the chart is round.
spec fn all_fit(finds: [Find], chart: Strips, knitting: Knitting, sought: Sought) -> Bool {
  every find in finds {
    find.y + sought.height <= chart.height
      and find.x < chart.width
      and sought.width <= chart.width
      and (find.x + sought.width <= chart.width or knitting is :round)
  }
}

spec fn are_in_order(finds: [Find]) -> Bool {
  every j in 0..finds.size {
    every i in 0..j {
      finds[i].y < finds[j].y or (finds[i].y == finds[j].y and finds[i].x < finds[j].x)
    }
  }
}

// Whether these are the search's places from number `from` up to number `to`.
spec fn are_places(finds: [Find], search: Search, from: Int, to: Int) -> Bool {
  finds.size == max(min(to, search.total()) - from, 0)
    and (every find in finds { search.has(find.x, find.y) })
    and every y in 0..search.chart.height {
      every x in 0..search.chart.width {
        number = search.number(x, y)
        if search.has(x, y) and from <= number < to {
          finds.get(number - from) is some(find) and find.x == x and find.y == y
        }
      }
    }
}

// Counts through the end of the block that has the last of `size` bytes.
inline fn count_bits(bytes: [u8], size: Size) -> Size {
  claim result == ones_before(bytes, (size + 63) / 64 * 64)

  var counts = [u64(0); 8], at: Size = 0
  while at < size {
    invariant at % 64 == 0 and at < size + 64 and sum_of(counts) == ones_before(bytes, at)

    words = load_words(bytes, at)
    proof block_ones(bytes, at, words)
    for k in 0..8 { counts[k] +%= u64(words[k].count_ones()) }
    at += block_size
  }

  Size(counts.sum())
}

// Fills `runs` with those that have finds, in reading order, and returns how many there are.
inline fn gather_runs(found: [u8], task: Task, group: Group, edit runs: List<Run>) -> Size {
  proved require task.wants(group), task.has_marks(group, :found, task.sought.views.size, 0, found)
  claim task.are_runs(group, runs, result, task.above(8 * (group.first + group.count)))

  blocks_across = task.columns.ceil_div(block_size)
  runs.grow_to(group.count * strip_height * blocks_across + 1, Run { x: 0, y: 0, finds: 0 })
  var count: Size = 0
  for strip in 0..group.count {
    for row in 0..strip_height {
      y = (group.first + strip) * strip_height + row
      var x: Size = 0
      while x < task.columns {
        run = Run {
          x,
          y,
          finds: row_of(found, strip * task.stride + x, row) & blocks.first_bits(task.columns - x),
        }

        prove every k in 0..64 { has_bit(run.finds, k) == task.is_find(x + k, y) } by {
          if x + k < task.columns { mark_at(task, group, :found, found, strip, x + k, row) }
        }

        proof one_more_run(task, group, runs, count, run)

        // Which rows have finds is too hard to predict for a branch.
        runs[count] = run
        count += Int(run.finds != 0)
        x += block_size
      }

      proof row_ends(task, y, x)
    }
  }

  count
}

// Returns the next group that has a find, and a bit for each of its strips that does. The finds
// are then in `@marks`.
inline fn Space.next_group(edit self, task: Task, edit progress: Progress) -> (Group, u8)? {
  proved require @is_for(task.sought), @is_at(task, progress)
  claim @is_for(task.sought) and @is_at(task, progress)

  // No find is passed over.
  claim if result is some((group, with_finds)) {
    task.has_none(old progress.done, group.first)
      and progress.done == group.first + group.count
      and task.wants(group)
      and @has_finds(task, group)
      and task.finds_are_in(group, with_finds)
  } else {
    task.has_none(old progress.done, progress.end) and 8 * progress.end >= task.top_count
  }

  loop {
    invariant @is_for(task.sought) and @is_at(task, progress)
    invariant task.has_none(old progress.done, progress.done)

    spec before = progress
    if progress.wanted == 0 {
      prove task.has_none(old progress.done, progress.end)
      if progress.end * strip_height >= task.top_count { return none }
      first = progress.end
      progress = Progress { end: first + 8, wanted: @take_on(task, first), done: proof_only(first) }
      continue
    }

    group = progress.take_group(task.stride, @copy_size)
    proof group_is_next(task, before, progress, group)
    with_finds = @search(task, group, proof_only(progress.end - 8))
    if with_finds != 0 { return (group, with_finds) }
    proof empty_group(task, group, old progress.done)
  }
}

// Gets ready for 8 strips, and returns a bit for each that may have the top row of a find.
inline fn Space.take_on(edit self, task: Task, first: Size) -> u64 {
  proved require @is_for(task.sought), first % 8 == 0, first * strip_height < task.top_count
  claim @is_for(task.sought) and task.leaves(first, first, result)
  claim result == 0 or @is_ready(task, first)

  wanted = (task.strips >> (first % 64)) & 0xff
  if wanted == 0 { return 0 }
  if task.stride + patch_size > @copy_size { @lay_out(task.sought, task.stride) }
  @copies.grow_to(task.planes * @plane_size, 0)
  possible = choose_tops(task, first * strip_height, edit @tops)
  proof finds_have_tops(task, first, wanted, possible)
  wanted & possible
}

// Takes the first of the wanted strips, with as many of its neighbors as there's room for.
inline fn Progress.take_group(edit self, stride: Size, room: Size) -> Group {
  proved require 0 < @wanted < 256, stride + patch_size <= room
  claim @is_after(old self, result) and result.count * stride + patch_size <= room

  skipped = @wanted.trailing_zeros()
  var count = (~(@wanted >> skipped)).trailing_zeros()
  spec most = count
  proof lowest_run(@wanted, skipped, most)
  while count * stride + patch_size > room {
    invariant 1 <= count <= most

    count -= 1
  }

  @wanted &= ~u64(0) <<% (skipped + count)
  group = Group { first: @end - 8 + skipped, count }
  @done = proof_only(group.first + group.count)
  group
}

// Fills `@marks`, and returns a bit for each of the group's strips that has finds.
inline fn Space.search(edit self, task: Task, group: Group, first: ProofOnly<Int>) -> u8 {
  proved require @is_for(task.sought), @is_ready(task, first), group.is_among(first)
  proved require group.count * task.stride + patch_size <= @copy_size
  claim @is_for(task.sought) and @is_ready(task, first) and @copy_size == old @copy_size
  claim @has_finds(task, group) and task.finds_are_in(group, result)

  mark_owners(task, group, edit @owners)
  copy_planes(task, group, @copy_size, @plane_size, edit @copies)
  copies = Planes { bytes: @copies, count: task.planes, size: @plane_size }
  spec views = task.sought.views.size
  for number, layout in @layouts {
    bench = Bench { layout, tops: @tops[number], copies, owners: @owners }
    @marks.add_view(task, group, number, bench, proof_only(@copy_size))
  }

  with_finds = strips_with_finds(@marks.found, @owners, group.count * task.stride)
  proof owners_of_finds(task, group, @marks.found, @owners, with_finds)
  with_finds
}

inline fn copy_planes(
  task: Task,
  group: Group,
  copy_size: Size,
  plane_size: Size,
  edit copies: [u8],
) {
  proved require group.count * task.stride + patch_size <= copy_size
  proved require plane_size >= task.sought.height * copy_size
  claim every plane in 0..task.planes {
    task.is_copied(copies, plane * plane_size, group, plane, copy_size)
  }

  for plane in 0..task.planes {
    spec before = copies
    make_copies(task, group, plane, copy_size, edit copies.chunk(plane, plane_size))
    spec start = plane * plane_size
    proof plane_stays(
      task,
      group,
      plane,
      copy_size,
      plane_size,
      copies[start..start + plane_size],
      0,
      copies,
      start,
    )
    prove every done in 0..plane {
      task.is_copied(copies, done * plane_size, group, done, copy_size)
    } by {
      plane_stays(
        task,
        group,
        done,
        copy_size,
        plane_size,
        before,
        done * plane_size,
        copies,
        done * plane_size,
      )
    }
  }
}

// Makes room for strips of this size, and works out where that puts the motif's stitches.
fn Space.lay_out(edit self, sought: Sought, stride: Size) {
  claim @copy_size >= stride + patch_size and @is_for(sought)

  copy_size = max(copies_size / sought.height, 2 * stride + patch_size).round_up(block_size)
  @copy_size = copy_size
  @owners.grow_to(copy_size + patch_size, 0)
  @marks.found.grow_to(copy_size, 0)
  @marks.flipped_x.grow_to(copy_size, 0)
  @marks.flipped_y.grow_to(copy_size, 0)

  // The copy that isn't moved comes last, since it has the strips below as well.
  @plane_size = (sought.height + sought.height / strip_height + 1) * copy_size
  @layouts =
    List.filled_by(sought.views.size, i => layout_of(sought.views[i], sought.plans[i], copy_size))
}

fn layout_of(view: View, plan: Plan, copy_size: Size) -> Layout {
  proved require plan.is_for(view.grid)
  claim result.is_for(view, plan, copy_size)

  height = view.grid.height
  anchors = view.anchors.map(at => Size((height - 1 - at.y) * copy_size + at.x))
  var stitches = List<Stitch>()
  stitches.reserve(view.grid.stitches.size)
  for done, y in plan.rows {
    invariant are_of_view(stitches, view, plan, copy_size)

    second_yarn = if plan.rules is :linked(linked) { linked.second_yarns[y] } else { none }
    for x, color in view.grid.stitches.chunk(y, view.grid.width) {
      invariant every row in plan.rows[..done] {
        has_row(stitches, view, plan, copy_size, row, view.grid.width)
      }

      invariant has_row(stitches, view, plan, copy_size, y, x)

      offset = (height - 1 - y) * copy_size + x
      stitch = Stitch { offset, anchor: anchors[color], yarn: mask(second_yarn == color) }
      prove is_stitch(stitch, view, plan, copy_size, x, y)
      stitches.push(stitch)
    }
  }

  (flips_x, flips_y) = (mask(view.mirror.flips_x), mask(view.mirror.flips_y))
  Layout { stitches, anchors, flips_x, flips_y }
}

fn mask(is_set: Bool) -> u8 {
  if is_set { 0xff } else { 0 }
}

// Works out which of 64 rows could be each view's top, and returns the strips that have any.
inline fn choose_tops(task: Task, top: Size, edit chosen: [Tops; 4]) -> u64 {
  proved require top < task.top_count
  claim task.has_tops(chosen, task.sought.views.size, top)
  claim every i in 0..task.sought.views.size {
    every k in 0..64 {
      if task.may_be_top(i, top + k, false) or task.may_be_top(i, top + k, true) {
        has_bit(result, k / 8)
      }
    }
  }

  fitting = blocks.first_bits(task.top_count - top)
  var any_top = u64(0)
  for i, plan in task.sought.plans {
    invariant every done in 0..i {
      every k in 0..64 {
        if task.may_be_top(done, top + k, false) or task.may_be_top(done, top + k, true) {
          has_bit(any_top, k)
        }
      }
    }

    var tops = Tops { as_is: fitting, opposite: fitting }
    if task.is_by_yarn and plan.rules is :linked(linked) {
      colored = linked.tops(task.chart, top)
      tops = Tops { as_is: colored.as_is & fitting, opposite: colored.opposite & fitting }
    }

    chosen[i] = tops
    any_top |= tops.as_is | tops.opposite
  }

  strips_of(any_top)
}

// Returns a bit for each of 8 strips that has one of these rows.
inline fn strips_of(rows: u64) -> u64 {
  claim every k in 0..64 {
    if has_bit(rows, k) { has_bit(result, k / 8) }
  } by bits

  var strips = u64(0)
  for strip in 0..8 { strips |= u64((rows >> (8 * strip)) & 0xff != 0) << strip }
  strips
}

inline fn make_copies(task: Task, group: Group, plane: Int, copy_size: Size, edit copies: [u8]) {
  proved require 0 <= plane < task.planes, group.count * task.stride + patch_size <= copy_size
  claim copies.size == old copies.size
  claim task.is_copied(copies, 0, group, plane, copy_size)

  (height, stride) = (task.sought.height, task.stride)
  unmoved = (height - 1) * copy_size
  end = group.first + group.count + (height - 1).ceil_div(strip_height)
  task.chart.unroll(task.bit(plane), group.first, end, stride, edit copies[unmoved..])
  spec unrolled = copies
  proof unrolled_strips(task, group, plane, unrolled, unmoved, end)
  proof first_copy(task, group, plane, copy_size, unrolled)
  for y in 1..height {
    spec before = copies
    from = unmoved + y / strip_height * stride
    to = unmoved - y * copy_size
    move_up(edit copies, to, from, stride, group.count * stride, y % strip_height)
    proof one_more_copy(task, group, plane, copy_size, unrolled, before, copies, y)
  }
}

inline fn Task.bit(self, plane: Int) -> Bit {
  if @is_by_yarn { :yarn } else { :color(plane) }
}

// Copies `size` bytes of strips, moved up by fewer than 8 rows.
inline fn move_up(edit copies: [u8], to: Int, from: Int, stride: Int, size: Int, shift: Int) {
  proved require 0 <= shift < 8, stride >= 0, size >= 0, to + size + block_size <= from
  claim copies.size == old copies.size
    and is_moved(copies, old copies, to, from, stride, size, shift)

  for at in 0..size by block_size {
    move_block(edit copies, to + at, from + at, from + stride + at, shift)
  }
}

inline fn move_block(edit copies: [u8], to: Int, upper: Int, lower: Int, shift: Int) {
  proved require 0 <= shift < 8
  claim copies.size == old copies.size and to >= 0
  claim every i: Int {
    byte_at(copies, i)
      == if to <= i < to + block_size {
        moved(byte_at(old copies, i - to + upper), byte_at(old copies, i - to + lower), shift)
      } else {
        byte_at(old copies, i)
      }
  }

  (uppers, lowers) = (load_words(copies, upper), load_words(copies, lower))
  var words = copy uppers
  for k in 0..8 { words[k] = move_word(uppers[k], lowers[k], shift) }
  prove every i in 0..64 {
    blocks.byte_in(words, i) == moved(blocks.byte_in(uppers, i), blocks.byte_in(lowers, i), shift)
  }

  store_words(edit copies, to, words)
}

inline fn move_word(upper: u64, lower: u64, shift: Int) -> u64 {
  proved require 0 <= shift < 8
  claim every i in 0..8 {
    blocks.byte_of(result, i) == moved(blocks.byte_of(upper, i), blocks.byte_of(lower, i), shift)
  } by bits

  from_upper = repeated(0xff >> shift)
  ((upper >> shift) & from_upper) | ((lower <<% (8 - shift)) & ~from_upper)
}

inline fn mark_owners(task: Task, group: Group, edit owners: [u8]) {
  proved require task.top_count > 0, group.count <= 8
  claim task.has_owners(owners, group, group.count * task.stride + patch_size)

  for strip in 0..group.count {
    invariant task.has_owners(owners, group, strip * task.stride)

    start = strip * task.stride
    fill(edit owners, start, task.columns, u8(strip))
    fill(edit owners, start + task.columns, task.stride - task.columns, no_strip)
  }

  fill(edit owners, group.count * task.stride, patch_size, no_strip)
}

// It goes on to the end of a block.
inline fn fill(edit bytes: [u8], at: Int, count: Int, byte: u8) {
  claim every i in 0..at + count {
    byte_at(bytes, i) == if i < at { byte_at(old bytes, i) } else { byte }
  }

  for done in 0..count by block_size { store(edit bytes, at + done, [byte; 64]) }
}

// All that it takes to check one view against a group.
data Bench { layout: read Layout, tops: Tops, copies: Planes, owners: [u8] }

// Marks where a view is. The first view clears the marks of the group before.
simd fn Marks.add_view(
  edit self,
  task: Task,
  group: Group,
  view: Size,
  bench: Bench,
  copy_size: ProofOnly<Size>,
) {
  proved require bench.is_for(task, group, view, copy_size),
    view == 0 or @are_right(task, group, view)
  claim @are_right(task, group, view + 1)

  layout = bench.layout
  (as_is, opposite) = (by_strip(bench.tops.as_is, group), by_strip(bench.tops.opposite, group))
  earlier = mask(view > 0)
  proof layout_flips(task, group, view, bench, copy_size)
  var at: Size = 0
  while at < group.count * task.stride {
    invariant at % patch_size == 0 and @have_view(task, group, view, at)

    owners = patches.load(bench.owners, at)
    matches = bench.match_at(task.is_by_yarn, at, look_up(as_is, owners), look_up(opposite, owners))
    prove every j in 0..patch_size {
      every r in 0..8 {
        has_place(matches, j, r) == task.is_hit(group, view, at + j, r)
      }
    } by {
      lane_is_hit(task, group, view, bench, copy_size, at + j, r)
    }

    spec before = self
    merge(edit @found, at, earlier, matches, 0xff)
    merge(edit @flipped_x, at, earlier, matches, layout.flips_x)
    merge(edit @flipped_y, at, earlier, matches, layout.flips_y)
    proof one_more_patch(task, group, view, at, matches, :found, 0xff, before.found, @found)
    proof one_more_patch(
      task, group, view, at, matches, :flipped_x, layout.flips_x, before.flipped_x, @flipped_x,
    )
    proof one_more_patch(
      task, group, view, at, matches, :flipped_y, layout.flips_y, before.flipped_y, @flipped_y,
    )
    at += patch_size
  }
}

inline fn Bench.match_at(self, is_by_yarn: Bool, at: Size, as_is: Patch, opposite: Patch) -> Patch {
  claim every j in 0..patch_size {
    every r in 0..8 {
      has_place(result, j, r) == @passes(
        is_by_yarn,
        at + j,
        r,
        is_set(patches.column_of(as_is, j), r),
        is_set(patches.column_of(opposite, j), r),
      )
    }
  }

  if is_by_yarn {
    return checks.match_yarns(@layout.stitches, @copies.bytes, at, as_is, opposite)
  }

  // Colors are told apart first, since that rules out plain background at once.
  @copies.keep_steady(@layout.stitches, at, @copies.keep_apart(@layout.anchors, at, as_is))
}

inline fn strips_with_finds(found: [u8], owners: [u8], size: Size) -> u8 {
  claim every strip in 0..8 {
    is_set(result, strip) == owns_find(found, owners, strip, (size + 63) / 64 * 64)
  }

  var with_finds: Block = [0; 64], at: Size = 0
  while at < size {
    invariant at % 64 == 0 and at < size + 64
    invariant every strip in 0..8 {
      has_in_any(with_finds, 64, strip) == owns_find(found, owners, strip, at)
    }

    spec before = with_finds
    add_owners(edit with_finds, load(found, at), load(owners, at))
    prove every strip in 0..8 {
      has_in_any(with_finds, 64, strip) == owns_find(found, owners, strip, at + 64)
    } by {
      more_owners(found, owners, strip, at, before, with_finds)
    }

    at += block_size
  }

  var all = u8(0)
  for k in 0..64 {
    invariant every strip in 0..8 { is_set(all, strip) == has_in_any(with_finds, k, strip) }

    all |= with_finds[k]
  }

  all
}

inline fn add_owners(edit with_finds: Block, found: Block, owners: Block) {
  claim every k in 0..64 {
    every strip in 0..8 {
      is_set(with_finds[k], strip)
        == (is_set((old with_finds)[k], strip) or (found[k] != 0 and owners[k] & 15 == strip))
    }
  }

  bits: ByStrip = [1, 2, 4, 8, 16, 32, 64, 128, 0, 0, 0, 0, 0, 0, 0, 0]
  for k in 0..64 {
    with_finds[k] |= if found[k] != 0 { bits[owners[k] & 15] } else { 0 }
  }
}

// A byte for each strip of a group, and zeros from `no_strip` on.
type ByStrip = [u8; 16]

inline fn by_strip(tops: u64, group: Group) -> ByStrip {
  claim every strip in 0..16 {
    every r in 0..8 { is_set(result[strip], r) == is_top(tops, group, strip, r) }
  }

  var bytes: ByStrip = [0; 16]
  bytes.store_le64(0, tops >> (8 * (group.first % 8)))
  bytes
}
