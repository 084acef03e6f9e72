// Why a group's marks are its finds, and why no strip with a find is passed over.
part of matcher

// What the checks accept, in terms of the chart. That's so even if it isn't well packed.

spec fn Task.accepts(self, view: Int, x: Int, y: Int) -> Bool {
  opaque
  0 <= view < @sought.views.size
    and 0 <= x < @columns
    and 0 <= y < @top_count
    and if @is_by_yarn {
      grid = @sought.views[view].grid
      @sought.plans[view].rules is :linked(linked)
        and (linked.accepts(grid, @chart, x, y, false) or linked.accepts(grid, @chart, x, y, true))
    } else {
      are_apart(@sought.views[view], @chart, x, y) and are_steady(@sought.views[view], @chart, x, y)
    }
}

// Whether the chart has the same bit of the color under two of a view's stitches.
spec fn agree(chart: Strips, plane: Int, x: Int, y: Int, dx: Int, dy: Int, other: Point) -> Bool {
  0 <= plane < 32
    and chart.has(:color(plane), chart.wrap(x + dx), y + dy)
      == chart.has(:color(plane), chart.wrap(x + other.x), y + other.y)
}

spec fn are_apart(view: View, chart: Strips, x: Int, y: Int) -> Bool {
  opaque
  every color, at in view.anchors {
    every other in 0..color {
      not every plane in 0..chart.color_bits {
        agree(chart, plane, x, y, at.x, at.y, view.anchors[other])
      }
    }
  }
}

spec fn are_steady(view: View, chart: Strips, x: Int, y: Int) -> Bool {
  opaque
  every plane in 0..chart.color_bits {
    every dy in 0..view.grid.height {
      every dx in 0..view.grid.width { agree(chart, plane, x, y, dx, dy, anchor_of(view, dx, dy)) }
    }
  }
}

type Mark = found | flipped_x | flipped_y

spec fn Mark.is_for(self, mirror: Mirror) -> Bool {
  self is :found or if self is :flipped_x { mirror.flips_x } else { mirror.flips_y }
}

// Whether one of the first `count` views gives a place this mark.
spec fn Task.marks(self, mark: Mark, count: Int, x: Int, y: Int) -> Bool {
  opaque
  any view in 0..min(count, @sought.views.size) {
    @accepts(view, x, y) and mark.is_for(@sought.views[view].mirror)
  }
}

spec fn Task.is_find(self, x: Int, y: Int) -> Bool {
  places.has_strip(@strips, y / 8) and @marks(:found, @sought.views.size, x, y)
}

// The same, for row r of a group's byte.

spec fn Task.is_hit(self, group: Group, view: Int, at: Int, r: Int) -> Bool {
  opaque
  @stride > 0
    and at < group.count * @stride
    and @accepts(view, at % @stride, 8 * (group.first + at / @stride) + r)
}

spec fn Task.is_marked(self, group: Group, mark: Mark, count: Int, at: Int, byte: u8) -> Bool {
  opaque
  every r in 0..8 {
    is_set(byte, r)
      == (@stride > 0
        and at < group.count * @stride
        and @marks(mark, count, at % @stride, 8 * (group.first + at / @stride) + r))
  }
}

// Whether the bytes have the marks of `count` views, and of one more before `done`.
spec fn Task.has_marks(self, group: Group, mark: Mark, count: Int, done: Int, bytes: [u8]) -> Bool {
  every at in 0..(group.count * @stride + 127) / 128 * 128 {
    if at < done {
      @is_marked(group, mark, count + 1, at, byte_at(bytes, at))
    } else {
      count == 0 or @is_marked(group, mark, count, at, byte_at(bytes, at))
    }
  }
}

spec fn Marks.have_view(self, task: Task, group: Group, view: Int, done: Int) -> Bool {
  task.has_marks(group, :found, view, done, @found)
    and task.has_marks(group, :flipped_x, view, done, @flipped_x)
    and task.has_marks(group, :flipped_y, view, done, @flipped_y)
}

spec fn Marks.are_right(self, task: Task, group: Group, count: Int) -> Bool {
  @have_view(task, group, count, 0)
}

spec fn Space.has_finds(self, task: Task, group: Group) -> Bool {
  @marks.are_right(task, group, task.sought.views.size)
}

// One lane of a check.

spec fn Bench.is_for(self, task: Task, group: Group, view: Int, copy_size: Int) -> Bool {
  opaque
  0 <= view < task.sought.views.size
    and @layout.is_for(task.sought.views[view], task.sought.plans[view], copy_size)
    and group.first % 8 + group.count <= 8
    and task.are_tops(@tops, view, 8 * (group.first - group.first % 8))
    and task.has_owners(@owners, group, group.count * task.stride + patch_size)
    and @copies.count == task.planes
    and every plane in 0..task.planes {
      task.is_copied(@copies.bytes, plane * @copies.size, group, plane, copy_size)
    }
}

spec fn Bench.passes(self, is_by_yarn: Bool, at: Int, r: Int, as_is: Bool, opposite: Bool) -> Bool {
  opaque
  (stitches, anchors) = (@layout.stitches, @layout.anchors)
  if is_by_yarn {
    (as_is and checks.has_yarns(stitches, stitches.size, @copies.bytes, at, r, false))
      or (opposite and checks.has_yarns(stitches, stitches.size, @copies.bytes, at, r, true))
  } else {
    as_is
      and @copies.are_apart(anchors, anchors.size, at, r)
      and @copies.are_steady(stitches, @copies.count, at, r)
  }
}

spec fn is_top(tops: u64, group: Group, strip: Int, r: Int) -> Bool {
  strip < 8 and has_bit(tops, 8 * (group.first % 8 + strip) + r)
}

proof fn layout_flips(task: Task, group: Group, view: Int, bench: Bench, copy_size: Int) {
  require bench.is_for(task, group, view, copy_size)
  claim 0 <= view < task.sought.views.size
    and bench.layout.flips_x == mask(task.sought.views[view].mirror.flips_x)
    and bench.layout.flips_y == mask(task.sought.views[view].mirror.flips_y)
}

proof fn lane_is_hit(
  task: Task,
  group: Group,
  view: Int,
  bench: Bench,
  copy_size: Int,
  at: Int,
  r: Int,
) {
  require bench.is_for(task, group, view, copy_size),
    0 <= at < group.count * task.stride + patch_size,
    0 <= r < 8

  spec owner = Int(byte_at(bench.owners, at) & 15)
  claim task.is_hit(group, view, at, r) == bench.passes(
    task.is_by_yarn,
    at,
    r,
    is_top(bench.tops.as_is, group, owner, r),
    is_top(bench.tops.opposite, group, owner, r),
  )

  if task.stride > 0 and at < group.count * task.stride and at % task.stride < task.columns {
    (strip, x) = (at / task.stride, at % task.stride)
    y = 8 * (group.first + strip) + r
    if y < task.top_count {
      lane_sees_chart(task, group, view, bench, copy_size, strip, x, r)
      if task.is_by_yarn {
        lane_has_yarns(task, view, bench, copy_size, at, r, x, y, false)
        lane_has_yarns(task, view, bench, copy_size, at, r, x, y, true)
      } else {
        lane_is_apart(task, view, bench, copy_size, at, r, x, y)
        lane_is_steady(task, view, bench, copy_size, at, r, x, y)
      }
    }
  }
}

// Whether each of the view's offsets from this lane has what's under that stitch at (x, y).
spec fn Bench.sees(
  self,
  task: Task,
  view: Int,
  copy_size: Int,
  at: Int,
  r: Int,
  x: Int,
  y: Int,
) -> Bool {
  0 <= view < task.sought.views.size
    and @layout.is_for(task.sought.views[view], task.sought.plans[view], copy_size)
    and @copies.count == task.planes
    and every plane in 0..task.planes {
      every dy in 0..task.sought.height {
        every dx in 0..task.sought.width {
          @copies.bit(plane, at + offset_of(task.sought.views[view], copy_size, dx, dy), r)
            == task.chart.has(task.bit_of(plane), task.chart.wrap(x + dx), y + dy)
        }
      }
    }
}

proof fn lane_sees_chart(
  task: Task,
  group: Group,
  view: Int,
  bench: Bench,
  copy_size: Int,
  strip: Int,
  x: Int,
  r: Int,
) {
  spec y = 8 * (group.first + strip) + r
  spec at = strip * task.stride + x

  require bench.is_for(task, group, view, copy_size)
  require 0 <= strip < group.count, 0 <= x < task.columns, 0 <= r < 8, y < task.top_count

  claim bench.sees(task, view, copy_size, at, r, x, y)

  prove every plane in 0..task.planes {
    every dy in 0..task.sought.height {
      every dx in 0..task.sought.width {
        bench.copies.bit(plane, at + offset_of(task.sought.views[view], copy_size, dx, dy), r)
          == task.chart.has(task.bit_of(plane), task.chart.wrap(x + dx), y + dy)
      }
    }
  } by {
    prove task.has_copy(bench.copies.bytes, plane * bench.copies.size, group, plane, copy_size, dy)
    offset = plane * bench.copies.size
      + (task.sought.height - 1 - dy) * copy_size
      + strip * task.stride
      + (x + dx)
    prove task.has_rows(
      byte_at(bench.copies.bytes, offset),
      plane,
      x + dx,
      8 * (group.first + strip) + dy,
    )
  }
}

proof fn lane_has_yarns(
  task: Task,
  view: Int,
  bench: Bench,
  copy_size: Int,
  at: Int,
  r: Int,
  x: Int,
  y: Int,
  is_opposite: Bool,
) {
  require bench.sees(task, view, copy_size, at, r, x, y), task.is_by_yarn, 0 <= r < 8

  spec stitches = bench.layout.stitches
  claim task.sought.plans[view].rules is :linked(linked)
    and checks.has_yarns(stitches, stitches.size, bench.copies.bytes, at, r, is_opposite)
      == linked.has_bits(task.sought.views[view].grid, task.chart, x, y, is_opposite)

  (image, plan) = (task.sought.views[view], task.sought.plans[view])
  unfold bench.layout.is_for(image, plan, copy_size)
  if plan.rules is :linked(linked) {
    prove every stitch in stitches {
      every dy in 0..image.grid.height {
        every dx in 0..image.grid.width {
          if is_stitch(stitch, image, plan, copy_size, dx, dy) {
            is_set(byte_at(bench.copies.bytes, at + stitch.offset), r)
                == task.chart.bit_at(0, task.chart.wrap(x + dx), y + dy)
              and is_set(stitch.yarn, r) == linked.is_second(image.grid, dx, dy)
          }
        }
      }
    } by {
      prove bench.copies.bit(0, at + offset_of(image, copy_size, dx, dy), r)
        == task.chart.has(:yarn, task.chart.wrap(x + dx), y + dy)
    }

    unfold linked.has_bits(image.grid, task.chart, x, y, is_opposite)
  }
}

proof fn lane_is_apart(
  task: Task,
  view: Int,
  bench: Bench,
  copy_size: Int,
  at: Int,
  r: Int,
  x: Int,
  y: Int,
) {
  require bench.sees(task, view, copy_size, at, r, x, y), not task.is_by_yarn

  spec anchors = bench.layout.anchors
  claim bench.copies.are_apart(anchors, anchors.size, at, r)
    == are_apart(task.sought.views[view], task.chart, x, y)

  image = task.sought.views[view]
  unfold bench.layout.is_for(image, task.sought.plans[view], copy_size)
  prove every color, point in image.anchors {
    every plane in 0..task.planes {
      bench.copies.bit(plane, at + anchors[color], r)
        == task.chart.has(:color(plane), task.chart.wrap(x + point.x), y + point.y)
    }
  }

  prove every color, point in image.anchors {
    every other in 0..color {
      bench.copies.agree(task.planes, at + anchors[color], at + anchors[other], r)
        == every plane in 0..task.chart.color_bits {
          agree(task.chart, plane, x, y, point.x, point.y, image.anchors[other])
        }
    }
  }
}

proof fn anchor_has_color(view: View, x: Int, y: Int) {
  require 0 <= x < view.grid.width, 0 <= y < view.grid.height

  spec anchor = anchor_of(view, x, y)
  claim view.grid.color(x, y) < view.anchors.size and anchor == view.anchors[view.grid.color(x, y)]
  claim anchor.x < view.grid.width and anchor.y < view.grid.height
  claim view.grid.color(anchor.x, anchor.y) == view.grid.color(x, y)
}

proof fn lane_is_steady(
  task: Task,
  view: Int,
  bench: Bench,
  copy_size: Int,
  at: Int,
  r: Int,
  x: Int,
  y: Int,
) {
  require bench.sees(task, view, copy_size, at, r, x, y), not task.is_by_yarn

  spec stitches = bench.layout.stitches
  claim bench.copies.are_steady(stitches, task.planes, at, r)
    == are_steady(task.sought.views[view], task.chart, x, y)

  (image, plan) = (task.sought.views[view], task.sought.plans[view])
  unfold bench.layout.is_for(image, plan, copy_size)
  prove every plane in 0..task.planes {
    every stitch in stitches {
      every dy in 0..image.grid.height {
        every dx in 0..image.grid.width {
          if is_stitch(stitch, image, plan, copy_size, dx, dy) {
            (bench.copies.bit(plane, at + stitch.offset, r)
                == bench.copies.bit(plane, at + stitch.anchor, r))
              == agree(task.chart, plane, x, y, dx, dy, anchor_of(image, dx, dy))
          }
        }
      }
    }
  } by {
    anchor_has_color(image, dx, dy)
    anchor = anchor_of(image, dx, dy)
    prove bench.copies.bit(plane, at + offset_of(image, copy_size, anchor.x, anchor.y), r)
      == task.chart.has(:color(plane), task.chart.wrap(x + anchor.x), y + anchor.y)
  }

  prove every plane in 0..task.planes {
    bench.copies.is_steady(stitches, stitches.size, plane, at, r)
      == every dy in 0..image.grid.height {
        every dx in 0..image.grid.width {
          agree(task.chart, plane, x, y, dx, dy, anchor_of(image, dx, dy))
        }
      }
  }
}

// A whole group.

proof fn plane_stays(
  task: Task,
  group: Group,
  plane: Int,
  copy_size: Size,
  plane_size: Size,
  before: [u8],
  old_base: Int,
  after: [u8],
  base: Int,
) {
  require group.count * task.stride <= copy_size, plane_size >= task.sought.height * copy_size
  require task.is_copied(before, old_base, group, plane, copy_size)
  require every i in 0..plane_size { byte_at(after, base + i) == byte_at(before, old_base + i) }
  claim task.is_copied(after, base, group, plane, copy_size)
}

proof fn one_more_patch(
  task: Task,
  group: Group,
  view: Int,
  at: Int,
  matches: Patch,
  mark: Mark,
  added: u8,
  before: [u8],
  after: [u8],
) {
  require 0 <= view < task.sought.views.size,
    at >= 0,
    added == mask(mark.is_for(task.sought.views[view].mirror))
  require task.has_marks(group, mark, view, at, before)
  require every j in 0..patch_size {
    every r in 0..8 {
      has_place(matches, j, r) == task.is_hit(group, view, at + j, r)
    }
  }

  require every i: Int {
    byte_at(after, i)
      == if at <= i < at + patch_size {
        (byte_at(before, i) & mask(view > 0)) | (patches.column_of(matches, i - at) & added)
      } else {
        byte_at(before, i)
      }
  }

  require at + patch_size <= 1 << 60, group.count * task.stride <= 1 << 60
  claim task.has_marks(group, mark, view, at + patch_size, after)

  prove every i in at..min(at + patch_size, (group.count * task.stride + 127) / 128 * 128) {
    task.is_marked(group, mark, view + 1, i, byte_at(after, i))
  } by {
    one_more_view(
      task,
      group,
      view,
      mark,
      i,
      byte_at(before, i),
      patches.column_of(matches, i - at),
    )
  }
}

proof fn one_more_view(
  task: Task,
  group: Group,
  view: Int,
  mark: Mark,
  at: Int,
  earlier: u8,
  hits: u8,
) {
  require 0 <= view < task.sought.views.size,
    view == 0 or task.is_marked(group, mark, view, at, earlier)
  require every r in 0..8 { is_set(hits, r) == task.is_hit(group, view, at, r) }

  spec is_added = mark.is_for(task.sought.views[view].mirror)
  spec byte = (earlier & mask(view > 0)) | (hits & mask(is_added))
  claim task.is_marked(group, mark, view + 1, at, byte)
}

// Whether the bits are among the group's strips, and include each that has a find.
spec fn Task.finds_are_in(self, group: Group, strips: u8) -> Bool {
  every strip in 0..8 {
    if strip < group.count {
      is_set(strips, strip) or @has_none(group.first + strip, group.first + strip + 1)
    } else {
      not is_set(strips, strip)
    }
  }
}

spec fn owns_find(found: [u8], owners: [u8], strip: Int, count: Int) -> Bool {
  any at in 0..count {
    byte_at(found, at) != 0 and byte_at(owners, at) & 15 == strip
  }
}

spec fn has_in_any(block: Block, count: Int, bit: Int) -> Bool {
  any k in 0..min(count, 64) { is_set(block[k], bit) }
}

proof fn more_owners(found: [u8], owners: [u8], strip: Int, at: Size, before: Block, after: Block) {
  require has_in_any(before, 64, strip) == owns_find(found, owners, strip, at)
  require every k in 0..64 {
    is_set(after[k], strip)
      == (is_set(before[k], strip)
        or (byte_at(found, at + k) != 0 and byte_at(owners, at + k) & 15 == strip))
  }

  claim has_in_any(after, 64, strip) == owns_find(found, owners, strip, at + 64)
}

// The byte of a strip's column has its marks.
proof fn mark_at(task: Task, group: Group, mark: Mark, bytes: [u8], strip: Int, x: Int, r: Int) {
  require task.has_marks(group, mark, task.sought.views.size, 0, bytes)
  require 0 <= strip < group.count, 0 <= x < task.stride, 0 <= r < 8
  claim is_set(byte_at(bytes, strip * task.stride + x), r)
    == task.marks(mark, task.sought.views.size, x, 8 * (group.first + strip) + r)
}

proof fn finds_are_inside(task: Task, x: Int, y: Int) {
  about task.is_find(x, y)
  claim if task.is_find(x, y) { 0 <= x < task.columns and 0 <= y < task.top_count }
}

proof fn owners_of_finds(task: Task, group: Group, found: [u8], owners: [u8], strips: u8) {
  spec size = group.count * task.stride

  require group.count <= 8, task.has_marks(group, :found, task.sought.views.size, 0, found)
  require task.has_owners(owners, group, size + patch_size)
  require every strip in 0..8 {
    is_set(strips, strip) == owns_find(found, owners, strip, (size + 63) / 64 * 64)
  }

  claim task.finds_are_in(group, strips)

  prove every strip in 0..group.count {
    every y in 8 * (group.first + strip)..8 * (group.first + strip) + 8 {
      every x in 0..task.columns { not task.is_find(x, y) or is_set(strips, strip) }
    }
  } by {
    mark_at(task, group, :found, found, strip, x, y % 8)
    at = strip * task.stride + x
    prove at < size and byte_at(owners, at) == strip
  }
}

// From one group to the next.

// Whether there's no find in the strips `from..to`.
spec fn Task.has_none(self, from: Int, to: Int) -> Bool {
  from <= to and every y in 8 * from..8 * to {
    every x in 0..@columns { not @is_find(x, y) }
  }
}

// Whether `wanted` has, of the 8 strips from `first`, all from `done` on that have a find.
spec fn Task.leaves(self, first: Int, done: Int, wanted: u64) -> Bool {
  wanted < 256
    and (every i in 0..8 {
      if has_bit(wanted, i) { first + i >= done and places.has_strip(@strips, first + i) }
    })
    and every y in 8 * done..8 * first + 64 {
      every x in 0..@columns { not @is_find(x, y) or has_bit(wanted, y / 8 - first) }
    }
}

spec fn Space.is_ready(self, task: Task, first: Int) -> Bool {
  task.top_count > 0
    and task.stride + patch_size <= @copy_size
    and task.has_tops(@tops, task.sought.views.size, 8 * first)
}

spec fn Space.is_at(self, task: Task, progress: Progress) -> Bool {
  progress.end % 8 == 0
    and progress.end - 8 <= progress.done <= progress.end
    and task.leaves(progress.end - 8, progress.done, progress.wanted)
    and (progress.wanted == 0 or @is_ready(task, progress.end - 8))
}

spec fn Group.is_among(self, first: Int) -> Bool {
  first % 8 == 0 and @count > 0 and first <= @first and @first + @count <= first + 8
}

spec fn Task.wants(self, group: Group) -> Bool {
  group.first % 8 + group.count <= 8
    and every strip in group.first..group.first + group.count { places.has_strip(@strips, strip) }
}

// Whether the group is the first of the strips that were wanted, and the rest still are.
spec fn Progress.is_after(self, before: Progress, group: Group) -> Bool {
  first = @end - 8
  @end == before.end
    and @done == group.first + group.count
    and @wanted < 256
    and first <= group.first
    and group.count > 0
    and @done <= @end
    and every i in 0..8 {
      has_bit(@wanted, i) == (has_bit(before.wanted, i) and first + i >= @done)
        and (first + i >= @done or has_bit(before.wanted, i) == (first + i >= group.first))
    }
}

proof fn lowest_run(wanted: u64, skipped: Int, count: Int) {
  require 0 < wanted < 256, skipped == wanted.trailing_zeros(), 0 <= skipped < 64 or wanted == 0
  require count == (~(wanted >> min(skipped, 63))).trailing_zeros()
  claim count >= 1 and skipped + count <= 8 by bits
  claim every i in 0..8 { i >= skipped + count or has_bit(wanted, i) == (i >= skipped) } by bits
}

proof fn finds_have_tops(task: Task, first: Size, wanted: u64, possible: u64) {
  require wanted < 256,
    every i in 0..8 {
      has_bit(wanted, i) == places.has_strip(task.strips, first + i)
    }

  require every view in 0..task.sought.views.size {
    every k in 0..64 {
      if task.may_be_top(view, 8 * first + k, false) or task.may_be_top(view, 8 * first + k, true) {
        has_bit(possible, k / 8)
      }
    }
  }

  claim task.leaves(first, first, wanted & possible)

  prove every y in 8 * first..8 * first + 64 {
    every x in 0..task.columns {
      every view in 0..task.sought.views.size {
        not task.accepts(view, x, y) or has_bit(possible, y / 8 - first)
      }
    }
  }
}

proof fn group_is_next(task: Task, before: Progress, after: Progress, group: Group) {
  require before.end % 8 == 0, before.end - 8 <= before.done, after.is_after(before, group)
  require task.leaves(before.end - 8, before.done, before.wanted)
  claim task.leaves(after.end - 8, after.done, after.wanted) and group.is_among(after.end - 8)
  claim task.has_none(before.done, group.first) and task.wants(group)

  prove has_bit(before.wanted, group.first - (after.end - 8))
}

proof fn empty_group(task: Task, group: Group, from: Int) {
  require task.has_none(from, group.first), group.count <= 8, task.finds_are_in(group, 0)
  claim task.has_none(from, group.first + group.count)
}
