// What a matcher's working space holds, before a group is checked.
part of matcher

// Where the view's stitches are.

spec fn Plan.is_for(self, grid: Grid) -> Bool {
  @rules.are_for(grid)
    and (every y in @rows { y < grid.height })
    and every y in 0..grid.height { @rows.has(y) }
}

spec fn Space.is_for(self, sought: Sought) -> Bool {
  @copy_size == 0
    or (@plane_size >= sought.height * @copy_size and are_layouts(@layouts, sought, @copy_size))
}

spec fn are_layouts(layouts: [Layout], sought: Sought, copy_size: Int) -> Bool {
  opaque
  layouts.size == sought.views.size
    and every i, layout in layouts { layout.is_for(sought.views[i], sought.plans[i], copy_size) }
}

spec fn Layout.is_for(self, view: View, plan: Plan, copy_size: Int) -> Bool {
  opaque
  @anchors.size == view.anchors.size
    and (every color, at in view.anchors {
      @anchors[color] == offset_of(view, copy_size, at.x, at.y)
    })
    and are_of_view(@stitches, view, plan, copy_size)
    and (every y in 0..view.grid.height {
      has_row(@stitches, view, plan, copy_size, y, view.grid.width)
    })
    and @flips_x == mask(view.mirror.flips_x)
    and @flips_y == mask(view.mirror.flips_y)
}

spec fn offset_of(view: View, copy_size: Int, x: Int, y: Int) -> Int {
  (view.grid.height - 1 - y) * copy_size + x
}

// The first stitch that has the color of (x, y).
spec fn anchor_of(view: View, x: Int, y: Int) -> Point {
  view.anchors.get(Int(view.grid.color(x, y))) else Point { x: 0, y: 0 }
}

spec fn is_stitch(stitch: Stitch, view: View, plan: Plan, copy_size: Int, x: Int, y: Int) -> Bool {
  opaque
  anchor = anchor_of(view, x, y)
  stitch.offset == offset_of(view, copy_size, x, y)
    and stitch.anchor == offset_of(view, copy_size, anchor.x, anchor.y)
    and stitch.yarn == mask(plan.rules is :linked(linked) and linked.is_second(view.grid, x, y))
}

spec fn are_of_view(stitches: [Stitch], view: View, plan: Plan, copy_size: Int) -> Bool {
  every stitch in stitches {
    any y in 0..view.grid.height {
      any x in 0..view.grid.width { is_stitch(stitch, view, plan, copy_size, x, y) }
    }
  }
}

spec fn has_row(
  stitches: [Stitch],
  view: View,
  plan: Plan,
  copy_size: Int,
  y: Int,
  count: Int,
) -> Bool {
  every x in 0..count {
    any stitch in stitches { is_stitch(stitch, view, plan, copy_size, x, y) }
  }
}

// Which rows may be a view's top.

spec fn Task.may_be_top(self, view: Int, y: Int, is_opposite: Bool) -> Bool {
  0 <= view < @sought.views.size
    and 0 <= y < @top_count
    and (not @is_by_yarn
      or (@sought.plans[view].rules is :linked(linked)
        and linked.has_colors(@chart, y, is_opposite)))
}

spec fn Task.are_tops(self, tops: Tops, view: Int, top: Int) -> Bool {
  opaque
  every k in 0..64 {
    has_bit(tops.as_is, k) == @may_be_top(view, top + k, false)
      and has_bit(tops.opposite, k) == @may_be_top(view, top + k, true)
  }
}

spec fn Task.has_tops(self, tops: [Tops; 4], count: Int, top: Int) -> Bool {
  every view in 0..min(count, 4) { @are_tops(tops[view], view, top) }
}

// Which strip each byte of a group is in.

spec fn Task.owner(self, group: Group, at: Int) -> Int {
  if @stride > 0 and at < group.count * @stride and at % @stride < @columns {
    at / @stride
  } else {
    no_strip
  }
}

spec fn Task.has_owners(self, owners: [u8], group: Group, count: Int) -> Bool {
  every at in 0..count { byte_at(owners, at) == @owner(group, at) }
}

// The copies of one plane, which start at `base`.

spec fn Task.is_copied(
  self,
  bytes: [u8],
  base: Int,
  group: Group,
  plane: Int,
  copy_size: Int,
) -> Bool {
  every dy in 0..@sought.height { @has_copy(bytes, base, group, plane, copy_size, dy) }
}

// Whether the group's strips are there, moved up by `dy` rows.
spec fn Task.has_copy(
  self,
  bytes: [u8],
  base: Int,
  group: Group,
  plane: Int,
  copy_size: Int,
  dy: Int,
) -> Bool {
  opaque
  every strip in 0..group.count {
    every x in 0..@stride {
      at = base + (@sought.height - 1 - dy) * copy_size + strip * @stride + x
      @has_rows(byte_at(bytes, at), plane, x, 8 * (group.first + strip) + dy)
    }
  }
}

// Whether a byte has a column's bits from row `top` down, as far as the chart goes.
spec fn Task.has_rows(self, byte: u8, plane: Int, x: Int, top: Int) -> Bool {
  opaque
  every r in 0..8 {
    if top + r < @chart.height {
      is_set(byte, r) == @chart.has(@bit_of(plane), @chart.wrap(x), top + r)
    }
  }
}

spec fn Task.bit_of(self, plane: Int) -> Bit {
  if @is_by_yarn or not (0 <= plane < 32) { :yarn } else { :color(plane) }
}

spec fn moved(upper: u8, lower: u8, shift: Int) -> u8 {
  if 0 <= shift < 8 { u8.wrap((u16(upper) | (u16(lower) << 8)) >> shift) } else { 0 }
}

spec fn is_moved(
  after: [u8],
  before: [u8],
  to: Int,
  from: Int,
  stride: Int,
  size: Int,
  shift: Int,
) -> Bool {
  (every i in to + size + block_size..after.size { byte_at(after, i) == byte_at(before, i) })
    and every i in to..to + size {
      byte_at(after, i)
        == moved(byte_at(before, i - to + from), byte_at(before, i - to + from + stride), shift)
    }
}

// Whether the strips that the group needs are there from `start` on, as they are in the chart.
spec fn Task.is_unrolled(self, bytes: [u8], start: Int, group: Group, plane: Int) -> Bool {
  opaque
  every strip in 0..group.count + (@sought.height + 6) / 8 {
    every x in 0..@stride {
      @has_rows(byte_at(bytes, start + strip * @stride + x), plane, x, 8 * (group.first + strip))
    }
  }
}

proof fn unrolled_strips(task: Task, group: Group, plane: Int, bytes: [u8], start: Int, end: Int) {
  require 0 <= start <= bytes.size, end == group.first + group.count + (task.sought.height + 6) / 8
  require every strip in group.first..min(end, (task.chart.height + 7) / 8) {
    every x in 0..task.stride {
      task.chart.is_column(
        task.bit_of(plane),
        strip,
        x,
        byte_at(bytes[start..], (strip - group.first) * task.stride + x),
      )
    }
  }

  claim task.is_unrolled(bytes, start, group, plane)

  prove every strip in 0..end - group.first {
    every x in 0..task.stride {
      task.has_rows(
        byte_at(bytes, start + strip * task.stride + x),
        plane,
        x,
        8 * (group.first + strip),
      )
    }
  } by {
    if 8 * (group.first + strip) < task.chart.height {
      prove task.chart.is_column(
        task.bit_of(plane),
        group.first + strip,
        x,
        byte_at(bytes[start..], strip * task.stride + x),
      )
    }
  }
}

proof fn first_copy(task: Task, group: Group, plane: Int, copy_size: Size, bytes: [u8]) {
  require task.is_unrolled(bytes, (task.sought.height - 1) * copy_size, group, plane)
  claim task.has_copy(bytes, 0, group, plane, copy_size, 0)
}

proof fn moved_rows(task: Task, plane: Int, x: Int, top: Int, upper: u8, lower: u8, shift: Int) {
  require 0 <= shift < 8, task.has_rows(upper, plane, x, top)
  require shift == 0 or task.has_rows(lower, plane, x, top + 8)
  claim task.has_rows(moved(upper, lower, shift), plane, x, top + shift)
}

proof fn one_more_copy(
  task: Task,
  group: Group,
  plane: Int,
  copy_size: Size,
  unrolled: [u8],
  before: [u8],
  after: [u8],
  y: Int,
) {
  spec stride = task.stride
  spec unmoved = (task.sought.height - 1) * copy_size
  spec to = unmoved - y * copy_size

  require 1 <= y < task.sought.height, group.count * stride + patch_size <= copy_size
  require before.size == unrolled.size, after.size == before.size
  require task.is_unrolled(unrolled, unmoved, group, plane)
  require every i in unmoved..before.size { before[i] == unrolled[i] }
  require every dy in 0..y { task.has_copy(before, 0, group, plane, copy_size, dy) }
  require is_moved(after, before, to, unmoved + y / 8 * stride, stride, group.count * stride, y % 8)

  claim every i in unmoved..after.size { after[i] == unrolled[i] }
  claim every dy in 0..y + 1 { task.has_copy(after, 0, group, plane, copy_size, dy) }

  prove every strip in 0..group.count {
    every x in 0..stride {
      task.has_rows(
        byte_at(after, to + strip * stride + x),
        plane,
        x,
        8 * (group.first + strip) + y,
      )
    }
  } by {
    upper = unmoved + (strip + y / 8) * stride + x
    lower = unmoved + (strip + y / 8 + 1) * stride + x
    moved_rows(
      task,
      plane,
      x,
      8 * (group.first + strip + y / 8),
      byte_at(unrolled, upper),
      byte_at(unrolled, lower),
      y % 8,
    )
  }
}
