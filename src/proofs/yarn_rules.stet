// Why the yarns' bits and colors say exactly where a motif is.
part of yarn_rules

// What `of` works out.

spec fn has_three_colors(motif: Grid, y: Int) -> Bool {
  any a in 0..motif.width {
    any b in 0..motif.width {
      motif.color(a, y) != motif.color(0, y)
        and motif.color(b, y) != motif.color(0, y)
        and motif.color(a, y) != motif.color(b, y)
    }
  }
}

spec fn Linked.is_for(self, motif: Grid) -> Bool {
  @rows.size == motif.height
    and @second_yarns.size == motif.height
    and (every y, yarns in @rows {
      are_yarns_of(yarns, motif, y) and @second_yarns[y] == yarns[1]
    })
    and (every y in 1..@rows.size { share_a_yarn(@rows[y - 1], @rows[y]) })
    and are_uses(@color_uses, @rows)
}

spec fn are_yarns_of(yarns: Yarns, motif: Grid, y: Int) -> Bool {
  opaque
  yarns[0] != yarns[1]
    and (every x in 0..motif.width {
      yarns[0] == motif.color(x, y) or yarns[1] == motif.color(x, y)
    })
    and (yarns[0] is none or any x in 0..motif.width { yarns[0] == motif.color(x, y) })
    and (yarns[1] is none or any x in 0..motif.width { yarns[1] == motif.color(x, y) })
}

spec fn share_a_yarn(above: Yarns, below: Yarns) -> Bool {
  (above[0] is not none and above[0] == below[0]) or (above[1] is not none and above[1] == below[1])
}

spec fn RowYarn.color(self, rows: [Yarns]) -> Color? {
  if @row >= rows.size { none } else if @is_second { rows[@row][1] } else { rows[@row][0] }
}

spec fn first_use(all: [List<RowYarn>], color: Int) -> RowYarn {
  if 0 <= color < all.size and all[color].size > 0 {
    all[color][0]
  } else {
    RowYarn { row: 0, is_second: false }
  }
}

// Whether there's one list for each color, which has all the yarns of that color.
spec fn are_uses(all: [List<RowYarn>], rows: [Yarns]) -> Bool {
  opaque
  (every color, color_uses in all {
    first_use(all, color).color(rows) is not none
      and (every place in color_uses { place.color(rows) == first_use(all, color).color(rows) })
      and every other in 0..color {
        first_use(all, other).color(rows) != first_use(all, color).color(rows)
      }
  })
    and every place: RowYarn {
      place.color(rows) is none or any color in 0..all.size { all[color].has(place) }
    }
}

// The same for a map, of the first `count` yarns.
spec fn lists_uses(by_color: Map<Color, List<RowYarn>>, rows: [Yarns], count: Int) -> Bool {
  (every color: Color {
    if by_color.get(color) is some(places) {
      places.size > 0 and every place in places { place.color(rows) == color }
    }
  })
    and every place: RowYarn {
      if 2 * place.row + Int(place.is_second) < count and place.color(rows) is some(color) {
        by_color.get(color) is some(places) and places.has(place)
      }
    }
}

// What `Linked.tops` checks.

spec fn RowYarn.color_in(self, chart: Strips, y: Int, is_opposite: Bool) -> u8 {
  chart.yarn(@is_second != is_opposite, y + @row)
}

// Whether a color differs from the first `count`.
spec fn is_unlike(
  all: [List<RowYarn>],
  color: Int,
  count: Int,
  chart: Strips,
  y: Int,
  is_opposite: Bool,
) -> Bool {
  every other in 0..count {
    first_use(all, other).color_in(chart, y, is_opposite)
      != first_use(all, color).color_in(chart, y, is_opposite)
  }
}

spec fn are_unlike(
  all: [List<RowYarn>],
  count: Int,
  chart: Strips,
  y: Int,
  is_opposite: Bool,
) -> Bool {
  every color in 0..count { is_unlike(all, color, color, chart, y, is_opposite) }
}

// Whether a color is the same in its first `count` uses.
spec fn is_steady(
  all: [List<RowYarn>],
  color: Int,
  count: Int,
  chart: Strips,
  y: Int,
  is_opposite: Bool,
) -> Bool {
  0 <= color < all.size and every i in 0..min(count, all[color].size) {
    all[color][i].color_in(chart, y, is_opposite)
      == first_use(all, color).color_in(chart, y, is_opposite)
  }
}

spec fn are_steady(
  all: [List<RowYarn>],
  count: Int,
  chart: Strips,
  y: Int,
  is_opposite: Bool,
) -> Bool {
  every color in 0..min(count, all.size) {
    is_steady(all, color, all[color].size, chart, y, is_opposite)
  }
}

// Why that's right.

// A row with three colors is in no chart that has yarns.
pub proof fn impossible_is_nowhere(rules: YarnRules, motif: Grid, chart: Strips, x: Int, y: Int) {
  require rules is :impossible, rules.are_for(motif), chart.layout is :yarns
  claim not is_at(motif, chart, x, y)
}

// A linked motif is at a place exactly if the bits and the colors there are right.
pub proof fn linked_is_exact(rules: YarnRules, motif: Grid, chart: Strips, x: Int, y: Int) {
  require rules.are_for(motif),
    chart.layout is :yarns,
    chart.is_well_packed(),
    fits(motif, chart, :round, x, y)
  claim if rules is :linked(linked) {
    is_at(motif, chart, x, y)
      == (linked.accepts(motif, chart, x, y, false) or linked.accepts(motif, chart, x, y, true))
  }

  if rules is :linked(linked) {
    if is_at(motif, chart, x, y) {
      is_opposite = is_flipped(linked, motif, chart, x, y, 0, 0)
      prove every dy in 0..motif.height {
        every dx in 0..motif.width {
          is_flipped(linked, motif, chart, x, y, dx, dy) == is_opposite
        }
      } by {
        all_flip_alike(linked, motif, chart, x, y, dx, dy)
      }

      colors_follow(linked, motif, chart, x, y, is_opposite)
    }

    if linked.accepts(motif, chart, x, y, false) {
      accepted_is_at(linked, motif, chart, x, y, false)
    }

    if linked.accepts(motif, chart, x, y, true) { accepted_is_at(linked, motif, chart, x, y, true) }
  }
}

// Whether the chart's bit under a stitch is the opposite of the motif's.
spec fn is_flipped(
  linked: Linked,
  motif: Grid,
  chart: Strips,
  x: Int,
  y: Int,
  dx: Int,
  dy: Int,
) -> Bool {
  chart.bit_at(0, chart.wrap(x + dx), y + dy) != linked.is_second(motif, dx, dy)
}

// Stitches of one color, in the same row or the next, are in the same yarn of the chart.
proof fn same_yarn(
  motif: Grid,
  chart: Strips,
  x: Int,
  y: Int,
  dx: Int,
  dy: Int,
  dx2: Int,
  dy2: Int,
) {
  require chart.layout is :yarns,
    chart.is_well_packed(),
    fits(motif, chart, :round, x, y),
    is_at(motif, chart, x, y)
  require 0 <= dx < motif.width,
    0 <= dx2 < motif.width,
    0 <= dy <= dy2 <= dy + 1,
    dy2 < motif.height

  spec is_same =
    chart.bit_at(0, chart.wrap(x + dx), y + dy) == chart.bit_at(0, chart.wrap(x + dx2), y + dy2)
  claim if motif.color(dx, dy) == motif.color(dx2, dy2) {
    is_same
  } else {
    dy != dy2 or not is_same
  }

  places.two_stitches(motif, chart, x, y, dx, dy, dx2, dy2)
}

// Within a row there are only two yarns, and a shared color ties each row to the one above.
proof fn all_flip_alike(
  linked: Linked,
  motif: Grid,
  chart: Strips,
  x: Int,
  y: Int,
  dx: Int,
  dy: Int,
) {
  require linked.is_for(motif), 0 <= dx < motif.width, 0 <= dy < motif.height
  require chart.layout is :yarns,
    chart.is_well_packed(),
    fits(motif, chart, :round, x, y),
    is_at(motif, chart, x, y)
  claim is_flipped(linked, motif, chart, x, y, dx, dy)
    == is_flipped(linked, motif, chart, x, y, 0, 0)
  decreases dy

  prove are_yarns_of(linked.rows[dy], motif, dy)
  prove every a in 0..motif.width {
    is_flipped(linked, motif, chart, x, y, a, dy) == is_flipped(linked, motif, chart, x, y, dx, dy)
  }

  if dy > 0 {
    prove are_yarns_of(linked.rows[dy - 1], motif, dy - 1)
      and share_a_yarn(linked.rows[dy - 1], linked.rows[dy])

    prove every a in 0..motif.width {
      every b in 0..motif.width {
        if motif.color(a, dy - 1) == motif.color(b, dy)
            and linked.is_second(motif, a, dy - 1) == linked.is_second(motif, b, dy) {
          is_flipped(linked, motif, chart, x, y, b, dy)
            == is_flipped(linked, motif, chart, x, y, 0, 0)
        }
      }
    } by {
      all_flip_alike(linked, motif, chart, x, y, a, dy - 1)
      same_yarn(motif, chart, x, y, a, dy - 1, b, dy)
    }
  }
}

spec fn Linked.yarn_of(self, motif: Grid, dx: Int, dy: Size) -> RowYarn {
  RowYarn { row: dy, is_second: @is_second(motif, dx, dy) }
}

// Where the bits are right, a stitch and the one under it have their yarns' colors.
proof fn stitch_has_yarn(
  linked: Linked,
  motif: Grid,
  chart: Strips,
  x: Int,
  y: Int,
  is_opposite: Bool,
  dx: Int,
  dy: Size,
) {
  require linked.is_for(motif),
    chart.layout is :yarns,
    linked.has_bits(motif, chart, x, y, is_opposite)
  require 0 <= dx < motif.width, dy < motif.height
  claim linked.yarn_of(motif, dx, dy).color(linked.rows) == motif.color(dx, dy)
  claim linked.yarn_of(motif, dx, dy).color_in(chart, y, is_opposite) == under(chart, x, y, dx, dy)
}

// Whether two of the motif's yarns have the same color exactly if the chart's do.
spec fn Linked.pairs(
  self,
  a: RowYarn,
  b: RowYarn,
  chart: Strips,
  y: Int,
  is_opposite: Bool,
) -> Bool {
  a.color(@rows) is none
    or b.color(@rows) is none
    or (a.color(@rows) == b.color(@rows))
      == (a.color_in(chart, y, is_opposite) == b.color_in(chart, y, is_opposite))
}

proof fn accepted_is_at(
  linked: Linked,
  motif: Grid,
  chart: Strips,
  x: Int,
  y: Int,
  is_opposite: Bool,
) {
  require linked.is_for(motif),
    chart.layout is :yarns,
    linked.accepts(motif, chart, x, y, is_opposite)
  claim is_at(motif, chart, x, y)

  prove every dy in 0..motif.height {
    every dx in 0..motif.width {
      every dy2 in 0..motif.height {
        every dx2 in 0..motif.width {
          (motif.color(dx, dy) == motif.color(dx2, dy2))
            == (under(chart, x, y, dx, dy) == under(chart, x, y, dx2, dy2))
        }
      }
    }
  } by {
    colors_pair(
      linked,
      linked.yarn_of(motif, dx, dy),
      linked.yarn_of(motif, dx2, dy2),
      chart,
      y,
      is_opposite,
    )
  }
}

proof fn colors_pair(
  linked: Linked,
  a: RowYarn,
  b: RowYarn,
  chart: Strips,
  y: Int,
  is_opposite: Bool,
) {
  spec all = linked.color_uses

  require are_uses(all, linked.rows), linked.has_colors(chart, y, is_opposite)

  claim linked.pairs(a, b, chart, y, is_opposite)
}

proof fn colors_follow(
  linked: Linked,
  motif: Grid,
  chart: Strips,
  x: Int,
  y: Int,
  is_opposite: Bool,
) {
  require linked.is_for(motif),
    chart.layout is :yarns,
    linked.has_bits(motif, chart, x, y, is_opposite)
  require is_at(motif, chart, x, y)
  claim linked.has_colors(chart, y, is_opposite)

  all = linked.color_uses
  prove every color in 0..all.size {
    every other in 0..color {
      first_use(all, other).color_in(chart, y, is_opposite)
        != first_use(all, color).color_in(chart, y, is_opposite)
    }
  } by {
    yarns_pair(
      linked,
      motif,
      chart,
      x,
      y,
      is_opposite,
      first_use(all, other),
      first_use(all, color),
    )
  }

  prove every color in 0..all.size {
    every i in 0..all[color].size {
      all[color][i].color_in(chart, y, is_opposite)
        == first_use(all, color).color_in(chart, y, is_opposite)
    }
  } by {
    yarns_pair(linked, motif, chart, x, y, is_opposite, all[color][i], first_use(all, color))
  }
}

proof fn yarns_pair(
  linked: Linked,
  motif: Grid,
  chart: Strips,
  x: Int,
  y: Int,
  is_opposite: Bool,
  a: RowYarn,
  b: RowYarn,
) {
  require linked.is_for(motif),
    chart.layout is :yarns,
    linked.has_bits(motif, chart, x, y, is_opposite)
  require is_at(motif, chart, x, y)
  claim linked.pairs(a, b, chart, y, is_opposite)

  if a.color(linked.rows) is not none and b.color(linked.rows) is not none {
    prove are_yarns_of(linked.rows[a.row], motif, a.row)
      and are_yarns_of(linked.rows[b.row], motif, b.row)
    prove every dx in 0..motif.width {
      every dx2 in 0..motif.width {
        if linked.yarn_of(motif, dx, a.row) == a and linked.yarn_of(motif, dx2, b.row) == b {
          linked.pairs(a, b, chart, y, is_opposite)
        }
      }
    } by {
      stitch_has_yarn(linked, motif, chart, x, y, is_opposite, dx, a.row)
      stitch_has_yarn(linked, motif, chart, x, y, is_opposite, dx2, b.row)
    }
  }
}
