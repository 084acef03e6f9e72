// What it takes for a motif to be in a chart that's packed as yarns (see strips.stet).
//
// If each of the motif's rows shares a color with the next, the motif keeps its yarns in hand as
// the chart does. So where it's knitted, the chart's bits are the motif's own, or all the opposite.
// What's left is to compare the yarns' colors, which is done for whole rows at once.
import masks
import ./blocks { Block, load }
import ./grid { Color, Grid }
import ./places { fits, is_at, under }
import ./strips { Strips }

part proofs/yarn_rules

pub type YarnRules =
  | impossible  // A row has three colors.
  | unlinked    // Two neighboring rows share no color, so the bits say too little.
  | linked(Linked)

pub type Linked {
  pub readonly second_yarns: List<Color?>,  // The color that has a 1 bit in each row, if any does.
  color_uses: List<List<RowYarn>>,          // Where each color is used.
  rows: ProofOnly<List<Yarns>>,
}
  claim every color_uses in @color_uses { color_uses.size > 0 }

// Whether these are the motif's rules.
pub spec fn YarnRules.are_for(self, motif: Grid) -> Bool {
  opaque
  match self {
    :impossible => any y in 0..motif.height { has_three_colors(motif, y) }
    :unlinked => true
    :linked(linked) => linked.is_for(motif)
  }
}

// Whether the motif's stitch is in yarn 1.
pub spec fn Linked.is_second(self, motif: Grid, x: Int, y: Int) -> Bool {
  0 <= y < @second_yarns.size and @second_yarns[y] == motif.color(x, y)
}

// Whether the chart has the motif's bits at (x, y), or all the opposite ones.
pub spec fn Linked.has_bits(
  self,
  motif: Grid,
  chart: Strips,
  x: Int,
  y: Int,
  is_opposite: Bool,
) -> Bool {
  opaque
  every dy in 0..motif.height {
    every dx in 0..motif.width {
      chart.bit_at(0, chart.wrap(x + dx), y + dy) == (@is_second(motif, dx, dy) != is_opposite)
    }
  }
}

// Whether the chart's yarns, from row y down, give each of the motif's colors one of its own.
pub spec fn Linked.has_colors(self, chart: Strips, y: Int, is_opposite: Bool) -> Bool {
  opaque
  are_unlike(@color_uses, @color_uses.size, chart, y, is_opposite)
    and are_steady(@color_uses, @color_uses.size, chart, y, is_opposite)
}

pub spec fn Linked.accepts(
  self,
  motif: Grid,
  chart: Strips,
  x: Int,
  y: Int,
  is_opposite: Bool,
) -> Bool {
  @has_colors(chart, y, is_opposite) and @has_bits(motif, chart, x, y, is_opposite)
}

// One of the two yarns, in one of the motif's rows.
data RowYarn { row: Size, is_second: Bool }

// The colors that a row uses, by yarn.
type Yarns = [Color?; 2]

pub fn of(motif: Grid) -> YarnRules {
  claim result.are_for(motif)

  var rows = List<Yarns>(), above: Yarns = [none, none], is_linked = true
  for y in 0..motif.height {
    invariant rows.size == y and (y == 0 or above == rows[y - 1])
    invariant every i, yarns in rows { are_yarns_of(yarns, motif, i) }
    invariant if is_linked {
      every i in 1..rows.size { share_a_yarn(rows[i - 1], rows[i]) }
    }

    row = motif.stitches.chunk(y, motif.width)
    prove every x in 0..motif.width { row[x] == motif.color(x, y) }
    (first, second) = (row[0], row.first_where(color => color != row[0]))
    if row.any(color => color != first and second != color) { return :impossible }

    is_crossed = above[1] == first or (second is not none and above[0] == second)
    is_kept = above[0] == first or (second is not none and above[1] == second)
    if not (is_crossed or is_kept or rows.is_empty()) { is_linked = false }
    above = if is_crossed { [second, first] } else { [first, second] }
    rows.push(above)
  }

  if not is_linked { return :unlinked }
  :linked(Linked {
    second_yarns: rows.map(yarns => yarns[1]),
    color_uses: uses_of_colors(rows),
    rows: proof_only(rows),
  })
}

fn uses_of_colors(rows: [Yarns]) -> List<List<RowYarn>> {
  claim every color_uses in result { color_uses.size > 0 }
  claim are_uses(result, rows)

  var by_color = Map<Color, List<RowYarn>>()
  for row, yarns in rows {
    invariant lists_uses(by_color, rows, 2 * row)

    for yarn in 0..2 {
      invariant lists_uses(by_color, rows, 2 * row + yarn)

      color = yarns[yarn] else continue
      by_color.get_or_insert(color, []).push(RowYarn { row, is_second: yarn == 1 })
    }
  }

  all = by_color.values()
  all
}

// Sets of 64 rows that could be the motif's top, with the first in bit 0.
pub data Tops {
  as_is: u64,     // if the chart has the motif's bits
  opposite: u64,  // if it has the opposite ones
}

// Returns the rows from `top` on where the chart's yarns have the right colors. The bits for rows
// that are too low for the motif mean nothing.
pub inline fn Linked.tops(self, chart: Strips, top: Int) -> Tops {
  proved require top >= 0
  claim every k in 0..64 {
    has_bit(result.as_is, k) == @has_colors(chart, top + k, false)
      and has_bit(result.opposite, k) == @has_colors(chart, top + k, true)
  }

  spec all = @color_uses
  var tops = Tops { as_is: ~u64(0), opposite: ~u64(0) }
  var as_is_strays: Block = [0; 64], opposite_strays: Block = [0; 64]
  for color, color_uses in @color_uses {
    invariant every k in 0..64 {
      has_bit(tops.as_is, k) == are_unlike(all, color, chart, top + k, false)
        and has_bit(tops.opposite, k) == are_unlike(all, color, chart, top + k, true)
    }

    invariant every k in 0..64 {
      (as_is_strays[k] == 0) == are_steady(all, color, chart, top + k, false)
        and (opposite_strays[k] == 0) == are_steady(all, color, chart, top + k, true)
    }

    // Each color has to be unlike the others where it's first used, and the same in its other rows.
    (as_is, opposite) = colors_at(chart, top, color_uses[0])
    for other, others in @color_uses[..color] {
      invariant every k in 0..64 {
        has_bit(tops.as_is, k)
            == (are_unlike(all, color, chart, top + k, false)
              and is_unlike(all, color, other, chart, top + k, false))
          and has_bit(tops.opposite, k)
            == (are_unlike(all, color, chart, top + k, true)
              and is_unlike(all, color, other, chart, top + k, true))
      }

      (other_as_is, other_opposite) = colors_at(chart, top, others[0])
      tops.as_is = where_unlike(tops.as_is, as_is, other_as_is)
      tops.opposite = where_unlike(tops.opposite, opposite, other_opposite)
    }

    for done, place in color_uses[1..] {
      invariant every k in 0..64 {
        (as_is_strays[k] == 0)
            == (are_steady(all, color, chart, top + k, false)
              and is_steady(all, color, done + 1, chart, top + k, false))
          and (opposite_strays[k] == 0)
            == (are_steady(all, color, chart, top + k, true)
              and is_steady(all, color, done + 1, chart, top + k, true))
      }

      (here_as_is, here_opposite) = colors_at(chart, top, place)
      mark_unlike(edit as_is_strays, as_is, here_as_is)
      mark_unlike(edit opposite_strays, opposite, here_opposite)
    }
  }

  Tops {
    as_is: where_zero(tops.as_is, as_is_strays),
    opposite: where_zero(tops.opposite, opposite_strays),
  }
}

inline fn where_unlike(lanes: u64, a: Block, b: Block) -> u64 {
  claim every k in 0..64 { has_bit(result, k) == (has_bit(lanes, k) and a[k] != b[k]) }

  lanes & masks.bitmask_x64(k => a[k] != b[k])
}

inline fn where_zero(lanes: u64, block: Block) -> u64 {
  claim every k in 0..64 { has_bit(result, k) == (has_bit(lanes, k) and block[k] == 0) }

  lanes & masks.bitmask_x64(k => block[k] == 0)
}

inline fn mark_unlike(edit marks: Block, a: Block, b: Block) {
  claim every k in 0..64 { (marks[k] == 0) == ((old marks)[k] == 0 and a[k] == b[k]) }

  for k in 0..64 { marks[k] |= a[k] ^ b[k] }
}

// Returns the colors that a yarn of the motif would have for 64 tops, as it is and if it's
// opposite.
inline fn colors_at(chart: Strips, top: Int, place: RowYarn) -> (Block, Block) {
  proved require top >= 0
  claim every k in 0..64 {
    result.0[k] == place.color_in(chart, top + k, false)
      and result.1[k] == place.color_in(chart, top + k, true)
  }

  of_first = load(chart.yarn_from(0, top), place.row)
  of_second = load(chart.yarn_from(1, top), place.row)
  if place.is_second { (of_second, of_first) } else { (of_first, of_second) }
}
