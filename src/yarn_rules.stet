// What it takes for a motif to be in a chart that's packed as yarns (see strips.stet).
//
// If each of the motif's rows shares a color with the next, the motif keeps its yarns in hand as
// the chart does. So where it's knitted, the chart's bits are the motif's own, or all the opposite.
// What's left is to compare the yarns' colors, which is done for whole rows at once.
import masks
import ./blocks { Block, load }
import ./grid { Color, Grid }
import ./strips { Strips }

pub type YarnRules =
  | impossible  // A row has three colors.
  | unlinked    // Two neighboring rows share no color, so the bits say too little.
  | linked(Linked)

pub type Linked {
  pub readonly second_yarns: List<Color?>,  // The color that has a 1 bit in each row, if any does.
  color_uses: List<List<RowYarn>>,          // Where each color is used.
}

// One of the two yarns, in one of the motif's rows.
data RowYarn { row: Size, is_second: Bool }

// The colors that a row uses, by yarn.
type Yarns = [Color?; 2]

pub fn of(motif: Grid) -> YarnRules {
  var rows = List<Yarns>(), above: Yarns = [none, none], is_linked = true
  for row in motif.stitches.chunks(motif.width) {
    (first, second) = (row[0], row.first_where(color => color != row[0]))
    if row.any(color => color != first and second != color) { return :impossible }

    is_crossed = above[1] == first or (second is not none and above[0] == second)
    is_kept = above[0] == first or (second is not none and above[1] == second)
    if not (is_crossed or is_kept or rows.is_empty()) { is_linked = false }
    above = if is_crossed { [second, first] } else { [first, second] }
    rows.push(above)
  }

  if not is_linked { return :unlinked }
  :linked(Linked { second_yarns: rows.map(yarns => yarns[1]), color_uses: uses_of_colors(rows) })
}

fn uses_of_colors(rows: [Yarns]) -> List<List<RowYarn>> {
  var by_color = Map<Color, List<RowYarn>>()
  for row, yarns in rows {
    for yarn in 0..2 {
      color = yarns[yarn] else continue
      by_color.get_or_insert(color, []).push(RowYarn { row, is_second: yarn == 1 })
    }
  }

  by_color.values()
}

// Sets of 64 rows that could be the motif's top, with the first in bit 0.
pub data Tops {
  as_is: u64,     // if the chart has the motif's bits
  opposite: u64,  // if it has the opposite ones
}

// Returns the rows from `top` on where the chart's yarns have the right colors. The bits for rows
// that are too low for the motif mean nothing.
pub inline fn Linked.tops(self, chart: Strips, top: Int) -> Tops {
  (first, second) = (chart.yarn_from(0, top), chart.yarn_from(1, top))
  var tops = Tops { as_is: ~u64(0), opposite: ~u64(0) }
  var as_is_strays: Block = [0; 64], opposite_strays: Block = [0; 64]
  for color, color_uses in @color_uses {
    // Each color has to be unlike the others where it's first used, and the same in its other rows.
    (as_is, opposite) = colors_at(first, second, color_uses[0])
    for others in @color_uses[..color] {
      (other_as_is, other_opposite) = colors_at(first, second, others[0])
      tops.as_is &= masks.bitmask_x64(k => as_is[k] != other_as_is[k])
      tops.opposite &= masks.bitmask_x64(k => opposite[k] != other_opposite[k])
    }

    for place in color_uses[1..] {
      (here_as_is, here_opposite) = colors_at(first, second, place)
      for k in 0..64 {
        as_is_strays[k] |= as_is[k] ^ here_as_is[k]
        opposite_strays[k] |= opposite[k] ^ here_opposite[k]
      }
    }
  }

  tops.as_is &= masks.bitmask_x64(k => as_is_strays[k] == 0)
  tops.opposite &= masks.bitmask_x64(k => opposite_strays[k] == 0)
  tops
}

// Returns the colors that a yarn of the motif would have for 64 tops, as it is and if it's
// opposite.
inline fn colors_at(first: [u8], second: [u8], place: RowYarn) -> (Block, Block) {
  (of_first, of_second) = (load(first, place.row), load(second, place.row))
  if place.is_second { (of_second, of_first) } else { (of_first, of_second) }
}
