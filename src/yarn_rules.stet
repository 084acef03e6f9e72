// What it takes for a motif to be in a chart that's packed as yarns (see strips.stet).
//
// If each of the motif's rows shares a color with the next, the motif keeps its yarns in hand as
// the chart does. So where it's knitted, the chart's bits are the motif's own, or all the opposite.
// What's left is to compare the yarns' colors, which is done for whole rows at once.
import masks
import ./blocks { Block, load }
import ./grid { Color, Grid }
import ./strips { Strips }

pub type YarnRules =
  | impossible  // A row has three colors.
  | unlinked    // Two neighboring rows share no color, so the bits say too little.
  | linked(Linked)

pub type Linked {
  pub readonly second_yarns: List<Color?>,  // The color that has a 1 bit in each row, if any does.
  comparisons: List<Comparison>,
}

// One of the two yarns, in one of the motif's rows.
data RowYarn { row: Size, yarn: Int }

data Comparison { first: RowYarn, second: RowYarn, is_same_color: Bool }

// The colors that a row uses, by yarn.
type Yarns = [Color?; 2]

pub fn of(motif: Grid) -> YarnRules {
  var rows = List<Yarns>(), above: Yarns = [none, none], is_linked = true
  for row in motif.stitches.chunks(motif.width) {
    (first, second) = (row[0], row.first_where(color => color != row[0]))
    if row.any(color => color != first and second != color) { return :impossible }

    is_crossed = above[1] == first or (second is not none and above[0] == second)
    is_kept = above[0] == first or (second is not none and above[1] == second)
    if not (is_crossed or is_kept or rows.is_empty()) { is_linked = false }
    above = if is_crossed { [second, first] } else { [first, second] }
    rows.push(above)
  }

  if not is_linked { return :unlinked }
  :linked(Linked { second_yarns: rows.map(yarns => yarns[1]), comparisons: compare_colors(rows) })
}

// Each color has to be the same as where it's first used, and there unlike all the others.
fn compare_colors(rows: [Yarns]) -> List<Comparison> {
  var comparisons = List<Comparison>(), anchors = Map<Color, RowYarn>()
  for row, yarns in rows {
    for yarn in 0..2 {
      color = yarns[yarn] else continue
      first = RowYarn { row, yarn }
      if anchors.get(color) is some(second) {
        comparisons.push(Comparison { first, second, is_same_color: true })
        continue
      }

      for _, second in anchors {
        comparisons.push(Comparison { first, second, is_same_color: false })
      }

      anchors[color] = first
    }
  }

  comparisons
}

// Sets of 64 rows that could be the motif's top, with the first in bit 0.
pub data Tops {
  as_is: u64,     // if the chart has the motif's bits
  opposite: u64,  // if it has the opposite ones
}

// Returns the rows from `top` on where the chart's yarns have the right colors. The bits for rows
// that are too low for the motif mean nothing.
pub inline fn Linked.tops(self, chart: Strips, top: Int) -> Tops {
  var tops = Tops { as_is: ~u64(0), opposite: ~u64(0) }
  for comparison in @comparisons {
    flip = if comparison.is_same_color { u64(0) } else { ~u64(0) }
    tops.as_is &= same_colors(chart, top, comparison, 0) ^ flip
    tops.opposite &= same_colors(chart, top, comparison, 1) ^ flip
  }

  tops
}

inline fn same_colors(chart: Strips, top: Int, comparison: Comparison, swap: Int) -> u64 {
  first = load(chart.yarn_from(comparison.first.yarn ^ swap, top + comparison.first.row), 0)
  second = load(chart.yarn_from(comparison.second.yarn ^ swap, top + comparison.second.row), 0)
  masks.bitmask_x64(k => first[k] == second[k])
}
