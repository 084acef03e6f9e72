// Narrows a search to some strips, starting from the motif's rarest square.
//
// Only even rows are indexed. So a find whose top row is even has the motif's even rows of squares
// in the index, and one whose top row is odd has the odd rows. Each case has its own rarest square.
import ./grid { Grid }
import ./index { Index, rows_per_strip }
import ./keys { Key }
import ./matcher { Sought, StripSet, every_strip }
import ./row_lists { Directory }

// After the rarest square, up to this many more are used to thin out its rows.
const max_filters = 3

// Reading a chart takes about as long as decoding this many rows of a list.
const rows_per_chart_read = 200

// The strips, through all the charts, that may have the top row of a find.
pub type Leads {
  pub readonly count: Size,
  bits: List<u8>?,  // One for each strip, and 8 spare bytes. If it's none, any strip may.
}

pub fn find(index: Index, sought: Sought) -> Leads {
  everywhere = Leads { count: index.strip_count, bits: none }
  if sought.width < keys.side or sought.height <= keys.side { return everywhere }
  lists = index.lists() else return everywhere

  var bits = List.filled(index.strip_count / 8 + 9, u8(0)), count = 0
  for is_upside_down in [false, true] {
    // Keys ignore mirroring from left to right, so one view stands for its mirror image.
    view = sought.views.first_where(each => each.mirror.flips_y == is_upside_down) else continue
    for parity in 0..2 {
      for row in top_rows(lists, rarest_squares(view.grid, parity, lists)) {
        strip = row / rows_per_strip
        count += Int((bits[strip / 8] >> (strip % 8)) & 1 == 0)
        bits[strip / 8] |= u8(1) << (strip % 8)
      }
    }
  }

  Leads { count, bits }
}

// `down` is how many indexed rows it is from the pair of rows that has the motif's top.
data Square { rarity: u8, key: Key, down: Size }

// Returns the rarest few squares in the motif's even or odd rows, with the rarest first.
fn rarest_squares(grid: Grid, parity: Int, lists: Directory) -> List<Square> {
  var rarest = List<Square>()
  for y in parity..=grid.height - keys.side by 2 {
    for x in 0..=grid.width - keys.side {
      key = keys.key_at(grid, x, y)
      square = Square { rarity: lists.rarity(key), key, down: (y + parity) / 2 }
      at = rarest.partition_point(other => other.rarity <= square.rarity)
      if at > max_filters or rarest.has(square) { continue }
      rarest.insert(at, square)
      rarest.truncate(1 + max_filters)
    }
  }

  rarest
}

// Returns the indexed rows where the motif's top, or the row above it, has to be for all of these
// squares to be in place. It may return others too.
fn top_rows(lists: Directory, squares: [Square]) -> List<Size> {
  lead = squares[0]
  var tops = lists.rows(lead.key).filter_map(row => Size.of(row - lead.down))
  for square in squares[1..] {
    if lists.rough_count(square.key) / rows_per_chart_read >= tops.size { break }

    before = tops.size
    keep_those_above(edit tops, lists.rows(square.key), square.down)
    if tops.size > before - before / 16 { break }
  }

  tops
}

// Keeps the tops that are `down` above one of the rows.
fn keep_those_above(edit tops: List<Size>, rows: [Size], down: Size) {
  var from = 0, to = 0, at = 0
  while from < tops.size and at < rows.size {
    (top, wanted) = (tops[from], rows[at] - down)
    tops[to] = top
    to += Int(top == wanted)
    from += Int(top <= wanted)
    at += Int(top >= wanted)
  }

  tops.truncate(to)
}

// Returns the leads among `count` strips, which are numbered from `first`.
pub inline fn Leads.among(self, first: Size, count: Size) -> StripSet {
  bits = @bits else return every_strip
  var strips: StripSet = 0
  for from in 0..count by 32 {
    at = first + from
    some_strips = (bits.load_le64(at / 8) >> (at % 8)) & ((u64(1) << min(count - from, 32)) - 1)
    strips |= some_strips << (from % 64)
  }

  strips
}
