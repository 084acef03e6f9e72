// Narrows a search to some strips, starting from the motif's rarest square.
//
// Only even rows are indexed. So a find whose top row is even has the motif's even rows of squares
// in the index, and one whose top row is odd has the odd rows. Each case has its own rarest square.
import ./blocks { byte_at, is_set }
import ./charts { Knitting }
import ./grid { Grid }
import ./index { Index, rows_per_strip }
import ./keys { Key }
import ./matcher { Sought, StripSet, every_strip }
import ./motif { Mirror, View }
import ./places
import ./row_lists { Directory, is_rising }
import ./strips { Strips }

part proofs/leads

// After the rarest square, up to this many more are used to thin out its rows.
const max_filters = 3

// Reading a chart takes about as long as decoding this many rows of a list.
const rows_per_chart_read = 200

// The strips, through all the charts, that may have the top row of a find.
pub type Leads {
  pub readonly count: Size,
  bits: List<u8>?,  // One for each strip, and 8 spare bytes. If it's none, any strip may.
}

pub spec fn Leads.has(self, strip: Int) -> Bool {
  bits = @bits else return true
  has_strip(bits, strip)
}

// A place in some chart, whose strips are numbered from `first_strip`.
spec data Target { chart: Strips, knitting: Knitting, first_strip: Size, x: Size, y: Size }

// Whether each list that has been read has the chart's rows with its key.
spec fn is_listed(target: Target) -> Bool {
  every Directory.rows(_, key) returned rows { has_rows_of(rows, key, target) }
}

spec fn has_rows_of(rows: [Size], key: Key, target: Target) -> Bool {
  opaque
  every y in 0..target.chart.height {
    every x in 0..target.chart.width {
      if keys.is_indexed(target.chart, target.knitting, x, y)
          and keys.key_in(target.chart, x, y) == key {
        any row in rows { row == rows_per_strip * target.first_strip + y / 2 }
      }
    }
  }
}

pub fn find(index: Index, sought: Sought) -> Leads {
  // Unless a list lacks one of a chart's rows, the leads have the strip of each place in it.
  claim every target: Target {
    if succeeds
        and is_listed(target)
        and places.is_place(sought.motif, target.chart, target.knitting, target.x, target.y) {
      result.has(target.first_strip + target.y / 8)
    }
  }

  everywhere = Leads { count: index.strip_count, bits: none }
  if sought.width < keys.side or sought.height <= keys.side { return everywhere }
  lists = index.lists() else return everywhere

  var bits = List.filled(index.strip_count / 8 + 9, u8(0)), count: Size = 0
  add_leads(lists, sought, false, edit bits, edit count)
  add_leads(lists, sought, true, edit bits, edit count)
  prove every target: Target {
    if places.is_place(sought.motif, target.chart, target.knitting, target.x, target.y) {
      target.has_view(sought, false) or target.has_view(sought, true)
    }
  } by {
    place_has_view(target, sought)
  }

  Leads { count, bits }
}

// Adds the leads of the views that are one way up.
fn add_leads(
  lists: Directory,
  sought: Sought,
  is_upside_down: Bool,
  edit bits: [u8],
  edit count: Size,
) {
  claim keeps_strips(old bits, bits)
  claim every target: Target {
    if succeeds and is_listed(target) and target.has_view(sought, is_upside_down) {
      has_strip(bits, target.strip())
    }
  }

  // Keys ignore mirroring from left to right, so one view stands for its mirror image.
  view = sought.views.first_where(each => each.mirror.flips_y == is_upside_down) else return
  prove every target: Target {
    if target.has_view(sought, is_upside_down) { target.has_squares(view.grid) }
  } by {
    view_has_squares(target, sought, view)
  }

  add_rows(leading_rows(lists, view.grid, 0), edit bits, edit count)
  add_rows(leading_rows(lists, view.grid, 1), edit bits, edit count)
}

fn leading_rows(lists: Directory, grid: Grid, parity: Int) -> List<Size> {
  proved require 0 <= parity <= 1
  claim every target: Target {
    if succeeds and is_listed(target) and target.has_squares(grid) and target.y % 2 == parity {
      any row in result { row == target.top() }
    }
  }

  squares = rarest_squares(grid, parity, lists)

  top_rows(lists, squares)
}

fn add_rows(rows: [Size], edit bits: [u8], edit count: Size) {
  claim keeps_strips(old bits, bits) and every row in rows { has_strip(bits, row / rows_per_strip) }

  for row in rows {
    strip = row / rows_per_strip
    count += Int((bits[strip / 8] >> (strip % 8)) & 1 == 0)
    bits[strip / 8] |= u8(1) << (strip % 8)
  }
}

// `down` is how many indexed rows it is from the pair of rows that has the motif's top.
data Square { rarity: u8, key: Key, down: Size }

// Returns the rarest few squares in the motif's even or odd rows, with the rarest first.
fn rarest_squares(grid: Grid, parity: Int, lists: Directory) -> List<Square> {
  proved require 0 <= parity <= 1
  claim are_squares_of(result, grid, parity)

  var rarest = List<Square>()
  for y in parity..=grid.height - keys.side by 2 {
    invariant are_squares_of(rarest, grid, parity)

    for x in 0..=grid.width - keys.side {
      key = keys.key_at(grid, x, y)
      square = Square { rarity: lists.rarity(key), key, down: (y + parity) / 2 }
      at = rarest.partition_point(other => other.rarity <= square.rarity)
      if at > max_filters or rarest.has(square) { continue }
      rarest.insert(at, square)
      rarest.truncate(1 + max_filters)
    }
  }

  rarest
}

// Returns the indexed rows where the motif's top, or the row above it, has to be for all of these
// squares to be in place. It may return others too.
fn top_rows(lists: Directory, squares: [Square]) -> List<Size> {
  claim every target: Target {
    if succeeds and is_listed(target) and target.has_all(squares) {
      any top in result { top == target.top() }
    }
  }

  lead = squares[0]
  var tops = rows_above(lists, lead)
  for square in squares[1..] {
    if lists.rough_count(square.key) / rows_per_chart_read >= tops.size { break }

    before = tops.size
    keep_those_above(edit tops, rows_of(lists, square), square.down)
    if tops.size > before - before / 16 { break }
  }

  tops
}

fn rows_of(lists: Directory, square: Square) -> List<Size> {
  claim if succeeds { is_rising(result) }
  claim every target: Target {
    if succeeds and is_listed(target) and target.has_square(square) {
      any row in result { row == target.top() + square.down }
    }
  }

  lists.rows(square.key)
}

fn rows_above(lists: Directory, square: Square) -> List<Size> {
  claim if succeeds { is_rising(result) }
  claim every target: Target {
    if succeeds and is_listed(target) and target.has_square(square) {
      any top in result { top == target.top() }
    }
  }

  rows = rows_of(lists, square)
  first = rows.partition_point(row => row < square.down)
  tops = rows[first..].map(row => Size(row - square.down))

  tops
}

// Keeps the tops that are `down` above one of the rows.
fn keep_those_above(edit tops: List<Size>, rows: [Size], down: Size) {
  proved require is_rising(tops), is_rising(rows)
  claim is_rising(tops) and every top in old tops { not is_above(top, rows, down) or tops.has(top) }

  spec all = tops
  var from = 0, to = 0, at = 0
  while from < tops.size and at < rows.size {
    invariant every i in from..tops.size { tops[i] == all[i] }
    invariant is_rising(tops[..to])
      and (from == tops.size or every i in 0..to { tops[i] < all[from] })

    (top, wanted) = (tops[from], rows[at] - down)
    tops[to] = top
    to += Int(top == wanted)
    from += Int(top <= wanted)
    at += Int(top >= wanted)
  }

  tops.truncate(to)
}

// Returns the leads among `count` strips, which are numbered from `first`.
pub inline fn Leads.among(self, first: Size, count: Size) -> StripSet {
  claim every i in 0..count { not @has(first + i) or places.has_strip(result, i) }

  bits = @bits else return every_strip
  var strips: StripSet = 0, from: Size = 0
  while from < count {
    invariant from % 32 == 0
    invariant every i in 0..min(from, count) {
      not has_strip(bits, first + i) or places.has_strip(strips, i)
    }

    some_strips = strips_at(bits, first + from, min(count - from, 32))
    strips |= some_strips <<% (from % 64)

    from += 32
  }

  strips
}

inline fn strips_at(bits: [u8], at: Size, count: Int) -> u64 {
  proved require 0 < count <= 32
  claim every i in 0..count { has_bit(result, i) == has_strip(bits, at + i) }

  word = bits.load_le64(at / 8)
  prove every i in 0..count { has_bit(word >> (at % 8), i) == has_strip(bits, at + i) } by {
    shifted_bit(word, at % 8, i)
  }

  (word >> (at % 8)) & blocks.first_bits(count)
}
