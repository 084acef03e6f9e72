// Why the leads keep every strip that has a place.
part of leads

spec fn has_strip(bits: [u8], strip: Int) -> Bool { is_set(byte_at(bits, strip / 8), strip % 8) }

spec fn keeps_strips(before: [u8], after: [u8]) -> Bool {
  after.size == before.size and every strip in 0..8 * before.size {
    not has_strip(before, strip) or has_strip(after, strip)
  }
}

spec fn Target.strip(self) -> Int { @first_strip + @y / 8 }

// The number of the indexed row that's at its top, or just above it.
spec fn Target.top(self) -> Int { rows_per_strip * @first_strip + @y / 2 }

// Whether a view that's this way up is knitted there.
spec fn Target.has_view(self, sought: Sought, is_upside_down: Bool) -> Bool {
  places.fits(sought.motif, @chart, @knitting, @x, @y) and any view in sought.views {
    view.mirror.flips_y == is_upside_down
      and places.pairs_up(sought.motif, view.mirror, @chart, @x, @y)
  }
}

spec fn Target.has_key(self, key: Key, y: Int) -> Bool {
  any x in 0..@chart.width {
    keys.is_indexed(@chart, @knitting, x, y) and keys.key_in(@chart, x, y) == key
  }
}

// Whether the chart has each of the grid's squares that falls on an indexed row.
spec fn Target.has_squares(self, grid: Grid) -> Bool {
  opaque
  every dy in 0..grid.height - 3 {
    every dx in 0..grid.width - 3 {
      (@y + dy) % 2 == 1 or @has_key(keys.key_on(grid, dx, dy), @y + dy)
    }
  }
}

spec fn Target.has_square(self, square: Square) -> Bool {
  @has_key(square.key, 2 * (@y / 2 + square.down))
}

spec fn Target.has_all(self, squares: [Square]) -> Bool {
  every square in squares { @has_square(square) }
}

spec fn Square.is_of(self, grid: Grid, parity: Int) -> Bool {
  y = 2 * @down - parity
  0 <= y <= grid.height - keys.side
    and any x in 0..grid.width - 3 { keys.key_on(grid, x, y) == @key }
}

spec fn are_squares_of(squares: [Square], grid: Grid, parity: Int) -> Bool {
  every square in squares { square.is_of(grid, parity) }
}

spec fn is_above(top: Size, rows: [Size], down: Size) -> Bool {
  any row in rows { row == top + down }
}

proof fn place_has_view(target: Target, sought: Sought) {
  spec (chart, x, y) = (target.chart, target.x, target.y)

  require places.is_place(sought.motif, chart, target.knitting, x, y)

  claim target.has_view(sought, false) or target.has_view(sought, true)

  prove every mirror: Mirror {
    every view in sought.views {
      if mirror.gives(view.grid, sought.motif)
          and places.pairs_up(sought.motif, mirror, chart, x, y) {
        places.pairs_up(sought.motif, view.mirror, chart, x, y)
      }
    }
  } by {
    places.view_stands_in(view.grid, sought.motif, mirror, chart, x, y)
    places.view_stands_in(view.grid, sought.motif, view.mirror, chart, x, y)
  }
}

proof fn view_has_squares(target: Target, sought: Sought, view: View) {
  require sought.views.has(view), target.has_view(sought, view.mirror.flips_y)
  claim target.has_squares(view.grid)

  prove every other in sought.views {
    every dy in 0..view.grid.height - 3 {
      every dx in 0..view.grid.width - 3 {
        if other.mirror.flips_y == view.mirror.flips_y
            and places.pairs_up(sought.motif, other.mirror, target.chart, target.x, target.y)
            and (target.y + dy) % 2 == 0 {
          target.has_key(keys.key_on(view.grid, dx, dy), target.y + dy)
        }
      }
    }
  } by {
    keys.knitted_square_has_key(
      view, sought.motif, other.mirror, target.chart, target.knitting, target.x, target.y, dx, dy,
    )
  }
}

proof fn shifted_bit(word: u64, shift: Int, i: Int) {
  require 0 <= shift < 8, 0 <= i < 32
  claim has_bit(word >> shift, i)
    == is_set(blocks.byte_of(word, (shift + i) / 8), (shift + i) % 8) by bits
}
