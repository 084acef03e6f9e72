// Why a row's finds are its places, and why each has its best mirror image and pairing.
part of near

// Whether a find is a place, under the first of its mirror images with the fewest stitches off.
pub spec fn Find.is_right(self, motif: Loose, sheet: Sheet) -> Bool {
  fits(motif, sheet, @x, @y)
    and @off <= motif.max_off
    and Overlay { motif, sheet, x: @x, y: @y, mirror: @mirror }.is_best(@off)
}

spec fn are_in_order(finds: [Find]) -> Bool {
  every j in 0..finds.size {
    every i in 0..j { finds[i].x < finds[j].x }
  }
}

// Whether the closest place in the first `rows` has this many stitches off. It's none if there's
// no place.
spec fn is_closest(least: OffCount?, motif: Loose, sheet: Sheet, rows: Int) -> Bool {
  (every y in 0..rows {
    every x in 0..sheet.width {
      not is_within(motif, sheet, x, y, if least is some(off) { off - 1 } else { motif.max_off })
    }
  })
    and if least is some(off) {
      off <= motif.max_off and any y in 0..rows {
        any x in 0..sheet.width { is_within(motif, sheet, x, y, off) }
      }
    }
}

spec fn off_points(overlay: Overlay, stitches: [Stitch], pairing: [Char]) -> [Point] {
  stitches
    .filter(stitch => overlay.is_off(stitch, pairing))
    .map(stitch => Point { x: overlay.across(stitch).abs(), y: overlay.down(stitch).abs() })
}

// The layout.

spec fn of_color(stitches: [Stitch], color: Int) -> [Stitch] {
  stitches.filter(stitch => stitch.color == color)
}

spec fn are_offsets(
  by_color: [List<Size>],
  stitches: [Stitch],
  motif: Loose,
  mirror: Mirror,
  stride: Int,
) -> Bool {
  by_color.size == motif.palette.size and every color, offsets in by_color {
    offsets.size == of_color(stitches, color).size
      and every i, stitch in of_color(stitches, color) {
        offsets[i] == motif.offset_of(stitch, mirror, stride)
      }
  }
}

spec fn Image.is_for(self, motif: Loose, sieve: Sieve, mirror: Mirror, stride: Int) -> Bool {
  are_offsets(@by_color, motif.stitches, motif, mirror, stride)
    and @mesh.is_for(sieve, motif, mirror, stride)
}

spec fn Layout.is_for(self, motif: Loose, sieve: Sieve) -> Bool {
  @images.size == 4
    and every mirror: Mirror { @images[Int(mirror)].is_for(motif, sieve, mirror, @stride) }
}

spec fn has_room(under: [List<Char>], motif: Loose) -> Bool {
  under.size == motif.palette.size
    and every color, symbols in under { symbols.size == of_color(motif.stitches, color).size }
}

spec fn Matcher.is_ready(self, sheet: Sheet) -> Bool {
  @layout.stride == sheet.stride == sheet.width + @motif.width - 1
}

proof fn lies_over(overlay: Overlay, left: Int) {
  spec sheet = overlay.sheet
  spec start = overlay.y * sheet.stride + left

  require fits(overlay.motif, sheet, overlay.x, overlay.y), 0 <= left <= overlay.x
  require sheet.stride == sheet.width + overlay.motif.width - 1, 0 <= start <= sheet.symbols.size

  claim sieve.is_over(overlay, sheet.symbols[start..], overlay.x - left)
}

// The pairer takes the stitches a color at a time.

spec fn are_at(gathered: [Char], symbols: [Char], offsets: [Size]) -> Bool {
  gathered.size == offsets.size
    and every i, offset in offsets { gathered[i] == sheet.symbol_at(symbols, offset) }
}

spec fn is_under(under: [List<Char>], overlay: Overlay) -> Bool {
  has_room(under, overlay.motif) and every color, symbols in under {
    every i, stitch in of_color(overlay.motif.stitches, color) {
      symbols[i] == overlay.under(stitch)
    }
  }
}

spec fn agree(under: [List<Char>], overlay: Overlay, colors: [Char]) -> Bool {
  pairing.is_allowed(under, colors) == overlay.allows(colors)
    and if overlay.allows(colors) {
      pairing.off_in(under, colors, under.size) == overlay.off(colors)
    }
}

proof fn by_colors(under: [List<Char>], overlay: Overlay, colors: [Char]) {
  require is_under(under, overlay)
  claim agree(under, overlay, colors)

  if colors.size == under.size {
    first_colors(under, overlay, colors, under.size)
    prove every color in 0..under.size {
      under[color].has(colors[color]) == any stitch in overlay.motif.stitches {
        stitch.color == color and not overlay.is_off(stitch, colors)
      }
    } by {
      one_color(under[color], overlay, overlay.motif.stitches, colors, color)
    }
  }
}

proof fn first_colors(under: [List<Char>], overlay: Overlay, colors: [Char], count: Int) {
  require is_under(under, overlay), 0 <= count <= under.size, colors.size == under.size
  claim pairing.off_in(under, colors, count) == overlay.motif.stitches.count(
    stitch => stitch.color < count and overlay.is_off(stitch, colors)
  )

  if count > 0 {
    first_colors(under, overlay, colors, count - 1)
    one_color(under[count - 1], overlay, overlay.motif.stitches, colors, count - 1)
  }
}

proof fn one_color(
  symbols: [Char],
  overlay: Overlay,
  stitches: [Stitch],
  colors: [Char],
  color: Int,
) {
  require 0 <= color < colors.size, symbols.size == of_color(stitches, color).size
  require every i, stitch in of_color(stitches, color) { symbols[i] == overlay.under(stitch) }
  claim pairing.unlike(symbols, colors[color])
    == stitches.count(stitch => stitch.color == color and overlay.is_off(stitch, colors))
  claim symbols.has(colors[color])
    == any stitch in stitches { stitch.color == color and not overlay.is_off(stitch, colors) }
}

// The mirror images at one place.

spec fn is_best_of(best: Find?, count: Int, motif: Loose, sheet: Sheet, x: Int, y: Int) -> Bool {
  (if best is some(find) {
    find.x == x
      and find.y == y
      and find.off <= motif.max_off
      and Int(find.mirror) < count
      and Overlay { motif, sheet, x, y, mirror: find.mirror }.can_have(find.off)
  })
    and every mirror: Mirror {
      fewest = if best is some(find) {
        find.off + Int(Int(mirror) < Int(find.mirror))
      } else {
        motif.max_off + 1
      }

      Int(mirror) >= count or Overlay { motif, sheet, x, y, mirror }.has_at_least(fewest)
    }
}

// A row of places.

spec fn are_bounds(
  bounds: [Bounds; 4],
  count: Int,
  motif: Loose,
  sheet: Sheet,
  left: Int,
  y: Int,
) -> Bool {
  every mirror: Mirror {
    every x in left..left + run_size {
      if Int(mirror) < count and fits(motif, sheet, x, y) {
        is_bound(bounds[Int(mirror)][x - left], Overlay { motif, sheet, x, y, mirror })
      }
    }
  }
}

// Whether these are the places of row y to the left of column `end`.
spec fn are_listed(finds: [Find], motif: Loose, sheet: Sheet, end: Int, y: Int) -> Bool {
  (every find in finds { find.x < end and find.y == y and find.is_right(motif, sheet) })
    and (every x in 0..end {
      if is_place(motif, sheet, x, y) {
        any find in finds { find.x == x }
      }
    })
    and are_in_order(finds)
    and finds.size == places_before(motif, sheet, end, y)
}

proof fn none_between(finds: [Find], motif: Loose, sheet: Sheet, from: Int, to: Int, y: Int) {
  require 0 <= from <= to, every x in from..to { not is_place(motif, sheet, x, y) }
  require are_listed(finds, motif, sheet, from, y)
  claim are_listed(finds, motif, sheet, to, y)
}

proof fn row_ends(finds: [Find], motif: Loose, sheet: Sheet, end: Int, y: Int) {
  require end >= 0, every x in end..sheet.width { not fits(motif, sheet, x, y) }
  require are_listed(finds, motif, sheet, end, y)
  claim are_listed(finds, motif, sheet, sheet.width, y)
}

// A chart's rows.

spec fn is_least(least: OffCount?, so_far: OffCount?, finds: [Find]) -> Bool {
  off = least else return so_far is none and finds.size == 0
  (if so_far is some(before) { off <= before })
    and (every find in finds { off <= find.off })
    and (so_far == off or any find in finds { find.off == off })
}

proof fn one_more_row(
  motif: Loose,
  sheet: Sheet,
  y: Int,
  finds: [Find],
  before: OffCount?,
  after: OffCount?,
) {
  require y >= 0, is_closest(before, motif, sheet, y), is_least(after, before, finds)
  require are_listed(finds, motif, sheet, sheet.width, y)
  claim is_closest(after, motif, sheet, y + 1)

  prove every find in finds { is_within(motif, sheet, find.x, y, find.off) }
}
