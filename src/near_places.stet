// What it means for a loose motif to be at a place, in the words of NOTES.md. Only claims use this.
import ./loose { Loose, Stitch }
import ./motif { Mirror }
import ./sheet { Sheet }

// One mirror image of the motif, laid on a chart with its top left corner at (x, y).
pub spec data Overlay { motif: Loose, sheet: Sheet, x: Int, y: Int, mirror: Mirror }

// Where a stitch lies, from that corner.
pub spec fn Overlay.across(self, stitch: Stitch) -> Int {
  if @mirror is :left_right | :both { @motif.width - 1 - stitch.x } else { stitch.x }
}

pub spec fn Overlay.down(self, stitch: Stitch) -> Int {
  if @mirror is :top_bottom | :both { @motif.height - 1 - stitch.y } else { stitch.y }
}

pub spec fn Overlay.under(self, stitch: Stitch) -> Char {
  opaque
  @sheet.symbol(@x + @across(stitch), @y + @down(stitch))
}

// A pairing has a symbol of the chart for each of the motif's colors.
pub spec fn Overlay.is_off(self, stitch: Stitch, pairing: [Char]) -> Bool {
  pairing.get(stitch.color) != @under(stitch)
}

pub spec fn Overlay.off(self, pairing: [Char]) -> Int {
  opaque
  @motif.stitches.count(stitch => @is_off(stitch, pairing))
}

// Whether the pairing is one to one, and each color keeps a stitch that's right.
pub spec fn Overlay.allows(self, pairing: [Char]) -> Bool {
  opaque
  pairing.size == @motif.palette.size and every color in 0..pairing.size {
    (every other in 0..color { pairing[other] != pairing[color] })
      and any stitch in @motif.stitches { stitch.color == color and not @is_off(stitch, pairing) }
  }
}

// Whether some allowed pairing has just this many stitches off.
pub spec fn Overlay.can_have(self, off: Int) -> Bool {
  opaque
  any pairing: List<Char> { @allows(pairing) and @off(pairing) == off }
}

// Whether every allowed pairing has at least this many.
pub spec fn Overlay.has_at_least(self, off: Int) -> Bool {
  opaque
  every pairing: List<Char> { not @allows(pairing) or @off(pairing) >= off }
}

// Whether this is an allowed pairing with that many off, and any other has more or comes later.
pub spec fn Overlay.is_paired(self, pairing: [Char], off: Int) -> Bool {
  @allows(pairing) and @off(pairing) == off and every rival: List<Char> {
    not @allows(rival) or off < @off(rival) or (off == @off(rival) and not rival < pairing)
  }
}

// Whether this mirror image has the fewest stitches off at its place, and is the first that does.
pub spec fn Overlay.is_best(self, off: Int) -> Bool {
  @can_have(off) and every mirror: Mirror {
    Overlay { ..self, mirror }.has_at_least(if Int(mirror) < Int(@mirror) { off + 1 } else { off })
  }
}

// Whether the motif stays between the top and the bottom, covers no stitch twice, and crosses the
// side edge only if the chart is round.
pub spec fn fits(motif: Loose, sheet: Sheet, x: Int, y: Int) -> Bool {
  0 <= y <= sheet.height - motif.height
    and 0 <= x < sheet.width
    and motif.width <= sheet.width
    and (x + motif.width <= sheet.width or sheet.knitting is :round)
}

// Whether the motif fits there, and some mirror image and allowed pairing has at most `off`
// stitches off.
pub spec fn is_within(motif: Loose, sheet: Sheet, x: Int, y: Int, off: Int) -> Bool {
  fits(motif, sheet, x, y) and any mirror: Mirror {
    not Overlay { motif, sheet, x, y, mirror }.has_at_least(off + 1)
  }
}

pub spec fn is_place(motif: Loose, sheet: Sheet, x: Int, y: Int) -> Bool {
  is_within(motif, sheet, x, y, motif.max_off)
}

// How many places row y has to the left of column x.
pub spec fn places_before(motif: Loose, sheet: Sheet, x: Int, y: Int) -> Int {
  if x <= 0 { return 0 }
  places_before(motif, sheet, x - 1, y) + Int(is_place(motif, sheet, x - 1, y))
}

pub proof fn at_least_less(overlay: Overlay, more: Int, fewer: Int) {
  about overlay.has_at_least(more), overlay.has_at_least(fewer)
  claim if overlay.has_at_least(more) and fewer <= more { overlay.has_at_least(fewer) }
}
