// Rules out most places for a loose motif, 32 columns at a time, before any colors are paired.
//
// The motif's stitches are taken two by two. A couple clashes if it has one color in the motif and
// two in the chart, or the other way around. One of the two is then off under any pairing, and no
// stitch is in two couples, so at least as many stitches are off as couples clash.
//
// A motif that's nearly all background has too few clashes to rule out plain knitting. So it also
// gets a probe: a few stitches that can't all be on one color of the chart at a find.
import masks
import ./loose { Loose, OffCount, Stitch }
import ./motif { Mirror }
import ./near_places { Overlay }
import ./sheet { run_size, symbol_at }

part proofs/sieve

// How many couples are checked between looks at whether any place is left.
const couples_per_look = 4

// In patterned knitting this many couples mostly leave no place, and the probe would be wasted.
const couples_before_probe = 48

// For each of some neighboring places, how many stitches must be off there. Any number that's too
// many for a find says only that the place is ruled out.
pub type Bounds = [u32; 32]

// Which of a motif's stitches are compared.
pub type Sieve {
  scattered: List<Stitch>,  // All of them, with each couple side by side.
  probe: List<Stitch>,
}

pub fn Sieve.new(motif: Loose) -> Sieve {
  claim result.is_for(motif)

  scattered = scatter(motif.stitches)
  Sieve { scattered, probe: choose_probe(motif, scattered) }
}

// Where a sieve's stitches are in a sheet, from the place, for one mirror image.
pub type Mesh { couples: List<Couple>, probe_offsets: List<Size> }

pub fn Sieve.mesh(self, motif: Loose, mirror: Mirror, stride: Size) -> Mesh {
  claim result.is_for(self, motif, mirror, stride)

  Mesh {
    couples: couples(motif, @scattered, mirror, stride),
    probe_offsets: @probe.map(stitch => motif.offset(stitch, mirror, stride)),
  }
}

// Returns the stitches in an order that makes good couples. Neighbors mostly have the same color,
// and so would say little. This spreads them out as a random order would.
fn scatter(stitches: [Stitch]) -> List<Stitch> {
  claim is_permutation(result, stitches)

  stitches.sorted_by(stitch => {
    mixed = (u64(stitch.x) +% (u64(stitch.y) <<% 32)) *% 0x9e37_79b9_7f4a_7c15
    (mixed ^ (mixed >> 31)) *% 0x9e37_79b9_7f4a_7c15
  })
}

// Where two stitches are in a sheet, from the place. `if_same` is 1 if they clash when the chart
// has one color there, and 0 if they clash when it has two.
data Couple { first: Size, second: Size, if_same: u32 } where if_same <= 1

fn couples(motif: Loose, scattered: [Stitch], mirror: Mirror, stride: Size) -> List<Couple> {
  claim are_couples(result, motif, scattered, mirror, stride)

  List.filled_by(scattered.size / 2, i => {
    (first, second) = (scattered[2 * i], scattered[2 * i + 1])
    Couple {
      first: motif.offset(first, mirror, stride),
      second: motif.offset(second, mirror, stride),
      if_same: u32(first.color != second.color),
    }
  })
}

// Returns no stitches if the couples rule out plain knitting, or if the motif is plain itself.
//
// A probe has every stitch of the rarest color, which then has to be paired with what's under them.
// So its other stitches are off, and either they're too many or some color has none that's right.
fn choose_probe(motif: Loose, scattered: [Stitch]) -> List<Stitch> {
  claim is_probe(result, motif)

  mixed = couples(motif, scattered, :as_drawn, motif.width).count(couple => couple.if_same == 1)
  if mixed > motif.max_off { return [] }

  var sizes = List.filled(motif.palette.size, 0)
  for stitch in motif.stitches { sizes[stitch.color] += 1 }
  rarest = sizes.find_min_by(size => size) else panic("a motif has a color")
  others = motif.stitches.filter(stitch => stitch.color != rarest)
  if others.is_empty() { return [] }

  stitches =
    motif.stitches.filter(stitch => stitch.color == rarest) + others.first_items(motif.max_off + 1)
  prove is_probe_for(rarest, stitches, motif)
  stitches
}

// Returns the bounds at the first 32 places of `symbols`. A place's is its number of clashes, or
// too many if the probe is on one color there. It stops counting once they're all ruled out.
pub inline fn Mesh.bounds(self, symbols: [Char], max_off: OffCount) -> Bounds {
  claim every k in 0..32 { @supports(result[k], symbols, k) }

  var bounds: Bounds = [0; 32]
  has_probe = not @probe_offsets.is_empty()
  first = if has_probe { @couples.first_items(couples_before_probe) } else { @couples[..] }
  add_clashes(first, symbols, max_off, edit bounds)
  if not has_probe or are_ruled_out(bounds, max_off) { return bounds }

  rule_out_plain(@probe_offsets, symbols, max_off, edit bounds)
  add_clashes(@couples[first.size..], symbols, max_off, edit bounds)
  bounds
}

inline fn add_clashes(couples: [Couple], symbols: [Char], max_off: OffCount, edit bounds: Bounds) {
  claim every k in 0..32 {
    bounds[k] <= (old bounds)[k] + clash_count(couples, symbols, k)
  }

  for done, couple in couples {
    invariant every k in 0..32 {
      bounds[k] <= (old bounds)[k] + clash_count(couples[..done], symbols, k)
    }

    if done % couples_per_look == 0 and are_ruled_out(bounds, max_off) { break }

    (first, second) = (load(symbols, couple.first), load(symbols, couple.second))
    for k in 0..32 {
      bounds[k] +%= if first[k] == second[k] { couple.if_same } else { couple.if_same ^ 1 }
    }
  }
}

// Rules out each place where the probe is on one color.
inline fn rule_out_plain(
  probe_offsets: [Size],
  symbols: [Char],
  max_off: OffCount,
  edit bounds: Bounds,
) {
  claim every k in 0..32 {
    bounds[k] == (old bounds)[k] or is_plain(probe_offsets, symbols, k)
  }

  first = load(symbols, probe_offsets[0])
  var marks: Bounds = [u32(max_off + 1); 32]
  for done in 1..probe_offsets.size {
    invariant every k in 0..32 { marks[k] == 0 or is_plain(probe_offsets[..done], symbols, k) }

    other = load(symbols, probe_offsets[done])
    for k in 0..32 {
      marks[k] = if other[k] == first[k] { marks[k] } else { 0 }
    }
  }

  for k in 0..32 { bounds[k] = max(bounds[k], marks[k]) }
}

inline fn load(symbols: [Char], at: Size) -> [u32; 32] {
  claim every k in 0..32 { result[k] == Int(symbol_at(symbols, at + k)) }

  run = symbols[at..at + run_size]
  var codes = [u32(0); 32]
  for k in 0..32 { codes[k] = u32(Int(run[k])) }
  codes
}

pub inline fn are_ruled_out(bounds: Bounds, max_off: OffCount) -> Bool {
  claim result == every k in 0..32 { bounds[k] > max_off }

  masks.bitmask_x32(k => bounds[k] <= u32(max_off)) == 0
}
