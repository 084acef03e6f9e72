// Rules out most places for a loose motif, 32 columns at a time, before any colors are paired.
//
// The motif's stitches are taken two by two. A couple clashes if it has one color in the motif and
// two in the chart, or the other way around. One of the two is then off under any pairing, and no
// stitch is in two couples, so at least as many stitches are off as couples clash.
//
// A motif that's nearly all background has too few clashes to rule out plain knitting. So it also
// gets a probe: a few stitches that can't all be on one color of the chart at a find.
import masks
import ./loose { Loose, OffCount, Stitch }
import ./motif { Mirror }
import ./near_places { Overlay }
import ./sheet { run_size, symbol_at }

part proofs/sieve

// How many couples are checked between looks at whether any place is left.
const couples_per_look = 4

// In patterned knitting this many couples mostly leave no place, and the probe would be wasted.
const couples_before_probe = 48

// A number of clashes for each of some neighboring places.
pub type Clashes = [u32; 32]

// Returns the stitches in an order that makes good couples. Neighbors mostly have the same color,
// and so would say little. This spreads them out as a random order would.
pub fn scatter(stitches: [Stitch]) -> List<Stitch> {
  claim is_permutation(result, stitches)

  stitches.sorted_by(stitch => {
    mixed = (u64(stitch.x) +% (u64(stitch.y) <<% 32)) *% 0x9e37_79b9_7f4a_7c15
    (mixed ^ (mixed >> 31)) *% 0x9e37_79b9_7f4a_7c15
  })
}

// Where two stitches are in a sheet, from the place. `if_same` is 1 if they clash when the chart
// has one color there, and 0 if they clash when it has two.
pub data Couple { first: Size, second: Size, if_same: u32 } where if_same <= 1

pub fn couples(motif: Loose, scattered: [Stitch], mirror: Mirror, stride: Size) -> List<Couple> {
  claim are_couples(result, motif, scattered, mirror, stride)

  List.filled_by(scattered.size / 2, i => {
    (first, second) = (scattered[2 * i], scattered[2 * i + 1])
    Couple {
      first: motif.offset(first, mirror, stride),
      second: motif.offset(second, mirror, stride),
      if_same: u32(first.color != second.color),
    }
  })
}

// Returns no stitches if the couples rule out plain knitting, or if the motif is plain itself.
//
// A probe has every stitch of the rarest color, which then has to be paired with what's under them.
// So its other stitches are off, and either they're too many or some color has none that's right.
pub fn probe(motif: Loose, scattered: [Stitch]) -> List<Stitch> {
  claim is_probe(result, motif)

  mixed = couples(motif, scattered, :as_drawn, motif.width).count(couple => couple.if_same == 1)
  if mixed > motif.max_off { return [] }

  var sizes = List.filled(motif.palette.size, 0)
  for stitch in motif.stitches { sizes[stitch.color] += 1 }
  rarest = sizes.find_min_by(size => size) else panic("a motif has a color")
  others = motif.stitches.filter(stitch => stitch.color != rarest)
  if others.is_empty() { return [] }

  stitches =
    motif.stitches.filter(stitch => stitch.color == rarest) + others.first_items(motif.max_off + 1)
  prove is_probe_for(rarest, stitches, motif)
  stitches
}

// Counts the clashes at the first 32 places of `symbols`. It stops once they all have too many. A
// place where the probe is on one color may be given too many, however few it has.
pub inline fn clashes(
  couples: [Couple],
  probe: [Size],
  symbols: [Char],
  max_off: OffCount,
) -> Clashes {
  claim every k in 0..32 {
    result[k] <= clash_count(couples, symbols, k) or is_plain(probe, symbols, k)
  }

  var counts: Clashes = [0; 32]
  first = if probe.is_empty() { couples } else { couples.first_items(couples_before_probe) }
  add_clashes(first, symbols, max_off, edit counts)
  if probe.is_empty() or are_over(counts, max_off) { return counts }

  mark_plain(probe, symbols, u32(max_off + 1), edit counts)
  add_clashes(couples[first.size..], symbols, max_off, edit counts)
  counts
}

inline fn add_clashes(couples: [Couple], symbols: [Char], max_off: OffCount, edit counts: Clashes) {
  claim every k in 0..32 {
    counts[k] <= (old counts)[k] + clash_count(couples, symbols, k)
  }

  for done, couple in couples {
    invariant every k in 0..32 {
      counts[k] <= (old counts)[k] + clash_count(couples[..done], symbols, k)
    }

    if done % couples_per_look == 0 and are_over(counts, max_off) { break }

    (first, second) = (load(symbols, couple.first), load(symbols, couple.second))
    for k in 0..32 {
      counts[k] +%= if first[k] == second[k] { couple.if_same } else { couple.if_same ^ 1 }
    }
  }
}

// Raises the count of each place where the probe is on one color.
inline fn mark_plain(probe: [Size], symbols: [Char], count: u32, edit counts: Clashes) {
  claim every k in 0..32 { counts[k] == (old counts)[k] or is_plain(probe, symbols, k) }

  first = load(symbols, probe[0])
  var marks: Clashes = [count; 32]
  for done in 1..probe.size {
    invariant every k in 0..32 { marks[k] == 0 or is_plain(probe[..done], symbols, k) }

    other = load(symbols, probe[done])
    for k in 0..32 {
      marks[k] = if other[k] == first[k] { marks[k] } else { 0 }
    }
  }

  for k in 0..32 { counts[k] = max(counts[k], marks[k]) }
}

inline fn load(symbols: [Char], at: Size) -> [u32; 32] {
  claim every k in 0..32 { result[k] == Int(symbol_at(symbols, at + k)) }

  run = symbols[at..at + run_size]
  var codes = [u32(0); 32]
  for k in 0..32 { codes[k] = u32(Int(run[k])) }
  codes
}

pub inline fn are_over(counts: Clashes, max_off: OffCount) -> Bool {
  claim result == every k in 0..32 { counts[k] > max_off }

  masks.bitmask_x32(k => counts[k] <= u32(max_off)) == 0
}
