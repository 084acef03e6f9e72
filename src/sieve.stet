// Rules out most places for a loose motif, 32 columns at a time, before any colors are paired.
//
// The motif's stitches are taken two by two. A couple clashes if it has one color in the motif and
// two in the chart, or the other way around. One of the two is then off under any pairing, and no
// stitch is in two couples, so at least as many stitches are off as couples clash.
import masks
import ./loose { Loose, OffCount, Stitch }
import ./motif { Mirror }
import ./near_places { Overlay }
import ./sheet { run_size, symbol_at }

part proofs/sieve

// How many couples are checked between looks at whether any place is left.
const couples_per_look = 4

// A number of clashes for each of some neighboring places.
pub type Clashes = [u32; 32]

// Returns the stitches in an order that makes good couples. Neighbors mostly have the same color,
// and so would say little. This spreads them out as a random order would.
pub fn scatter(stitches: [Stitch]) -> List<Stitch> {
  claim is_permutation(result, stitches)

  stitches.sorted_by(stitch => {
    mixed = (u64(stitch.x) +% (u64(stitch.y) <<% 32)) *% 0x9e37_79b9_7f4a_7c15
    (mixed ^ (mixed >> 31)) *% 0x9e37_79b9_7f4a_7c15
  })
}

// Where two stitches are in a sheet, from the place. `if_same` is 1 if they clash when the chart
// has one color there, and 0 if they clash when it has two.
pub data Couple { first: Size, second: Size, if_same: u32 } where if_same <= 1

pub fn couples(motif: Loose, scattered: [Stitch], mirror: Mirror, stride: Size) -> List<Couple> {
  claim are_couples(result, motif, scattered, mirror, stride)

  List.filled_by(scattered.size / 2, i => {
    (first, second) = (scattered[2 * i], scattered[2 * i + 1])
    Couple {
      first: motif.offset(first, mirror, stride),
      second: motif.offset(second, mirror, stride),
      if_same: u32(first.color != second.color),
    }
  })
}

// Counts the clashes at the first 32 places of `symbols`. It stops once they all have too many.
pub inline fn clashes(couples: [Couple], symbols: [Char], max_off: OffCount) -> Clashes {
  claim every k in 0..32 { result[k] <= clash_count(couples, symbols, k) }

  var counts: Clashes = [0; 32]
  for done, couple in couples {
    invariant every k in 0..32 { counts[k] <= clash_count(couples[..done], symbols, k) }

    if done % couples_per_look == 0 and are_over(counts, max_off) { break }

    (first, second) = (load(symbols, couple.first), load(symbols, couple.second))
    for k in 0..32 {
      counts[k] +%= if first[k] == second[k] { couple.if_same } else { couple.if_same ^ 1 }
    }
  }

  counts
}

inline fn load(symbols: [Char], at: Size) -> [u32; 32] {
  claim every k in 0..32 { result[k] == Int(symbol_at(symbols, at + k)) }

  run = symbols[at..at + run_size]
  var codes = [u32(0); 32]
  for k in 0..32 { codes[k] = u32(Int(run[k])) }
  codes
}

pub inline fn are_over(counts: Clashes, max_off: OffCount) -> Bool {
  claim result == every k in 0..32 { counts[k] > max_off }

  masks.bitmask_x32(k => counts[k] <= u32(max_off)) == 0
}
