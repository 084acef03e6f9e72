// Why a place has at least as many stitches off as it has clashes, and why the probe hides no find.
part of sieve

pub spec fn Sieve.is_for(self, motif: Loose) -> Bool {
  is_permutation(@scattered, motif.stitches) and is_probe(@probe, motif)
}

pub spec fn Mesh.is_for(self, sieve: Sieve, motif: Loose, mirror: Mirror, stride: Int) -> Bool {
  are_couples(@couples, motif, sieve.scattered, mirror, stride)
    and is_laid_out(@probe_offsets, motif, sieve.probe, mirror, stride)
}

// Whether place k of `symbols` has at least this many clashes, or has the probe on one color.
pub spec fn Mesh.supports(self, bound: Int, symbols: [Char], k: Int) -> Bool {
  bound <= clash_count(@couples, symbols, k) or is_plain(@probe_offsets, symbols, k)
}

// Any number that's too many for a find says only that.
pub spec fn is_bound(count: Int, overlay: Overlay) -> Bool {
  overlay.has_at_least(min(count, overlay.motif.max_off + 1))
}

pub proof fn bound_holds(
  overlay: Overlay,
  sieve: Sieve,
  mesh: Mesh,
  symbols: [Char],
  k: Int,
  bound: Int,
) {
  require sieve.is_for(overlay.motif), is_over(overlay, symbols, k)
  require mesh.is_for(sieve, overlay.motif, overlay.mirror, overlay.sheet.stride)
  require mesh.supports(bound, symbols, k)
  claim is_bound(bound, overlay)

  clashes_are_off(overlay, sieve.scattered, mesh.couples, symbols, k)
  plain_is_off(overlay, sieve.probe, mesh.probe_offsets, symbols, k)
}

// The couples.

spec fn are_couples(
  couples: [Couple],
  motif: Loose,
  scattered: [Stitch],
  mirror: Mirror,
  stride: Int,
) -> Bool {
  couples.size == scattered.size / 2 and every i, couple in couples {
    couple.first == motif.offset_of(scattered[2 * i], mirror, stride)
      and couple.second == motif.offset_of(scattered[2 * i + 1], mirror, stride)
      and couple.if_same == Int(scattered[2 * i].color != scattered[2 * i + 1].color)
  }
}

spec fn Couple.clashes_at(self, symbols: [Char], k: Int) -> Bool {
  (symbol_at(symbols, @first + k) == symbol_at(symbols, @second + k)) == (@if_same == 1)
}

spec fn clash_count(couples: [Couple], symbols: [Char], k: Int) -> Int {
  couples.count(couple => couple.clashes_at(symbols, k))
}

// Whether place k of `symbols` is the overlay's.
pub spec fn is_over(overlay: Overlay, symbols: [Char], k: Int) -> Bool {
  every stitch in overlay.motif.stitches {
    offset = overlay.motif.offset_of(stitch, overlay.mirror, overlay.sheet.stride)
    symbol_at(symbols, offset + k) == overlay.under(stitch)
  }
}

proof fn clashes_are_off(
  overlay: Overlay,
  scattered: [Stitch],
  couples: [Couple],
  symbols: [Char],
  k: Int,
) {
  require is_permutation(scattered, overlay.motif.stitches), is_over(overlay, symbols, k)
  require are_couples(couples, overlay.motif, scattered, overlay.mirror, overlay.sheet.stride)
  claim overlay.has_at_least(clash_count(couples, symbols, k))

  prove every pairing: List<Char> {
    if overlay.allows(pairing) { overlay.off(pairing) >= clash_count(couples, symbols, k) }
  } by {
    if overlay.allows(pairing) {
      first_couples(overlay, scattered, couples, symbols, k, pairing, couples.size)
    }
  }
}

spec fn off_among(overlay: Overlay, stitches: [Stitch], pairing: [Char]) -> Int {
  stitches.count(stitch => overlay.is_off(stitch, pairing))
}

proof fn first_couples(
  overlay: Overlay,
  scattered: [Stitch],
  couples: [Couple],
  symbols: [Char],
  k: Int,
  pairing: [Char],
  count: Int,
) {
  require is_permutation(scattered, overlay.motif.stitches), is_over(overlay, symbols, k)
  require are_couples(couples, overlay.motif, scattered, overlay.mirror, overlay.sheet.stride)
  require overlay.allows(pairing), 0 <= count <= couples.size
  claim clash_count(couples[..count], symbols, k)
    <= off_among(overlay, scattered[..2 * count], pairing)

  if count > 0 {
    first_couples(overlay, scattered, couples, symbols, k, pairing, count - 1)

    // A couple that clashes has a stitch that's off.
    (first, second) = (scattered[2 * count - 2], scattered[2 * count - 1])
    prove if couples[count - 1].clashes_at(symbols, k) {
      overlay.is_off(first, pairing) or overlay.is_off(second, pairing)
    }
  }
}

// The probe.

spec fn is_plain(offsets: [Size], symbols: [Char], k: Int) -> Bool {
  offsets.size > 0 and every offset in offsets {
    symbol_at(symbols, offset + k) == symbol_at(symbols, offsets[0] + k)
  }
}

spec fn is_probe(probe: [Stitch], motif: Loose) -> Bool {
  probe.is_empty() or any color in 0..motif.palette.size { is_probe_for(color, probe, motif) }
}

spec fn is_probe_for(color: Int, probe: [Stitch], motif: Loose) -> Bool {
  others = motif.stitches.filter(stitch => stitch.color != color)
  others.size > 0
    and probe
      == motif.stitches.filter(stitch => stitch.color == color)
        + others[..min(others.size, motif.max_off + 1)]
}

spec fn is_laid_out(
  offsets: [Size],
  motif: Loose,
  probe: [Stitch],
  mirror: Mirror,
  stride: Int,
) -> Bool {
  offsets.size == probe.size
    and every i, stitch in probe { offsets[i] == motif.offset_of(stitch, mirror, stride) }
}

proof fn plain_is_off(overlay: Overlay, probe: [Stitch], offsets: [Size], symbols: [Char], k: Int) {
  require is_probe(probe, overlay.motif), is_over(overlay, symbols, k)
  require is_laid_out(offsets, overlay.motif, probe, overlay.mirror, overlay.sheet.stride)
  claim if is_plain(offsets, symbols, k) { overlay.has_at_least(overlay.motif.max_off + 1) }

  if is_plain(offsets, symbols, k) {
    symbol = symbol_at(symbols, offsets[0] + k)
    prove every i, stitch in probe { overlay.under(stitch) == symbol }

    prove every color in 0..overlay.motif.palette.size {
      every pairing: List<Char> {
        if is_probe_for(color, probe, overlay.motif) and overlay.allows(pairing) {
          overlay.off(pairing) > overlay.motif.max_off
        }
      }
    } by {
      if is_probe_for(color, probe, overlay.motif) and overlay.allows(pairing) {
        others_are_off(overlay, probe, color, symbol, pairing)
      }
    }
  }
}

proof fn others_are_off(
  overlay: Overlay,
  probe: [Stitch],
  color: Int,
  symbol: Char,
  pairing: [Char],
) {
  spec motif = overlay.motif

  require 0 <= color < motif.palette.size, is_probe_for(color, probe, motif)
  require overlay.allows(pairing), every stitch in probe { overlay.under(stitch) == symbol }

  claim overlay.off(pairing) > motif.max_off

  others = motif.stitches.filter(stitch => stitch.color != color)
  first = others[..min(others.size, motif.max_off + 1)]

  // The rarest color takes the symbol, so the probe's other stitches are off.
  prove pairing[color] == symbol
  prove every stitch in first { overlay.is_off(stitch, pairing) } by { prove probe.has(stitch) }

  // Another color keeps a stitch, so the probe can't have had them all.
  prove motif.stitches.has(others[0])
  prove any stitch in others { not overlay.is_off(stitch, pairing) }
  prove off_among(overlay, first, pairing) == motif.max_off + 1
}
