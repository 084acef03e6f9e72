// Why a place has at least as many stitches off as it has clashes.
part of sieve

pub spec fn are_couples(
  couples: [Couple],
  motif: Loose,
  scattered: [Stitch],
  mirror: Mirror,
  stride: Int,
) -> Bool {
  couples.size == scattered.size / 2 and every i, couple in couples {
    couple.first == motif.offset_of(scattered[2 * i], mirror, stride)
      and couple.second == motif.offset_of(scattered[2 * i + 1], mirror, stride)
      and couple.if_same == Int(scattered[2 * i].color != scattered[2 * i + 1].color)
  }
}

spec fn Couple.clashes_at(self, symbols: [Char], k: Int) -> Bool {
  (symbol_at(symbols, @first + k) == symbol_at(symbols, @second + k)) == (@if_same == 1)
}

pub spec fn clash_count(couples: [Couple], symbols: [Char], k: Int) -> Int {
  couples.count(couple => couple.clashes_at(symbols, k))
}

// Whether place k of `symbols` is the overlay's.
pub spec fn is_over(overlay: Overlay, symbols: [Char], k: Int) -> Bool {
  every stitch in overlay.motif.stitches {
    offset = overlay.motif.offset_of(stitch, overlay.mirror, overlay.sheet.stride)
    symbol_at(symbols, offset + k) == overlay.under(stitch)
  }
}

pub proof fn clashes_are_off(
  overlay: Overlay,
  scattered: [Stitch],
  couples: [Couple],
  symbols: [Char],
  k: Int,
) {
  require is_permutation(scattered, overlay.motif.stitches), is_over(overlay, symbols, k)
  require are_couples(couples, overlay.motif, scattered, overlay.mirror, overlay.sheet.stride)
  claim overlay.has_at_least(clash_count(couples, symbols, k))

  prove every pairing: List<Char> {
    if overlay.allows(pairing) { overlay.off(pairing) >= clash_count(couples, symbols, k) }
  } by {
    if overlay.allows(pairing) {
      first_couples(overlay, scattered, couples, symbols, k, pairing, couples.size)
    }
  }
}

spec fn off_among(overlay: Overlay, stitches: [Stitch], pairing: [Char]) -> Int {
  stitches.count(stitch => overlay.is_off(stitch, pairing))
}

proof fn first_couples(
  overlay: Overlay,
  scattered: [Stitch],
  couples: [Couple],
  symbols: [Char],
  k: Int,
  pairing: [Char],
  count: Int,
) {
  require is_permutation(scattered, overlay.motif.stitches), is_over(overlay, symbols, k)
  require are_couples(couples, overlay.motif, scattered, overlay.mirror, overlay.sheet.stride)
  require overlay.allows(pairing), 0 <= count <= couples.size
  claim clash_count(couples[..count], symbols, k)
    <= off_among(overlay, scattered[..2 * count], pairing)

  if count > 0 {
    first_couples(overlay, scattered, couples, symbols, k, pairing, count - 1)
    (first, second) = (scattered[2 * count - 2], scattered[2 * count - 1])
    prove if couples[count - 1].clashes_at(symbols, k) {
      overlay.is_off(first, pairing) or overlay.is_off(second, pairing)
    }
  }
}
