// Compares a view's stitches with the copies of a chart (matcher.stet), a patch at a time.
import ./blocks { byte_at, is_set }
import ./patches { Patch, both, either, filled, has_place, is_empty, patch_size, unlike, without }

// How many stitches are checked between looks at whether any place is left.
const stitches_per_look = 16

// Where a stitch is in the copies, and where the first one of its color is.
pub data Stitch { offset: Size, anchor: Size, yarn: u8 }  // `yarn` is all ones or all zeros.

// Whether the place in row r of byte `at` has the bits of the first `count` stitches.
pub spec fn has_yarns(
  stitches: [Stitch],
  count: Int,
  copies: [u8],
  at: Int,
  r: Int,
  is_opposite: Bool,
) -> Bool {
  every i in 0..min(count, stitches.size) {
    is_set(byte_at(copies, at + stitches[i].offset), r)
      == (is_set(stitches[i].yarn, r) != is_opposite)
  }
}

// Returns the places in `as_is` whose bits are all the view's, and those in `opposite` where none
// is.
pub inline fn match_yarns(
  stitches: [Stitch],
  copies: [u8],
  at: Int,
  as_is: Patch,
  opposite: Patch,
) -> Patch {
  claim every j in 0..patch_size {
    every r in 0..8 {
      has_place(result, j, r)
        == ((has_place(as_is, j, r)
            and has_yarns(stitches, stitches.size, copies, at + j, r, false))
          or (has_place(opposite, j, r)
            and has_yarns(stitches, stitches.size, copies, at + j, r, true)))
    }
  }

  bits = copies[at..]
  var same = as_is, different = opposite, done = 0
  loop {
    invariant have_yarns(same, as_is, stitches, done, copies, at, false)
    invariant have_yarns(different, opposite, stitches, done, copies, at, true)

    end = min(done + stitches_per_look, stitches.size)
    for i, stitch in stitches[done..end] {
      invariant have_yarns(same, as_is, stitches, done + i, copies, at, false)
      invariant have_yarns(different, opposite, stitches, done + i, copies, at, true)

      wrong = unlike(patches.load(bits, stitch.offset), filled(stitch.yarn))
      prove every j in 0..patch_size {
        every r in 0..8 {
          has_place(wrong, j, r)
            == (is_set(byte_at(copies, at + j + stitch.offset), r) != is_set(stitch.yarn, r))
        }
      }

      same = without(same, wrong)
      different = both(different, wrong)
    }

    done = end
    left = either(same, different)
    if done == stitches.size or is_empty(left) { return left }
  }
}

spec fn have_yarns(
  left: Patch,
  places: Patch,
  stitches: [Stitch],
  count: Int,
  copies: [u8],
  at: Int,
  is_opposite: Bool,
) -> Bool {
  every j in 0..patch_size {
    every r in 0..8 {
      has_place(left, j, r)
        == (has_place(places, j, r) and has_yarns(stitches, count, copies, at + j, r, is_opposite))
    }
  }
}

// The copies of each bit of the colors, one after another.
pub data Planes { bytes: [u8], count: Int, size: Size }

pub spec fn Planes.bit(self, plane: Int, at: Int, r: Int) -> Bool {
  opaque
  is_set(byte_at(@bytes, plane * @size + at), r)
}

// Whether the first `count` bits of two colors are the same.
pub spec fn Planes.agree(self, count: Int, first: Int, second: Int, r: Int) -> Bool {
  every plane in 0..count { @bit(plane, first, r) == @bit(plane, second, r) }
}

// Whether the first `count` of the view's colors are all different ones in the chart.
pub spec fn Planes.are_apart(self, anchors: [Size], count: Int, at: Int, r: Int) -> Bool {
  every color in 0..min(count, anchors.size) { @is_apart(anchors, color, color, at, r) }
}

pub spec fn Planes.is_apart(
  self,
  anchors: [Size],
  color: Int,
  count: Int,
  at: Int,
  r: Int,
) -> Bool {
  0 <= color < anchors.size and every other in 0..min(count, anchors.size) {
    not @agree(@count, at + anchors[color], at + anchors[other], r)
  }
}

// Whether a plane has the same bit for each of the first `count` stitches as for its anchor.
pub spec fn Planes.is_steady(
  self,
  stitches: [Stitch],
  count: Int,
  plane: Int,
  at: Int,
  r: Int,
) -> Bool {
  every i in 0..min(count, stitches.size) {
    @bit(plane, at + stitches[i].offset, r) == @bit(plane, at + stitches[i].anchor, r)
  }
}

pub spec fn Planes.are_steady(self, stitches: [Stitch], count: Int, at: Int, r: Int) -> Bool {
  every plane in 0..count { @is_steady(stitches, stitches.size, plane, at, r) }
}

// Returns those of the places where no two of the view's colors share one of the chart's.
pub inline fn Planes.keep_apart(self, anchors: [Size], at: Size, places: Patch) -> Patch {
  claim every j in 0..patch_size {
    every r in 0..8 {
      has_place(result, j, r)
        == (has_place(places, j, r) and @are_apart(anchors, anchors.size, at + j, r))
    }
  }

  var left = places
  for color in 1..anchors.size {
    invariant every j in 0..patch_size {
      every r in 0..8 {
        has_place(left, j, r) == (has_place(places, j, r) and @are_apart(anchors, color, at + j, r))
      }
    }

    spec before = left
    for other, anchor in anchors[..color] {
      invariant every j in 0..patch_size {
        every r in 0..8 {
          has_place(left, j, r)
            == (has_place(before, j, r) and @is_apart(anchors, color, other, at + j, r))
        }
      }

      left = both(left, @compare(at, anchors[color], anchor))
    }

    if is_empty(left) { return left }
  }

  left
}

// Returns the places where the stitches at two offsets have different colors.
inline fn Planes.compare(self, at: Size, first: Size, second: Size) -> Patch {
  claim every j in 0..patch_size {
    every r in 0..8 {
      has_place(result, j, r) == not @agree(@count, at + j + first, at + j + second, r)
    }
  }

  var found = filled(0)
  for plane in 0..@count {
    invariant every j in 0..patch_size {
      every r in 0..8 {
        has_place(found, j, r) == not @agree(plane, at + j + first, at + j + second, r)
      }
    }

    found = either(found, @compare_bit(plane, at, first, second))
  }

  found
}

inline fn Planes.compare_bit(self, plane: Int, at: Size, first: Size, second: Size) -> Patch {
  claim every j in 0..patch_size {
    every r in 0..8 {
      has_place(result, j, r) == (@bit(plane, at + j + first, r) != @bit(plane, at + j + second, r))
    }
  }

  bits = @bytes[plane * @size + at..]
  unlike(patches.load(bits, first), patches.load(bits, second))
}

// Returns those of the places where each of the view's colors is a single one of the chart's.
pub inline fn Planes.keep_steady(self, stitches: [Stitch], at: Size, places: Patch) -> Patch {
  claim every j in 0..patch_size {
    every r in 0..8 {
      has_place(result, j, r)
        == (has_place(places, j, r) and @are_steady(stitches, @count, at + j, r))
    }
  }

  var left = places
  for plane in 0..@count {
    spec before = left
    var done = 0
    while done < stitches.size {
      invariant 0 <= done <= stitches.size and @have_steady(left, before, stitches, done, plane, at)

      if is_empty(left) { return left }
      end = min(done + stitches_per_look, stitches.size)
      for i, stitch in stitches[done..end] {
        invariant @have_steady(left, before, stitches, done + i, plane, at)

        left = without(left, @compare_bit(plane, at, stitch.offset, stitch.anchor))
      }

      done = end
    }
  }

  left
}

spec fn Planes.have_steady(
  self,
  left: Patch,
  places: Patch,
  stitches: [Stitch],
  count: Int,
  plane: Int,
  at: Int,
) -> Bool {
  every j in 0..patch_size {
    every r in 0..8 {
      has_place(left, j, r)
        == (has_place(places, j, r) and @is_steady(stitches, count, plane, at + j, r))
    }
  }
}
