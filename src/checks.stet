// Picks the fewest corners for a test to check, so that it catches every survivor that matters.
import ./mutants { Mutant }
import ./pipeline { Vector }
import ./tolerances { Tolerance }

// `target` is where the original puts the corner, either in full or rounded. `caught` has the
// survivors that the corner catches.
pub data Check { corner: Vector, target: Vector, caught: List<Mutant> }

// A set of corners, with the first in the highest bit. So of two sets of one size, the one whose
// corners come earlier is the larger number.
type Corners = u8

fn only(index: Int) -> Corners {
  require 0 <= index < 8

  u8(0x80) >> index
}

fn has(set: Corners, index: Int) -> Bool {
  require 0 <= index < 8

  (set & only(index)) != 0
}

fn members(set: Corners) -> List<Int> {
  claim result.size == set.count_ones()
  claim every index in result { 0 <= index < 8 }
  claim every index in 0..8 { result.has(index) == has(set, index) }

  [0, 1, 2, 3, 4, 5, 6, 7].filter(index => has(set, index))
}

proof fn overlap_has_member(a: Corners, b: Corners) {
  claim ((a & b) != 0) == any index in 0..8 { has(a, index) and has(b, index) }
}

pub fn fewest(survivors: [Mutant], tolerance: Tolerance) -> List<Check> {
  claim every check in result { is_true(check, survivors, tolerance) }

  // No survivor that matters gets past the checks.
  claim every mutant in survivors {
    tolerance.tolerates(mutant) or any check in result { tolerance.catches(check.corner, mutant) }
  }

  // No check fails on a mutant that's within the tolerance.
  claim every check in result {
    every mutant: Mutant {
      if tolerance.tolerates(mutant) { not kills(check, mutant, tolerance) }
    }
  }

  claim every set: Corners {
    if catches_all(set, survivors, tolerance) { result.size <= set.count_ones() }
  }

  catchers = survivors.map(mutant => catchers_of(mutant, tolerance))
  chosen = smallest_cover(catchers)
  prove catches_all(chosen, survivors, tolerance)
  checks =
    members(chosen).map(index => check_at(tolerance.gauge.corners[index], survivors, tolerance))
  prove every index in 0..8 {
    if has(chosen, index) {
      any check in checks { identical(check.corner, tolerance.gauge.corners[index]) }
    }
  }

  checks
}

// Says that a test with this check fails on a mutant.
pub spec fn kills(check: Check, mutant: Mutant, tolerance: Tolerance) -> Bool {
  not tolerance.is_met_by(mutant.matrix, check.corner, check.target)
}

// Says that a check is of a corner, that the original meets it, and that it names what it catches.
spec fn is_true(check: Check, survivors: [Mutant], tolerance: Tolerance) -> Bool {
  (any corner in tolerance.gauge.corners { identical(corner, check.corner) })
    and identical(check.target, tolerance.gauge.original.value.transform_point(check.corner))
    and check.target.is_finite()
    and identical(check.caught, survivors.filter(mutant => tolerance.catches(check.corner, mutant)))
}

spec fn catches_all(set: Corners, survivors: [Mutant], tolerance: Tolerance) -> Bool {
  every mutant in survivors {
    tolerance.tolerates(mutant) or is_caught_by(set, mutant, tolerance)
  }
}

spec fn is_caught_by(set: Corners, mutant: Mutant, tolerance: Tolerance) -> Bool {
  any index in 0..8 {
    has(set, index) and tolerance.catches(tolerance.gauge.corners[index], mutant)
  }
}

fn check_at(corner: Vector, survivors: [Mutant], tolerance: Tolerance) -> Check {
  Check {
    corner,
    target: tolerance.gauge.target_of(corner),
    caught: survivors.filter(mutant => tolerance.catches(corner, mutant)),
  }
}

fn catchers_of(mutant: Mutant, tolerance: Tolerance) -> Corners {
  claim (result == 0) == tolerance.tolerates(mutant)
  claim every set: Corners {
    ((result & set) != 0) == is_caught_by(set, mutant, tolerance)
  }

  var catchers: Corners = 0
  for index, corner in tolerance.gauge.corners {
    invariant every at in 0..8 {
      has(catchers, at) == (at < index and tolerance.catches(tolerance.gauge.corners[at], mutant))
    }

    if tolerance.catches(corner, mutant) { catchers |= only(index) }
  }

  prove every set: Corners {
    ((catchers & set) != 0) == is_caught_by(set, mutant, tolerance)
  } by {
    overlap_has_member(catchers, set)
  }

  catchers
}

// Tries all 256 sets, since taking the corner that catches the most can cost an extra check.
fn smallest_cover(catchers: [Corners]) -> Corners {
  claim covers(result, catchers)
  claim every set: Corners {
    if covers(set, catchers) { is_as_good(result, set) }
  }

  var best: Corners = 0xff
  for number in reverse 0..0xff {
    invariant covers(best, catchers) and best >= number

    // Earlier corners are tried first, so a tie keeps them.
    invariant every set: Corners {
      if set >= number and covers(set, catchers) { is_as_good(best, set) }
    }

    tried = u8(number)
    if tried.count_ones() < best.count_ones() and covers(tried, catchers) { best = tried }
  }

  best
}

spec fn is_as_good(a: Corners, b: Corners) -> Bool {
  a.count_ones() < b.count_ones() or (a.count_ones() == b.count_ones() and a >= b)
}

// A survivor that nothing catches is tolerated, so it needs no corner.
fn covers(set: Corners, catchers: [Corners]) -> Bool {
  catchers.all(corners => corners == 0 or (corners & set) != 0)
}
