// Rounds where each check goes, for --decimals, but only as far as that check still works.
import ./checks { Check }
import ./gauges { miss }
import ./mutants { Mutant }
import ./pipeline { Vector }
import ./rounding { Places }
import ./tolerances { Tolerance }
import ./transform { Transform }

// Returns the fewest checks, with each target rounded to the fewest places, from `places` up, with
// which that check still works.
pub fn fewest(
  survivors: [Mutant],
  equivalents: [Mutant],
  tolerance: Tolerance,
  places: Places,
) -> List<Check> {
  proved require every mutant in equivalents { tolerance.tolerates(mutant) }

  // These are the checks that were picked, so some corner still catches each survivor that matters.
  claim result.size == checks.fewest(survivors, tolerance).size
  claim every index, check in checks.fewest(survivors, tolerance) {
    is_rounding_of(result[index], check, places)
  }

  // Each check, by itself, passes on the original and on all that's equivalent or tolerated, and
  // fails on all that its corner catches.
  claim every check in result { spares_original(check, tolerance) }
  claim every check in result {
    every mutant in equivalents { not checks.kills(check, mutant, tolerance) }
  }

  claim every check in result { sorts_survivors(check, survivors, tolerance) }

  harmless = equivalents + survivors.filter(mutant => tolerance.tolerates(mutant))
  var rounded = List<Check>()
  for check in checks.fewest(survivors, tolerance) {
    // The prover can do without this, but then has to search for much longer.
    invariant every done in rounded { sorts_survivors(done, survivors, tolerance) }

    shortest = shortest_that_works(check, harmless, tolerance, places)
    prove sorts_survivors(shortest, survivors, tolerance)
    rounded.push(shortest)
  }

  rounded
}

spec fn spares_original(check: Check, tolerance: Tolerance) -> Bool {
  original = tolerance.gauge.original.value
  identical(check.target, original.transform_point(check.corner))
    or tolerance.is_met_by(original, check.corner, check.target)
}

// Says that a check fails on each survivor that its corner catches, and passes on the tolerated
// ones.
spec fn sorts_survivors(check: Check, survivors: [Mutant], tolerance: Tolerance) -> Bool {
  every mutant in survivors {
    (if tolerance.catches(check.corner, mutant) { checks.kills(check, mutant, tolerance) })
      and (if tolerance.tolerates(mutant) { not checks.kills(check, mutant, tolerance) })
  }
}

// Says that only the target has changed, if anything has, and that it has at least `places`.
spec fn is_rounding_of(check: Check, full: Check, places: Places) -> Bool {
  identical(check.corner, full.corner)
    and identical(check.caught, full.caught)
    and (identical(check.target, full.target)
      or any count in places..=15 { identical(check.target, rounded_to(full.target, count)) })
}

// The check has to go on passing on the `harmless` mutants, and failing on those that it caught.
fn shortest_that_works(
  check: Check,
  harmless: [Mutant],
  tolerance: Tolerance,
  places: Places,
) -> Check {
  proved require identical(check.target, tolerance.gauge.target_of(check.corner))
  proved require every mutant in harmless { not checks.kills(check, mutant, tolerance) }
  proved require every mutant in check.caught { checks.kills(check, mutant, tolerance) }
  claim spares_original(result, tolerance) and is_rounding_of(result, check, places)
  claim every mutant in harmless { not checks.kills(result, mutant, tolerance) }
  claim every mutant in check.caught { checks.kills(result, mutant, tolerance) }

  var tried = check
  for count in places..=rounding.max_places {
    tried.target = rounded_to(check.target, count)
    if surely_works(tried, harmless, tolerance) { return tried }
  }

  check
}

fn rounded_to(point: Vector, places: Places) -> Vector {
  point.map(number => rounding.to_places(number, places))
}

fn surely_works(check: Check, harmless: [Mutant], tolerance: Tolerance) -> Bool {
  landing(tolerance.gauge.original.value, check, tolerance) == :within
    and harmless.all(mutant => landing(mutant.matrix, check, tolerance) == :within)
    and check.caught.all(mutant => landing(mutant.matrix, check, tolerance) == :beyond)
}

// Where a matrix puts a check's corner, compared with the tolerance around its target.
type Landing =
  | within
  | beyond      // This includes an overflow.
  | borderline  // A test's own float errors could decide it.

fn landing(matrix: Transform, check: Check, tolerance: Tolerance) -> Landing {
  claim if result == :within { tolerance.is_met_by(matrix, check.corner, check.target) }
  claim if result == :beyond { not tolerance.is_met_by(matrix, check.corner, check.target) }

  distance = miss(matrix, check.corner, check.target)
  if (distance - tolerance.most).abs() < tolerance.finest { return :borderline }
  if distance <= tolerance.most { :within } else { :beyond }
}
