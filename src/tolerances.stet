// Decides which mutants keep every point of the box within the user's tolerance.
import printf
import vectors { vec3 }
import ./gauges { Gauge, length_of, miss }
import ./mutants { Mutant }
import ./mutation { Id }
import ./pipeline { Vector }
import ./transform { Transform }

// A point of the gauge's box may land up to `most` from its target. `finest` is the least that
// `most` could be, which is how far float errors alone could move a corner.
pub type Tolerance { pub readonly gauge: Gauge, pub readonly most: F64, pub readonly finest: F64 }

pub type Error = not_positive | too_fine(limit: F64) | equivalent_too_far(Id, distance: F64)

pub fn Error.message(self) -> Text {
  match self {
    :not_positive => "--tolerance has to be more than 0"
    :too_fine(limit) => {
      "--tolerance is so fine that rounding alone could fail a check. "
        + "The limit for this pipeline and box is about {printf.format_double(limit, 'g', 3)}"
    }
    :equivalent_too_far(id, distance) if not distance.is_finite() => {
      "--tolerance can't be met, since the equivalent mutant {id.label()} overflows on a corner"
    }
    :equivalent_too_far(id, distance) => {
      "--tolerance is so fine that the equivalent mutant {id.label()} could fail a check. "
        + "It moves a corner by about {printf.format_double(distance, 'g', 3)}"
    }
  }
}

pub fn Tolerance.new(gauge: Gauge, most: F64) -> Tolerance {
  claim if succeeds {
    identical(result.gauge, gauge) and identical(result.most, most)
  }

  if most <= 0.0 { fail Error.not_positive }
  finest = finest_for(gauge)
  if most < finest { fail Error.too_fine(finest) }
  Tolerance { gauge, most, finest }
}

// Returns how far float errors could move a corner, if those in the matrix all added up.
fn finest_for(gauge: Gauge) -> F64 {
  reach = gauge.corners[0].abs().max(gauge.corners[7].abs())
  var errors = [0.0; 3]
  for row in 0..3 {
    for column, factor in [reach.x, reach.y, reach.z, 1.0] {
      errors[row] += gauge.original.fine_error(4 * row + column) * factor
    }
  }

  length_of(vec3(errors[0], errors[1], errors[2]))
}

// Says that a matrix passes a check that a point goes to `target`, in 64-bit floats.
pub spec fn Tolerance.is_met_by(self, matrix: Transform, point: Vector, target: Vector) -> Bool {
  length_of(matrix.transform_point(point) - target) <= @most
}

// Says whether a mutant puts a point past the tolerance, or overflows on it.
pub fn Tolerance.catches(self, point: Vector, mutant: Mutant) -> Bool {
  not miss(mutant.matrix, point, @gauge.target_of(point)) <= @most
}

// The distance is convex, so no point of the box moves farther than all of its corners do.
pub fn Tolerance.tolerates(self, mutant: Mutant) -> Bool {
  claim result == every corner in @gauge.corners {
    @is_met_by(mutant.matrix, corner, @gauge.original.value.transform_point(corner))
  }

  not @gauge.corners.any(corner => @catches(corner, mutant))
}

// Fails if an equivalent mutant puts a corner past the tolerance. That can happen since equivalence
// allows errors in the 12th digit, and `finest` only allows for those in the 14th.
pub fn Tolerance.check_equivalents(self, mutants: [Mutant]) {
  claim succeeds == every mutant in mutants {
    if mutant.is_equivalent { @tolerates(mutant) }
  }

  too_far = mutants.filter(mutant => mutant.is_equivalent and not @tolerates(mutant))
  if too_far.max_by(mutant => worst_miss(mutant, @gauge)) is some(worst) {
    fail Error.equivalent_too_far(worst.id, worst_miss(worst, @gauge))
  }
}

// It's infinite if the mutant overflows on a corner.
fn worst_miss(mutant: Mutant, gauge: Gauge) -> F64 {
  var worst = 0.0
  for corner in gauge.corners {
    worst = max(worst, miss(mutant.matrix, corner, gauge.target_of(corner)))
  }

  if worst.is_finite() { worst } else { F64.infinity() }
}
