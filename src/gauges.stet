// Measures how far a mutant moves the points of a box that holds the user's model.
import printf
import vectors { vec3 }
import extra/space
import ./equivalence { Estimate }
import ./mutants { Mutant }
import ./mutation { Id }
import ./parser
import ./pipeline { Vector }
import ./transform { Transform }

// The corners are ordered by x, then y, then z, with low before high. A flat box repeats some.
pub type Gauge {
  pub readonly original: Estimate,
  pub readonly corners: [Vector; 8],
  pub readonly tolerance: F64?,
}
  claim every corner in @corners { @original.value.transform_point(corner).is_finite() }

pub type Error =
  | bad_number(option: Text, parser.Problem)
  | not_six_numbers
  | low_above_high
  | corner_overflows(Vector)
  | tolerance_not_positive
  | tolerance_too_fine(limit: F64)
  | equivalent_too_far(Id, distance: F64)

pub fn Error.message(self) -> Text {
  match self {
    :bad_number(option, problem) => "{option}: {problem.message()}"
    :not_six_numbers => "--box has to be six numbers, X0,Y0,Z0,X1,Y1,Z1"
    :low_above_high => "--box has a low above its high"
    :corner_overflows(corner) => "--box: the corner {pipeline.vector_text(corner)} overflows"
    :tolerance_not_positive => "--tolerance has to be more than 0"
    :tolerance_too_fine(limit) => {
      "--tolerance is so fine that rounding alone could fail a check. "
        + "The limit for this pipeline and box is about {printf.format_double(limit, 'g', 3)}"
    }
    :equivalent_too_far(id, distance) if not distance.is_finite() => {
      "--tolerance can't be met, since the equivalent mutant {id.label()} overflows on a corner"
    }
    :equivalent_too_far(id, distance) => {
      "--tolerance is so fine that the equivalent mutant {id.label()} could fail a check. "
        + "It moves a corner by about {printf.format_double(distance, 'g', 3)}"
    }
  }
}

// `box` and `tolerance` are the options' values, as the user wrote them.
pub fn read(original: Estimate, box: Str, tolerance: Str? = none) -> Gauge {
  claim if succeeds { identical(result.original, original) }
  claim if succeeds { (result.tolerance is none) == (tolerance is none) }

  corners = corners_of(parse_box(box))
  for corner in corners {
    if not original.value.transform_point(corner).is_finite() {
      fail Error.corner_overflows(corner)
    }
  }

  gauge = Gauge { original, corners, tolerance: tolerance.map(parse_tolerance) }
  limit = gauge.finest_tolerance()
  if gauge.tolerance is some(given) and given < limit { fail Error.tolerance_too_fine(limit) }
  gauge
}

fn parse_tolerance(word: Str) -> F64 {
  tolerance = parse_number("--tolerance", word)
  if tolerance <= 0.0 { fail Error.tolerance_not_positive }
  tolerance
}

fn parse_box(text: Str) -> space.Bounds<F64> {
  words = text.split(',').list()
  if words.size != 6 { fail Error.not_six_numbers }
  numbers = words.map(word => parse_number("--box", word))
  low = vec3(numbers[0], numbers[1], numbers[2])
  high = vec3(numbers[3], numbers[4], numbers[5])
  if low.x > high.x or low.y > high.y or low.z > high.z { fail Error.low_above_high }
  space.Bounds { low, high }
}

fn parse_number(option: Str, word: Str) -> F64 {
  parser.parse_number(word) catch problem { fail Error.bad_number(option, problem) }
}

fn corners_of(box: space.Bounds<F64>) -> [Vector; 8] {
  (low, high) = (box.low, box.high)
  [
    vec3(low.x, low.y, low.z),
    vec3(low.x, low.y, high.z),
    vec3(low.x, high.y, low.z),
    vec3(low.x, high.y, high.z),
    vec3(high.x, low.y, low.z),
    vec3(high.x, low.y, high.z),
    vec3(high.x, high.y, low.z),
    vec3(high.x, high.y, high.z),
  ]
}

// Returns the farthest that a mutant puts a point of the box from where the original does. It isn't
// finite if a point or the distance overflows.
pub fn Gauge.shift(self, mutant: Mutant) -> F64 {
  var farthest = 0.0
  for corner in @corners { farthest = max(farthest, @shift_at(corner, mutant.matrix)) }

  farthest
}

fn Gauge.shift_at(self, point: Vector, mutated: Transform) -> F64 {
  distance = @distance_at(point, mutated)
  if not distance.is_finite() { return distance }

  // Subtracting the matrices first keeps the digits that a long move would take from both points.
  original = @original.value
  change = Transform { linear: mutated.linear - original.linear, at: mutated.at - original.at }
  shift = length_of(change.transform_point(point))
  if not shift.is_finite() { return distance }  // The change overflowed, though the points didn't.
  if @is_only_float_error(change, point) { 0.0 } else { shift }
}

// Says whether float errors could explain all that a change in the matrix does to a point.
fn Gauge.is_only_float_error(self, change: Transform, point: Vector) -> Bool {
  gaps = transform.entries(change)
  for row in 0..12 by 4 {
    var moved = 0.0, explained = 0.0
    for column, factor in [point.x, point.y, point.z, 1.0] {
      // An entry that hasn't changed adds no error, however large it is.
      (gap, error) = (gaps[row + column], @original.fine_error(row + column))
      if gap.abs() <= error { continue }
      moved += gap * factor
      explained += error * factor.abs()
    }

    if moved.abs() > explained { return false }
  }

  true
}

// Returns how far float errors could move a corner, if those in the matrix all added up.
fn Gauge.finest_tolerance(self) -> F64 {
  reach = @corners[0].abs().max(@corners[7].abs())
  var errors = [0.0; 3]
  for row in 0..3 {
    for column, factor in [reach.x, reach.y, reach.z, 1.0] {
      errors[row] += @original.fine_error(4 * row + column) * factor
    }
  }

  length_of(vec3(errors[0], errors[1], errors[2]))
}

// Says whether a mutant puts a point past the tolerance, or overflows on it. With no tolerance,
// every point catches every mutant.
pub fn Gauge.catches(self, point: Vector, mutant: Mutant) -> Bool {
  not (@tolerance is some(most) and @distance_at(point, mutant.matrix) <= most)
}

// The distance is convex, so no point of the box moves farther than all of its corners do.
pub fn Gauge.tolerates(self, mutant: Mutant) -> Bool {
  claim result
    == (@tolerance is some(most)
      and every corner in @corners { @distance_at(corner, mutant.matrix) <= most })

  not @corners.any(corner => @catches(corner, mutant))
}

// Says that if a mutant is called equivalent, it keeps every corner within any tolerance that's
// given.
pub spec fn allows_verdict(gauge: Gauge?, mutant: Mutant) -> Bool {
  if mutant.is_equivalent and gauge is some(given) and given.tolerance is not none {
    given.tolerates(mutant)
  }
}

// Fails if an equivalent mutant puts a corner past the tolerance. That can happen since equivalence
// allows errors in the 12th digit, and `read` only allows for those in the 14th.
pub fn Gauge.check_equivalents(self, mutants: [Mutant]) {
  claim succeeds == every mutant in mutants { allows_verdict(self, mutant) }

  if @tolerance is none { return }
  too_far = mutants.filter(mutant => mutant.is_equivalent and not @tolerates(mutant))
  if too_far.max_by(mutant => @farthest_distance(mutant)) is some(worst) {
    fail Error.equivalent_too_far(worst.id, @farthest_distance(worst))
  }
}

// Unlike `shift`, this is what a test would find, float errors and all. It's infinite on an
// overflow.
fn Gauge.farthest_distance(self, mutant: Mutant) -> F64 {
  var farthest = 0.0
  for corner in @corners {
    farthest = max(farthest, @distance_at(corner, mutant.matrix))
  }

  if farthest.is_finite() { farthest } else { F64.infinity() }
}

// Says that a matrix passes a check that a point goes to `target`, in 64-bit floats.
pub spec fn Gauge.is_met_by(self, matrix: Transform, point: Vector, target: Vector) -> Bool {
  @tolerance is some(most) and length_of(matrix.transform_point(point) - target) <= most
}

// Says whether a matrix passes a check that a point goes to `target`, whatever the test's float
// errors.
pub fn Gauge.surely_passes(self, point: Vector, target: Vector, matrix: Transform) -> Bool {
  claim if result { @is_met_by(matrix, point, target) }

  @is_clearly_within(miss(matrix, point, target)) == true
}

// Says whether a matrix fails such a check, or overflows on it, whatever the test's float errors.
pub fn Gauge.surely_fails(self, point: Vector, target: Vector, matrix: Transform) -> Bool {
  claim if result { not @is_met_by(matrix, point, target) }

  @is_clearly_within(miss(matrix, point, target)) == false
}

// Returns none if there's no tolerance, or the distance is so near it that float errors could
// decide.
fn Gauge.is_clearly_within(self, distance: F64) -> Bool? {
  most = try @tolerance
  if (distance - most).abs() < @finest_tolerance() { none } else { distance <= most }
}

// Returns the distance that a test would find, by applying each matrix to the point.
fn Gauge.distance_at(self, point: Vector, mutated: Transform) -> F64 {
  miss(mutated, point, @original.value.transform_point(point))
}

// Returns how far from `target` a matrix puts a point.
fn miss(matrix: Transform, point: Vector, target: Vector) -> F64 {
  length_of(matrix.transform_point(point) - target)
}

// The squares in `Vector.length` overflow or vanish long before the length does.
fn length_of(vector: Vector) -> F64 { vector.x.hypot(vector.y).hypot(vector.z) }
