// Decides whether two pipelines have the same transform, apart from float errors.
//
// No fixed margin would do. Float errors can be large in a small result, where a long translation
// cancels out, and a real change can be tiny, in a model that's scaled down. So each pipeline is
// also evaluated several times with an error in the 12th digit of every step, and how far an entry
// of the matrix then moves is the estimate of that entry's error.
import random
import vectors { vec3 }
import ./pipeline { Action, Pipeline, Vector }
import ./transform { Matrix, Transform }

// This is about a thousand times a step's real float error. With that margin, the chance that
// every trial moves an entry less than its real error did is negligible.
const step_error = 1e-12
const trial_count = 8

// An error in the 12th digit is this many times one in the 14th, which is nearer to a real one.
const fourteenth_digit_ratio = 100.0

type Shrinkage = F64 where 0.0 <= it <= 1.0

// `errors` has how far errors in the 12th digit move each of `transform.entries`. `unit` stands in
// for the size of a matrix whose entries cancel out or are flattened.
pub type Estimate {
  pub readonly value: Transform,
  pub readonly errors: [F64; 12],
  pub readonly unit: Shrinkage,
}
  claim every index in 0..12 { suits(@errors[index], transform.entries(@value)[index]) }

// No error is negative, and an entry that overflowed has no finite one.
spec fn suits(error: F64, entry: F64) -> Bool {
  if error.is_finite() { error >= 0.0 and entry.is_finite() }
}

// The reasons that nothing can be compared with a transform.
pub table Flaw | message: Str {
  overflows    | "the transform overflows"
  unstable     | "the transform is lost in rounding errors, so its mutants can't be compared with it"
}

pub fn estimate(pipeline: Pipeline) -> Estimate {
  claim identical(result.value, transform.of_pipeline(pipeline))

  value = transform.evaluate(pipeline)
  var errors = [0.0; 12]
  var rng = random.new(0)  // The seed is fixed, so that every run gives the same verdicts.
  for done in 0..trial_count {
    invariant every at in 0..12 { errors[at].is_nan() or errors[at] >= 0.0 }
    invariant done == 0 or every at in 0..12 { suits(errors[at], transform.entries(value)[at]) }

    trial = transform.evaluate_with(pipeline, (action, exact) => perturb(action, exact, edit rng))
    for index, gap in gaps(value, trial) {
      invariant every at in 0..12 { errors[at].is_nan() or errors[at] >= 0.0 }
      invariant every at in 0..index { suits(errors[at], transform.entries(value)[at]) }

      errors[index] = max(errors[index], gap)
    }
  }

  Estimate { value, errors, unit: unit_of(pipeline) }
}

// Returns what's left of a length of 1 after each scale that shrinks every axis.
fn unit_of(pipeline: Pipeline) -> Shrinkage {
  var units = List<Shrinkage>()
  for step in pipeline.steps {
    units.push(match step.action {
      :scale(factors) if 0.0 < factors.max_abs_component() < 1.0 => factors.max_abs_component()
      :compose(first, second) => units[first] * units[second]
      else => 1.0
    })
  }

  max(units[units.size - 1], F64.smallest_normal())
}

// Returns how far errors in the 14th digit of each step move an entry of the matrix.
pub fn Estimate.fine_error(self, index: Int) -> F64 { @errors[index] / fourteenth_digit_ratio }

pub fn Estimate.flaw(self) -> Flaw? {
  claim (result is none) == every index in 0..12 {
    @errors[index].is_finite() and not @errors[index] > @most_accepted(index)
  }

  if not @errors.all(error => error.is_finite()) { return :overflows }

  for index, error in @errors {
    // The translation may well be 0 after a long move there and back, so only errors in the 14th
    // digit count there. Its real errors are then still well under the limit.
    slack = if is_translation(index) { fourteenth_digit_ratio } else { 1.0 }
    if error > @error_limit(index) * slack { return :unstable }
  }

  none
}

spec fn Estimate.most_accepted(self, index: Int) -> F64 {
  thousandth_for(@value, index, @unit) * if index % 4 == 3 { 100.0 } else { 1.0 }
}

// Returns 0.1% of the largest entry, or of `unit` if that's more. A long translation doesn't count
// toward the size of the 3 by 3 part.
spec fn thousandth_for(value: Transform, index: Int, unit: F64) -> F64 {
  moved = if index % 4 == 3 {
    max(max(value.at.x.abs(), value.at.y.abs()), value.at.z.abs())
  } else {
    0.0
  }

  0.001 * max(max(largest_entry(value.linear), moved), unit)
}

// Returns the most that one pipeline's errors may explain of a gap in an entry.
fn Estimate.error_limit(self, index: Int) -> F64 {
  require 0 <= index < 12
  claim identical(result, thousandth_for(@value, index, @unit))
  claim if every at in 0..12 { transform.entries(@value)[at].is_finite() } {
    0.0 <= result <= thousandth_for(@value, index, 1.0)
  }

  moved = if is_translation(index) { @value.at.max_abs_component() } else { 0.0 }
  1e-3 * max(max(largest_entry(@value.linear), moved), @unit)
}

fn is_translation(index: Int) -> Bool { index % 4 == 3 }

pub spec fn have_same_matrix(a: Transform, b: Transform) -> Bool {
  every index in 0..12 { transform.entries(a)[index] == transform.entries(b)[index] }
}

// Says that the mutant didn't overflow, and that no entry of it is over 0.2% from the original's.
pub spec fn are_near(original: Transform, mutant: Transform) -> Bool {
  every index in 0..12 { is_near_at(original, mutant, index) }
}

spec fn is_near_at(original: Transform, mutant: Transform, index: Int) -> Bool {
  require 0 <= index < 12

  gap = gap_at(original, mutant, index)
  thousandth = thousandth_for(original, index, 1.0)
  gap.is_finite() and gap <= thousandth + thousandth
}

spec fn gap_at(a: Transform, b: Transform, index: Int) -> F64 {
  require 0 <= index < 12

  (transform.entries(a)[index] - transform.entries(b)[index]).abs()
}

pub fn are_equivalent(original: Estimate, mutant: Estimate) -> Bool {
  proved require original.flaw() is none
  claim if have_same_matrix(original.value, mutant.value) { result }
  claim if result { are_near(original.value, mutant.value) }

  prove every at in 0..12 { transform.entries(original.value)[at].is_finite() }
  for index, gap in gaps(original.value, mutant.value) {
    invariant every at in 0..index { is_near_at(original.value, mutant.value, at) }

    limit = original.error_limit(index)
    prove limit >= 0.0
    prove if have_same_matrix(original.value, mutant.value) { gap == 0.0 }
    (first, second) = (original.explained(index, limit), mutant.explained(index, limit))
    spec thousandth = thousandth_for(original.value, index, 1.0)
    proof sum_is_bounded(first, second, thousandth)
    allowed = first + second
    if not (gap <= allowed and gap.is_finite()) { return false }
    prove gap <= thousandth + thousandth
    prove is_near_at(original.value, mutant.value, index)
  }

  true
}

proof fn sum_is_bounded(a: F64, b: F64, limit: F64) {
  require a >= 0.0, b >= 0.0
  claim a + b >= 0.0
  claim if a <= limit and b <= limit { a + b <= limit + limit }

  prove if a <= limit { a + b <= limit + b }
}

// Returns how much of a gap in one entry can be put down to this pipeline's errors.
fn Estimate.explained(self, index: Int, limit: F64) -> F64 {
  require 0 <= index < 12
  claim if limit >= 0.0 { 0.0 <= result <= limit }

  error = @errors[index]

  // A trial that overflowed says nothing about float errors.
  if not error.is_finite() { return 0.0 }

  // With no limit, an entry that's lost in float errors would match any other.
  min(error, limit)
}

// Returns the largest change in any entry of the matrix. It isn't finite if one overflowed.
pub fn difference(a: Transform, b: Transform) -> F64 {
  var largest = 0.0
  for gap in gaps(a, b) { largest = max(largest, gap) }
  largest
}

fn gaps(a: Transform, b: Transform) -> [F64; 12] {
  claim every index in 0..12 { identical(result[index], gap_at(a, b, index)) }

  var found = transform.entries(a)
  for index, entry in transform.entries(b) { found[index] = (found[index] - entry).abs() }
  found
}

fn perturb(action: Action, exact: Transform, edit rng: random.Rng) -> Transform {
  is_rotation = action is :quat(_) | :euler(_)
  floors = if is_rotation {
    rotation_floors(exact.linear, reading_floor(action))
  } else {
    Matrix.from_scale(Vector.zero())
  }

  linear = Matrix {
    x: perturb_vector(exact.linear.x, floors.x, edit rng),
    y: perturb_vector(exact.linear.y, floors.y, edit rng),
    z: perturb_vector(exact.linear.z, floors.z, edit rng),
  }

  Transform { linear, at: perturb_vector(exact.at, Vector.zero(), edit rng) }
}

// A rotation's entries are differences of products, so even one near 0 has a full-sized error. A
// long quaternion's products can be far over 1. But an entry then has the same two as its mirror
// image across the diagonal, and one of those entries is their sum.
fn rotation_floors(rotation: Matrix, at_least: F64) -> Matrix {
  full_size = vec3(1.0, 1.0, 1.0) * max(min(largest_entry(rotation), 1.0), at_least)
  Matrix { x, y, z } = rotation.transpose()
  Matrix { x: x.abs().max(full_size), y: y.abs().max(full_size), z: z.abs().max(full_size) }
}

// Returns a floor that covers the digits that a rotation's numbers lost when they were read. It's
// only over 1 for an angle of many turns, which gets an error in its 14th digit.
fn reading_floor(action: Action) -> F64 {
  :euler(euler) = action else return 0.0
  [a, b, c] = euler.degrees
  vec3(a, b, c).max_abs_component().to_radians() / fourteenth_digit_ratio
}

fn perturb_vector(exact: Vector, floors: Vector, edit rng: random.Rng) -> Vector {
  Vector {
    x: perturb_entry(exact.x, floors.x, edit rng),
    y: perturb_entry(exact.y, floors.y, edit rng),
    z: perturb_entry(exact.z, floors.z, edit rng),
  }
}

fn perturb_entry(exact: F64, floor: F64, edit rng: random.Rng) -> F64 {
  exact + error_scale(exact, floor) * step_error * (2.0 * rng.float() - 1.0)
}

// Below the smallest normal float, errors stop shrinking with the number.
fn error_scale(entry: F64, floor: F64) -> F64 {
  if entry == 0.0 { floor } else { max(max(entry.abs(), floor), F64.smallest_normal()) }
}

fn largest_entry(matrix: Matrix) -> F64 {
  claim if every column in [matrix.x, matrix.y, matrix.z] { column.is_finite() } {
    sizes = [
      matrix.x.x.abs(),
      matrix.x.y.abs(),
      matrix.x.z.abs(),
      matrix.y.x.abs(),
      matrix.y.y.abs(),
      matrix.y.z.abs(),
      matrix.z.x.abs(),
      matrix.z.y.abs(),
      matrix.z.z.abs(),
    ]
    (every size in sizes { size <= result }) and (any size in sizes { size == result })
  }

  matrix.x.abs().max(matrix.y.abs()).max(matrix.z.abs()).max_abs_component()
}
