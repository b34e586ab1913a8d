// Decides whether two pipelines have the same transform, apart from rounding.
//
// No fixed tolerance would do. Rounding errors can be large in a small result, where a long
// translation cancels out, and a real change can be tiny, in a model that's scaled down. So each
// pipeline is also evaluated several times with a small error put into every step, and how far an
// entry of the matrix then moves is the tolerance for that entry.
import random
import vectors { vec3 }
import ./pipeline { Action, Pipeline, Vector }
import ./transform { Matrix, Transform }

// This is about a thousand times a step's real rounding error. With that margin, the chance that
// every trial moves an entry less than rounding did is negligible.
const step_error = 1e-12
const trial_count = 8

// `tolerances` is in the order of `transform.entries`.
pub data Estimate { value: Transform, tolerances: [F64; 12] }

// The reasons that nothing can be compared with a transform.
pub table Flaw | message: Str {
  overflows    | "the transform overflows"
  unstable     | "the transform is lost in rounding errors, so its mutants can't be compared with it"
}

pub fn estimate(pipeline: Pipeline) -> Estimate {
  value = transform.evaluate(pipeline)
  var tolerances = [0.0; 12]
  var rng = random.new(0)  // The seed is fixed, so that every run gives the same verdicts.
  for _ in 0..trial_count {
    trial = transform.evaluate_with(pipeline, (action, exact) => perturb(action, exact, edit rng))
    for index, gap in gaps(value, trial) { tolerances[index] = max(tolerances[index], gap) }
  }

  Estimate { value, tolerances }
}

pub fn Estimate.flaw(self) -> Flaw? {
  if not @tolerances.all(tolerance => tolerance.is_finite()) { return :overflows }

  limit = @tolerance_limit()
  for index, tolerance in @tolerances {
    if not is_translation(index) and tolerance > limit { return :unstable }
  }

  none
}

// Returns the tolerance past which an entry of the 3 by 3 part is lost in rounding. The translation
// has no such limit, since it may well be 0 after a long move there and back.
fn Estimate.tolerance_limit(self) -> F64 { 1e-3 * max(largest_entry(@value.linear), 1.0) }

fn is_translation(index: Int) -> Bool { index % 4 == 3 }

// `original` mustn't have a flaw, but the mutant may.
pub fn are_equivalent(original: Estimate, mutant: Estimate) -> Bool {
  limit = original.tolerance_limit()
  for index, gap in gaps(original.value, mutant.value) {
    tolerance = original.tolerances[index] + mutant_tolerance(mutant, index, limit)
    if not (gap <= tolerance and gap.is_finite()) { return false }
  }

  true
}

// Returns how much of a gap in one entry can be put down to the mutant's own rounding.
fn mutant_tolerance(mutant: Estimate, index: Int, limit: F64) -> F64 {
  tolerance = mutant.tolerances[index]

  // A trial that overflowed says nothing about rounding.
  if not tolerance.is_finite() { return 0.0 }

  // With no limit, a mutant that's lost in rounding would match any original.
  if is_translation(index) { tolerance } else { min(tolerance, limit) }
}

// Returns the largest change in any entry of the matrix. It isn't finite if one overflowed.
pub fn difference(a: Transform, b: Transform) -> F64 {
  var largest = 0.0
  for gap in gaps(a, b) { largest = max(largest, gap) }
  largest
}

fn gaps(a: Transform, b: Transform) -> [F64; 12] {
  var found = transform.entries(a)
  for index, entry in transform.entries(b) { found[index] = (found[index] - entry).abs() }
  found
}

fn perturb(action: Action, exact: Transform, edit rng: random.Rng) -> Transform {
  is_rotation = action is :quat(_) | :euler(_)
  floors = if is_rotation {
    rotation_floors(exact.linear)
  } else {
    Matrix.from_scale(Vector.zero())
  }

  linear = Matrix {
    x: perturb_vector(exact.linear.x, floors.x, edit rng),
    y: perturb_vector(exact.linear.y, floors.y, edit rng),
    z: perturb_vector(exact.linear.z, floors.z, edit rng),
  }

  Transform { linear, at: perturb_vector(exact.at, Vector.zero(), edit rng) }
}

// A rotation's entries are differences of products, so even one near 0 has a full-sized error. A
// long quaternion's products can be far over 1. But an entry then has the same two as its mirror
// image across the diagonal, and one of those entries is their sum.
fn rotation_floors(rotation: Matrix) -> Matrix {
  full_size = vec3(1.0, 1.0, 1.0) * min(largest_entry(rotation), 1.0)
  Matrix { x, y, z } = rotation.transpose()
  Matrix { x: x.abs().max(full_size), y: y.abs().max(full_size), z: z.abs().max(full_size) }
}

fn perturb_vector(exact: Vector, floors: Vector, edit rng: random.Rng) -> Vector {
  Vector {
    x: perturb_entry(exact.x, floors.x, edit rng),
    y: perturb_entry(exact.y, floors.y, edit rng),
    z: perturb_entry(exact.z, floors.z, edit rng),
  }
}

fn perturb_entry(exact: F64, floor: F64, edit rng: random.Rng) -> F64 {
  exact + error_scale(exact, floor) * step_error * (2.0 * rng.float() - 1.0)
}

// Below the smallest normal float, rounding errors stop shrinking with the number.
fn error_scale(entry: F64, floor: F64) -> F64 {
  if entry == 0.0 { floor } else { max(max(entry.abs(), floor), F64.smallest_normal()) }
}

fn largest_entry(matrix: Matrix) -> F64 {
  matrix.x.abs().max(matrix.y.abs()).max(matrix.z.abs()).max_abs_component()
}
