// Measures how far a mutant moves the points of a box that holds the user's model.
//
// There are two measures. `miss` is what a test would find, float errors and all, so everything
// that a tolerance decides goes by it. `Gauge.shift` leaves those errors out, and is only for
// printing.
import vectors { vec3 }
import extra/space
import ./equivalence { Estimate }
import ./mutants { Mutant }
import ./pipeline { Vector }
import ./transform { Transform }

// The corners are ordered by x, then y, then z, with low before high. A flat box repeats some.
pub type Gauge { pub readonly original: Estimate, pub readonly corners: [Vector; 8] }
  claim every corner in @corners { @original.value.transform_point(corner).is_finite() }

pub data CornerOverflows { corner: Vector }

pub fn Gauge.new(original: Estimate, box: space.Bounds<F64>) -> Gauge {
  claim if succeeds { identical(result.original, original) }

  corners = corners_of(box)
  for corner in corners {
    if not original.value.transform_point(corner).is_finite() { fail CornerOverflows { corner } }
  }

  Gauge { original, corners }
}

fn corners_of(box: space.Bounds<F64>) -> [Vector; 8] {
  (low, high) = (box.low, box.high)
  [
    vec3(low.x, low.y, low.z),
    vec3(low.x, low.y, high.z),
    vec3(low.x, high.y, low.z),
    vec3(low.x, high.y, high.z),
    vec3(high.x, low.y, low.z),
    vec3(high.x, low.y, high.z),
    vec3(high.x, high.y, low.z),
    vec3(high.x, high.y, high.z),
  ]
}

// Returns where the original puts a point.
pub fn Gauge.target_of(self, point: Vector) -> Vector { @original.value.transform_point(point) }

// Returns how far from `target` a matrix puts a point. It isn't finite if either overflows.
pub fn miss(matrix: Transform, point: Vector, target: Vector) -> F64 {
  length_of(matrix.transform_point(point) - target)
}

// Returns the farthest that a mutant puts a point of the box from where the original does. It isn't
// finite if a point or the distance overflows.
pub fn Gauge.shift(self, mutant: Mutant) -> F64 {
  var farthest = 0.0
  for corner in @corners { farthest = max(farthest, @shift_at(corner, mutant.matrix)) }

  farthest
}

fn Gauge.shift_at(self, point: Vector, mutated: Transform) -> F64 {
  distance = miss(mutated, point, @target_of(point))
  if not distance.is_finite() { return distance }

  // Subtracting the matrices first keeps the digits that a long move would take from both points.
  original = @original.value
  change = Transform { linear: mutated.linear - original.linear, at: mutated.at - original.at }
  shift = length_of(change.transform_point(point))
  if not shift.is_finite() { return distance }  // The change overflowed, though the points didn't.
  if @is_only_float_error(change, point) { 0.0 } else { shift }
}

// Says whether float errors could explain all that a change in the matrix does to a point.
fn Gauge.is_only_float_error(self, change: Transform, point: Vector) -> Bool {
  gaps = transform.entries(change)
  for row in 0..12 by 4 {
    var moved = 0.0, explained = 0.0
    for column, factor in [point.x, point.y, point.z, 1.0] {
      // An entry that hasn't changed adds no error, however large it is.
      (gap, error) = (gaps[row + column], @original.fine_error(row + column))
      if gap.abs() <= error { continue }
      moved += gap * factor
      explained += error * factor.abs()
    }

    if moved.abs() > explained { return false }
  }

  true
}

// The squares in `Vector.length` overflow or vanish long before the length does.
pub fn length_of(vector: Vector) -> F64 { vector.x.hypot(vector.y).hypot(vector.z) }
