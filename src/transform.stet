// Works out the transform that a pipeline stands for.
part proofs/transform

import vectors { vec3 }
import extra/space
import ./pipeline { Action, Euler, Pipeline, Quaternion, Step, Vector }

pub type Transform = space.Affine<F64>
pub type Matrix = space.Mat3<F64>

// Returns the same as `evaluate`, in a form that proofs can follow.
pub spec fn of_pipeline(pipeline: Pipeline) -> Transform {
  of_step(pipeline.steps, pipeline.steps.size - 1)
}

// Returns a step's transform. It's the identity for a step that the parser would refuse.
pub spec fn of_step(steps: [Step], position: Int) -> Transform {
  decreases position

  step = steps.get(position) else return Transform.identity()
  match step.action {
    :compose(first, second) if first < position and second < position => {
      of_step(steps, second).times(of_step(steps, first))
    }
    :quat(quat) => about_origin(Matrix.from_quat(as_used(quat)))
    else => {
      is_valid = of_action(step.action, []) returns _
      if is_valid { of_action(step.action, []) } else { Transform.identity() }
    }
  }
}

// Returns a quaternion after its normalization, if it has one.
spec fn as_used(quat: Quaternion) -> space.Quat<F64> {
  (x, y, z, w) = (quat.vector.x, quat.vector.y, quat.vector.z, quat.w)
  if not quat.is_normalized { return space.Quat { parts: [x, y, z, w] } }
  largest = max(quat.vector.max_abs_component(), w.abs())
  scaled = space.Quat { parts: [x / largest, y / largest, z / largest, w / largest] }
  scaled.normalize() else space.Quat<F64>.identity()
}

pub fn evaluate(pipeline: Pipeline) -> Transform {
  claim identical(result, of_pipeline(pipeline))

  evaluate_with(pipeline, (_, exact) => exact)
}

// Returns the transform of each step.
pub fn evaluate_steps(pipeline: Pipeline) -> List<Transform> {
  var transforms = List<Transform>()
  for step in pipeline.steps { transforms.push(of_action(step.action, transforms)) }
  transforms
}

// `adjust` may change each step's transform before a later step uses it.
pub fn evaluate_with(pipeline: Pipeline, adjust: fn(Action, Transform) -> Transform) -> Transform {
  spec is_plain = every action: Action {
    every exact: Transform { identical(adjust(action, exact), exact) }
  }

  claim if is_plain { identical(result, of_pipeline(pipeline)) }

  var transforms = List<Transform>()
  for position, step in pipeline.steps {
    invariant transforms.size == position
    invariant if is_plain {
      every at in 0..position { identical(transforms[at], of_step(pipeline.steps, at)) }
    }

    transforms.push(adjust(step.action, of_action(step.action, transforms)))
  }

  transforms[transforms.size - 1]
}

// `earlier` has the transforms of the steps before this one.
fn of_action(action: Action, earlier: [Transform]) -> Transform {
  match action {
    :scale(factors) => about_origin(Matrix.from_scale(factors))
    :quat(quat) => about_origin(quaternion_matrix(quat))
    :euler(euler) => about_origin(euler_matrix(euler))
    :translate(offset) => Transform { linear: Matrix.identity(), at: offset }
    :compose(first, second) => earlier[second].times(earlier[first])
  }
}

fn about_origin(linear: Matrix) -> Transform { Transform { linear, at: Vector.zero() } }

fn quaternion_matrix(quat: Quaternion) -> Matrix {
  claim identical(result, Matrix.from_quat(as_used(quat)))

  written = space.Quat { parts: [quat.vector.x, quat.vector.y, quat.vector.z, quat.w] }
  if not quat.is_normalized { return Matrix.from_quat(written) }

  // Dividing by the largest part first keeps the squares from overflowing or vanishing.
  largest = max(quat.vector.max_abs_component(), quat.w.abs())
  var scaled = copy written
  for edit part in scaled.parts { part /= largest }
  Matrix.from_quat(scaled.normalize() else panic("the parser refuses a quaternion of zeros"))
}

// Unlike Quat.from_euler, this is exact at quarter turns.
fn euler_matrix(euler: Euler) -> Matrix {
  var product = Matrix.identity()
  for index, letter in euler.order.name.bytes {
    product = product.times(turn_about(letter, euler.degrees[index]))
  }

  product
}

fn turn_about(letter: u8, degrees: F64) -> Matrix {
  axis: Vector = match letter {
    'x' => vec3(1.0, 0.0, 0.0)
    'y' => vec3(0.0, 1.0, 0.0)
    else => vec3(0.0, 0.0, 1.0)
  }

  // The remainder of a positive angle is exact, however large or small it is.
  within_a_turn = degrees.abs().floor_mod(360.0).copysign(degrees)
  Matrix.from_axis_cos_sin(axis, space.direction_from_degrees(within_a_turn))
    else panic("a coordinate axis has a length of 1")
}

// Returns the top three rows of the 4 by 4 matrix, one after another.
pub fn entries(transform: Transform) -> [F64; 12] {
  Matrix { x, y, z } = transform.linear
  at = transform.at
  [x.x, y.x, z.x, at.x, x.y, y.y, z.y, at.y, x.z, y.z, z.z, at.z]
}

// Returns the 16 numbers of the 4 by 4 matrix, row by row.
pub fn matrix_text(transform: Transform) -> Text {
  "{entries(transform).map(entry => "{entry}").join(" ")} 0 0 0 1"
}
