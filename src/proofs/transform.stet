// Shows that a quaternion and its negation give the same transform, down to the last bit.
part of transform

// Negating the quaternion of the step at `changed` leaves every step's transform as it was.
pub proof fn negation_is_ignored(steps: [Step], mutated: [Step], changed: Int, position: Int) {
  require steps.size == mutated.size, 0 <= changed < steps.size
  require every at in 0..steps.size { at == changed or identical(mutated[at], steps[at]) }
  require steps[changed].action is :quat(was)
    and mutated[changed].action is :quat(now)
    and identical(now, negated(was))
  claim identical(of_step(mutated, position), of_step(steps, position))
  decreases position

  if 0 <= position < steps.size {
    match steps[position].action {
      :compose(first, second) if first < position and second < position => {
        negation_is_ignored(steps, mutated, changed, first)
        negation_is_ignored(steps, mutated, changed, second)
      }
      :quat(quat) => sign_is_ignored(quat)
      else => {}
    }
  }
}

pub spec fn negated(quat: Quaternion) -> Quaternion {
  Quaternion { ..quat, vector: -quat.vector, w: -quat.w }
}

proof fn sign_is_ignored(quat: Quaternion) {
  claim identical(Matrix.from_quat(as_used(negated(quat))), Matrix.from_quat(as_used(quat)))

  (x, y, z, w) = (quat.vector.x, quat.vector.y, quat.vector.z, quat.w)
  largest = max(quat.vector.max_abs_component(), w.abs())
  prove identical(max((-quat.vector).max_abs_component(), (-w).abs()), largest)
  quotient_negates(x, largest)
  quotient_negates(y, largest)
  quotient_negates(z, largest)
  quotient_negates(w, largest)
  matrix_ignores_sign(x, y, z, w)
  normalized_ignores_sign(x / largest, y / largest, z / largest, w / largest)
}

spec fn quat_of(x: F64, y: F64, z: F64, w: F64) -> space.Quat<F64> {
  space.Quat { parts: [x, y, z, w] }
}

proof fn matrix_ignores_sign(x: F64, y: F64, z: F64, w: F64) {
  claim identical(
    Matrix.from_quat(space.Quat { parts: [-x, -y, -z, -w] }),
    Matrix.from_quat(space.Quat { parts: [x, y, z, w] }),
  )
}

proof fn normalized_ignores_sign(x: F64, y: F64, z: F64, w: F64) {
  claim identical(
    Matrix.from_quat(quat_of(-x, -y, -z, -w).normalize() else space.Quat<F64>.identity()),
    Matrix.from_quat(quat_of(x, y, z, w).normalize() else space.Quat<F64>.identity()),
  )

  factor = 1.0 / (x * x + y * y + z * z + w * w).sqrt()
  product_negates(x, factor)
  product_negates(y, factor)
  product_negates(z, factor)
  product_negates(w, factor)
  prove (quat_of(x, y, z, w).normalize() is none) == (quat_of(-x, -y, -z, -w).normalize() is none)
  prove if quat_of(x, y, z, w).normalize() is some(unit) {
    identical(unit, quat_of(x * factor, y * factor, z * factor, w * factor))
  }

  prove if quat_of(-x, -y, -z, -w).normalize() is some(unit) {
    identical(unit, quat_of(-(x * factor), -(y * factor), -(z * factor), -(w * factor)))
  }

  matrix_ignores_sign(x * factor, y * factor, z * factor, w * factor)
}

proof fn product_negates(a: F64, b: F64) {
  claim identical((-a) * b, -(a * b))
  claim identical((-a) * (-a), a * a)
}

proof fn quotient_negates(a: F64, b: F64) {
  claim identical((-a) / b, -(a / b))

  prove (a / b).is_nan() or (-a) / b == -(a / b)
}
