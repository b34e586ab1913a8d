// Finds numbers that are too small to hold. They lose digits, and in the end become 0, so two
// transforms that differ can come out the same.
import ./pipeline { Pipeline }
import ./transform { Transform }

// A float has all of its digits down to this size, which is about 2.2e-308.
pub fn is_too_small(number: F64) -> Bool { number.abs() < F64.smallest_normal() }

// Only a `compose` needs a look. The parser refuses a number that's written too small, and what a
// rotation loses within its own matrix is far below its 12th digit.
pub fn occurs_in(pipeline: Pipeline) -> Bool {
  transforms = transform.evaluate_steps(pipeline)
  pipeline.steps.any(step => {
    step.action is :compose(first, second)
      and occurs_in_product(transforms[second], transforms[first])
  })
}

fn occurs_in_product(left: Transform, right: Transform) -> Bool {
  (a, b) = (transform.entries(left), transform.entries(right))
  for row in 0..12 by 4 {
    for column in 0..4 {
      bottom = if column == 3 { 1.0 } else { 0.0 }
      terms = [
        (a[row], b[column]),
        (a[row + 1], b[column + 4]),
        (a[row + 2], b[column + 8]),
        (a[row + 3], bottom),
      ]
      if occurs_in_sum(terms) { return true }
    }
  }

  false
}

// Beside a product that can be held, one that can't loses no more than the sum's own float error.
fn occurs_in_sum(terms: [(F64, F64); 4]) -> Bool {
  terms.all(((a, b)) => is_too_small(a * b)) and terms.any(((a, b)) => a != 0.0 and b != 0.0)
}
