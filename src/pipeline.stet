// A transform pipeline, and the text that it's written as.
import vectors
import extra/space

pub type Vector = vectors.Vec3<F64>

// A quaternion as the user wrote it, so its length needn't be 1.
pub data Quaternion { vector: Vector, w: F64, is_normalized: Bool }

// Three turns in degrees. Each is about an axis that the turns before it have moved.
pub data Euler { order: space.EulerOrder, degrees: [F64; 3] }

pub type Action =
  | scale(Vector)
  | quat(Quaternion)
  | euler(Euler)
  | translate(Vector)
  | compose(first: Size, second: Size)  // These are the positions of two earlier steps.

pub data Step { name: Text, action: Action }

// The pipeline's transform is that of its last step.
pub data Pipeline { steps: List<Step> } where steps.size > 0

pub fn Pipeline.line(self, position: Size) -> Text {
  step = @steps[position]
  definition = match step.action {
    :scale(factors) => "scale {vector_text(factors)}"
    :quat(quat) => {
      suffix = if quat.is_normalized { " normalize" } else { "" }
      "quat {vector_text(quat.vector)} {quat.w}{suffix}"
    }
    :euler(euler) => "euler {euler.order.name} {euler.degrees.map(angle => "{angle}").join(" ")}"
    :translate(offset) => "translate {vector_text(offset)}"
    :compose(first, second) => "compose {@steps[first].name} {@steps[second].name}"
  }

  "{step.name} = {definition}"
}

// Returns the pipeline with no comments or blank lines, so that line N is step N.
pub fn Pipeline.source(self) -> Text {
  var source = ""
  for position in 0..@steps.size { source.add("{@line(position)}\n") }
  source
}

pub fn vector_text(vector: Vector) -> Text { "{vector.x} {vector.y} {vector.z}" }
