// The mistakes that can be planted in a pipeline, and the ids of the mutants that they make.
import extra/space
import ./pipeline { Action, Euler, Pipeline, Quaternion }

// Users keep ids, so a label mustn't change.
pub table Operator   | label: Str {
  swap_order         | "swap-order"
  transpose          | "transpose"
  negate_angle_1     | "negate-angle-1"
  negate_angle_2     | "negate-angle-2"
  negate_angle_3     | "negate-angle-3"
  negate_quaternion  | "negate-quaternion"
  drop_normalization | "drop-normalization"
}

// `position` counts steps from 0.
pub data Id { position: Size, operator: Operator }

// Returns the id as users see it, such as 2-transpose, where steps count from 1.
pub fn Id.label(self) -> Text { "{@position + 1}-{@operator.label}" }

// This stands in for an id where nothing is mutated.
pub const original_label = "original"

// `show` finds a mutant by its label, and `run` names its file by it.
pub proof fn labels_differ(a: Id, b: Id) {
  require a != b
  claim a.label() != b.label()
}

// Says which mutants a step has. It mustn't look at the step's numbers, or editing one would make
// ids come and go.
spec fn applies(operator: Operator, action: Action) -> Bool {
  match action {
    :scale(_) | :translate(_) => false
    :compose(_, _) => operator is :swap_order
    :euler(_) => not operator is :negate_quaternion | :drop_normalization
    :quat(quat) => operator is :transpose | :negate_quaternion
      or (operator is :drop_normalization and quat.is_normalized)
  }
}

// Says whether `after` is `before` with the operator's mistake in it, and no other change.
spec fn has_mistake(after: Action, before: Action, operator: Operator) -> Bool {
  match (before, after) {
    (:compose(first, second), :compose(new_first, new_second)) => {
      new_first == second and new_second == first
    }
    (:quat(was), :quat(now)) => {
      is_turned_back = operator is :transpose | :negate_quaternion
      is_negated_if(is_turned_back, was.vector.x, now.vector.x)
        and is_negated_if(is_turned_back, was.vector.y, now.vector.y)
        and is_negated_if(is_turned_back, was.vector.z, now.vector.z)
        and is_negated_if(operator is :negate_quaternion, was.w, now.w)
        and now.is_normalized == (was.is_normalized and operator is not :drop_normalization)
    }
    (:euler(was), :euler(now)) => every turn in 0..3 {
      // Each turn keeps its axis, wherever it ends up.
      place = if operator is :swap_order | :transpose { 2 - turn } else { turn }
      now.order.name.get(place) == was.order.name.get(turn)
        and is_negated_if(negates_turn(operator, turn), was.degrees[turn], now.degrees[place])
    }
    else => false
  }
}

spec fn negates_turn(operator: Operator, turn: Int) -> Bool {
  match operator {
    :transpose => true
    :negate_angle_1 => turn == 0
    :negate_angle_2 => turn == 1
    :negate_angle_3 => turn == 2
    else => false
  }
}

spec fn is_negated_if(is_negated: Bool, was: F64, now: F64) -> Bool {
  identical(now, if is_negated { -was } else { was })
}

pub spec fn has_mutant(original: Pipeline, id: Id) -> Bool {
  id.position < original.steps.size and applies(id.operator, original.steps[id.position].action)
}

spec fn are_distinct(list: [Id]) -> Bool {
  every i in 0..list.size {
    every j in 0..i { list[j] != list[i] }
  }
}

// Lists a pipeline's mutants, by step and then by operator.
pub fn ids(original: Pipeline) -> List<Id> {
  claim every id: Id { result.has(id) == has_mutant(original, id) }
  claim are_distinct(result)

  var found = List<Id>()
  for position, step in original.steps {
    for index, operator in Operator.all {
      invariant every id: Id {
        found.has(id)
          == (has_mutant(original, id)
            and (id.position < position or (id.position == position and Int(id.operator) < index)))
      }

      if mutate(step.action, operator) is not none { found.push(Id { position, operator }) }
    }
  }

  found
}

// Returns the mutant with this id.
pub fn apply(original: Pipeline, id: Id) -> Pipeline {
  proved require has_mutant(original, id)

  claim has_mistake(
    result.steps[id.position].action,
    original.steps[id.position].action,
    id.operator,
  )

  // Nothing else changes.
  claim result.steps[id.position].name == original.steps[id.position].name
  claim result.steps.size == original.steps.size
  claim every position in 0..original.steps.size {
    position == id.position or identical(result.steps[position], original.steps[position])
  }

  var mutant = original
  mutant.steps[id.position].action = mutate(original.steps[id.position].action, id.operator)
    else panic("the operator applies to this step")
  mutant
}

// Returns none if the operator doesn't apply to this kind of step.
fn mutate(action: Action, operator: Operator) -> Action? {
  claim (result is not none) == applies(operator, action)
  claim if result is some(mutated) { has_mistake(mutated, action, operator) }

  match action {
    :scale(_) | :translate(_) => none
    :quat(quat) => :quat(try mutate_quaternion(quat, operator))
    :euler(euler) => :euler(try mutate_euler(euler, operator))
    :compose(first, second) => if operator is :swap_order { :compose(second, first) } else { none }
  }
}

fn mutate_quaternion(quat: Quaternion, operator: Operator) -> Quaternion? {
  match operator {
    // The conjugate has the transposed matrix. It's also what negating the angle would give.
    :transpose => Quaternion { ..quat, vector: -quat.vector }
    :negate_quaternion => Quaternion { ..quat, vector: -quat.vector, w: -quat.w }
    :drop_normalization if quat.is_normalized => Quaternion { ..quat, is_normalized: false }
    else => none
  }
}

fn mutate_euler(euler: Euler, operator: Operator) -> Euler? {
  [a, b, c] = euler.degrees
  match operator {
    :swap_order => Euler { order: reversed(euler.order), degrees: [c, b, a] }
    :transpose => Euler { order: reversed(euler.order), degrees: [-c, -b, -a] }
    :negate_angle_1 => Euler { ..euler, degrees: [-a, b, c] }
    :negate_angle_2 => Euler { ..euler, degrees: [a, -b, c] }
    :negate_angle_3 => Euler { ..euler, degrees: [a, b, -c] }
    :negate_quaternion | :drop_normalization => none
  }
}

table reversed(order: space.EulerOrder) -> space.EulerOrder {
  :xyz => :zyx
  :xzy => :yzx
  :yxz => :zxy
  :yzx => :xzy
  :zxy => :yxz
  :zyx => :xyz
  else => order  // The others, such as zxz, read the same both ways.
}
