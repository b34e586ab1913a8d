// Reads a pipeline from its text, which has a line such as `size = scale 1 1 3` for each step.
import vectors { vec3 }
import extra/space
import ./pipeline { Action, Euler, Pipeline, Quaternion, Step, Vector }
import ./underflow

pub type Problem =
  | not_a_step
  | bad_name(Text)
  | repeated_name(Text)
  | unknown_action(Text)
  | wrong_operands(usage: Text)
  | bad_number(Text)
  | tiny_number(Text)
  | zero_quaternion
  | bad_order(Text)
  | unknown_step(Text)
  | unused_step(Text)

pub type Error = no_steps | on_line(number: Int, Problem)

pub fn Problem.message(self) -> Text {
  match self {
    :not_a_step => "expected NAME = ACTION, as in: size = scale 1 1 3"
    :bad_name(name) => "'{name}' isn't a name, which has only ASCII letters, digits and _"
    :repeated_name(name) => "there's already a step named '{name}'"
    :unknown_action(word) => "'{word}' isn't scale, quat, euler, translate or compose"
    :wrong_operands(usage) => "expected {usage}"
    :bad_number(word) => "'{word}' isn't a finite number"
    :tiny_number(word) => "'{word}' underflows, since it's too small to hold"
    :zero_quaternion => "a quaternion of four zeros isn't a rotation"
    :bad_order(word) => "'{word}' isn't an order of axes, such as zyx or zxz"
    :unknown_step(name) => "no earlier step is named '{name}'"
    :unused_step(name) => "'{name}' isn't the last step, and no compose uses it"
  }
}

pub fn Error.message(self) -> Text {
  match self {
    :no_steps => "the pipeline has no steps"
    :on_line(number, problem) => "line {number}: {problem.message()}"
  }
}

pub fn parse(source: Str) -> Pipeline {
  var steps = List<Step>(), line_numbers = List<Int>(), positions = Map<Text, Size>()

  // `lines` doesn't end a line at a lone CR.
  text = source.trim_prefix("\u{FEFF}").replace("\r\n", "\n").replace("\r", "\n")
  for index, line in text.lines() {
    (code, _) = line.cut('#')
    if code.is_blank() { continue }
    step = parse_step(code, positions) catch problem { fail Error.on_line(index + 1, problem) }
    positions[step.name] = steps.size
    steps.push(step)
    line_numbers.push(index + 1)
  }

  if steps.is_empty() { fail Error.no_steps }

  // An unused step is surely a forgotten compose, and all of its mutants would be equivalent.
  if first_unused(steps) is some(position) {
    fail Error.on_line(line_numbers[position], :unused_step(steps[position].name))
  }

  Pipeline { steps }
}

// `positions` has the earlier steps, by name.
fn parse_step(code: Str, positions: Map<Text, Size>) -> Step {
  (left, some(right)) = code.cut('=') else fail Problem.not_a_step
  name = left.trim()
  words = right.words().list()
  if name.is_empty() or words.is_empty() { fail Problem.not_a_step }
  if not name.bytes.all(byte => byte.is_letter() or byte.is_digit() or byte == '_') {
    fail Problem.bad_name(name)
  }

  if positions.has(name) { fail Problem.repeated_name(name) }
  Step { name, action: parse_action(words[0], words[1..], positions) }
}

fn parse_action(keyword: Str, operands: [Str], positions: Map<Text, Size>) -> Action {
  match keyword {
    "scale" => {
      [x, y, z] = operands else fail Problem.wrong_operands("scale X Y Z")
      :scale(parse_vector(x, y, z))
    }
    "quat" => :quat(parse_quaternion(operands))
    "euler" => :euler(parse_euler(operands))
    "translate" => {
      [x, y, z] = operands else fail Problem.wrong_operands("translate X Y Z")
      :translate(parse_vector(x, y, z))
    }
    "compose" => {
      [first, second] = operands else fail Problem.wrong_operands("compose FIRST SECOND")
      :compose(find_step(first, positions), find_step(second, positions))
    }
    else => fail Problem.unknown_action(keyword)
  }
}

fn parse_quaternion(operands: [Str]) -> Quaternion {
  is_normalized = operands.last() == "normalize"
  numbers = if is_normalized { operands[..operands.size - 1] } else { operands }
  [x, y, z, real] = numbers else fail Problem.wrong_operands("quat X Y Z W [normalize]")
  vector = parse_vector(x, y, z)
  w = parse_number(real)
  if vector == Vector.zero() and w == 0.0 { fail Problem.zero_quaternion }
  Quaternion { vector, w, is_normalized }
}

fn parse_euler(operands: [Str]) -> Euler {
  [axes, first, second, third] =
    operands else fail Problem.wrong_operands("euler ORDER DEGREES DEGREES DEGREES")
  order = space.EulerOrder.from_name(axes) else fail Problem.bad_order(axes)
  Euler { order, degrees: [parse_number(first), parse_number(second), parse_number(third)] }
}

fn parse_vector(x: Str, y: Str, z: Str) -> Vector {
  vec3(parse_number(x), parse_number(y), parse_number(z))
}

pub fn parse_number(word: Str) -> F64 {
  number = word.to_float() else fail Problem.bad_number(word)

  // 1e-400 is read as 0, so only its digits tell it from a real 0.
  is_zero = not word.lower_ascii().cut('e').0.bytes.any(byte => byte is '1'..='9')
  if underflow.is_too_small(number) and not is_zero { fail Problem.tiny_number(word) }
  number
}

fn find_step(name: Str, positions: Map<Text, Size>) -> Size {
  positions.get(name) else fail Problem.unknown_step(name)
}

// Returns the position of the first step, other than the last, that no step composes.
fn first_unused(steps: [Step]) -> Int? {
  require steps.size > 0

  var is_used = List.filled(steps.size, false)
  is_used[steps.size - 1] = true
  for step in steps {
    if step.action is :compose(first, second) {
      is_used[first] = true
      is_used[second] = true
    }
  }

  is_used.find(false)
}
