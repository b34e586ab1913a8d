// These tests hold the estimate of errors in place. Their figures come from README.md and NOTES.md,
// and not from the module's constants.
import extra/space
import ./parser
import ./pipeline { Step }

fn estimate_of(source: Str) -> Estimate { estimate(parser.parse(source)) }

// Compares two pipelines, which should give the same answer whichever is taken as the original.
fn are_alike(a: Str, b: Str) -> Bool {
  answer = are_equivalent(estimate_of(a), estimate_of(b))
  expect are_equivalent(estimate_of(b), estimate_of(a)) == answer
  answer
}

// An error in the 12th digit covers a change in the 13th, but not one in the 11th.
test are_alike {
  "a = scale 1 1 1", "a = scale 1 1.0000000000005 1"               => true
  "a = scale 1 1 1", "a = scale 1 1.000000000003 1"                => false
  "a = scale 1e-90 1 1", "a = scale 1.0000000000005e-90 1 1"       => true
  "a = scale 1e-90 1 1", "a = scale 1.000000000003e-90 1 1"        => false
  "a = translate 0 0 1e90", "a = translate 0 0 1.0000000000005e90" => true
  "a = translate 0 0 1e90", "a = translate 0 0 1.000000000003e90"  => false
  "a = quat 0 0 0 1", "a = quat 2.5e-13 0 0 1"                     => true
  "a = quat 0 0 0 1", "a = quat 1.5e-12 0 0 1"                     => false
  "a = euler xyz 0 0 0", "a = euler xyz 0 3e-11 0"                 => true
  "a = euler xyz 0 0 0", "a = euler xyz 0 2e-10 0"                 => false
  "a = scale 0 1 1", "a = scale 1e-300 1 1"                        => false
  "a = translate 0 1 1", "a = translate 1e-300 1 1"                => false
}

test "a change in any one entry is seen" {
  index = each(0..12)
  expect not are_equivalent(uncertain(1.0, 0, 0.0), Estimate {
    value: with_entry_moved(Transform.identity(), index, 1e-15),
    errors: [0.0; 12],
    unit: 1.0,
  })
}

fn with_entry_moved(value: Transform, index: Int, by: F64) -> Transform {
  var e = transform.entries(value)
  e[index] += by
  linear = Matrix {
    x: vec3(e[0], e[4], e[8]),
    y: vec3(e[1], e[5], e[9]),
    z: vec3(e[2], e[6], e[10]),
  }

  Transform { linear, at: vec3(e[3], e[7], e[11]) }
}

// Each step gets other random errors. With too few trials, some would get only small ones.
test "a step's estimate is near an error in its 12th digit, wherever the step is" {
  var steps = List<Step>()
  for _ in 0..150 {
    steps.push(Step { name: "move", action: :translate(vec3(1.0, 1.0, 1.0)) })
    errors = estimate(Pipeline { steps }).errors
    for index in [0, 3, 5, 7, 10, 11] { expect 0.2e-12 <= errors[index] <= 1.001e-12 }
  }
}

type Zeros = Int where 0 <= it <= 25
type Exponent = Int where -323 <= it <= 300

// Only a number that's extreme may get its pipeline refused.
fn expect_same_rotation(plain: Str, written: Str, is_extreme: Bool) {
  if is_extreme and estimate_of(written).flaw() is not none { return }
  expect estimate_of(written).flaw() is none
  expect are_alike(plain, written)
}

test "whole turns that are added to an angle aren't a difference" (
  order: space.EulerOrder,
  degrees: u8,
  fraction: u16,
  zeros: Zeros,
) {
  angles = each("A 20 30", "10 A 30", "10 20 -A")
  step = "a = euler {order.name} {angles}"
  with_turns = "36{"0".repeat(zeros)}{Int(degrees).zero_pad(3)}.{fraction}"
  expect_same_rotation(
    step.replace("A", "{degrees}.{fraction}"),
    step.replace("A", with_turns),
    is_extreme: zeros > 7,
  )
}

test "the length of a quaternion that's normalized isn't a difference" (
  parts: [i8; 3],
  exponent: Exponent,
) {
  step = "a = quat {parts[0]}E {parts[1]}E {parts[2]}E 7.3E normalize"
  written = step.replace("E", "e{exponent}")
  smallest = parts.map(part => Int(part).abs()).filter(size => size > 0).min() else 8
  if exponent < -308 or (exponent == -308 and smallest < 3) {
    expect parser.parse(written) fails :on_line(1, :tiny_number(_))
  } else {
    expect_same_rotation(step.replace("E", ""), written, is_extreme: false)
  }
}

test "an entry where a long quaternion's products cancel has the error of those products" {
  found = estimate_of("q = quat 1e4 1e4 1e4 1e4")  // Each product is 2e8, and their sum is 4e8.
  for index in [1, 6, 8] {
    expect transform.entries(found.value)[index] == 0.0
    expect 0.8e-4 <= found.errors[index] <= 4.001e-4
  }
}

test "a float error that only one of the two pipelines has isn't a difference" {
  // One order has exact zeros, with no error, where the other has what's left of the turns.
  last = each("translate 0 0 5", "scale 0 0 5")
  steps = """
    there = quat 1 2 3 4 normalize
    back = quat -1 -2 -3 4 normalize
    still = compose there back
    last = {last}
    """
  (a, b) = ("{steps}\nall = compose still last", "{steps}\nall = compose last still")
  expect difference(estimate_of(a).value, estimate_of(b).value) > 0.0
  expect are_alike(a, b)
}

// Returns a uniform scale that's exact, apart from one entry.
fn uncertain(size: F64, index: Int, error: F64) -> Estimate {
  require size.is_finite(), not error < 0.0, 0 <= index < 12

  var errors = [0.0; 12]
  errors[index] = error
  linear = Matrix.from_scale(vec3(size, size, size))
  Estimate { value: Transform { linear, at: Vector.zero() }, errors, unit: 1.0 }
}

fn flaw_of(size: F64, index: Int, error: F64) -> Flaw? { uncertain(size, index, error).flaw() }

// The limit is 0.001, or 0.1% of the largest entry if that's more. Entry 3 is in the translation,
// where errors in the 14th digit are what count, so its error in the 12th may be 100 times that.
test flaw_of {
  1.0, 0, 0.00099        => none
  1.0, 0, 0.00101        => :unstable
  1e-9, 10, 0.00099      => none
  1e-9, 10, 0.00101      => :unstable
  -500.0, 6, 0.499       => none
  -500.0, 6, 0.501       => :unstable
  1.0, 3, 0.099          => none
  1.0, 3, 0.101          => :unstable
  -500.0, 3, 49.9        => none
  -500.0, 3, 50.1        => :unstable
  1.0, 3, F64.infinity() => :overflows
  1.0, 0, F64.nan()      => :overflows
}

// Returns the unit of one step that's followed twice by another.
fn unit_after(first: Str, second: Str) -> F64 {
  estimate_of("a = {first}\nb = {second}\nc = compose a b\nd = compose c b").unit
}

test "the unit shrinks with each use of a scale that shrinks every axis" {
  expect unit_after("scale 0.5 -0.5 0", "scale 0.125 -0.25 0") == 0.03125
  expect unit_after("scale 0.5 0.5 0.5", "scale 4 4 4") == 0.5
  expect unit_after("scale 0.5 1 0.5", "translate 0.5 0 0") == 1.0
  expect unit_after("euler zyx 10 20 30", "scale 0 0 0") == 1.0
  expect unit_after("quat 0 0 1 1", "scale 1e-200 0 0") == F64.smallest_normal()
}

test "each squaring doubles the errors, until the pipeline is refused" {
  // 2^28 errors of 1e-12 are under 0.0003, and 2^31 of them are over 0.002.
  (count, expected) = each((28, none), (31, some(Flaw.unstable)))
  var source = "all0 = scale 1 1 1\n"
  for index in 0..count {
    source.add("all{index + 1} = compose all{index} all{index}\n")
  }

  expect estimate_of(source).flaw() == expected
}

// Says whether a mutant's own error in one entry covers a gap there.
fn covers(index: Int, error: F64, gap: F64) -> Bool {
  require gap.is_finite() or not error.is_finite()

  mutant = uncertain(1.0, index, error)
  moved = Estimate { ..mutant, value: with_entry_moved(mutant.value, index, gap) }
  are_equivalent(uncertain(1.0, 0, 0.0), moved)
}

test covers {
  1, 1e-6, 0.99e-6                  => true
  1, 1e-6, 1.01e-6                  => false
  1, 100.0, 0.00099                 => true
  1, 100.0, 0.00101                 => false
  7, 1e-6, 0.99e-6                  => true
  7, 1e-6, 1.01e-6                  => false
  7, 100.0, 0.00099                 => true
  7, 100.0, 0.00101                 => false
  7, F64.infinity(), 0.0            => true
  7, F64.infinity(), 1e-9           => false
  7, F64.nan(), 0.0                 => true
  7, F64.infinity(), F64.infinity() => false
  1, F64.nan(), F64.nan()           => false
}
