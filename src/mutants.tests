import ./model
import ./parser
import ./samples { Sample }

fn equivalents(source: Str) -> List<Text> {
  generate(parser.parse(source)).filter(m => m.is_equivalent).map(m => m.id.label())
}

fn changing(source: Str) -> List<Text> {
  generate(parser.parse(source)).filter(m => not m.is_equivalent).map(m => m.id.label())
}

fn is_refused(source: Str) -> Bool {
  original = parser.parse(source) catch :on_line(_, :tiny_number(_)) { return true }
  if underflow.occurs_in(original) or equivalence.estimate(original).flaw() is not none {
    return true
  }

  _ = generate(original) catch HiddenByUnderflow(_) { return true }
  false
}

fn verdict_on(label: Str, source: Str) -> Text {
  if is_refused(source) { return "refused" }
  if changing(source).has(label) { "changed" } else { "equivalent" }
}

fn commute(first: Str, second: Str) -> Bool {
  equivalents("a = {first}\nb = {second}\nc = compose a b").has("3-swap-order")
}

test equivalents {
  "q = quat 1 2 3 4 normalize"                                   => ["1-negate-quaternion"]
  "q = quat 0.6 0.8 0 0"                                         => ["1-transpose", "1-negate-quaternion"]
  "q = quat 0 0 0.7071067811865476 0.7071067811865476 normalize" => ["1-negate-quaternion", "1-drop-normalization"]
  "q = quat 0 0 0.70710678 0.70710678 normalize"                 => ["1-negate-quaternion"]
  "q = quat 1e200 0 0 1e200 normalize"                           => ["1-negate-quaternion"]
  "e = euler zyx 10 20 30"                                       => []
  "e = euler zyx 10 180 0"                                       => ["1-transpose", "1-negate-angle-2", "1-negate-angle-3"]
  "e = euler zxz 10 0 20"                                        => ["1-swap-order", "1-negate-angle-2"]
  "e = euler zyx 1e-7 0 0"                                       => ["1-swap-order", "1-negate-angle-2", "1-negate-angle-3"]
}

test commute {
  "euler zyx 10 0 0", "euler xyz 0 0 77.7"                   => true
  "quat 1 2 3 4 normalize", "quat 2 4 6 -1 normalize"        => true
  "quat 1 2 3 4 normalize", "quat 2 4 6.000001 -1 normalize" => false
  "quat 1 2 3 4 normalize", "translate 1e12 2e12 3e12"       => true
  "quat 1 2 3 4 normalize", "translate 1e-30 0 0"            => false
  "euler zyx 10 20 30", "scale 3 3 3"                        => true
  "euler zyx 10 20 30", "scale 3e-30 3e-30 4e-30"            => false
  "euler zyx 10 0 0", "scale 3 3 1e15"                       => true
  "euler xyz 10 0 0", "scale 1 2 3"                          => false
  "translate 0.1 0.2 0.3", "translate 1e9 0 7"               => true
  "translate 0 1 0", "scale 1e15 2 1"                        => false
}

test "the digits that a number loses when it's read aren't a difference" {
  // Ten thousand whole turns do nothing, and so does their transpose.
  expect verdict_on("1-transpose", "e = euler zxz 3600030.1 0 -30.1") == "equivalent"
  expect verdict_on("1-transpose", "e = euler zxz 1e23 0 -280") == "refused"
  expect commute("quat 3e-308 9e-308 0 3e-308 normalize", "quat 1 3 0 2 normalize")
}

test "what a later step hides is equivalent" {
  expect equivalents("e = euler xyz 0 0 30\nflat = scale 0 0 1\nc = compose e flat").size == 6
}

test "a mutant with the original's matrix is equivalent, even if a trial of it overflows" {
  // Without its normalization, this quaternion's matrix is just short of the largest float.
  source = "q = quat 0 0 9.480751908109176e153 0 normalize\nflat = scale 0 0 0\nc = compose q flat"
  expect equivalents(source).has("1-drop-normalization")
}

test "a mutant that's lost in float errors isn't hidden by them" {
  // Two eighths of a turn leave nothing along x. With one negated they cancel, and the squarings
  // then blow up the error in a 1.
  var source = "e = euler zxz 45 0 45\nflat = scale 1 0 0\nall0 = compose e flat\n"
  for index in 0..each(42, 50) {
    source.add("all{index + 1} = compose all{index} all{index}\n")
  }

  expect changing(source) == ["1-negate-angle-1", "1-negate-angle-3"]
}

test "the huge entries of a long quaternion don't hide a change in a small one" {
  // Only the last entry of the diagonal is kept, and it's -1 in place of 1 without the
  // normalization.
  (size, offset) = each(("1", "0"), ("1e-6", "0"), ("0", "1"))
  source = """
    q = quat 1 0 1e7 0 normalize
    size = scale 0 0 {size}
    offset = translate 0 0 {offset}
    start = compose size offset
    turned = compose start q
    only_z = scale 0 0 1
    all = compose turned only_z
    """
  expect changing(source).has("1-drop-normalization")
}

test "a huge translation or a tiny scale doesn't hide a wrong rotation" {
  other = each("translate 1e18 1e18 1e18", "scale 1e-100 1e-100 2e-100")
  expect equivalents("e = euler zyx 10 20 30\nb = {other}\nc = compose e b") == []
}

test "a float error in a long move that cancels out isn't a difference" {
  source = """
    a = quat 1 2 3 4 normalize
    b = quat 1 2 3 7 normalize
    turn = compose a b
    out = translate 1e9 2e9 3e9
    back = translate -1e9 -2e9 -3e9
    moved = compose out turn
    all = compose moved back
    """
  expect equivalents(source) == [
    "1-negate-quaternion", "2-negate-quaternion", "3-swap-order", "6-swap-order", "7-swap-order",
  ]
}

// Doubles an arm, and moves it a long way there and back. 3-swap-order changes the translation by
// the arm's length.
fn trip(arm: Str, distance: Str) -> Text {
  """
    arm = translate {arm} 0 0
    double = scale 2 2 2
    model = compose arm double
    out = translate {distance} 0 0
    back = translate -{distance} 0 0
    moved = compose model out
    all = compose moved back
    """
}

fn verdict_after_trip(arm: Str, distance: Str) -> Text {
  verdict_on("3-swap-order", trip(arm, distance))
}

test verdict_after_trip {
  "0.005", "1e10" => "changed"
  "0.1", "1.5e11" => "refused"
  "100", "1e15"   => "refused"
}

fn last_name(source: Str) -> Text {
  steps = parser.parse(source).steps
  steps[steps.size - 1].name
}

fn scaled(source: Str, factor: F64) -> Text {
  "{source}\nunits = scale {factor} {factor} {factor}\nscaled = compose {last_name(source)} units"
}

fn squared(source: Str, times: Int) -> Text {
  var longer = "{source}\n", last = last_name(source)
  for index in 0..times {
    longer.add("square{index} = compose {last} {last}\n")
    last = "square{index}"
  }

  longer
}

test "a change to larger units doesn't hide a change" {
  expect verdict_on("3-swap-order", scaled(trip("0.005", "1e10"), 0.001)) == "changed"
  expect verdict_on("3-swap-order", scaled(trip("0.1", "1.5e11"), 0.001)) == "refused"
  expect verdict_on("1-transpose", scaled(squared("e = euler zyx 10 20 30", 40), 1e-4)) == "refused"
}

// Returns the ids of the equivalent mutants, or none if the pipeline is refused. The last step's is
// left out, since it's about the scaling itself.
fn equivalents_when_scaled(source: Str, factor: F64) -> List<Id>? {
  pipeline = parser.parse(scaled(source, factor))
  if equivalence.estimate(pipeline).flaw() is not none { return none }
  generate(pipeline)
    .filter(m => m.is_equivalent and m.id.position < pipeline.steps.size - 1)
    .map(m => m.id)
}

type Squarings = Int where 0 <= it <= 44
type Digits = Int where 0 <= it <= 16
type Halvings = Int where 1 <= it <= 100

// Halving is exact, so it adds no float error of its own.
test "scaling a pipeline down changes no verdict, however large its float errors are" (
  sample: Sample,
  squarings: Squarings,
  digits: Digits,
  halvings: Halvings,
) {
  spin = squared("turn = euler zyx 10 20 30", squarings)
  source = """
    {sample.source()}{spin}
    spun = compose {last_name(sample.source())} {last_name(spin)}
    out = translate 1e{digits} 0 0
    back = translate -1e{digits} 0 0
    moved = compose spun out
    returned = compose moved back
    """
  expect equivalents_when_scaled(source, F64(0.5).powi(halvings))
    == equivalents_when_scaled(source, 1.0)
}

test "rotations about one axis commute, at any scale" (
  axis: [i8; 3],
  first: i16,
  second: i16,
  exponent: i8,
  is_normalized: Bool,
) {
  if axis == [0, 0, 0] { return }
  along = axis.map(part => "{part}").join(" ")
  size = "1.1e{2 * Int(exponent) - 64}"  // This reaches the floats that have lost their precision.
  suffix = if is_normalized { "normalize" } else { "" }
  source = """
    a = quat {along} {first}.1 {suffix}
    b = quat {along} {second}.3 {suffix}
    turn = compose a b
    size = scale {size} {size} {size}
    all = compose turn size
    """
  if exponent < -100 and is_refused(source) { return }  // The size is under 1e-264.
  found = equivalents(source)
  expect found.has("3-swap-order") and found.has("5-swap-order")
}

test "errors don't pile up along a long chain until they hide a change" {
  var source = "turn = quat 1 2 3 4 normalize\nall0 = quat 1 2 3 5 normalize\n"
  for index in 0..150 { source.add("all{index + 1} = compose all{index} turn\n") }
  expect changing(source)
    == ["1-transpose", "1-drop-normalization", "2-transpose", "2-drop-normalization"]
}

test "a mutant is equivalent just when it moves points as the original does" (sample: Sample) {
  original = parser.parse(sample.source())
  for mutant in generate(original) {
    expect mutant.is_equivalent == model.moves_alike(original, mutation.apply(original, mutant.id))
  }
}

test "a mutant that underflows gets its pipeline refused, if it then looks equivalent" {
  // The original leaves exactly nothing along x. With one angle negated, it leaves 1e-400.
  source = """
    turn = euler zxz 45 0 45
    thin = scale 1e-200 0 0
    turned = compose thin turn
    all = compose turned thin
    """
  expect not underflow.occurs_in(parser.parse(source))
  expect equivalents(source) fails HiddenByUnderflow { .. }
  expect verdict_on("1-negate-angle-1", source.replace("1e-200", "1e-100")) == "changed"
}

test "a mutant that underflows is still a change, if it looks like one" {
  // Without its normalization, this turn shrinks x and y, and it's used 4,096 times.
  expect verdict_on("1-drop-normalization", squared("q = quat 0 0 0.5 0.5 normalize", 12))
    == "changed"
  expect not commute("scale 1e-200 1 1", "translate 1e-200 0 0")
}

test "a move that cancels out is lost in float errors beside a tiny model" {
  source = """
    size = scale 1e-13 1e-13 0
    move = translate 2 0 0
    there = euler zyx 30 0 0
    back = euler zyx -30 0 0
    only_y = scale 0 1 0
    moved = compose size move
    turned = compose moved there
    returned = compose turned back
    all = compose returned only_y
    """
  expect equivalence.estimate(parser.parse(source)).flaw() == :unstable
}
