// Pipelines that several files of tests use, most of them built out of generated values.
import extra/space
import ./pipeline { Vector }

pub const quarter_turn = "e = euler zyx 90 0 0"

// The original puts the origin at 0.4 0 5, and 3-swap-order puts it at 0.8 0 5.
pub const slide = """
  a = translate 0.4 5 0
  b = scale 2 1 1
  c = compose b a
  d = euler zyx 0 0 90
  e = compose c d
  """

// Swapping step 3 moves every point by 8e-6, which errors in the 12th digit of step 4 could
// explain.
pub const far_mirror = """
  a = translate 0.000004 0 0
  b = scale -1 1 1
  c = compose a b
  d = translate 6378137 0 0
  e = compose c d
  """

// Few numbers are used, so that steps often share an axis, cancel out or do nothing.
pub table Number | value: F64 {
  zero           | 0.0
  one            | 1.0
  minus_one      | -1.0
  half           | 0.5
  two            | 2.0
}

pub table Angle | degrees: F64 {
  zero          | 0.0
  small         | 30.0
  quarter       | 90.0
  backward      | -45.0
  half          | 180.0
}

pub type Sketch =
  | scale(Number, Number, Number)
  | quat(Number, Number, Number, Number, is_normalized: Bool)
  | euler(space.EulerOrder, Angle, Angle, Angle)
  | translate(Number, Number, Number)

// A further step, and whether it's applied before or after all the steps so far.
pub data Addition { sketch: Sketch, goes_first: Bool }
pub type Additions = List<Addition> where it.size <= 4
pub data Sample { first: Sketch, additions: Additions }

fn Sketch.definition(self) -> Text {
  match self {
    :scale(x, y, z) => "scale {x.value} {y.value} {z.value}"
    :quat(:zero, :zero, :zero, :zero, _) => "quat 0 0 0 1"  // The parser refuses four zeros.
    :quat(x, y, z, w, true) => "quat {x.value} {y.value} {z.value} {w.value} normalize"
    :quat(x, y, z, w, false) => "quat {x.value} {y.value} {z.value} {w.value}"
    :euler(order, a, b, c) => "euler {order.name} {a.degrees} {b.degrees} {c.degrees}"
    :translate(x, y, z) => "translate {x.value} {y.value} {z.value}"
  }
}

pub fn Sample.source(self) -> Text {
  var source = "all0 = {@first.definition()}\n"
  for index, addition in @additions {
    operands = if addition.goes_first { "new{index} all{index}" } else { "all{index} new{index}" }
    source.add("new{index} = {addition.sketch.definition()}\n")
    source.add("all{index + 1} = compose {operands}\n")
  }

  source
}

pub type FewJobs = Int where 1 <= it <= 6

// A box, by two ends on each axis in either order. It's often flat.
pub data Region { ends: [(Number, Number); 3] }

fn Region.low(self, axis: Int) -> F64 { min(@ends[axis].0.value, @ends[axis].1.value) }

fn Region.high(self, axis: Int) -> F64 { max(@ends[axis].0.value, @ends[axis].1.value) }

// Returns the value for --box.
pub fn Region.text(self) -> Text {
  "{@low(0)},{@low(1)},{@low(2)},{@high(0)},{@high(1)},{@high(2)}"
}

// Returns the corners by x, then y, then z, with low before high.
pub fn Region.corners(self) -> List<Vector> { @points([0.0, 1.0]) }

// Returns the corners, and points on the edges, on the faces and inside.
pub fn Region.grid(self) -> List<Vector> { @points([0.0, 0.375, 1.0]) }

fn Region.points(self, fractions: [F64]) -> List<Vector> {
  var points = List<Vector>()
  for x in @along(0, fractions) {
    for y in @along(1, fractions) {
      for z in @along(2, fractions) { points.push(Vector { x, y, z }) }
    }
  }

  points
}

fn Region.along(self, axis: Int, fractions: [F64]) -> List<F64> {
  fractions.map(fraction => @low(axis) + fraction * (@high(axis) - @low(axis)))
}

// No sample moves a point by any of these, so float errors decide nothing.
pub table Slack | tolerance: F64 {
  fine          | 0.00137
  medium        | 1.23457
  coarse        | 3.14159
  wide          | 7.65432
}
