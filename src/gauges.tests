import server/scenarios { CommandResult, run_command }
import ./fake_test { Watch, Watcher }
import ./harness { with_tool }
import ./model
import ./mutation
import ./samples { Region, Sample }

with Watcher = Watch {}

fn gauge_of(source: Str, box: Str, tolerance: Str? = none) -> Gauge {
  read(equivalence.estimate(parser.parse(source)), box, tolerance)
}

fn refusal_of(box: Str) -> Text {
  _ = gauge_of("a = scale 1e10 1 1", box) catch Error(e) { return e.message() }
  "accepted"
}

test refusal_of {
  "-1,-.5,+0,1,2e3,3"    => "accepted"
  "1,2,3,1,2,3"          => "accepted"
  "0,0,0,-0,-0,-0"       => "accepted"
  "0,-1e308,0,0,1e308,0" => "accepted"
  ""                     => "--box has to be six numbers, X0,Y0,Z0,X1,Y1,Z1"
  "0,0,0,1,1"            => "--box has to be six numbers, X0,Y0,Z0,X1,Y1,Z1"
  "0,0,0,1,1,1,"         => "--box has to be six numbers, X0,Y0,Z0,X1,Y1,Z1"
  "0,0,,1,1,1"           => "--box: '' isn't a finite number"
  "0,0,0, 1,1,1"         => "--box: ' 1' isn't a finite number"
  "0,0,0,1,1,nan"        => "--box: 'nan' isn't a finite number"
  "0,0,0,1,1e999,1"      => "--box: '1e999' isn't a finite number"
  "1e-400,0,0,1,1,1"     => "--box: '1e-400' underflows, since it's too small to hold"
  "2,0,0,1,1,1"          => "--box has a low above its high"
  "0,2,0,1,1,1"          => "--box has a low above its high"
  "0,0,2,1,1,1"          => "--box has a low above its high"
  "0,0,0,1e300,1,1"      => "--box: the corner 1e+300 0 0 overflows"
  "-1e300,0,0,0,1,1"     => "--box: the corner -1e+300 0 0 overflows"
}

fn mutant_of(source: Str, label: Str) -> Mutant {
  all = mutants.generate(parser.parse(source))
  all.first_where(mutant => mutant.id.label() == label) else panic("the pipeline has this mutant")
}

fn shift_of(source: Str, label: Str, box: Str) -> Text {
  mutant = mutant_of(source, label)
  mutant.change_text(gauge_of(source, box).shift(mutant))
}

const quarter_turn = "e = euler zyx 90 0 0"

test shift_of {
  quarter_turn, "1-transpose", "-3,0,0,1,4,9"          => "10"
  quarter_turn, "1-transpose", "0,0,-5,0,0,5"          => "0"
  quarter_turn, "1-swap-order", "-3,0,0,1,4,9"         => "none"
  quarter_turn, "1-transpose", "0,0,0,3e200,4e200,0"   => "1e+201"
  quarter_turn, "1-transpose", "0,0,0,3e-200,4e-200,0" => "1e-199"
  quarter_turn, "1-transpose", "0,0,0,8e307,0,0"       => "1.6e+308"
  quarter_turn, "1-transpose", "0,0,0,1e308,0,0"       => "overflow"
  quarter_turn, "1-transpose", "0,0,0,8e307,8e307,0"   => "overflow"
}

test "a mutant overflows on a point, or in its matrix" {
  label = "1-drop-normalization"
  expect shift_of("q = quat 0 0 1e100 0 normalize", label, "0,0,0,1e100,0,0") == "2e+300"
  expect shift_of("q = quat 0 0 1e100 0 normalize", label, "-1e200,0,0,0,0,0") == "overflow"
  expect shift_of("q = quat 0 0 1e200 0 normalize", label, "0,0,0,0,0,0") == "overflow"
}

test "the shift is the farthest that the plain model moves any point of the box" (
  sample: Sample,
  region: Region,
) {
  original = parser.parse(sample.source())
  gauge = gauge_of(sample.source(), region.text())
  for mutant in mutants.generate(original) {
    mutated = mutation.apply(original, mutant.id)
    distances = region.grid().map(point => model.distance_at(point, original, mutated))
    farthest = distances.max() else panic("a grid has points")
    expect (gauge.shift(mutant) - farthest).abs() <= 1e-9 * max(farthest, 1.0)
    if farthest < 1e-12 and not mutant.is_equivalent { expect gauge.shift(mutant) == 0.0 }
  }
}

test "a length that's a whole number is exact, so it can tie with a tolerance" {
  for x in 0..60 {
    for y in 0..60 {
      for z in 0..60 {
        squared = x * x + y * y + z * z
        if squared.isqrt().pow(2) != squared { continue }
        expect length_of(vec3(F64(x), F64(y), F64(z))) == F64(squared.isqrt())
      }
    }
  }
}

test "a wrong turn has a shift of 0 on its own axis, but not just beside it" (
  axis: [i8; 3],
  w: i8,
) {
  if axis == [0, 0, 0] { return }
  source = "q = quat {axis.map(part => "{part}").join(" ")} {w}.3 normalize"
  point = axis.map(part => "{part}e-1").join(",")
  expect shift_of(source, "1-transpose", "{point},{point}") == "0"

  beside = axis.map(part => "{F64(part) / 10.0 + 1e-7}").join(",")
  expect shift_of(source, "1-transpose", "{point},{beside}") != "0"
}

test "a long move that both share doesn't hide a shift" {
  distance = each("0", "6378137", "1e18", "1e300")
  source = """
    fix = quat 0.5000001 0.5000001 0.5000001 0.5000001 normalize
    move = translate {distance} {distance} {distance}
    all = compose fix move
    """
  expect shift_of(source, "1-transpose", "0,0,0,1,2,3") == "4.24"
  expect shift_of(source, "1-drop-normalization", "0,0,0,0.001,0.002,0.003") == "1.7e-09"
}

test "a shift can be held even if the difference can't" {
  source = "{quarter_turn}\nsize = scale 1e308 1e308 1\nall = compose e size"
  expect mutant_of(source, "1-transpose").difference_text() == "overflow"
  expect shift_of(source, "1-transpose", "0,0,0,1e-300,0,1") == "2e+08"
}

test "list --box shows how far each mutant moves the model" with scenarios {
  expected = """
    MUTANT                DIFFERENCE  SHIFT  CHANGED STEP
    2-transpose           2.82        2.83   pitch = quat -1 0 0 4 normalize
    2-negate-quaternion   none        none   pitch = quat -1 0 0 -4 normalize
    2-drop-normalization  22.6        23.4   pitch = quat 1 0 0 4
    3-swap-order          none        none   yaw = euler zxy 0 0 30
    3-transpose           2.65        2.81   yaw = euler zxy 0 0 -30
    3-negate-angle-1      2.65        2.81   yaw = euler yxz -30 0 0
    3-negate-angle-2      none        none   yaw = euler yxz 30 0 0
    3-negate-angle-3      none        none   yaw = euler yxz 30 0 0
    5-swap-order          0.235       0.387  aim = compose yaw pitch
    6-swap-order          1           1.47   barrel = compose aim size
    7-swap-order          7.29        12.5   world = compose mount barrel

    11 mutants, 4 equivalent

    """
  with_tool(() => {
    expect run_command("list turret --box -0.5,-0.25,0,0.5,0.25,1")
      == CommandResult { stdout: expected }
  })
}

test "run --box adds a column, and changes nothing else" with scenarios {
  expected = """
    MUTANT                VERDICT     DIFFERENCE  SHIFT  CHANGED STEP
    1-transpose           equivalent  none        none   q = quat 0 0 -2 0 normalize
    1-negate-quaternion   equivalent  none        none   q = quat 0 0 -2 0 normalize
    1-drop-normalization  survived    6           0      q = quat 0 0 2 0

    3 mutants: 0 killed, 1 survived, 2 equivalent, 0 timed out
    score: 0/1 (0.0%)

    """
  with_tool(() => {
    expect run_command("run half --box 0,0,0,0,0,1 -- pass")
      == CommandResult { exit_code: 1, stdout: expected }
  })
}

fn is_tolerated(source: Str, label: Str, box: Str, tolerance: Str?) -> Bool {
  gauge_of(source, box, tolerance).tolerates(mutant_of(source, label))
}

// The transpose of a quarter turn moves a point by twice its distance from the z axis.
test is_tolerated {
  quarter_turn, "1-transpose", "0,0,0,3,4,0", "10"                => true
  quarter_turn, "1-transpose", "0,0,0,3,4,0", "9.999999999999998" => false
  quarter_turn, "1-transpose", "0,0,0,5.0001,0,0", "10"           => false
  quarter_turn, "1-transpose", "0,0,0,4.9998,0,0", "9.9997"       => true
  quarter_turn, "1-transpose", "0,0,0,3e-200,4e-200,0", "9e-200"  => false
  quarter_turn, "1-transpose", "0,0,0,3e200,4e200,0", "11e200"    => true
  quarter_turn, "1-transpose", "0,0,0,1e308,0,0", "1.7e308"       => false
  quarter_turn, "1-transpose", "0,0,0,0,0,0", none                => false
}

test "a mutant whose matrix overflows is never tolerated" {
  expect not is_tolerated(
    "q = quat 0 0 1e200 0 normalize",
    "1-drop-normalization",
    "0,0,0,0,0,0",
    "1e308",
  )
}

fn accepts(source: Str, box: Str, tolerance: Str) -> Bool {
  _ = gauge_of(source, box, tolerance) catch :tolerance_too_fine(_) { return false }
  true
}

const earth = "-6378137,-6378137,-6378137,6378137,6378137,6378137"
const there_and_back = "a = translate 1e9 0 0\nb = translate -1e9 0 0\nc = compose a b"

// These figures come from README.md.
test accepts {
  "e = euler zyx 30 0 0", earth, "0.001"                          => true
  "e = euler zyx 30 0 0", earth, "1e-6"                           => true
  "e = euler zyx 30 0 0", earth, "1e-7"                           => false
  "e = euler zyx 30 0 0", "-6378137,0,0,0,0,0", "1e-8"            => false
  "e = euler zyx 30 0 0", "0,0,0,1,1,1", "1e-13"                  => true
  "e = euler zyx 30 0 0", "0,0,0,0,0,0", "1e-300"                 => true
  "a = scale 1e-90 1e-90 1e-90", "0,0,0,1,1,1", "1e-100"          => true
  "a = translate 0 0 6378137", "0,0,0,0,0,0", "1e-8"              => false
  "a = translate 0 0 -6378137", "0,0,6378137,0,0,6378137", "1e-8" => false
  there_and_back, "0,0,0,1,1,1", "1e-6"                           => false
  there_and_back, "0,0,0,1,1,1", "0.001"                          => true
}

test "a millimetre is accepted on the whole Earth, even after a long chain of steps" {
  var source = "all0 = translate 6378137 6378137 6378137\n"
  for index in 0..1000 {
    source.add("turn{index} = euler zyx {index} 20 30\n")
    source.add("all{index + 1} = compose all{index} turn{index}\n")
  }

  expect accepts(source, earth, "0.001")
}

// The model works in another way than the matrices do, so its float errors are different.
test "even at the finest tolerance, the plain model passes a check at any corner" (
  sample: Sample,
  region: Region,
) {
  original = parser.parse(sample.source())
  gauge = gauge_of(sample.source(), region.text())
  for corner in gauge.corners {
    target = gauge.original.value.transform_point(corner)
    expect (model.moved(original, corner) - target).length() <= gauge.finest_tolerance()
  }
}

fn refusal_for_equivalents(source: Str, box: Str, tolerance: Str?) -> Text {
  all = mutants.generate(parser.parse(source))
  gauge_of(source, box, tolerance).check_equivalents(all) catch Error(e) { return e.message() }
  "accepted"
}

// All of these numbers are exact in floats, so distances can tie with each other and the tolerance.
test "the first of the equivalent mutants that go farthest past the tolerance is named" {
  (first, second, most) = (each(0, 2, 4, 6), each(0, 2, 4, 6), each(1..=6))
  unit = 1.0 / 1048576.0
  source = """
    a = translate {F64(first) * unit / 2.0} 0 0
    b = scale -1 1 1
    c = compose a b
    d = translate 0 {F64(second) * unit / 2.0} 0
    e = scale 1 -1 1
    f = compose d e
    g = compose c f
    h = translate 6378137 6378137 0
    i = compose g h
    """
  refusal = refusal_for_equivalents(source, "0,0,0,1,1,1", "{F64(most) * unit}")
  (label, farthest) = if first >= second {
    ("3-swap-order", first)
  } else {
    ("6-swap-order", second)
  }

  if farthest <= most {
    expect refusal == "accepted"
  } else {
    expect refusal.contains(" {label} ")
    expect refusal.ends_with(" {printf.format_double(F64(farthest) * unit, 'g', 3)}")
  }
}

const nearly_unit = "r = quat 0 0 0.707106781187 0.707106781187 normalize"

test "the farthest corner counts, wherever it comes in the box" {
  box = each("0,0,0,6378137,0,0", "-6378137,0,0,0,0,0", "0,-1e6,0,0,6378137,0")
  expect refusal_for_equivalents(nearly_unit, box, "1e-6").ends_with(" 1.15e-05")
  expect refusal_for_equivalents(nearly_unit, box, each(none, "1.2e-5")) == "accepted"
}

test "no tolerance is accepted if an equivalent mutant overflows on a corner" {
  expect refusal_for_equivalents(nearly_unit, "0,0,0,1.797693134862e308,0,0", "1e308")
    == "--tolerance can't be met, since the equivalent mutant 1-drop-normalization overflows on a corner"
}
