import server/scenarios { CommandResult, run_command }
import ./fake_test { Watch, Watcher }
import ./harness { with_tool }
import ./measuring { gauge_of, mutant_of }
import ./model
import ./mutation
import ./parser
import ./samples { Region, Sample, quarter_turn }

with Watcher = Watch {}

fn shift_of(source: Str, label: Str, box: Str) -> Text {
  mutant = mutant_of(source, label)
  mutant.change_text(gauge_of(source, box).shift(mutant))
}

test shift_of {
  quarter_turn, "1-transpose", "-3,0,0,1,4,9"          => "10"
  quarter_turn, "1-transpose", "0,0,-5,0,0,5"          => "0"
  quarter_turn, "1-swap-order", "-3,0,0,1,4,9"         => "none"
  quarter_turn, "1-transpose", "0,0,0,3e200,4e200,0"   => "1e+201"
  quarter_turn, "1-transpose", "0,0,0,3e-200,4e-200,0" => "1e-199"
  quarter_turn, "1-transpose", "0,0,0,8e307,0,0"       => "1.6e+308"
  quarter_turn, "1-transpose", "0,0,0,1e308,0,0"       => "overflow"
  quarter_turn, "1-transpose", "0,0,0,8e307,8e307,0"   => "overflow"
}

test "a mutant overflows on a point, or in its matrix" {
  label = "1-drop-normalization"
  expect shift_of("q = quat 0 0 1e100 0 normalize", label, "0,0,0,1e100,0,0") == "2e+300"
  expect shift_of("q = quat 0 0 1e100 0 normalize", label, "-1e200,0,0,0,0,0") == "overflow"
  expect shift_of("q = quat 0 0 1e200 0 normalize", label, "0,0,0,0,0,0") == "overflow"
}

test "the shift is the farthest that the plain model moves any point of the box" (
  sample: Sample,
  region: Region,
) {
  original = parser.parse(sample.source())
  gauge = gauge_of(sample.source(), region.text())
  for mutant in mutants.generate(original) {
    mutated = mutation.apply(original, mutant.id)
    distances = region.grid().map(point => model.distance_at(point, original, mutated))
    farthest = distances.max() else panic("a grid has points")
    expect (gauge.shift(mutant) - farthest).abs() <= 1e-9 * max(farthest, 1.0)
    if farthest < 1e-12 and not mutant.is_equivalent { expect gauge.shift(mutant) == 0.0 }
  }
}

test "a length that's a whole number is exact, so it can tie with a tolerance" {
  for x in 0..60 {
    for y in 0..60 {
      for z in 0..60 {
        squared = x * x + y * y + z * z
        if squared.isqrt().pow(2) != squared { continue }
        expect length_of(vec3(F64(x), F64(y), F64(z))) == F64(squared.isqrt())
      }
    }
  }
}

test "a wrong turn has a shift of 0 on its own axis, but not just beside it" (
  axis: [i8; 3],
  w: i8,
) {
  if axis == [0, 0, 0] { return }
  source = "q = quat {axis.map(part => "{part}").join(" ")} {w}.3 normalize"
  point = axis.map(part => "{part}e-1").join(",")
  expect shift_of(source, "1-transpose", "{point},{point}") == "0"

  beside = axis.map(part => "{F64(part) / 10.0 + 1e-7}").join(",")
  expect shift_of(source, "1-transpose", "{point},{beside}") != "0"
}

test "a long move that both share doesn't hide a shift" {
  distance = each("0", "6378137", "1e18", "1e300")
  source = """
    fix = quat 0.5000001 0.5000001 0.5000001 0.5000001 normalize
    move = translate {distance} {distance} {distance}
    all = compose fix move
    """
  expect shift_of(source, "1-transpose", "0,0,0,1,2,3") == "4.24"
  expect shift_of(source, "1-drop-normalization", "0,0,0,0.001,0.002,0.003") == "1.7e-09"
}

test "a shift can be held even if the difference can't" {
  source = "{quarter_turn}\nsize = scale 1e308 1e308 1\nall = compose e size"
  expect mutant_of(source, "1-transpose").difference_text() == "overflow"
  expect shift_of(source, "1-transpose", "0,0,0,1e-300,0,1") == "2e+08"
}

test "list --box shows how far each mutant moves the model" with scenarios {
  expected = """
    MUTANT                DIFFERENCE  SHIFT  CHANGED STEP
    2-transpose           2.82        2.83   pitch = quat -1 0 0 4 normalize
    2-negate-quaternion   none        none   pitch = quat -1 0 0 -4 normalize
    2-drop-normalization  22.6        23.4   pitch = quat 1 0 0 4
    3-swap-order          none        none   yaw = euler zxy 0 0 30
    3-transpose           2.65        2.81   yaw = euler zxy 0 0 -30
    3-negate-angle-1      2.65        2.81   yaw = euler yxz -30 0 0
    3-negate-angle-2      none        none   yaw = euler yxz 30 0 0
    3-negate-angle-3      none        none   yaw = euler yxz 30 0 0
    5-swap-order          0.235       0.387  aim = compose yaw pitch
    6-swap-order          1           1.47   barrel = compose aim size
    7-swap-order          7.29        12.5   world = compose mount barrel

    11 mutants, 4 equivalent

    """
  with_tool(() => {
    expect run_command("list turret --box -0.5,-0.25,0,0.5,0.25,1")
      == CommandResult { stdout: expected }
  })
}

test "run --box adds a column, and changes nothing else" with scenarios {
  expected = """
    MUTANT                VERDICT     DIFFERENCE  SHIFT  CHANGED STEP
    1-transpose           equivalent  none        none   q = quat 0 0 -2 0 normalize
    1-negate-quaternion   equivalent  none        none   q = quat 0 0 -2 0 normalize
    1-drop-normalization  survived    6           0      q = quat 0 0 2 0

    3 mutants: 0 killed, 1 survived, 2 equivalent, 0 timed out
    score: 0/1 (0.0%)

    """
  with_tool(() => {
    expect run_command("run half --box 0,0,0,0,0,1 -- pass")
      == CommandResult { exit_code: 1, stdout: expected }
  })
}
