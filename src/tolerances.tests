// Tests which survivors are tolerated, and which tolerances are too fine.
import server/scenarios { CommandResult, run_command, write_file }
import ./fake_test { Watch, Watcher }
import ./harness { refusal, with_tool }
import ./measuring { gauge_of, mutant_of, tolerance_of }
import ./model
import ./parser
import ./samples { Region, Sample, far_mirror, quarter_turn }

with Watcher = Watch {}

fn is_tolerated(source: Str, label: Str, box: Str, most: Str) -> Bool {
  tolerance_of(source, box, most).tolerates(mutant_of(source, label))
}

// The transpose of a quarter turn moves a point by twice its distance from the z axis.
test is_tolerated {
  quarter_turn, "1-transpose", "0,0,0,3,4,0", "10"                => true
  quarter_turn, "1-transpose", "0,0,0,3,4,0", "9.999999999999998" => false
  quarter_turn, "1-transpose", "0,0,0,5.0001,0,0", "10"           => false
  quarter_turn, "1-transpose", "0,0,0,4.9998,0,0", "9.9997"       => true
  quarter_turn, "1-transpose", "0,0,0,3e-200,4e-200,0", "9e-200"  => false
  quarter_turn, "1-transpose", "0,0,0,3e200,4e200,0", "11e200"    => true
  quarter_turn, "1-transpose", "0,0,0,1e308,0,0", "1.7e308"       => false
}

test "with no tolerance, even a mutant that moves nothing isn't tolerated" with scenarios {
  with_tool(() => {
    write_file("quarter", quarter_turn)
    expect run_command("run quarter --box 0,0,0,0,0,0 -- pass").exit_code == 1
  })
}

test "a mutant whose matrix overflows is never tolerated" {
  expect not is_tolerated(
    "q = quat 0 0 1e200 0 normalize",
    "1-drop-normalization",
    "0,0,0,0,0,0",
    "1e308",
  )
}

test "a tolerated mutant still survives, but the run passes" with scenarios {
  expected = """
    MUTANT                VERDICT     DIFFERENCE  SHIFT    CHANGED STEP
    1-transpose           killed      1           4.24     fix = quat -0.5000001 -0.5000001 -0.5000001 0.5000001 normalize
    1-negate-quaternion   equivalent  none        none     fix = quat -0.5000001 -0.5000001 -0.5000001 -0.5000001 normalize
    1-drop-normalization  survived    4e-07       1.7e-06  fix = quat 0.5000001 0.5000001 0.5000001 0.5000001

    3 mutants: 1 killed, 1 survived, 1 equivalent, 0 timed out
    score: 1/2 (50.0%)
    tolerated: 1-drop-normalization

    """
  with_tool(() => {
    expect run_command("run fix --box 0,0,0,1,2,3 --tolerance 1e-5 -- told 1-transpose=rejects")
      == CommandResult { stdout: expected }
  })
}

test "a shift of 0, or of just the tolerance, is tolerated" with scenarios {
  source = """
    turn = euler zyx 90 0 0
    size = scale 1 1 2
    lift = translate 0 0 3
    up = compose size lift
    all = compose turn up
    """
  expected = """
    MUTANT            VERDICT     DIFFERENCE  SHIFT  CHANGED STEP
    1-swap-order      equivalent  none        none   turn = euler xyz 0 0 90
    1-transpose       survived    2           0      turn = euler xyz 0 0 -90
    1-negate-angle-1  survived    2           0      turn = euler zyx -90 0 0
    1-negate-angle-2  equivalent  none        none   turn = euler zyx 90 0 0
    1-negate-angle-3  equivalent  none        none   turn = euler zyx 90 0 0
    4-swap-order      survived    3           3      up = compose lift size
    5-swap-order      equivalent  none        none   all = compose up turn

    7 mutants: 0 killed, 3 survived, 4 equivalent, 0 timed out
    score: 0/3 (0.0%)
    tolerated: 1-transpose, 1-negate-angle-1, 4-swap-order

    """
  with_tool(() => {
    write_file("lift", source)
    expect run_command("run lift --box 0,0,0,0,0,4 --tolerance 3 -- pass")
      == CommandResult { stdout: expected }
  })
}

test "a mutant that timed out isn't tolerated, and gets no check" with scenarios {
  expected = """
    MUTANT                VERDICT     DIFFERENCE  SHIFT    CHANGED STEP
    1-transpose           killed      1           4.24     fix = quat -0.5000001 -0.5000001 -0.5000001 0.5000001 normalize
    1-negate-quaternion   equivalent  none        none     fix = quat -0.5000001 -0.5000001 -0.5000001 -0.5000001 normalize
    1-drop-normalization  timed out   4e-07       1.7e-06  fix = quat 0.5000001 0.5000001 0.5000001 0.5000001

    3 mutants: 1 killed, 0 survived, 1 equivalent, 1 timed out
    score: 1/2 (50.0%)
    tolerated: none

    """
  tolerance = each("1e-5", "1e-7")
  behaviors = "1-transpose=rejects 1-drop-normalization=hangs"
  with_tool(() => {
    expect run_command(
      "run fix --box 0,0,0,1,2,3 --tolerance {tolerance} -t 2s -- told {behaviors}"
    ) == CommandResult { exit_code: 1, stdout: expected }
  })
}

fn accepts(source: Str, box: Str, most: Str) -> Bool {
  _ = tolerance_of(source, box, most) catch :bad_tolerance(:too_fine(_)) { return false }
  true
}

const earth = "-6378137,-6378137,-6378137,6378137,6378137,6378137"
const there_and_back = "a = translate 1e9 0 0\nb = translate -1e9 0 0\nc = compose a b"

// These figures come from README.md.
test accepts {
  "e = euler zyx 30 0 0", earth, "0.001"                          => true
  "e = euler zyx 30 0 0", earth, "1e-6"                           => true
  "e = euler zyx 30 0 0", earth, "1e-7"                           => false
  "e = euler zyx 30 0 0", "-6378137,0,0,0,0,0", "1e-8"            => false
  "e = euler zyx 30 0 0", "0,0,0,1,1,1", "1e-13"                  => true
  "e = euler zyx 30 0 0", "0,0,0,0,0,0", "1e-300"                 => true
  "a = scale 1e-90 1e-90 1e-90", "0,0,0,1,1,1", "1e-100"          => true
  "a = translate 0 0 6378137", "0,0,0,0,0,0", "1e-8"              => false
  "a = translate 0 0 -6378137", "0,0,6378137,0,0,6378137", "1e-8" => false
  there_and_back, "0,0,0,1,1,1", "1e-6"                           => false
  there_and_back, "0,0,0,1,1,1", "0.001"                          => true
}

test "a millimetre is accepted on the whole Earth, even after a long chain of steps" {
  var source = "all0 = translate 6378137 6378137 6378137\n"
  for index in 0..1000 {
    source.add("turn{index} = euler zyx {index} 20 30\n")
    source.add("all{index + 1} = compose all{index} turn{index}\n")
  }

  expect accepts(source, earth, "0.001")
}

// The model works in another way than the matrices do, so its float errors are different.
test "even at the finest tolerance, the plain model passes a check at any corner" (
  sample: Sample,
  region: Region,
) {
  original = parser.parse(sample.source())
  gauge = gauge_of(sample.source(), region.text())
  for corner in gauge.corners {
    target = gauge.original.value.transform_point(corner)
    expect (model.moved(original, corner) - target).length() <= finest_for(gauge)
  }
}

test "a tolerance that float errors alone could exceed is refused" with scenarios {
  with_tool(() => {
    write_file("turn", "turn = euler zyx 30 0 0")
    expect run_command("list turn --box 0,0,0,6378137,6378137,6378137 --tolerance 1e-12")
      == refusal(
        "--tolerance is so fine that rounding alone could fail a check. "
          + "The limit for this pipeline and box is about 3.01e-07"
      )
  })
}

fn refusal_for_equivalents(source: Str, box: Str, most: Str) -> Text {
  all = mutants.generate(parser.parse(source))
  tolerance_of(source, box, most).check_equivalents(all) catch Error(e) { return e.message() }
  "accepted"
}

// All of these numbers are exact in floats, so distances can tie with each other and the tolerance.
test "the first of the equivalent mutants that go farthest past the tolerance is named" {
  (first, second, most) = (each(0, 2, 4, 6), each(0, 2, 4, 6), each(1..=6))
  unit = 1.0 / 1048576.0
  source = """
    a = translate {F64(first) * unit / 2.0} 0 0
    b = scale -1 1 1
    c = compose a b
    d = translate 0 {F64(second) * unit / 2.0} 0
    e = scale 1 -1 1
    f = compose d e
    g = compose c f
    h = translate 6378137 6378137 0
    i = compose g h
    """
  refusal = refusal_for_equivalents(source, "0,0,0,1,1,1", "{F64(most) * unit}")
  (label, farthest) = if first >= second {
    ("3-swap-order", first)
  } else {
    ("6-swap-order", second)
  }

  if farthest <= most {
    expect refusal == "accepted"
  } else {
    expect refusal.contains(" {label} ")
    expect refusal.ends_with(" {printf.format_double(F64(farthest) * unit, 'g', 3)}")
  }
}

const nearly_unit = "r = quat 0 0 0.707106781187 0.707106781187 normalize"

test "the farthest corner counts, wherever it comes in the box" with scenarios {
  box = each("0,0,0,6378137,0,0", "-6378137,0,0,0,0,0", "0,-1e6,0,0,6378137,0")
  expect refusal_for_equivalents(nearly_unit, box, "1e-6").ends_with(" 1.15e-05")
  expect refusal_for_equivalents(nearly_unit, box, "1.2e-5") == "accepted"
  with_tool(() => {
    write_file("near", nearly_unit)
    expect run_command("list near --box {box}").exit_code == 0
  })
}

test "no tolerance is accepted if an equivalent mutant overflows on a corner" {
  expect refusal_for_equivalents(nearly_unit, "0,0,0,1.797693134862e308,0,0", "1e308")
    == "--tolerance can't be met, since the equivalent mutant 1-drop-normalization overflows on a corner"
}

fn exceeded_by(label: Str, distance: Str) -> CommandResult {
  refusal(
    "--tolerance is so fine that the equivalent mutant {label} could fail a check. "
      + "It moves a corner by about {distance}"
  )
}

test "a tolerance that an equivalent mutant exceeds is refused, before any test is run"
    with scenarios {
  (source, box, expected) = each(
    (far_mirror, "0,0,0,1,1,1", exceeded_by("3-swap-order", "8e-06")),
    (
      "r = quat 0 0 0.707106781187 0.707106781187 normalize",
      "6378137,0,0,6378138,1,1",
      exceeded_by("1-drop-normalization", "1.15e-05"),
    ),
  )
  with_tool(() => {
    write_file("far", source)
    expect run_command("list far --box {box} --tolerance 1e-6") == expected
    expect run_command("run far --box {box} --tolerance 1e-6 -- pass") == expected
    expect Watcher.runs.is_empty()
  })
}

test "a wider tolerance is accepted, and the mutant is still equivalent" with scenarios {
  expected = """
    MUTANT        DIFFERENCE  SHIFT     CHANGED STEP
    3-swap-order  none        none      c = compose b a
    5-swap-order  1.28e+07    1.28e+07  e = compose d c

    2 mutants, 1 equivalent
    tolerated: none
    check: 0 0 0 goes to 6378136.999996 0 0, which catches 5-swap-order

    """
  with_tool(() => {
    write_file("far", far_mirror)
    expect run_command("list far --box 0,0,0,1,1,1 --tolerance 1e-5")
      == CommandResult { stdout: expected }
  })
}
