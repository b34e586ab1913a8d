// Tests which survivors are tolerated, and which tolerances are too fine.
import server/scenarios { CommandResult, run_command, write_file }
import ./fake_test { Watch, Watcher }
import ./harness { refusal, with_tool }
import ./samples { far_mirror }

with Watcher = Watch {}

test "a tolerated mutant still survives, but the run passes" with scenarios {
  expected = """
    MUTANT                VERDICT     DIFFERENCE  SHIFT    CHANGED STEP
    1-transpose           killed      1           4.24     fix = quat -0.5000001 -0.5000001 -0.5000001 0.5000001 normalize
    1-negate-quaternion   equivalent  none        none     fix = quat -0.5000001 -0.5000001 -0.5000001 -0.5000001 normalize
    1-drop-normalization  survived    4e-07       1.7e-06  fix = quat 0.5000001 0.5000001 0.5000001 0.5000001

    3 mutants: 1 killed, 1 survived, 1 equivalent, 0 timed out
    score: 1/2 (50.0%)
    tolerated: 1-drop-normalization

    """
  with_tool(() => {
    expect run_command("run fix --box 0,0,0,1,2,3 --tolerance 1e-5 -- told 1-transpose=rejects")
      == CommandResult { stdout: expected }
  })
}

test "a shift of 0, or of just the tolerance, is tolerated" with scenarios {
  source = """
    turn = euler zyx 90 0 0
    size = scale 1 1 2
    lift = translate 0 0 3
    up = compose size lift
    all = compose turn up
    """
  expected = """
    MUTANT            VERDICT     DIFFERENCE  SHIFT  CHANGED STEP
    1-swap-order      equivalent  none        none   turn = euler xyz 0 0 90
    1-transpose       survived    2           0      turn = euler xyz 0 0 -90
    1-negate-angle-1  survived    2           0      turn = euler zyx -90 0 0
    1-negate-angle-2  equivalent  none        none   turn = euler zyx 90 0 0
    1-negate-angle-3  equivalent  none        none   turn = euler zyx 90 0 0
    4-swap-order      survived    3           3      up = compose lift size
    5-swap-order      equivalent  none        none   all = compose up turn

    7 mutants: 0 killed, 3 survived, 4 equivalent, 0 timed out
    score: 0/3 (0.0%)
    tolerated: 1-transpose, 1-negate-angle-1, 4-swap-order

    """
  with_tool(() => {
    write_file("lift", source)
    expect run_command("run lift --box 0,0,0,0,0,4 --tolerance 3 -- pass")
      == CommandResult { stdout: expected }
  })
}

test "a mutant that timed out isn't tolerated, and gets no check" with scenarios {
  expected = """
    MUTANT                VERDICT     DIFFERENCE  SHIFT    CHANGED STEP
    1-transpose           killed      1           4.24     fix = quat -0.5000001 -0.5000001 -0.5000001 0.5000001 normalize
    1-negate-quaternion   equivalent  none        none     fix = quat -0.5000001 -0.5000001 -0.5000001 -0.5000001 normalize
    1-drop-normalization  timed out   4e-07       1.7e-06  fix = quat 0.5000001 0.5000001 0.5000001 0.5000001

    3 mutants: 1 killed, 0 survived, 1 equivalent, 1 timed out
    score: 1/2 (50.0%)
    tolerated: none

    """
  tolerance = each("1e-5", "1e-7")
  behaviors = "1-transpose=rejects 1-drop-normalization=hangs"
  with_tool(() => {
    expect run_command(
      "run fix --box 0,0,0,1,2,3 --tolerance {tolerance} -t 2s -- told {behaviors}"
    ) == CommandResult { exit_code: 1, stdout: expected }
  })
}

test "a tolerance that float errors alone could exceed is refused" with scenarios {
  with_tool(() => {
    write_file("turn", "turn = euler zyx 30 0 0")
    expect run_command("list turn --box 0,0,0,6378137,6378137,6378137 --tolerance 1e-12")
      == refusal(
        "--tolerance is so fine that rounding alone could fail a check. "
          + "The limit for this pipeline and box is about 3.01e-07"
      )
  })
}

fn exceeded_by(label: Str, distance: Str) -> CommandResult {
  refusal(
    "--tolerance is so fine that the equivalent mutant {label} could fail a check. "
      + "It moves a corner by about {distance}"
  )
}

test "a tolerance that an equivalent mutant exceeds is refused, before any test is run"
    with scenarios {
  (source, box, expected) = each(
    (far_mirror, "0,0,0,1,1,1", exceeded_by("3-swap-order", "8e-06")),
    (
      "r = quat 0 0 0.707106781187 0.707106781187 normalize",
      "6378137,0,0,6378138,1,1",
      exceeded_by("1-drop-normalization", "1.15e-05"),
    ),
  )
  with_tool(() => {
    write_file("far", source)
    expect run_command("list far --box {box} --tolerance 1e-6") == expected
    expect run_command("run far --box {box} --tolerance 1e-6 -- pass") == expected
    expect Watcher.runs.is_empty()
  })
}

test "a wider tolerance is accepted, and the mutant is still equivalent" with scenarios {
  expected = """
    MUTANT        DIFFERENCE  SHIFT     CHANGED STEP
    3-swap-order  none        none      c = compose b a
    5-swap-order  1.28e+07    1.28e+07  e = compose d c

    2 mutants, 1 equivalent
    tolerated: none
    check: 0 0 0 goes to 6378136.999996 0 0, which catches 5-swap-order

    """
  with_tool(() => {
    write_file("far", far_mirror)
    expect run_command("list far --box 0,0,0,1,1,1 --tolerance 1e-5")
      == CommandResult { stdout: expected }
  })
}
