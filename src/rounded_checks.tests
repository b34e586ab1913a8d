// Tests how many places each check gets with --decimals, and that it still works.
import server/scenarios { CommandResult, run_command, write_file }
import ./fake_test { Watch, Watcher }
import ./harness { with_tool }
import ./measuring { tolerance_of }
import ./model
import ./mutation
import ./parser
import ./pipeline { Pipeline }
import ./printed_checks { checks_in, expect_checks_to_work, point_in }
import ./samples { Region, Sample, Slack, far_mirror, slide }

with Watcher = Watch {}

fn targets_of(source: Str, box: Str, most: Str, places: Places) -> Text {
  all = mutants.generate(parser.parse(source))
  survivors = all.filter(mutant => not mutant.is_equivalent)
  equivalents = all.filter(mutant => mutant.is_equivalent)
  fewest(survivors, equivalents, tolerance_of(source, box, most), places)
    .map(check => pipeline.vector_text(check.target))
    .join(", ")
}

test "a check gets the fewest more places that let the original pass" {
  (tolerance, target) =
    each(("0.005", "0.87 0.5 0"), ("0.001", "0.866 0.5 0"), ("0.00001", "0.86603 0.5 0"))
  expect targets_of("r = euler zyx 30 0 0", "1,0,0,1,0,0", tolerance, 2) == target
}

test "it's the distance that counts, and not each coordinate" {
  source = "a = translate 2.7 2.7 2.7\nb = scale 2 2 2\nc = compose a b"
  expect targets_of(source, "0,0,0,0,0,0", "0.7", 0) == "5 5 5"
  expect targets_of(source, "0,0,0,0,0,0", "0.6", 0) == "5.4 5.4 5.4"
}

// The original puts the origin at twice `offset`, and its one mutant puts it at `offset`.
fn doubled_move(offset: Str) -> Text {
  "a = translate {offset} 0 0\nb = scale 2 1 1\nc = compose a b"
}

test "a check gets more places if it would let a survivor through" {
  expect targets_of(doubled_move("0.6"), "0,0,0,0,0,0", "0.3", 0) == "1 0 0"
  expect targets_of(doubled_move("0.6"), "0,0,0,0,0,0", "0.5", 0) == "1.2 0 0"
}

test "a check gets more places if a test's own float errors could decide it" {
  expect targets_of(doubled_move("1.25"), "0,0,0,0,0,0", "0.5", 0) == "2.5 0 0"
  expect targets_of(doubled_move("0.6"), "0,0,0,0,0,0", "0.399999999999999", 0) == "1.2 0 0"
}

test "a check stays in full if 15 places are too few" {
  expect targets_of(doubled_move("1e-20"), "0,0,0,0,0,0", "1e-21", each(0, 15)) == "2e-20 0 0"
}

test "a fine tolerance costs no places if rounding loses nothing that matters" {
  expect targets_of(doubled_move("1.0000000001"), "0,0,0,0,0,0", "1e-9", 0) == "2 0 0"
}

fn moved_and_turned(offset: Str) -> Text {
  "turn = euler xyz 90 0 90\nmove = translate {offset}\nall = compose move turn"
}

test "only the check that needs more places gets them" {
  expect targets_of(moved_and_turned("0.4 3 -2"), "-2,-2,-2,1,3,2.4", "8", 0)
    == "-1 4 -2, -6 -0.4 -1.6"
}

test "a check gets more places even if another catches what it would let through" {
  expect targets_of(moved_and_turned("1.4 2 -1"), "0,0,-2,1,3,2", "7", 0) == "-5 -1 1, -2 3 2.4"
}

test "a check gets more places if a test's own float errors could fail it on a tolerated mutant" {
  expect targets_of(slide, "0,0,0,0,0,0", "0.81", 0) == "0 0 5"
  expect targets_of(slide, "0,0,0,0,0,0", each("0.8", "0.800000000000001"), 0) == "0.4 0 5"
}

test "list --decimals rounds where a check goes, and nothing else" with scenarios {
  command = "list turret --box -0.5,-0.25,0,0.5,0.25,1 --tolerance 0.001"
  check = "check: -0.5 -0.25 0 goes to -0.491836 1.779412 5.148115, which catches 2-transpose, "
    + "2-drop-normalization, 3-transpose, 3-negate-angle-1, 5-swap-order, 6-swap-order, 7-swap-order"
  with_tool(() => {
    (before_check, _) = run_command(command).stdout.cut_text("check: ")
    expect run_command("{command} --decimals 6")
      == CommandResult { stdout: "{before_check}{check}\n" }
  })
}

test "run --decimals rounds where a check goes, and not the table" with scenarios {
  expected = """
    MUTANT                VERDICT     DIFFERENCE  SHIFT  CHANGED STEP
    2-transpose           survived    2.82        2.83   pitch = quat -1 0 0 4 normalize
    2-negate-quaternion   equivalent  none        none   pitch = quat -1 0 0 -4 normalize
    2-drop-normalization  killed      22.6        23.4   pitch = quat 1 0 0 4
    3-swap-order          equivalent  none        none   yaw = euler zxy 0 0 30
    3-transpose           survived    2.65        2.81   yaw = euler zxy 0 0 -30
    3-negate-angle-1      survived    2.65        2.81   yaw = euler yxz -30 0 0
    3-negate-angle-2      equivalent  none        none   yaw = euler yxz 30 0 0
    3-negate-angle-3      equivalent  none        none   yaw = euler yxz 30 0 0
    5-swap-order          survived    0.235       0.387  aim = compose yaw pitch
    6-swap-order          killed      1           1.47   barrel = compose aim size
    7-swap-order          killed      7.29        12.5   world = compose mount barrel

    11 mutants: 3 killed, 4 survived, 4 equivalent, 0 timed out
    score: 3/7 (42.8%)
    tolerated: 5-swap-order
    check: -0.5 -0.25 1 goes to 0.83 0.37 7.44, which catches 2-transpose, 3-transpose, 3-negate-angle-1

    """
  options = "--box -0.5,-0.25,0,0.5,0.25,1 --tolerance 0.5 --decimals 2"
  behaviors = "2-drop-normalization=rejects 6-swap-order=rejects 7-swap-order=rejects"
  with_tool(() => {
    expect run_command("run turret {options} -- told {behaviors}")
      == CommandResult { exit_code: 1, stdout: expected }
  })
}

test "--decimals changes nothing if no check is needed" with scenarios {
  expected = """
    MUTANT            VERDICT     DIFFERENCE  SHIFT  CHANGED STEP
    1-swap-order      equivalent  none        none   r = euler xyz 0 0 30
    1-transpose       survived    1           0      r = euler xyz 0 0 -30
    1-negate-angle-1  survived    1           0      r = euler zyx -30 0 0
    1-negate-angle-2  equivalent  none        none   r = euler zyx 30 0 0
    1-negate-angle-3  equivalent  none        none   r = euler zyx 30 0 0

    5 mutants: 0 killed, 2 survived, 3 equivalent, 0 timed out
    score: 0/2 (0.0%)
    tolerated: 1-transpose, 1-negate-angle-1

    """
  with_tool(() => {
    write_file("yaw", "r = euler zyx 30 0 0")
    expect run_command("run yaw --box 0,0,0,0,0,1 --tolerance 0.001 --decimals 15 -- pass")
      == CommandResult { stdout: expected }
  })
}

test "a rounded check fails on the mutant that it names" with scenarios {
  expected = """
    MUTANT            DIFFERENCE  SHIFT  CHANGED STEP
    1-swap-order      1.06        1.8    a = euler zyx 20 60 80
    1-transpose       1.47        2.11   a = euler zyx -20 -60 -80
    1-negate-angle-1  1.85        2.72   a = euler xyz -80 60 20
    1-negate-angle-2  1.73        2.38   a = euler xyz 80 -60 20
    1-negate-angle-3  0.674       0.967  a = euler xyz 80 60 -20

    5 mutants, 0 equivalent
    tolerated: 1-swap-order, 1-negate-angle-3
    check: 0 1 1 goes to 1 -1 1, which catches 1-transpose, 1-negate-angle-1
    check: 1 0 1 goes to 1.3 0.4 0.3, which catches 1-negate-angle-2

    """
  with_tool(() => {
    write_file("tilt", "a = euler xyz 80 60 20\n")
    expect run_command("list tilt --box 0,0,0,1,1,1 --tolerance 2 --decimals 0")
      == CommandResult { stdout: expected }
  })
}

test "a rounded check passes on a tolerated mutant" with scenarios {
  expected = """
    MUTANT            DIFFERENCE  SHIFT  CHANGED STEP
    3-swap-order      0.4         0.4    c = compose a b
    4-swap-order      none        none   d = euler xyz 90 0 0
    4-transpose       10          10     d = euler xyz -90 0 0
    4-negate-angle-1  none        none   d = euler zyx 0 0 90
    4-negate-angle-2  none        none   d = euler zyx 0 0 90
    4-negate-angle-3  10          10     d = euler zyx 0 0 -90
    5-swap-order      5           7.07   e = compose d c

    7 mutants, 3 equivalent
    tolerated: 3-swap-order
    check: 0 0 0 goes to 0.4 0 5, which catches 4-transpose, 4-negate-angle-3, 5-swap-order

    """
  with_tool(() => {
    write_file("slide", slide)
    expect run_command("list slide --box 0,0,0,0,0,0 --tolerance 0.5 --decimals 0")
      == CommandResult { stdout: expected }
  })
}

// With under 5 places, the check would be 6e-6 from the original, and 1.4e-5 from the mutant.
test "a rounded check passes on an equivalent mutant, whatever the test did on that"
    with scenarios {
  source = far_mirror.replace("6378137", "6378137.00001")
  options = "--box 0,0,0,1,1,1 --tolerance 1e-5 --decimals 0"
  command = each(
    "list far {options}",
    "run far {options} -- pass",
    "run far {options} -- told 3-swap-order=rejects",
    "run far {options} -t 2s -- told 3-swap-order=hangs",
  )
  with_tool(() => {
    write_file("far", source)
    expect run_command(command).stdout.lines().last()
      == "check: 0 0 0 goes to 6378137.00001 0 0, which catches 5-swap-order"
  })
}

test "a rounded check needn't pass on a small change that was killed or timed out" with scenarios {
  (behavior, target) = each(("passes", "0.4 0 5"), ("rejects", "0 0 5"), ("hangs", "0 0 5"))
  options = "-t 2s --box 0,0,0,0,0,0 --tolerance 0.5 --decimals 0"
  with_tool(() => {
    write_file("slide", slide)
    expect run_command("run slide {options} -- told 3-swap-order={behavior}").stdout
      .contains("check: 0 0 0 goes to {target}, ")
  })
}

test "the printed checks work however coarsely they're rounded" (
  sample: Sample,
  region: Region,
  slack: Slack,
) with scenarios {
  with_tool(() => {
    for places in 0..=3 {
      expect_checks_to_work(sample.source(), region.text(), "{slack.tolerance}", places)
    }
  })
}

test "each rounded check has the fewest places with which the plain model says that it works" (
  sample: Sample,
  region: Region,
  slack: Slack,
  is_killed: [Bool; 5],
) with scenarios {
  original = parser.parse(sample.source())
  var told = "told", to_pass: List<Pipeline> = [original], mutated_by = Map<Text, Pipeline>()
  for index, id in mutation.ids(original) {
    mutated = mutation.apply(original, id)
    mutated_by[id.label()] = mutated
    if is_killed[index % 5] { told.add(" {id.label()}=rejects") }
    is_tolerated = not is_killed[index % 5]
      and region.corners()
        .all(corner => model.distance_at(corner, original, mutated) <= slack.tolerance)
    if is_tolerated or model.moves_alike(original, mutated) { to_pass.push(mutated) }
  }

  with_tool(() => {
    write_file("sample", sample.source())
    command = "run sample --box {region.text()} --tolerance {slack.tolerance}"
    full = checks_in(run_command("{command} -- {told}").stdout)
    for places in 0..=1 {
      rounded = checks_in(run_command("{command} --decimals {places} -- {told}").stdout)
      expect rounded.size == full.size
      for index, check in full {
        targets = List.filled_by(16 - places, more => {
          point_in(check.target).map(number => rounding.to_places(number, places + more))
        })

        to_fail = check.named.map(label => mutated_by.get(label) else panic("it names a mutant"))
        expect point_in(rounded[index].target) == model.first_that_works(
          point_in(check.corner),
          targets,
          slack.tolerance,
          to_pass,
          to_fail,
        )
      }
    }
  })
}

test "a rounded check catches a mutant that overflows" with scenarios {
  expected = """
    MUTANT                DIFFERENCE  SHIFT     CHANGED STEP
    1-transpose           2           2         q = quat 0 0 -1e+200 1e+200 normalize
    1-negate-quaternion   none        none      q = quat 0 0 -1e+200 -1e+200 normalize
    1-drop-normalization  overflow    overflow  q = quat 0 0 1e+200 1e+200

    3 mutants, 1 equivalent
    tolerated: 1-transpose
    check: 1 0 0 goes to 0 1 0, which catches 1-drop-normalization

    """
  with_tool(() => {
    write_file("long", "q = quat 0 0 1e200 1e200 normalize\n")
    expect run_command("list long --box 1,0,0,1,0,0 --tolerance 3 --decimals 3")
      == CommandResult { stdout: expected }
  })
}

test "list prints a check in full if 15 places are too few" with scenarios {
  expected = """
    MUTANT        DIFFERENCE  SHIFT  CHANGED STEP
    3-swap-order  3e-20       3e-20  c = compose b a

    1 mutant, 0 equivalent
    tolerated: none
    check: 0 0 0 goes to 6e-20 0 0, which catches 3-swap-order

    """
  with_tool(() => {
    write_file("tiny", doubled_move("3e-20"))
    expect run_command("list tiny --box 0,0,0,0,0,0 --tolerance 1e-21 --decimals 15")
      == CommandResult { stdout: expected }
  })
}
