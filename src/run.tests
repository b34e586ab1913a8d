// Tests the run command on a simulated machine, where `fake_test` plays the user's test command.
import exec
import tasks
import server/scenarios { CommandResult, run_command, start_command }
import ./fake_test { Behavior, Watch, Watcher, numbers_in }
import ./harness { no_report, refusal, with_tool }
import ./model
import ./mutation
import ./parser
import ./pipeline { Pipeline, Vector }
import ./printed_checks { checks_in, expect_checks_to_work, point_in, without_target }
import ./rounding { Places }
import ./samples { FewJobs, Region, Sample, Slack, far_mirror }

with Watcher = Watch {}

fn summary(result: CommandResult) -> Text { result.stdout.lines().last_items(2).join("; ") }

test "a test that checks the matrix or the file kills the real change" with scenarios {
  expected = """
    MUTANT                VERDICT     DIFFERENCE  CHANGED STEP
    1-transpose           equivalent  none        q = quat 0 0 -2 0 normalize
    1-negate-quaternion   equivalent  none        q = quat 0 0 -2 0 normalize
    1-drop-normalization  killed      6           q = quat 0 0 2 0

    3 mutants: 1 killed, 0 survived, 2 equivalent, 0 timed out
    score: 1/1 (100.0%)

    """
  with_tool(() => {
    expect run_command("run half -- exact") == CommandResult { stdout: expected }
    expect run_command(`run half -- reads {}`) == CommandResult { stdout: expected }
  })
}

test "a test that always passes leaves survivors, but no equivalent one" with scenarios {
  with_tool(() => {
    result = run_command("run turret -- pass")
    expect result.exit_code == 1
    expect summary(result)
      == "11 mutants: 0 killed, 7 survived, 4 equivalent, 0 timed out; score: 0/7 (0.0%)"
  })
}

test "a test that hangs on a mutant times out" with scenarios {
  with_tool(() => {
    result = run_command("run half --timeout 2s -- told 1-drop-normalization=hangs")
    expect result.exit_code == 1
    expect summary(result)
      == "3 mutants: 0 killed, 0 survived, 2 equivalent, 1 timed out; score: 0/1 (0.0%)"
  })
}

test "tests run several at once, up to --jobs, and each keeps its own verdict" with scenarios {
  jobs = each(1, 3, 100)
  with_tool(() => {
    // The whole run takes longer than the timeout, which is for each test alone.
    result = run_command("run turret --jobs {jobs} --timeout 6s -- uneven")
    expect Watcher.most_working == min(jobs, 11)
    ids = Watcher.ids()
    expect ids[0] == "original"
    expect Set.of(ids[..12]).size == 12
    expect ids[12..].join(" ") == if jobs == 1 { "original" } else { "3-negate-angle-2 original" }
    expect result.stdout.lines()
        .filter(line => line.contains("  killed  "))
        .map(line => line.cut(' ').0)
      == ["3-negate-angle-1"]
    expect summary(result)
      == "11 mutants: 1 killed, 6 survived, 4 equivalent, 0 timed out; score: 1/7 (14.2%)"
  })
}

test "a whole run agrees with the plain model" (
  sample: Sample,
  behaviors: [Behavior; 5],
  jobs: FewJobs,
) with scenarios {
  original = parser.parse(sample.source())
  var arguments = "", labels = List<Text>(), verdicts = List<Text>()
  for index, id in mutation.ids(original) {
    behavior = behaviors[index % 5]
    arguments.add(" {id.label()}={behavior.name}")
    labels.push(id.label())
    is_same = model.moves_alike(original, mutation.apply(original, id))
    verdicts.push(if is_same { "equivalent" } else { behavior.verdict })
  }

  killed = verdicts.count(verdict => verdict == "killed")
  out_of = verdicts.count(verdict => verdict != "equivalent")
  counts = ["killed", "survived", "equivalent", "timed out"].map(
    name => "{verdicts.count(verdict => verdict == name)} {name}"
  )
  with_tool(() => {
    scenarios.write_file("sample", sample.source())
    result = run_command("run sample -j {jobs} -t 2s -- told{arguments}")
    lines = result.stdout.lines()
    for index, label in labels {
      expect lines[index + 1].strip_prefix("{label} ") is some(rest)
        and rest.trim_start().starts_with(verdicts[index])
    }

    expect summary(result).contains(": {counts.join(", ")}; ")
    if out_of > 0 { expect summary(result).contains("score: {killed}/{out_of} ") }
    expect result.exit_code == if killed == out_of { 0 } else { 1 }
  })
}

test "show takes any id that a test is given, and prints that test's file and matrix" (
  sample: Sample,
) with scenarios {
  with_tool(() => {
    scenarios.write_file("sample", sample.source())
    _ = run_command(`run sample -- pass {}`)
    expect Watcher.runs.size == 1 + mutation.ids(parser.parse(sample.source())).size
    for run in copy Watcher.runs {
      expect run.arguments == [run.file]
      expect run_command("show sample {run.id}").stdout == run.source
      expect run_command("show sample {run.id} --matrix").stdout == "{run.matrix}\n"
    }
  })
}

test "nothing is scored unless the test passes on the original" with scenarios {
  with_tool(() => {
    expect run_command("run turret -- broken") == no_report(
      "the test fails on the original pipeline, with exit code 7\n"
        + "{"  noise\n".repeat(19)}  no such module"
    )

    expect run_command("run turret -t 2s -- told original=hangs")
      == no_report("the test takes over 2s on the original pipeline")
  })
}

test "a test that can't be started isn't a kill" with scenarios {
  with_tool(() => {
    Exec.register_once("pass", exec.Script {})
    Exec.register("pass", exec.Script { runnable: false })
    expect run_command("run turret -- pass") == no_report("can't run 'pass': it isn't executable")
  })
}

test "a pipeline with no mutants has no score" with scenarios {
  with_tool(() => {
    scenarios.write_file("plain", "a = scale 1 2 3")
    result = run_command("run plain -- pass")
    expect result.exit_code == 0
    expect result.stdout.ends_with("score: none, since no mutant changes the transform\n")
  })
}

test "there's no report if the mutants can't be saved" with scenarios {
  with_tool(() => {
    scenarios.set_disk_fault(:full)
    result = run_command("run half -- pass")
    expect result.exit_code == 3 and result.stdout == ""
    expect result.stderr.starts_with("transmute: can't keep the mutants in a temporary folder: ")
  })
}

test "a survivor that matters gets a check" with scenarios {
  expected = """
    MUTANT                VERDICT     DIFFERENCE  SHIFT     CHANGED STEP
    1-transpose           killed      1           4.24e+03  fix = quat -0.5000001 -0.5000001 -0.5000001 0.5000001 normalize
    1-negate-quaternion   equivalent  none        none      fix = quat -0.5000001 -0.5000001 -0.5000001 -0.5000001 normalize
    1-drop-normalization  survived    4e-07       0.0017    fix = quat 0.5000001 0.5000001 0.5000001 0.5000001

    3 mutants: 1 killed, 1 survived, 1 equivalent, 0 timed out
    score: 1/2 (50.0%)
    tolerated: none
    check: 0 0 3000 goes to 3000 0 0, which catches 1-drop-normalization

    """
  with_tool(() => {
    options = "--box 0,0,0,1000,2000,3000 --tolerance 1e-5"
    expect run_command("run fix {options} -- told 1-transpose=rejects")
      == CommandResult { exit_code: 1, stdout: expected }
  })
}

test "a test with the printed checks passes, and kills all but the tolerated mutants" (
  sample: Sample,
  region: Region,
  slack: Slack,
) with scenarios {
  with_tool(() => expect_checks_to_work(sample.source(), region.text(), "{slack.tolerance}"))
}

test "the printed checks work on a tie, on the whole Earth, and on a mutant that overflows"
    with scenarios {
  (source, box, tolerance) = each(
    ("a = translate 0.1 0 0\nb = scale 2 2 2\nc = compose a b", "0,0,0,1,1,1", "0.1"),
    ("a = translate 0.1 0 0\nb = scale 4 4 4\nc = compose a b", "1,1,1,9,9,9", "0.3"),
    ("q = quat 0.1 0.7 0.1 0.7000001 normalize", "0,0,0,6378137,6378137,6378137", "0.001"),
    ("q = quat 0 0 1e200 1e200 normalize", "0,0,0,0,0,1", "0.5"),
  )
  with_tool(() => expect_checks_to_work(source, box, tolerance, each(none, 0, 2, 15)))
}

test "the printed checks work however coarsely they're rounded" (
  sample: Sample,
  region: Region,
  slack: Slack,
) with scenarios {
  with_tool(() => {
    for places in 0..=3 {
      expect_checks_to_work(sample.source(), region.text(), "{slack.tolerance}", places)
    }
  })
}

test "each rounded check has the fewest places with which the plain model says that it works" (
  sample: Sample,
  region: Region,
  slack: Slack,
  is_killed: [Bool; 5],
) with scenarios {
  original = parser.parse(sample.source())
  var told = "told", to_pass: List<Pipeline> = [original], mutated_by = Map<Text, Pipeline>()
  for index, id in mutation.ids(original) {
    mutated = mutation.apply(original, id)
    mutated_by[id.label()] = mutated
    if is_killed[index % 5] { told.add(" {id.label()}=rejects") }
    is_tolerated = not is_killed[index % 5]
      and region.corners()
        .all(corner => model.distance_at(corner, original, mutated) <= slack.tolerance)
    if is_tolerated or model.moves_alike(original, mutated) { to_pass.push(mutated) }
  }

  with_tool(() => {
    scenarios.write_file("sample", sample.source())
    command = "run sample --box {region.text()} --tolerance {slack.tolerance}"
    full = checks_in(run_command("{command} -- {told}").stdout)
    for places in 0..=1 {
      rounded = checks_in(run_command("{command} --decimals {places} -- {told}").stdout)
      expect rounded.size == full.size
      for index, check in full {
        targets = List.filled_by(16 - places, more => {
          point_in(check.target).map(number => rounding.to_places(number, places + more))
        })

        to_fail = check.named.map(label => mutated_by.get(label) else panic("it names a mutant"))
        expect point_in(rounded[index].target) == model.first_that_works(
          point_in(check.corner),
          targets,
          slack.tolerance,
          to_pass,
          to_fail,
        )
      }
    }
  })
}

test "run --decimals rounds where a check goes, and not the table" with scenarios {
  expected = """
    MUTANT                VERDICT     DIFFERENCE  SHIFT  CHANGED STEP
    2-transpose           survived    2.82        2.83   pitch = quat -1 0 0 4 normalize
    2-negate-quaternion   equivalent  none        none   pitch = quat -1 0 0 -4 normalize
    2-drop-normalization  killed      22.6        23.4   pitch = quat 1 0 0 4
    3-swap-order          equivalent  none        none   yaw = euler zxy 0 0 30
    3-transpose           survived    2.65        2.81   yaw = euler zxy 0 0 -30
    3-negate-angle-1      survived    2.65        2.81   yaw = euler yxz -30 0 0
    3-negate-angle-2      equivalent  none        none   yaw = euler yxz 30 0 0
    3-negate-angle-3      equivalent  none        none   yaw = euler yxz 30 0 0
    5-swap-order          survived    0.235       0.387  aim = compose yaw pitch
    6-swap-order          killed      1           1.47   barrel = compose aim size
    7-swap-order          killed      7.29        12.5   world = compose mount barrel

    11 mutants: 3 killed, 4 survived, 4 equivalent, 0 timed out
    score: 3/7 (42.8%)
    tolerated: 5-swap-order
    check: -0.5 -0.25 1 goes to 0.83 0.37 7.44, which catches 2-transpose, 3-transpose, 3-negate-angle-1

    """
  options = "--box -0.5,-0.25,0,0.5,0.25,1 --tolerance 0.5 --decimals 2"
  behaviors = "2-drop-normalization=rejects 6-swap-order=rejects 7-swap-order=rejects"
  with_tool(() => {
    expect run_command("run turret {options} -- told {behaviors}")
      == CommandResult { exit_code: 1, stdout: expected }
  })
}

test "--decimals changes nothing if no check is needed" with scenarios {
  expected = """
    MUTANT            VERDICT     DIFFERENCE  SHIFT  CHANGED STEP
    1-swap-order      equivalent  none        none   r = euler xyz 0 0 30
    1-transpose       survived    1           0      r = euler xyz 0 0 -30
    1-negate-angle-1  survived    1           0      r = euler zyx -30 0 0
    1-negate-angle-2  equivalent  none        none   r = euler zyx 30 0 0
    1-negate-angle-3  equivalent  none        none   r = euler zyx 30 0 0

    5 mutants: 0 killed, 2 survived, 3 equivalent, 0 timed out
    score: 0/2 (0.0%)
    tolerated: 1-transpose, 1-negate-angle-1

    """
  with_tool(() => {
    scenarios.write_file("yaw", "r = euler zyx 30 0 0")
    expect run_command("run yaw --box 0,0,0,0,0,1 --tolerance 0.001 --decimals 15 -- pass")
      == CommandResult { stdout: expected }
  })
}

// With under 5 places, the check would be 6e-6 from the original, and 1.4e-5 from the mutant.
test "a rounded check passes on an equivalent mutant, whatever the test did on that"
    with scenarios {
  source = far_mirror.replace("6378137", "6378137.00001")
  options = "--box 0,0,0,1,1,1 --tolerance 1e-5 --decimals 0"
  command = each(
    "list far {options}",
    "run far {options} -- pass",
    "run far {options} -- told 3-swap-order=rejects",
    "run far {options} -t 2s -- told 3-swap-order=hangs",
  )
  with_tool(() => {
    scenarios.write_file("far", source)
    expect run_command(command).stdout.lines().last()
      == "check: 0 0 0 goes to 6378137.00001 0 0, which catches 5-swap-order"
  })
}

test "a rounded check needn't pass on a small change that was killed or timed out" with scenarios {
  (behavior, target) = each(("passes", "0.4 0 5"), ("rejects", "0 0 5"), ("hangs", "0 0 5"))
  options = "-t 2s --box 0,0,0,0,0,0 --tolerance 0.5 --decimals 0"
  with_tool(() => {
    scenarios.write_file("slide", samples.slide)
    expect run_command("run slide {options} -- told 3-swap-order={behavior}").stdout
      .contains("check: 0 0 0 goes to {target}, ")
  })
}
