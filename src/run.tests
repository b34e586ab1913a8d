// Tests what the run command gives to the user's test, and the verdicts that it draws from that.
import exec
import server/scenarios { CommandResult, run_command }
import ./fake_test { Behavior, Watch, Watcher }
import ./harness { no_report, with_tool }
import ./model
import ./mutation
import ./parser
import ./samples { FewJobs, Sample }

with Watcher = Watch {}

fn summary(result: CommandResult) -> Text { result.stdout.lines().last_items(2).join("; ") }

test "a test that checks the matrix or the file kills the real change" with scenarios {
  expected = """
    MUTANT                VERDICT     DIFFERENCE  CHANGED STEP
    1-transpose           equivalent  none        q = quat 0 0 -2 0 normalize
    1-negate-quaternion   equivalent  none        q = quat 0 0 -2 0 normalize
    1-drop-normalization  killed      6           q = quat 0 0 2 0

    3 mutants: 1 killed, 0 survived, 2 equivalent, 0 timed out
    score: 1/1 (100.0%)

    """
  with_tool(() => {
    expect run_command("run half -- exact") == CommandResult { stdout: expected }
    expect run_command(`run half -- reads {}`) == CommandResult { stdout: expected }
  })
}

test "a test that always passes leaves survivors, but no equivalent one" with scenarios {
  with_tool(() => {
    result = run_command("run turret -- pass")
    expect result.exit_code == 1
    expect summary(result)
      == "11 mutants: 0 killed, 7 survived, 4 equivalent, 0 timed out; score: 0/7 (0.0%)"
  })
}

test "a test that hangs on a mutant times out" with scenarios {
  with_tool(() => {
    result = run_command("run half --timeout 2s -- told 1-drop-normalization=hangs")
    expect result.exit_code == 1
    expect summary(result)
      == "3 mutants: 0 killed, 0 survived, 2 equivalent, 1 timed out; score: 0/1 (0.0%)"
  })
}

test "tests run several at once, up to --jobs, and each keeps its own verdict" with scenarios {
  jobs = each(1, 3, 100)
  with_tool(() => {
    // The whole run takes longer than the timeout, which is for each test alone.
    result = run_command("run turret --jobs {jobs} --timeout 6s -- uneven")
    expect Watcher.most_working == min(jobs, 11)
    ids = Watcher.ids()
    expect ids[0] == "original"
    expect Set.of(ids[..12]).size == 12
    expect ids[12..].join(" ") == if jobs == 1 { "original" } else { "3-negate-angle-2 original" }
    expect result.stdout.lines()
        .filter(line => line.contains("  killed  "))
        .map(line => line.cut(' ').0)
      == ["3-negate-angle-1"]
    expect summary(result)
      == "11 mutants: 1 killed, 6 survived, 4 equivalent, 0 timed out; score: 1/7 (14.2%)"
  })
}

test "a whole run agrees with the plain model" (
  sample: Sample,
  behaviors: [Behavior; 5],
  jobs: FewJobs,
) with scenarios {
  original = parser.parse(sample.source())
  var arguments = "", labels = List<Text>(), verdicts = List<Text>()
  for index, id in mutation.ids(original) {
    behavior = behaviors[index % 5]
    arguments.add(" {id.label()}={behavior.name}")
    labels.push(id.label())
    is_same = model.moves_alike(original, mutation.apply(original, id))
    verdicts.push(if is_same { "equivalent" } else { behavior.verdict })
  }

  killed = verdicts.count(verdict => verdict == "killed")
  out_of = verdicts.count(verdict => verdict != "equivalent")
  counts = ["killed", "survived", "equivalent", "timed out"].map(
    name => "{verdicts.count(verdict => verdict == name)} {name}"
  )
  with_tool(() => {
    scenarios.write_file("sample", sample.source())
    result = run_command("run sample -j {jobs} -t 2s -- told{arguments}")
    lines = result.stdout.lines()
    for index, label in labels {
      expect lines[index + 1].strip_prefix("{label} ") is some(rest)
        and rest.trim_start().starts_with(verdicts[index])
    }

    expect summary(result).contains(": {counts.join(", ")}; ")
    if out_of > 0 { expect summary(result).contains("score: {killed}/{out_of} ") }
    expect result.exit_code == if killed == out_of { 0 } else { 1 }
  })
}

test "show takes any id that a test is given, and prints that test's file and matrix" (
  sample: Sample,
) with scenarios {
  with_tool(() => {
    scenarios.write_file("sample", sample.source())
    _ = run_command(`run sample -- pass {}`)
    expect Watcher.runs.size == 1 + mutation.ids(parser.parse(sample.source())).size
    for run in copy Watcher.runs {
      expect run.arguments == [run.file]
      expect run_command("show sample {run.id}").stdout == run.source
      expect run_command("show sample {run.id} --matrix").stdout == "{run.matrix}\n"
    }
  })
}

test "nothing is scored unless the test passes on the original" with scenarios {
  with_tool(() => {
    expect run_command("run turret -- broken") == no_report(
      "the test fails on the original pipeline, with exit code 7\n"
        + "{"  noise\n".repeat(19)}  no such module"
    )

    expect run_command("run turret -t 2s -- told original=hangs")
      == no_report("the test takes over 2s on the original pipeline")
  })
}

test "a test that can't be started isn't a kill" with scenarios {
  with_tool(() => {
    Exec.register_once("pass", exec.Script {})
    Exec.register("pass", exec.Script { runnable: false })
    expect run_command("run turret -- pass") == no_report("can't run 'pass': it isn't executable")
  })
}

test "a pipeline with no mutants has no score" with scenarios {
  with_tool(() => {
    scenarios.write_file("plain", "a = scale 1 2 3")
    result = run_command("run plain -- pass")
    expect result.exit_code == 0
    expect result.stdout.ends_with("score: none, since no mutant changes the transform\n")
  })
}

test "there's no report if the mutants can't be saved" with scenarios {
  with_tool(() => {
    scenarios.set_disk_fault(:full)
    result = run_command("run half -- pass")
    expect result.exit_code == 3 and result.stdout == ""
    expect result.stderr.starts_with("transmute: can't keep the mutants in a temporary folder: ")
  })
}
