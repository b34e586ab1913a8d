// Tests the runs that follow the mutants: a second try of one that failed, and the original again.
import server/scenarios { CommandResult, run_command }
import ./fake_test { Behavior, Watch, Watcher }
import ./harness { no_report, with_tool }
import ./mutation
import ./parser
import ./samples { FewJobs, Sample }

with Watcher = Watch {}

fn passed_alone(label: Str) -> CommandResult {
  no_report(
    "the test failed on {label} and then passed on it alone, "
      + "so it's flaky or can't run side by side. Try --jobs 1"
  )
}

test "tests that clash over a lock get no score, and the true one with --jobs 1" with scenarios {
  expected = """
    MUTANT            VERDICT     DIFFERENCE  CHANGED STEP
    1-swap-order      equivalent  none        turn = euler zxz 30 20 30
    1-transpose       survived    1.68        turn = euler zxz -30 -20 -30
    1-negate-angle-1  survived    0.866       turn = euler zxz -30 20 30
    1-negate-angle-2  survived    0.592       turn = euler zxz 30 -20 30
    1-negate-angle-3  survived    0.866       turn = euler zxz 30 20 -30

    5 mutants: 0 killed, 4 survived, 1 equivalent, 0 timed out
    score: 0/4 (0.0%)

    """
  with_tool(() => {
    expect run_command("run turn --jobs 4 -- locks") == passed_alone("1-negate-angle-2")
    expect run_command("run turn --jobs 1 -- locks")
      == CommandResult { exit_code: 1, stdout: expected }
  })
}

test "only the smallest change that failed is tried again" with scenarios {
  expected = """
    MUTANT            VERDICT     DIFFERENCE  CHANGED STEP
    1-swap-order      equivalent  none        turn = euler zxz 30 20 30
    1-transpose       killed      1.68        turn = euler zxz -30 -20 -30
    1-negate-angle-1  killed      0.866       turn = euler zxz -30 20 30
    1-negate-angle-2  killed      0.592       turn = euler zxz 30 -20 30
    1-negate-angle-3  killed      0.866       turn = euler zxz 30 20 -30

    5 mutants: 4 killed, 0 survived, 1 equivalent, 0 timed out
    score: 4/4 (100.0%)

    """
  (smallest, others, result) = each(
    ("passes", "rejects", passed_alone("1-negate-angle-2")),
    ("rejects", "passes", CommandResult { stdout: expected }),
    ("overruns", "passes", CommandResult { stdout: expected }),
  )
  behaviors = "1-transpose=rejects,{others} 1-negate-angle-1=rejects,{others} "
    + "1-negate-angle-2=rejects,{smallest} 1-negate-angle-3=rejects,{others}"
  with_tool(() => {
    expect run_command("run turn -j 2 -t 2s -- told \{} {behaviors}") == result
  })
}

// Reads a mutant's DIFFERENCE from its row in a report or a list.
fn difference_in(row: Str) -> F64 {
  words = row.cut('=').0.words().list()
  match words[words.size - 2] {
    "none" => -1.0
    "overflow" => F64.infinity()
    number => number.to_float() else panic("a difference is a number")
  }
}

test "the smallest change that failed is tried alone, and a pass there leaves no score" (
  sample: Sample,
  behaviors: [(Behavior, Behavior); 5],
  jobs: FewJobs,
) with scenarios {
  labels = mutation.ids(parser.parse(sample.source())).map(id => id.label())
  var once = "", twice = ""
  for index, label in labels {
    (first, second) = behaviors[index % 5]
    once.add(" {label}={first.name}")
    twice.add(" {label}={first.name},{second.name}".replace("hangs", "overruns"))
  }

  with_tool(() => {
    scenarios.write_file("sample", sample.source())
    plain = run_command("run sample -j 1 -t 2s -- told{once}")
    differences = plain.stdout.lines()[1..labels.size + 1].map(difference_in)
    var chosen: Int? = none
    for index, difference in differences {
      if jobs == 1 or behaviors[index % 5].0 != :rejects { continue }
      if chosen is some(best) and differences[best] <= difference { continue }
      chosen = index
    }

    earlier = Watcher.runs.size
    result = run_command("run sample -j {jobs} -t 2s -- told \{}{twice}")
    runs = Watcher.runs[earlier..].filter(run => run.id != "original")
    if chosen is some(index) {
      expect runs.size == labels.size + 1
      expect Watcher.began_alone[earlier + 1 + labels.size]  // The original came first.
      expect runs[labels.size].id == labels[index]
      expect runs.count(run => run == runs[labels.size]) == 2
      expect result
        == if behaviors[index % 5].1 == :passes { passed_alone(labels[index]) } else { plain }
    } else {
      expect runs.size == labels.size and result == plain
    }
  })
}

fn no_longer_passes(reason: Str, output: Str) -> CommandResult {
  no_report(
    "the test no longer passes on the original pipeline. After the mutants, it {reason}\n  {output}"
  )
}

test "a test that only passes once, or until it times out, gets no score" with scenarios {
  arguments = each(
    "--jobs 1 -- litters",
    "--jobs 4 -- litters",
    "--jobs 1 --timeout 2s -- locks 1-swap-order=hangs",
  )
  with_tool(() => {
    scenarios.write_file("tilt", "a = euler zyx 10 20 30\n")
    expect run_command("run tilt {arguments}")
      == no_longer_passes("fails with exit code 1", "the lock is taken")
  })
}

type WorkingRuns = Int where 1 <= it <= 8

test "whenever a test breaks, a kill needs a last pass on the original, alone" (
  behaviors: [Behavior; 5],
  working_runs: WorkingRuns,
  hangs_once_broken: Bool,
  jobs: FewJobs,
) with scenarios {
  // The first is equivalent.
  labels = ["swap-order", "transpose", "negate-angle-1", "negate-angle-2", "negate-angle-3"]
  broken: Behavior = if hangs_once_broken { :hangs } else { :rejects }
  var told = "from-run-{working_runs + 1}={broken.name}"
  for index, label in labels { told.add(" 1-{label}={behaviors[index].name}") }

  with_tool(() => {
    result = run_command("run turn -j {jobs} -t 2s -- told {told}")
    var has_failure = false
    for index, label in labels {
      was_working = Watcher.ids().first_items(working_runs).has("1-{label}")
      if (if was_working { behaviors[index] } else { broken }) == :rejects { has_failure = true }
    }

    count = Watcher.runs.size
    if has_failure {
      expect count == if jobs == 1 { 7 } else { 8 }
      expect Watcher.runs[count - 1].id == "original" and Watcher.began_alone[count - 1]
    } else {
      expect count == 6
    }

    if has_failure and count > working_runs {
      reason = if hangs_once_broken { "takes over 2s" } else { "fails with exit code 1" }
      expect result == no_longer_passes(reason, "run {count}")
    } else {
      expect result.stderr == "" and result.stdout.contains("score: ")
    }
  })
}
