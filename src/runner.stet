// Runs the user's test command on the original pipeline, and then on its mutants, several at a
// time. If it failed on any, it ends with the original again.
import children { Children }
import exec
import io
import tasks
import ./mutants { Mutant }
import ./mutation { Id }
import ./pipeline { Pipeline }
import ./scoring { Finding, Outcome }
import ./transform

// A program and its arguments.
pub type Words = List<Text> where it.size > 0
pub type Jobs = Int where it >= 1, "has to be at least 1"

pub data Plan { command: Words, jobs: Jobs, timeout: Duration }

// When the test is run on the original.
pub type Stage = before_mutants | after_mutants

// How the test failed to pass on the original.
pub type Setback = failed(exit_code: Int) | timed_out(Duration)

// The reasons that a run gives no verdicts. `output` is the end of what the test printed.
pub type Error =
  | original_rejected(Stage, Setback, output: Text)
  | passed_alone(Id)
  | not_run(reason: Text)
  | interrupted

const kept_output_bytes = 4000

// The tests that are running. In `run_mutants`, each has its mutant's index as its key. Any other
// run is alone, so it needs no key of its own, and has `solo_key` even if it's of a mutant.
type Running = Children<Int>

const solo_key = 0

// Says that there's one finding for each mutant, which is reported just as it was generated.
pub spec fn are_findings_of(findings: [Finding], mutants: [Mutant]) -> Bool {
  findings.size == mutants.size
    and every index in 0..mutants.size { identical(findings[index].mutant, mutants[index]) }
}

spec fn has_failure(findings: [Finding]) -> Bool {
  any finding in findings { finding.outcome == :failed }
}

// Runs the test in this order, which the claims follow. The last two only come after a failure
// in 2.
//
// 1. On the original.
// 2. On each mutant, several at a time.
// 3. On a mutant that it failed on, alone, if more than one job is allowed.
// 4. On the original again.
pub fn test_mutants(original: Pipeline, mutants: [Mutant], plan: Plan) -> List<Finding> {
  proved require mutants.map(mutant => mutant.id) == mutation.ids(original)

  // Every run is of the caller's pipeline or its mutants, and follows the caller's plan.
  claim before start(plan: used) { identical(used, plan) }
  claim before check_original(original: given) { identical(given, original) }
  claim before check_failure(original: given) { identical(given, original) }
  claim before run_mutants(original: given, plan: used) {
    identical(given, original) and identical(used, plan)
  }

  // 1. The test has to pass on the original first.
  claim before run_mutants(_) { check_original returned _ }

  // 2. The mutants are run once, and no later run changes what was found.
  claim run_mutants.calls.size <= 1
  claim if succeeds {
    any run_mutants returned found { identical(result, found) }
  }

  claim if succeeds { are_findings_of(result, mutants) }

  // 3. If tests may have run side by side, a failure only counts once one has been tried alone.
  claim if succeeds and has_failure(result) and plan.jobs > 1 { check_failure returned _ }
  claim before check_failure(id: retried) {
    plan.jobs > 1 and any run_mutants returned found {
      any finding in found { finding.mutant.id == retried and finding.outcome == :failed }
    }
  }

  // 4. A failure only counts if the test passes on the original after both of those.
  claim if succeeds and has_failure(result) {
    after run_mutants returned _ { check_original returned _ }
      and after check_failure returned _ { check_original returned _ }
  }

  // There are no other runs.
  claim if succeeds {
    reruns = if not has_failure(result) { 0 } else if plan.jobs > 1 { 2 } else { 1 }
    start.calls.size <= 1 + mutants.size + reruns
  }

  io.with_temp_folder(folder => {
    var running = Running.new(max_queued_bytes: 0)
    {
      check_original(edit running, original, plan, folder, :before_mutants)
      findings = run_mutants(edit running, original, mutants, plan, folder)
      if scoring.find_smallest_failure(findings) is some(index) {
        if plan.jobs > 1 {
          check_failure(edit running, original, findings[index].mutant.id, plan, folder)
        }

        check_original(edit running, original, plan, folder, :after_mutants)
      }

      findings
    } catch e {
      running.stop_all()  // The tests get time to clean up before their files are removed.
      fail e
    }
  })
}

// Fails unless the test passes on the original. A test that always failed would kill every mutant,
// and one that broke partway would kill the rest.
fn check_original(
  edit running: Running,
  original: Pipeline,
  plan: Plan,
  folder: Path,
  stage: Stage,
) {
  claim before start(_, _, _, tested, _, _, _) { identical(tested, original) }
  claim start.calls.size <= 1
  claim if succeeds { outcome_of returned :passed }
  claim if succeeds {
    any next_event(_, _) returned event {
      event is some(:exited(_, ended)) and ended.status is :exited(0)
    }
  }

  var output = List<u8>()
  start(edit running, solo_key, mutation.original_label, original, plan, folder, output: :pipe)
  loop {
    event = next_event(edit running, forever) else continue
    match event {
      :output(_, bytes) => output = (output + bytes).last_items(kept_output_bytes)
      :exited(_, ended) => {
        setback: Setback = match outcome_of(ended.status) {
          :passed => return
          :failed => :failed(ended.code())
          :timed_out => :timed_out(plan.timeout)
        }

        fail Error.original_rejected(stage, setback, output.utf8_lossy())
      }
      :error(_, _) | :writable(_) => {}
    }
  }
}

// Runs the test again on a mutant that it failed on, and fails if it now passes. Tests that clash
// when they run side by side would kill mutants without looking at them.
fn check_failure(edit running: Running, original: Pipeline, id: Id, plan: Plan, folder: Path) {
  proved require mutation.has_mutant(original, id)
  claim before start(_, _, label, tested, _, _, _) {
    label == id.label() and identical(tested, mutation.apply(original, id))
  }

  claim start.calls.size <= 1
  claim if succeeds {
    start returned _ and (was_seen(solo_key, :failed) or was_seen(solo_key, :timed_out))
  }

  start(edit running, solo_key, id.label(), mutation.apply(original, id), plan, folder, :discard)
  loop {
    some(:exited(runner.solo_key, ended)) = next_event(edit running, forever) else continue
    if outcome_of(ended.status) == :passed { fail Error.passed_alone(id) }
    return
  }
}

fn run_mutants(
  edit running: Running,
  original: Pipeline,
  mutants: [Mutant],
  plan: Plan,
  folder: Path,
) -> List<Finding> {
  proved require mutants.map(mutant => mutant.id) == mutation.ids(original)

  // Every mutant is reported, and only once.
  claim if succeeds {
    result.map(finding => finding.mutant.id) == mutation.ids(original)
  }

  claim if succeeds { are_findings_of(result, mutants) }

  // The run with a mutant's key gets that mutant, and its exit gives that mutant's outcome.
  claim before start(_, key, label, tested, _, _, _) {
    0 <= key < mutants.size
      and label == mutants[key].id.label()
      and identical(tested, mutation.apply(original, mutants[key].id))
  }

  claim if succeeds {
    every index, finding in result { was_seen(index, finding.outcome) }
  }

  // A test is only started while fewer than `jobs` have yet to end.
  claim before start(_, _, _, _, _, _, _) { start.calls.size - exits_seen() < plan.jobs }

  // None is left running beside an extra run.
  claim if succeeds { start.calls.size <= mutants.size <= exits_seen() }

  var outcomes = Map<Int, Outcome>(), started = 0
  while outcomes.size < mutants.size {
    invariant start.calls.size == started and outcomes.size <= exits_seen()
    invariant every index, outcome in outcomes { was_seen(index, outcome) }

    // Timeouts are only enforced in `next_event`, so it's called before every start.
    can_start = started < mutants.size and started - outcomes.size < plan.jobs
    match next_event(edit running, if can_start { 0s } else { forever }) {
      some(:exited(index, ended)) => {
        outcomes[index] = outcome_of(ended.status)
        io.remove(file_of(mutants[index].id.label(), folder), durable: false)
      }
      none if can_start => {
        id = mutants[started].id
        mutated = mutation.apply(original, id)
        start(edit running, started, id.label(), mutated, plan, folder, :discard)
        started += 1
      }
      else => {}
    }
  }

  List.filled_by(mutants.size, index => {
    Finding { mutant: mutants[index], outcome: outcomes.get(index) else panic("every test ended") }
  })
}

spec fn exits_seen() -> Int {
  next_event.calls.count(call => call.result is some(some(:exited(_, _))))
}

// Says that the run with this key was seen to end in this way.
spec fn was_seen(key: Int, outcome: Outcome) -> Bool {
  any next_event(_, _) returned event {
    event is some(:exited(ended_key, ended)) and ended_key == key and match outcome {
      :passed => ended.status is :exited(0)
      :failed => ended.status is :exited(_) | :killed(_) and ended.status is not :exited(0)
      :timed_out => ended.status is :timed_out
    }
  }
}

// Saves a pipeline in the folder, and starts the test command on it.
fn start(
  edit running: Running,
  key: Int,
  label: Str,
  tested: Pipeline,
  plan: Plan,
  folder: Path,
  output: exec.Stdio,
) {
  claim before Children<Int>.add(_, added, _, timeout, _) {
    added == key and timeout == plan.timeout
  }

  claim if succeeds { Children<Int>.add returned true }
  claim exec.start.calls.size <= 1

  file = file_of(label, folder)
  io.save(file, tested.source(), durable: false)
  path = absolute_path(file)
  options = exec.Start {
    output,
    error: :same_as_output,
    group: :tree(0s),  // Whatever the test starts ends with it.
    env: [
      exec.Variable { name: "MUTANT_ID", value: label },
      exec.Variable { name: "MUTANT_FILE", value: path },
      exec.Variable {
        name: "MUTANT_MATRIX",
        value: transform.matrix_text(transform.evaluate(tested)),
      },
    ],
  }

  arguments = plan.command[1..].map(word => if word == `{}` { path } else { word })
  child = exec.start(exec.any_program(plan.command[0], arguments), options)
  if not running.add(key, child, plan.timeout, exec.StopOptions { grace: 1s }) {
    panic("each mutant is started once")
  }
}

fn file_of(label: Str, folder: Path) -> Path { "{folder}/{label}.pipeline" }

// $TMPDIR may be relative, and a test may change folder. A path that's already absolute keeps its
// links, so that it still begins with $TMPDIR.
fn absolute_path(file: Path) -> Text {
  path = exec.path_argument(file)
  if path.starts_with("/") { path } else { io.real_path(file) }
}

// Stops the tests whose time is up, even if `patience` is 0s. Returns none if there's no event by
// the end of that time.
fn next_event(edit running: Running, patience: Duration) -> children.Event<Int>? {
  claim if succeeds {
    any Children<Int>.next(_) returned event { identical(event, result) }
  }

  tasks.limit_waits(patience, () => running.wait())
  if tasks.is_canceled() { fail Error.interrupted }
  running.next()
}

// Fails if the status says nothing about the pipeline, so that it can't be taken for a kill.
fn outcome_of(status: exec.ExitStatus) -> Outcome {
  claim succeeds == (status is :exited(_) | :killed(_) | :timed_out)
  claim if succeeds { (result == :passed) == (status is :exited(0)) }
  claim if succeeds { (result == :timed_out) == (status is :timed_out) }

  match status {
    :exited(0) => :passed
    :exited(_) | :killed(_) => :failed
    :timed_out => :timed_out
    :not_runnable => fail Error.not_run("it isn't executable")
    :failed(cause) => fail Error.not_run("{cause}")
    :canceled => fail Error.interrupted
    :needs_terminal => fail Error.not_run("it asked for the terminal")
    :too_large => panic("a test's output has no limit")
  }
}
