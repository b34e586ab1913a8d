// Tests the runner on a machine where starting a test takes time, as it does on a real one.
import clock
import exec { FakeExec, FakeStreams, Mains, Script, Scripts }
import sim
import system { Disks, FakeDisk }
import unix
import ./parser
import ./samples { FewJobs }

// Each start saves one file.
type SlowSaves { each_takes: Duration }

SlowSaves is Disk {
  forward open,
    open_like,
    open_to_change,
    open_above,
    save_target,
    draft,
    draft_in_turn,
    draft_like,
    create_to_replace,
    copy_range,
    read_at,
    read_at_yielding,
    write_at,
    sync,
    sync_yielding,
    resize,
    reserve,
    truncate_and_reopen,
    size,
    stat_file,
    lock,
    is_locked,
    sync_parent,
    unlink,
    keep_open,
    free_space,
    close,
    real_path

  fn publish(
    self,
    draft: system.OpenFile,
    even_if_canceled: Bool,
    stays_open: Bool,
  ) -> Disk.publish {
    sim.block_core(@each_takes)
    Disk.publish(draft, even_if_canceled, stays_open)
  }
}

with Fs, Disk, Disks, FileInfo, FileControl = FakeDisk.new(), Process = unix.FakeProcess.new()
with Exec, Scripts, Mains = FakeExec.new(), Net = FakeStreams.new()
with Env = system.FakeEnv.new(), Random = clock.FakeRandom.new()

// Returns the outcomes of five mutants, whose tests follow `scripts` and have a timeout of 1s.
fn outcomes_of(scripts: [Script], jobs: Jobs, start_takes: Duration) -> List<Outcome> {
  sim.set_max_delay(0ms)
  Exec.register_once("check", Script {})  // This is the run on the original.
  for script in scripts { Exec.register_once("check", script) }

  // These are the extra runs, on a mutant that failed and then on the original.
  if jobs > 1 { Exec.register_once("check", Script { code: 1 }) }
  Exec.register("check", Script {})
  original = parser.parse("turn = euler zyx 10 20 30")
  plan = Plan { command: ["check"], jobs, timeout: 1s }
  with Disk = SlowSaves { each_takes: start_takes } {
    test_mutants(original, mutants.generate(original), plan).map(finding => finding.outcome)
  }
}

test "a test times out even while others are being started" {
  late = Script { code: 1, steps: [:sleep(1.7s)] }
  expect outcomes_of([late; 5], 5, 500ms) == List.filled(5, Outcome.timed_out)
}

type Tenths = Int where 0 <= it <= 30
type StartTenths = Int where 0 <= it <= 5

// The runner can't look at a test in the middle of a start, so one that ends that soon after its
// timeout may go either way.
test "an outcome depends on the test's own time and exit code, whatever else is running" (
  runs: [(Tenths, Bool); 5],
  jobs: FewJobs,
  start_tenths: StartTenths,
) {
  scripts = runs.map(((tenths, passes)) => {
    Script { code: if passes { 0 } else { 1 }, steps: [:sleep(100ms * tenths + 50ms)] }
  })

  for index, outcome in outcomes_of(scripts, jobs, 100ms * start_tenths) {
    (tenths, passes) = runs[index]
    if outcome == :timed_out {
      expect tenths >= 10
    } else {
      expect tenths < 10 + start_tenths
      expect (outcome == :passed) == passes
    }
  }
}
