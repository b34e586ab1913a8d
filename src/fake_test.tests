// Plays the user's test command on a simulated machine, and keeps a record of its runs. A file
// whose tests run the tool begins with `with Watcher = Watch {}`.
import io
import sockets
import tasks

// All that one run of the test was given. `source` is what its file held.
pub data Run { id: Text, file: Text, source: Text, matrix: Text, arguments: List<Text> }

// What the runs share.
pub port Watcher {
  note_run(run: Run)
  note_sigterm(id: Str)
  count_runs() -> Int
  count_runs_like(run: Run) -> Int
  begin_work()
  end_work()
  lock() -> Bool  // Returns false if it's taken.
  unlock()
}

pub shared type Watch {
  pub runs: List<Run> = [],
  pub began_alone: List<Bool> = [],  // For each run, whether no other was working as it began.
  pub got_sigterm: List<Text> = [],
  pub working: Int = 0,
  pub most_working: Int = 0,
  pub is_locked: Bool = false,
}

pub Watch is Watcher {
  fn note_run(edit self, run: Run) {
    @runs.push(run)
    @began_alone.push(@working == 0)
  }

  fn note_sigterm(edit self, id: Str) { @got_sigterm.push(id) }

  fn count_runs(self) -> Int { @runs.size }

  fn count_runs_like(self, run: Run) -> Int { @runs.count(seen => seen == run) }

  fn begin_work(edit self) {
    @working += 1
    @most_working = max(@most_working, @working)
  }

  fn end_work(edit self) { @working -= 1 }

  fn lock(edit self) -> Bool { not replace(edit @is_locked, true) }

  fn unlock(edit self) { @is_locked = false }
}

// Returns the id of each run so far, in the order that they began.
pub fn Watch.ids(self) -> List<Text> { @runs.map(run => run.id) }

const half_turn_matrix = "-1 0 0 0 0 -1 0 0 0 0 1 0 0 0 0 1"

pub fn fake_test(program: Str) -> u8 {
  run = this_run()
  Watcher.note_run(run)
  match program {
    "pass" => 0
    "told" => do_as_told(run)
    "exact" => if run.matrix == half_turn_matrix { 0 } else { 1 }
    "reads" => if run.arguments == [run.file] and run.source.ends_with(" normalize\n") {
      0
    } else {
      1
    }
    "measures" => if meets_checks(run) { 0 } else { 1 }
    "broken" => {
      Console.print("{"noise\n".repeat(5000)}no such module")
      7
    }
    "uneven" => {
      // These end in another order than they began in, and only the negated angles fail.
      work_for(1s * (run.id.size % 5 + 1))
      if run.id.contains("negate-angle") { 1 } else { 0 }
    }
    "litters" => if take_lock() { 0 } else { 1 }  // This never gives the lock back.
    "locks" => {
      // This takes the arguments of `told`, and keeps the lock if it's stopped.
      if not take_lock() { return 1 }
      work_for(500ms)
      code = do_as_told(run)
      Watcher.unlock()
      code
    }
    else => panic("no fake test has this name")
  }
}

fn this_run() -> Run {
  file = Env.get("MUTANT_FILE") else panic("the tool sets it")
  Run {
    id: variable("MUTANT_ID"),
    file: "{file}",
    source: io.read_text("{file}") catch _ { panic("the tool saves it") },
    matrix: variable("MUTANT_MATRIX"),
    arguments: Env.args().map(argument => "{argument}"),
  }
}

fn variable(name: Literal) -> Text { "{Env.get(name) else panic("the tool sets it")}" }

fn work_for(duration: Duration) {
  Watcher.begin_work()
  _ = tasks.sleep(duration)
  Watcher.end_work()
}

fn take_lock() -> Bool {
  is_free = Watcher.lock()
  if not is_free { Console.print("the lock is taken") }
  is_free
}

// The things that `told` can do which a test may draw, and the verdict that each gives a real
// change.
pub table Behavior | verdict: Str {
  passes           | "survived"
  rejects          | "killed"
  hangs            | "timed out"
}

// Passes, unless an argument says otherwise. Each says WHEN=WHAT, and `act` lists what it can do.
//
//     1-transpose=rejects         fails on that id
//     1-transpose=rejects,passes  but passes if it comes again, and is given just the same
//     from-run-7=hangs            prints each run's number, and hangs from the seventh on
fn do_as_told(run: Run) -> u8 {
  var on_id = "passes", once_broken: Text? = none, duration = 0s
  for position, argument in run.arguments {
    (when, some(what)) = argument.cut('=') else continue
    if when == run.id {
      choices = what.split(',').list()
      on_id = choices[min(Watcher.count_runs_like(run), choices.size) - 1]
      duration = 200ms * ((3 * position + 1) % 7)  // Runs end in another order than they began in.
    } else if when.strip_prefix("from-run-")?.to_int() is some(first) {
      number = Watcher.count_runs()
      if number >= first { once_broken = what }
      Console.print("run {number}")
    }
  }

  work_for(duration)
  act(once_broken else on_id, run.id)
}

fn act(what: Str, id: Str) -> u8 {
  match what {
    "passes" => {}
    "rejects" => return 1
    "hangs" => _ = tasks.sleep(1h)
    "overruns" => _ = tasks.sleep(2.5s)  // This only times out if a timeout of 2s is kept closely.
    "resists" => sockets.receive_signals([:term], signals => {
      while signals.next() is not none { Watcher.note_sigterm(id) }
    })
    else => panic("`told` can't do this")
  }

  0
}

// The arguments are a tolerance, and for each check a corner and where it should go.
fn meets_checks(run: Run) -> Bool {
  (numbers, matrix) = (numbers_in(run.arguments.join(" ")), numbers_in(run.matrix))
  numbers[1..].chunks(6).all(check => miss(matrix, check[..3], check[3..]) <= numbers[0])
}

pub fn numbers_in(text: Str) -> List<F64> {
  text.words().map(word => word.to_float() else F64.nan())
}

// Returns how far from its target a 4 by 4 matrix puts a point. This is a user's own arithmetic, so
// it shares nothing with the tool's.
fn miss(matrix: [F64], point: [F64], target: [F64]) -> F64 {
  var squared = 0.0
  for axis in 0..3 {
    row = matrix[4 * axis..]
    gap = row[0] * point[0] + row[1] * point[1] + row[2] * point[2] + row[3] - target[axis]
    squared += gap * gap
  }

  squared.sqrt()
}
