// Plays the user's test command on a simulated machine, and keeps a record of its runs.
import io
import sockets
import tasks

// What the fake tests have done, which they all share.
pub port Watcher {
  begin(id: Str)
  end()
  run_count() -> Int
  runs_of(id: Str) -> Int
  lock() -> Bool  // Returns false if it's taken.
  unlock()
}

pub shared type Watch {
  pub ids: List<Text> = [],
  pub running: Int = 0,
  pub most_running: Int = 0,
  pub was_last_alone: Bool = true,
  pub is_locked: Bool = false,
}

pub Watch is Watcher {
  fn begin(edit self, id: Str) {
    @ids.push(id)
    @was_last_alone = @running == 0
    @running += 1
    @most_running = max(@most_running, @running)
  }

  fn end(edit self) { @running -= 1 }

  fn run_count(self) -> Int { @ids.size }

  fn runs_of(self, id: Str) -> Int { @ids.count(seen => seen == id) }

  fn lock(edit self) -> Bool { not replace(edit @is_locked, true) }

  fn unlock(edit self) { @is_locked = false }
}

const half_turn_matrix = "-1 0 0 0 0 -1 0 0 0 0 1 0 0 0 0 1"

fn variable(name: Literal) -> Text { "{Env.get(name) else panic("the tool sets it")}" }

pub fn numbers_in(text: Str) -> List<F64> {
  text.words().map(word => word.to_float() else F64.nan())
}

// Returns how far from its target a 4 by 4 matrix puts a point.
fn miss(matrix: [F64], point: [F64], target: [F64]) -> F64 {
  var squared = 0.0
  for axis in 0..3 {
    row = matrix[4 * axis..]
    gap = row[0] * point[0] + row[1] * point[1] + row[2] * point[2] + row[3] - target[axis]
    squared += gap * gap
  }

  squared.sqrt()
}

pub fn fake_test(program: Str) -> u8 {
  id = variable("MUTANT_ID")
  match program {
    "pass" => 0
    "exact" => if variable("MUTANT_MATRIX") == half_turn_matrix { 0 } else { 1 }
    "reads" => {
      [file] = Env.args() else return 9
      source = io.read_text("{file}") catch _ { return 9 }
      if file == variable("MUTANT_FILE") and source.ends_with(" normalize\n") { 0 } else { 1 }
    }
    "broken" => {
      Console.print("{"noise\n".repeat(5000)}no such module")
      7
    }
    "hangs" => {
      if Env.args().any(argument => argument == id) { _ = tasks.sleep(1h) }
      0
    }
    "uneven" => {
      // These end in another order than they began in, and only the negated angles fail.
      Watcher.begin(id)
      _ = tasks.sleep(1s * (id.size % 5 + 1))
      Watcher.end()
      if id.contains("negate-angle") { 1 } else { 0 }
    }
    "locks" => {
      // This never looks at the pipeline, and only fails if another test has the lock.
      if not Watcher.lock() { return 1 }
      _ = tasks.sleep(500ms)
      Watcher.unlock()
      0
    }
    "litters" => {
      // Nor does this. It keeps the lock if it's told to, or if it's stopped on the id it's given.
      if not Watcher.lock() {
        Console.print("the lock is taken")
        return 1
      }

      if Env.args().any(argument => argument == id) { _ = tasks.sleep(1h) }
      if not Env.args().any(argument => argument == "always") { Watcher.unlock() }
      0
    }
    "told" => {
      // The arguments are an id and what to do on it, for each mutant.
      words = Env.args().map(argument => "{argument}")
      at = words.find(id) else return 0
      _ = tasks.sleep(if words[at + 1] == "hangs" { 1h } else { 100ms * (at % 7) })
      if words[at + 1] == "rejects" { 1 } else { 0 }
    }
    "fickle" => {
      // The arguments are the file, and for each mutant its id, what to do on it, and what to do if
      // it comes again with just the same file, variables and arguments.
      words = Env.args().map(argument => "{argument}")
      at = words.find(id) else return 0
      source = io.read_text("{Env.args()[0]}") catch _ { return 9 }
      given = "{id} {variable("MUTANT_FILE")} {variable("MUTANT_MATRIX")} {words} {source}"
      behavior = words[at + 1 + Watcher.runs_of(given)]
      Watcher.begin(given)
      _ = tasks.sleep(200ms * (at % 7))
      Watcher.end()
      if behavior == "hangs" { _ = tasks.sleep(2.5s) }
      if behavior == "rejects" { 1 } else { 0 }
    }
    "breaks" => {
      // The arguments are how many of its runs work, what it does on each one after those, and then
      // an id and what to do on it, for each mutant.
      words = Env.args().map(argument => "{argument}")
      is_broken = Watcher.run_count() >= (words[0].to_int() else panic("it's a count"))
      at = if is_broken { 0 } else { words.find(id) else -1 }
      behavior = if at < 0 { "passes" } else { words[at + 1] }
      Watcher.begin(id)
      Console.print("run {Watcher.run_count()}")
      _ = tasks.sleep(100ms * (id.size % 7))
      Watcher.end()
      if behavior == "hangs" { _ = tasks.sleep(1h) }
      if behavior == "rejects" { 1 } else { 0 }
    }
    "notes" => {
      source = io.read_text("{Env.args()[0]}") catch _ { return 9 }
      Watcher.begin("{id} {variable("MUTANT_MATRIX")}\n{source}")
      Watcher.end()
      0
    }
    "echoes" => {
      Watcher.begin(Env.args().map(argument => " {argument}").join(""))
      Watcher.end()
      0
    }
    "measures" => {
      // The arguments are a tolerance, and for each check a corner and where it should go.
      numbers = numbers_in(Env.args().map(argument => "{argument}").join(" "))
      matrix = numbers_in(variable("MUTANT_MATRIX"))
      for check in numbers[1..].chunks(6) {
        if not miss(matrix, check[..3], check[3..]) <= numbers[0] { return 1 }
      }

      0
    }
    "stubborn" => {
      // This notes SIGTERM, and carries on until it's killed.
      if Env.args().any(argument => argument == id) {
        sockets.receive_signals([:term], signals => {
          while signals.next() is not none { Watcher.begin("{id} got SIGTERM") }
        })
      }

      0
    }
    else => panic("no fake test has this name")
  }
}
