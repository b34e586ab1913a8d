// The transmute command: mutation testing for 3D transform pipelines.
import cli
import cores
import io
import sockets
import system
import ./command_line { Command, ShowOptions }
import ./equivalence
import ./extras { Extras, is_tolerated_if_equivalent }
import ./mutants { Mutant }
import ./mutation
import ./parser
import ./pipeline { Pipeline }
import ./report
import ./runner
import ./scoring { Finding }
import ./transform
import ./underflow

table Trouble | exit_code: u8 {
  bad_input   | 2
  no_results  | 3
}

const max_detail_lines = 20

// The last lines of `details` are printed below the message.
type Failure { trouble: Trouble, message: Text, details: Text = "" }

fn bad_input(message: Str) -> Failure { Failure { trouble: :bad_input, message } }

fn no_results(message: Str, details: Str = "") -> Failure {
  Failure { trouble: :no_results, message, details }
}

fn load(file: Path) -> Pipeline {
  claim if succeeds {
    equivalence.estimate(result).flaw() is none and not underflow.occurs_in(result)
  }

  source = io.read_text(file) catch e { fail bad_input(e.unquoted()) }
  original = parser.parse(source) catch e { fail bad_input("{file.display()}: {e.message()}") }
  if underflow.occurs_in(original) {
    fail bad_input("{file.display()}: the transform underflows, which could hide a change")
  }

  if equivalence.estimate(original).flaw() is some(flaw) {
    fail bad_input("{file.display()}: {flaw.message}")
  }

  original
}

fn extras_for(original: Pipeline, options: extras.Options) -> Extras {
  claim if succeeds {
    any extras.read(given, measured) returned chosen {
      identical(given, options) and identical(measured, original) and identical(chosen, result)
    }
  }

  extras.read(options, original) catch e { fail bad_input(e.message()) }
}

fn mutants_of(original: Pipeline) -> List<Mutant> {
  proved require equivalence.estimate(original).flaw() is none, not underflow.occurs_in(original)

  mutants.generate(original) catch e {
    fail bad_input("the mutant {e.id.label()} underflows, which could hide a change")
  }
}

// Refuses a tolerance that an equivalent mutant exceeds, which `extras_for` is too early to know.
fn check_tolerance(extras: Extras, all: [Mutant]) {
  claim succeeds == every mutant in all { is_tolerated_if_equivalent(mutant, extras) }

  :advice(tolerance, _) = extras else return
  tolerance.check_equivalents(all) catch e { fail bad_input(e.message()) }
}

fn print(text: Str) {
  io.with_stdout(add => add(text)) catch e { fail no_results("the output is incomplete: {e}") }
}

fn find_mutant(original: Pipeline, label: Str) -> Pipeline {
  id = mutation.ids(original).first_where(id => id.label() == label)
    else fail bad_input("the pipeline has no mutant '{label}'")
  mutation.apply(original, id)
}

fn show(original: Pipeline, id: Text?, options: ShowOptions) {
  shown = if id is some(label) and label != mutation.original_label {
    find_mutant(original, label)
  } else {
    original
  }

  if options.matrix {
    print("{transform.matrix_text(transform.evaluate(shown))}\n")
  } else {
    print(shown.source())
  }
}

fn explain(error: runner.Error, plan: runner.Plan) -> Failure {
  match error {
    :original_rejected(stage, setback, output) => no_results(setback_text(stage, setback), output)
    :passed_alone(id) => no_results(
      "the test failed on {id.label()} and then passed on it alone, "
        + "so it's flaky or can't run side by side. Try --jobs 1"
    )
    :not_run(reason) => no_results("can't run '{plan.command[0]}': {reason}")
    :interrupted => no_results("interrupted")
  }
}

const broke = "the test no longer passes on the original pipeline. After the mutants, it"

table setback_text(stage: runner.Stage, setback: runner.Setback) -> Text {
  :before_mutants | :failed(code)     => "the test fails on the original pipeline, with exit code {code}"
  :before_mutants | :timed_out(limit) => "the test takes over {limit} on the original pipeline"
  :after_mutants  | :failed(code)     => "{broke} fails with exit code {code}"
  :after_mutants  | :timed_out(limit) => "{broke} takes over {limit}"
}

// A signal cancels the tests, so that they're stopped and the temporary folder is removed.
fn test_until_signal(original: Pipeline, all: [Mutant], plan: runner.Plan) -> List<Finding> {
  proved require all.map(mutant => mutant.id) == mutation.ids(original)
  claim if succeeds { runner.are_findings_of(result, all) }

  (findings, received) = sockets.until_signal([:int, :term, :hup, :quit], 5s, () => {
    runner.test_mutants(original, all, plan)
  }) catch e {
    fail match e {
      runner.Error(error) => explain(error, plan)
      io.Error(error) if error.reason is :canceled => explain(:interrupted, plan)
      io.Error(error) => no_results("can't keep the mutants in a temporary folder: {error}")
    }
  }

  if received is some(signal) { Signals.exit_with_signal(signal) }
  findings
}

// Returns the exit code.
fn run(original: Pipeline, plan: runner.Plan, extras: Extras) -> u8 {
  proved require equivalence.estimate(original).flaw() is none, not underflow.occurs_in(original)
  claim every test_until_signal returned findings {
    runner.are_findings_of(findings, mutants.generate(original))
  }

  // Making the mutants never waits, so it wouldn't notice a signal once those are being caught.
  all = mutants_of(original)
  check_tolerance(extras, all)
  findings = test_until_signal(original, all, plan)
  print(report.results(findings, extras))
  scoring.exit_code(findings, extras.tolerance())
}

fn list(original: Pipeline, extras: Extras) {
  proved require equivalence.estimate(original).flaw() is none, not underflow.occurs_in(original)

  all = mutants_of(original)
  check_tolerance(extras, all)
  print(report.listing(all, extras))
}

fn execute(command: Command) -> u8 {
  claim if succeeds and command is :run(_, _, _, _) {
    any test_until_signal(_, _, _) returned findings {
      any extras_for(_, _) returned chosen {
        result
          == if scoring.are_all_caught_or_tolerated(findings, chosen.tolerance()) { 0 } else { 1 }
      }
    }
  }

  // The options are checked first, against the pipeline that's tested.
  claim before run(tested, _, used) {
    any extras_for(measured, _) returned chosen {
      identical(measured, tested) and identical(chosen, used)
    }
  }

  // No test is run with a tolerance that an equivalent mutant exceeds.
  claim before runner.test_mutants(tested, all, _) {
    any extras_for(measured, _) returned chosen {
      identical(measured, tested)
        and every mutant in all { is_tolerated_if_equivalent(mutant, chosen) }
    }
  }

  match command {
    :run(file, words, options, extra_options) => {
      original = load(file.path())
      jobs = options.jobs else cores.count()
      plan = runner.Plan { command: words, jobs, timeout: options.timeout }
      return run(original, plan, extras_for(original, extra_options))
    }
    :list(file, extra_options) => {
      original = load(file.path())
      list(original, extras_for(original, extra_options))
    }
    :show(file, id, options) => show(load(file.path()), id, options)
  }

  0
}

fn main() -> u8 {
  // A run that broke off can't be taken for a pass, or for a weak test.
  claim execute never failed or result == 2 or result == 3
  claim every execute(_) returned code { result == code }
  claim command_line.read failed _ or execute called
  claim before execute(_) { command_line.read returned _ }

  command = command_line.read() catch e { return cli.report(e) }
  execute(command) catch failure {
    io.print_error("transmute: {system.unquoted_line(failure.message)}")
    for line in failure.details.lines().last_items(max_detail_lines) { io.print_error("  {line}") }
    failure.trouble.exit_code
  }
}
