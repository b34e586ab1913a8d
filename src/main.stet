// The transmute command: mutation testing for 3D transform pipelines.
import cli
import cores
import io
import sockets
import system
import ./equivalence
import ./extras { Extras, is_tolerated_if_equivalent }
import ./mutants { Mutant }
import ./mutation
import ./parser
import ./pipeline { Pipeline }
import ./report
import ./runner
import ./scoring { Finding }
import ./transform
import ./underflow

// Finds out whether your tests would catch mistakes in a 3D transform pipeline.
type Command =
  // run a test command on each mutant. It gets $MUTANT_FILE, $MUTANT_MATRIX and $MUTANT_ID, and an
  // argument {} becomes the file. Put -- before the command
  | run(pipeline: cli.File, command: runner.Words, RunOptions, extras.Options)
  // list the mutants, and how much each changes the transform
  | list(pipeline: cli.File, extras.Options)
  | show(pipeline: cli.File, id: Text?, ShowOptions)  // print a mutant, or with no id the original

// The part of a run's command line that comes before `--`.
type BeforeDashes = run(operands: List<Text>, RunOptions, extras.Options)

type Timeout = Duration where it > 0s, "has to be more than 0s"

data RunOptions {
  jobs: runner.Jobs?,      // how many tests to run at once (default: one for each core)
  timeout: Timeout = 60s,  // how long each run of the test may take
}

data ShowOptions {
  matrix: Bool,  // print the 16 numbers of its matrix instead, row by row
}

Command is cli.Cli {}
BeforeDashes is cli.Cli {}
RunOptions is cli.Cli { jobs as "-j --jobs N", timeout as "-t --timeout" }

table Trouble | exit_code: u8 {
  bad_input   | 2
  no_results  | 3
}

const max_detail_lines = 20

// The last lines of `details` are printed below the message.
type Failure { trouble: Trouble, message: Text, details: Text = "" }

fn bad_input(message: Str) -> Failure { Failure { trouble: :bad_input, message } }

fn no_results(message: Str, details: Str = "") -> Failure {
  Failure { trouble: :no_results, message, details }
}

fn load(file: Path) -> Pipeline {
  claim if succeeds {
    equivalence.estimate(result).flaw() is none and not underflow.occurs_in(result)
  }

  source = io.read_text(file) catch e { fail bad_input(e.unquoted()) }
  original = parser.parse(source) catch e { fail bad_input("{file.display()}: {e.message()}") }
  if underflow.occurs_in(original) {
    fail bad_input("{file.display()}: the transform underflows, which could hide a change")
  }

  if equivalence.estimate(original).flaw() is some(flaw) {
    fail bad_input("{file.display()}: {flaw.message}")
  }

  original
}

fn mutants_of(original: Pipeline, wanted: Extras) -> List<Mutant> {
  proved require equivalence.estimate(original).flaw() is none, not underflow.occurs_in(original)

  all = mutants.generate(original) catch e {
    fail bad_input("the mutant {e.id.label()} underflows, which could hide a change")
  }

  if wanted is :advice(tolerance, _) {
    tolerance.check_equivalents(all) catch e { fail bad_input(e.message()) }
  }

  all
}

fn extras_for(original: Pipeline, options: extras.Options) -> Extras {
  claim if succeeds { identical(result, extras.read(options, original)) }

  extras.read(options, original) catch e { fail bad_input(e.message()) }
}

fn print(text: Str) {
  io.with_stdout(add => add(text)) catch e { fail no_results("the output is incomplete: {e}") }
}

fn find_mutant(original: Pipeline, label: Str) -> Pipeline {
  id = mutation.ids(original).first_where(id => id.label() == label)
    else fail bad_input("the pipeline has no mutant '{label}'")
  mutation.apply(original, id)
}

fn show(original: Pipeline, id: Text?, options: ShowOptions) {
  shown = if id is some(label) and label != mutation.original_label {
    find_mutant(original, label)
  } else {
    original
  }

  if options.matrix {
    print("{transform.matrix_text(transform.evaluate(shown))}\n")
  } else {
    print(shown.source())
  }
}

fn explain(error: runner.Error, plan: runner.Plan) -> Failure {
  broke = "the test no longer passes on the original pipeline. After the mutants, it"
  match error {
    :original_failed(:before_mutants, code, output) => {
      no_results("the test fails on the original pipeline, with exit code {code}", output)
    }
    :original_timed_out(:before_mutants, output) => {
      no_results("the test takes over {plan.timeout} on the original pipeline", output)
    }
    :original_failed(:after_mutants, code, output) => {
      no_results("{broke} fails with exit code {code}", output)
    }
    :original_timed_out(:after_mutants, output) => {
      no_results("{broke} takes over {plan.timeout}", output)
    }
    :passed_alone(id) => no_results(
      "the test failed on {id.label()} and then passed on it alone, "
        + "so it's flaky or can't run side by side. Try --jobs 1"
    )
    :not_run(reason) => no_results("can't run '{plan.command[0]}': {reason}")
    :interrupted => no_results("interrupted")
  }
}

// A signal cancels the tests, so that they're stopped and the temporary folder is removed.
fn test_until_signal(original: Pipeline, plan: runner.Plan, wanted: Extras) -> List<Finding> {
  proved require equivalence.estimate(original).flaw() is none, not underflow.occurs_in(original)
  claim if succeeds { runner.are_findings_of(result, mutants.generate(original)) }
  claim if succeeds {
    every finding in result { is_tolerated_if_equivalent(finding.mutant, wanted) }
  }

  claim before runner.test_mutants(_, tested, _) {
    every mutant in tested { is_tolerated_if_equivalent(mutant, wanted) }
  }

  // This never waits, so it wouldn't notice a signal that was being caught.
  all = mutants_of(original, wanted)
  (findings, received) = sockets.until_signal([:int, :term, :hup, :quit], 5s, () => {
    runner.test_mutants(original, all, plan)
  }) catch e {
    fail match e {
      runner.Error(error) => explain(error, plan)
      io.Error(error) if error.reason is :canceled => explain(:interrupted, plan)
      io.Error(error) => no_results("can't keep the mutants in a temporary folder: {error}")
    }
  }

  if received is some(signal) { Signals.exit_with_signal(signal) }
  findings
}

// Returns the exit code.
fn run(original: Pipeline, plan: runner.Plan, wanted: Extras) -> u8 {
  proved require equivalence.estimate(original).flaw() is none, not underflow.occurs_in(original)

  findings = test_until_signal(original, plan, wanted)
  print(report.results(findings, wanted))
  scoring.exit_code(findings, wanted.tolerance())
}

fn execute(command: Command) -> u8 {
  claim if succeeds and command is :run(_, _, _, _) {
    any test_until_signal(_, _, _) returned findings {
      any extras_for(_, _) returned wanted {
        result
          == if scoring.are_all_caught_or_tolerated(findings, wanted.tolerance()) { 0 } else { 1 }
      }
    }
  }

  // The options are checked first, against the pipeline that's tested.
  claim before test_until_signal(tested, _, used) {
    any extras_for(measured, _) returned wanted {
      identical(measured, tested) and identical(wanted, used)
    }
  }

  match command {
    :run(file, words, options, extra_options) => {
      original = load(file.path())
      jobs = options.jobs else cores.count()
      plan = runner.Plan { command: words, jobs, timeout: options.timeout }
      return run(original, plan, extras_for(original, extra_options))
    }
    :list(file, extra_options) => {
      original = load(file.path())
      wanted = extras_for(original, extra_options)
      print(report.listing(mutants_of(original, wanted), wanted))
    }
    :show(file, id, options) => show(load(file.path()), id, options)
  }

  0
}

// Says whether these are a run's arguments, and its test command doesn't all follow a `--`.
// `cli.read` would take the options of such a command for ours.
fn lacks_dashes(arguments: [Text]) -> Bool {
  if arguments.first() != "run" { return false }
  dashes = arguments.find("--")
  ours = arguments[..dashes else arguments.size]

  // Parsing would stop at a request for help, and miss the operands after it.
  without_help = ours.filter(word => word != "-h" and word != "--help")
  if dashes is none and without_help.size == ours.size { return true }

  // The only operand that may come before `--` is the pipeline.
  :run(operands, _, _) = cli.parse<BeforeDashes>("transmute", without_help) catch e {
    return e.operand_count > 1
  }

  operands.size > 1
}

fn main() -> u8 {
  // A run that broke off can't be taken for a pass, or for a weak test.
  claim execute never failed or result == 2 or result == 3
  claim every execute(_) returned code { result == code }
  claim lacks_dashes returned true or cli.read<Command> failed _ or execute called
  claim before execute(_) { lacks_dashes returned false }

  if lacks_dashes(Env.args().map(argument => "{argument}")) {
    return cli.report(
      cli.invalid("transmute", "put -- before the command, as in: run my.pipeline -- make test")
    )
  }

  command = cli.read<Command>("transmute") catch e { return cli.report(e) }
  execute(command) catch failure {
    io.print_error("transmute: {system.unquoted_line(failure.message)}")
    for line in failure.details.lines().last_items(max_detail_lines) { io.print_error("  {line}") }
    failure.trouble.exit_code
  }
}
