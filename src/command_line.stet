// Reads the command line, and keeps the words of a test command from being taken for our options.
import cli
import ./extras
import ./runner

// Finds out whether your tests would catch mistakes in a 3D transform pipeline.
pub type Command =
  // run a test command on each mutant. It gets $MUTANT_FILE, $MUTANT_MATRIX and $MUTANT_ID, and an
  // argument {} becomes the file. Put -- before the command
  | run(pipeline: cli.File, command: runner.Words, RunOptions, extras.Options)
  // list the mutants, and how much each changes the transform
  | list(pipeline: cli.File, extras.Options)
  | show(pipeline: cli.File, id: Text?, ShowOptions)  // print a mutant, or with no id the original

pub type Timeout = Duration where it > 0s, "has to be more than 0s"

pub data RunOptions {
  jobs: runner.Jobs?,      // how many tests to run at once (default: one for each core)
  timeout: Timeout = 60s,  // how long each run of the test may take
}

pub data ShowOptions {
  matrix: Bool,  // print the 16 numbers of its matrix instead, row by row
}

Command is cli.Cli {}
RunOptions is cli.Cli { jobs as "-j --jobs N", timeout as "-t --timeout" }

// Fails with a `cli.Error`. If the user asks for help, this prints it and ends the program.
pub fn read() -> Command {
  claim if succeeds { lacks_dashes returned false }
  claim if fails { lacks_dashes returned true or cli.read<Command> failed _ }

  // `cli.read` takes our options from anywhere before a `--`, and doesn't say where that was. So it
  // would take the -j out of `run my.pipeline make -j 8`, and we have to look first.
  if lacks_dashes(Env.args().map(argument => "{argument}")) {
    fail cli.invalid("transmute", "put -- before the command, as in: run my.pipeline -- make test")
  }

  cli.read<Command>("transmute")
}

// Says whether these are a run's arguments, and its test command doesn't all follow a `--`.
fn lacks_dashes(arguments: [Text]) -> Bool {
  if arguments.first() != "run" { return false }
  dashes = arguments.find("--")
  ours = arguments[..dashes else arguments.size]

  // Parsing would stop at a request for help, and miss the operands after it.
  without_help = ours.filter(word => word != "-h" and word != "--help")
  asks_for_help = without_help.size < ours.size
  if dashes is none and not asks_for_help { return true }

  // The only operand that may come before `--` is the pipeline, so a second begins the test
  // command.
  count_operands(without_help) > 1
}

// The part of a run's command line that comes before `--`. It needs the same options as
// `Command.run`, so that an option's value isn't counted as an operand.
type BeforeDashes = run(operands: List<Text>, RunOptions, extras.Options)

BeforeDashes is cli.Cli {}

fn count_operands(before_dashes: [Text]) -> Int {
  :run(operands, _, _) = cli.parse<BeforeDashes>("transmute", before_dashes) catch e {
    // The operands that were found by then still say whose mistake it is. In
    // `run my.pipeline sh -c`, there are two, so -c is the test's own option and `--` is what's
    // missing. In `run my.pipeline -c` there's one, so -c was meant for us, and `cli.read` will
    // refuse it by name.
    return e.operand_count
  }

  operands.size
}
