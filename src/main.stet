// The transmute command: mutation testing for 3D transform pipelines.
import cli
import io
import system
import ./equivalence
import ./mutants
import ./mutation
import ./parser
import ./pipeline { Pipeline }
import ./report
import ./transform

// Finds out whether your tests would catch mistakes in a 3D transform pipeline.
type Command =
  | list(pipeline: cli.File)  // list the mutants, and how much each changes the transform
  | show(pipeline: cli.File, id: Text?, ShowOptions)  // print a mutant, or with no id the original

data ShowOptions {
  matrix: Bool,  // print the 16 numbers of its matrix instead, row by row
}

Command is cli.Cli {}

table Trouble | exit_code: u8 {
  bad_input   | 2
  lost_output | 3
}

type Failure { trouble: Trouble, message: Text }

fn load(file: Path) -> Pipeline {
  source = io.read_text(file) catch e {
    fail Failure { trouble: :bad_input, message: e.unquoted() }
  }

  original = parser.parse(source) catch e {
    fail Failure { trouble: :bad_input, message: "{file.display()}: {e.message()}" }
  }

  if equivalence.estimate(original).flaw() is some(flaw) {
    fail Failure { trouble: :bad_input, message: "{file.display()}: {flaw.message}" }
  }

  original
}

fn print(text: Str) {
  io.with_stdout(add => add(text)) catch e {
    fail Failure { trouble: :lost_output, message: "the output is incomplete: {e}" }
  }
}

fn find_mutant(original: Pipeline, label: Str) -> Pipeline {
  id = mutation.ids(original).first_where(id => id.label() == label)
    else fail Failure { trouble: :bad_input, message: "the pipeline has no mutant '{label}'" }
  mutation.apply(original, id)
}

fn show(original: Pipeline, id: Text?, options: ShowOptions) {
  shown = if id is some(label) { find_mutant(original, label) } else { original }
  if options.matrix {
    print("{transform.matrix_text(transform.evaluate(shown))}\n")
  } else {
    print(shown.source())
  }
}

fn execute(command: Command) {
  match command {
    :list(file) => print(report.listing(mutants.generate(load(file.path()))))
    :show(file, id, options) => show(load(file.path()), id, options)
  }
}

fn main() -> u8 {
  command = cli.read<Command>("transmute") catch e { return cli.report(e) }
  execute(command) catch failure {
    message = system.unquoted_line(failure.message)
    return io.report(failure.trouble.exit_code, "transmute: {message}")
  }

  0
}
