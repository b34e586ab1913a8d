// The transmute command: mutation testing for 3D transform pipelines.
import cli
import io
import system
import ./parser
import ./pipeline { Pipeline }

// Finds out whether your tests would catch mistakes in a 3D transform pipeline.
type Command =
  | show(pipeline: cli.File)  // print the pipeline

Command is cli.Cli {}

table Trouble | exit_code: u8 {
  bad_input   | 2
  lost_output | 3
}

type Failure { trouble: Trouble, message: Text }

fn load(file: Path) -> Pipeline {
  source = io.read_text(file) catch e {
    fail Failure { trouble: :bad_input, message: e.unquoted() }
  }

  parser.parse(source) catch e {
    fail Failure { trouble: :bad_input, message: "{file.display()}: {e.message()}" }
  }
}

fn print(text: Str) {
  io.with_stdout(add => add(text)) catch e {
    fail Failure { trouble: :lost_output, message: "the output is incomplete: {e}" }
  }
}

fn execute(command: Command) {
  match command {
    :show(file) => print(load(file.path()).source())
  }
}

fn main() -> u8 {
  command = cli.read<Command>("transmute") catch e { return cli.report(e) }
  execute(command) catch failure {
    message = system.unquoted_line(failure.message)
    return io.report(failure.trouble.exit_code, "transmute: {message}")
  }

  0
}
