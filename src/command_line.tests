// Tests which words of a command line are the tool's, and which are the test command's.
import server/scenarios { CommandResult, run_command }
import ./fake_test { Watch, Watcher }
import ./harness { refusal, with_tool }

with Watcher = Watch {}

test "a wrong command line is refused" with scenarios {
  arguments = each("run turret", "run turret -j 0 -- pass", "run turret -t 0s -- pass")
  with_tool(() => { expect run_command(arguments).exit_code == 2 })
}

fn needs_dashes() -> CommandResult {
  refusal("put -- before the command, as in: run my.pipeline -- make test (see --help)")
}

test "a test command that doesn't follow -- is refused, and nothing is run" with scenarios {
  arguments = each(
    "run half pass -j 8 test",
    "run half pass test.sh -h",
    "run half pass test.sh -t 5s -- x",
    "run half pass -c true",
    "run half pass",
    "run half -h pass",
    "run half",
  )
  with_tool(() => {
    expect run_command(arguments) == needs_dashes()
    expect Watcher.runs.is_empty()
  })
}

// Words that a test command may have, most of which mean something to the tool too.
table Word    | text: Str {
  plain       | "test"
  number      | "8"
  negative    | "-3"
  dash        | "-"
  dashes      | "--"
  jobs        | "-j"
  joined_jobs | "-j8"
  timeout     | "--timeout=5s"
  box         | "--box"
  short_help  | "-h"
  help        | "--help"
  unknown     | "-c"
}

type FewWords = List<Word> where it.size <= 4

test "the test gets every word of its command, or else nothing is run" (words: FewWords)
    with scenarios {
  texts = words.map(word => " {word.text}")
  with_tool(() => {
    scenarios.write_file("plain", "a = scale 1 2 3")
    for start in ["run plain", "run -j 2 plain", "run plain --box -1,0,0,1,1,1 -t3s"] {
      count = Watcher.runs.size
      expect run_command("{start} pass{texts.join("")}") == needs_dashes()
      for at in 0..=texts.size {
        expect run_command("{start} pass{texts[..at].join("")} --{texts[at..].join("")}")
          == needs_dashes()
      }

      expect run_command("{start} -- pass{texts.join("")}").stdout.contains("0 mutants")
      expect Watcher.runs[count..].map(run => run.arguments) == [words.map(word => "{word.text}")]
    }
  })
}

test "the pipeline may follow -- too, and a wrong option before -- is still named" with scenarios {
  with_tool(() => {
    expect run_command("run -- half exact") == run_command("run half -- exact")
    expect run_command("run half --job 2 -- pass").stderr.contains("unknown option --job")
    expect run_command("run half -j 0 -- pass now").stderr.contains("--jobs: has to be at least 1")
  })
}

test "run gives its help with or without --" with scenarios {
  arguments = each("run --help", "run half -h", "run -j 2 half --help", "run half -h -- pass")
  with_tool(() => {
    result = run_command(arguments)
    expect result.exit_code == 0 and result.stdout.starts_with("usage: transmute run ")
    expect Watcher.runs.is_empty()
  })
}
