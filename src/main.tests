// These tests run the real main on a simulated machine.
import server/scenarios { CommandResult, run_command, write_file }

const turret: [u8] = embed "../examples/turret.pipeline"

fn with_tool(scene: fn()) {
  scenarios.run(main, autostart: false, files: [("turret", turret)], scene)
}

fn refusal(message: Str) -> CommandResult {
  CommandResult { exit_code: 2, stderr: "transmute: {message}\n" }
}

test "show prints one step on each line" with scenarios {
  expected = """
    size = scale 1 1 3
    pitch = quat 1 0 0 4 normalize
    yaw = euler yxz 30 0 0
    mount = translate 0 2 5
    aim = compose pitch yaw
    barrel = compose size aim
    world = compose barrel mount

    """
  with_tool(() => {
    expect run_command("show turret") == CommandResult { stdout: expected }
  })
}

test "a pipeline that can't be read is refused" with scenarios {
  with_tool(() => {
    write_file("bad", "a = scale 1")
    expect run_command("show bad") == refusal("bad: line 1: expected scale X Y Z")
    expect run_command("show missing") == refusal("missing: no such file or folder")
  })
}

test "show --matrix prints the transform" with scenarios {
  with_tool(() => {
    write_file("slide", "a = translate 1 2 3")
    expect run_command("show slide --matrix")
      == CommandResult { stdout: "1 0 0 1 0 1 0 2 0 0 1 3 0 0 0 1\n" }
  })
}

test "a pipeline that overflows is refused" with scenarios {
  with_tool(() => {
    write_file("huge", "a = scale 1e200 1 1\nb = compose a a")
    expect run_command("show huge") == refusal("huge: the transform overflows")
  })
}

test "show prints the mutant that has an id" with scenarios {
  with_tool(() => {
    original = run_command("show turret").stdout
    expect run_command("show turret 5-swap-order")
      == CommandResult { stdout: original.replace("compose pitch yaw", "compose yaw pitch") }
    expect run_command("show turret 1-transpose")
      == refusal("the pipeline has no mutant '1-transpose'")
  })
}
