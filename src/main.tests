// Tests the show and list commands, and the loading of a pipeline.
import server/scenarios { CommandResult, run_command, write_file }
import ./fake_test { Watch, Watcher }
import ./harness { refusal, with_tool }

with Watcher = Watch {}

test "show prints one step on each line" with scenarios {
  expected = """
    size = scale 1 1 3
    pitch = quat 1 0 0 4 normalize
    yaw = euler yxz 30 0 0
    mount = translate 0 2 5
    aim = compose pitch yaw
    barrel = compose size aim
    world = compose barrel mount

    """
  with_tool(() => {
    expect run_command("show turret") == CommandResult { stdout: expected }
  })
}

test "a pipeline that can't be read is refused" with scenarios {
  with_tool(() => {
    write_file("bad", "a = scale 1")
    expect run_command("show bad") == refusal("bad: line 1: expected scale X Y Z")
    expect run_command("show missing") == refusal("missing: no such file or folder")
  })
}

test "a pipeline with a step that nothing uses is refused" with scenarios {
  source = """
    # The move was forgotten.
    size = scale 2 2 2
    move = translate 1 0 0
    turn = quat 0 0 1 1 normalize
    all = compose size turn
    """
  with_tool(() => {
    write_file("loose", source)
    expect run_command("list loose")
      == refusal("loose: line 3: 'move' isn't the last step, and no compose uses it")
  })
}

test "a comment ends at a lone CR" with scenarios {
  expected = """
    MUTANT               DIFFERENCE  CHANGED STEP
    1-transpose          8           a = quat 0 0 -1 2
    1-negate-quaternion  none        a = quat 0 0 -1 -2
    3-swap-order         10          c = compose b a

    3 mutants, 1 equivalent

    """
  with_tool(() => {
    write_file("old", "a = quat 0 0 1 2 # turn\rb = translate 1 2 3\rc = compose a b\r")
    expect run_command("list old") == CommandResult { stdout: expected }
  })
}

test "show --matrix prints the transform" with scenarios {
  with_tool(() => {
    write_file("slide", "a = translate 1 2 3")
    expect run_command("show slide --matrix")
      == CommandResult { stdout: "1 0 0 1 0 1 0 2 0 0 1 3 0 0 0 1\n" }
  })
}

test "a pipeline that overflows is refused" with scenarios {
  with_tool(() => {
    write_file("huge", "a = scale 1e200 1 1\nb = compose a a")
    expect run_command("show huge") == refusal("huge: the transform overflows")
  })
}

test "show prints the mutant that has an id" with scenarios {
  with_tool(() => {
    original = run_command("show turret").stdout
    expect run_command("show turret 5-swap-order")
      == CommandResult { stdout: original.replace("compose pitch yaw", "compose yaw pitch") }
    expect run_command("show turret 1-transpose")
      == refusal("the pipeline has no mutant '1-transpose'")
  })
}

test "show prints a mutant without comments, and with its numbers written plainly" with scenarios {
  source = """
    # A wrist.
    size = scale 1.0 2 +3

    turn = euler zyx 90 0 45  # yaw and roll
    all  = compose size turn
    """
  expected = "size = scale 1 2 3\nturn = euler xyz -45 0 -90\nall = compose size turn\n"
  with_tool(() => {
    write_file("wrist", source)
    expect run_command("show wrist 2-transpose") == CommandResult { stdout: expected }
  })
}

test "show refuses to drop a normalization that isn't there" with scenarios {
  with_tool(() => {
    write_file("unit", "q = quat 0 0 0.6 0.8\n")
    expect run_command("show unit 1-drop-normalization")
      == refusal("the pipeline has no mutant '1-drop-normalization'")
  })
}

test "show takes the id `original`" with scenarios {
  with_tool(() => {
    expect run_command("show turret original") == run_command("show turret")
    write_file("moved", "size = scale 2 3 4\nmove = translate 1 0 -5\nall = compose move size\n")
    expect run_command("show moved original --matrix")
      == CommandResult { stdout: "2 0 0 2 0 3 0 0 0 0 4 -20 0 0 0 1\n" }
  })
}

test "a pipeline that's lost in float errors is refused" with scenarios {
  var source = "turn0 = euler zyx 10 20 30\n"
  for index in 0..40 {
    source.add("turn{index + 1} = compose turn{index} turn{index}\n")
  }

  reason = "the transform is lost in rounding errors, so its mutants can't be compared with it"
  with_tool(() => {
    write_file("wild", source)
    expect run_command("list wild") == refusal("wild: {reason}")
  })
}

test "list shows how much each mutant changes the transform" with scenarios {
  expected = """
    MUTANT                DIFFERENCE  CHANGED STEP
    1-transpose           2           q = quat 0 0 -1e+200 1e+200 normalize
    1-negate-quaternion   none        q = quat 0 0 -1e+200 -1e+200 normalize
    1-drop-normalization  overflow    q = quat 0 0 1e+200 1e+200

    3 mutants, 1 equivalent

    """
  with_tool(() => {
    write_file("long", "q = quat 0 0 1e200 1e200 normalize")
    expect run_command("list long") == CommandResult { stdout: expected }
  })
}
