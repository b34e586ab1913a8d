// These tests run the real main on a simulated machine.
import server/scenarios { CommandResult, run_command, write_file }
import ./fake_test { Watch, Watcher }
import ./harness { refusal, with_tool }
import ./model
import ./samples { Sample }

with Watcher = Watch {}

test "show prints one step on each line" with scenarios {
  expected = """
    size = scale 1 1 3
    pitch = quat 1 0 0 4 normalize
    yaw = euler yxz 30 0 0
    mount = translate 0 2 5
    aim = compose pitch yaw
    barrel = compose size aim
    world = compose barrel mount

    """
  with_tool(() => {
    expect run_command("show turret") == CommandResult { stdout: expected }
  })
}

test "a pipeline that can't be read is refused" with scenarios {
  with_tool(() => {
    write_file("bad", "a = scale 1")
    expect run_command("show bad") == refusal("bad: line 1: expected scale X Y Z")
    expect run_command("show missing") == refusal("missing: no such file or folder")
  })
}

test "a comment ends at a lone CR" with scenarios {
  expected = """
    MUTANT               DIFFERENCE  CHANGED STEP
    1-transpose          8           a = quat 0 0 -1 2
    1-negate-quaternion  none        a = quat 0 0 -1 -2
    3-swap-order         10          c = compose b a

    3 mutants, 1 equivalent

    """
  with_tool(() => {
    write_file("old", "a = quat 0 0 1 2 # turn\rb = translate 1 2 3\rc = compose a b\r")
    expect run_command("list old") == CommandResult { stdout: expected }
  })
}

test "show --matrix prints the transform" with scenarios {
  with_tool(() => {
    write_file("slide", "a = translate 1 2 3")
    expect run_command("show slide --matrix")
      == CommandResult { stdout: "1 0 0 1 0 1 0 2 0 0 1 3 0 0 0 1\n" }
  })
}

test "a pipeline that overflows is refused" with scenarios {
  with_tool(() => {
    write_file("huge", "a = scale 1e200 1 1\nb = compose a a")
    expect run_command("show huge") == refusal("huge: the transform overflows")
  })
}

test "show prints the mutant that has an id" with scenarios {
  with_tool(() => {
    original = run_command("show turret").stdout
    expect run_command("show turret 5-swap-order")
      == CommandResult { stdout: original.replace("compose pitch yaw", "compose yaw pitch") }
    expect run_command("show turret 1-transpose")
      == refusal("the pipeline has no mutant '1-transpose'")
  })
}

test "show takes the id `original`" with scenarios {
  with_tool(() => {
    expect run_command("show turret original") == run_command("show turret")
    write_file("moved", "size = scale 2 3 4\nmove = translate 1 0 -5\nall = compose move size\n")
    expect run_command("show moved original --matrix")
      == CommandResult { stdout: "2 0 0 2 0 3 0 0 0 0 4 -20 0 0 0 1\n" }
  })
}

test "a pipeline that's lost in rounding errors is refused" with scenarios {
  var source = "turn0 = euler zyx 10 20 30\n"
  for index in 0..40 {
    source.add("turn{index + 1} = compose turn{index} turn{index}\n")
  }

  reason = "the transform is lost in rounding errors, so its mutants can't be compared with it"
  with_tool(() => {
    write_file("wild", source)
    expect run_command("list wild") == refusal("wild: {reason}")
  })
}

test "list shows how much each mutant changes the transform" with scenarios {
  expected = """
    MUTANT                DIFFERENCE  CHANGED STEP
    1-transpose           2           q = quat 0 0 -1e+200 1e+200 normalize
    1-negate-quaternion   none        q = quat 0 0 -1e+200 -1e+200 normalize
    1-drop-normalization  overflow    q = quat 0 0 1e+200 1e+200

    3 mutants, 1 equivalent

    """
  with_tool(() => {
    write_file("long", "q = quat 0 0 1e200 1e200 normalize")
    expect run_command("list long") == CommandResult { stdout: expected }
  })
}

// Scales a turn down twice, and then up twice.
fn down_and_up(down: Str, up: Str) -> Text {
  """
    a = scale {down}
    b = compose a a
    e = euler zyx 10 0 0
    c = compose e b
    u = scale {up}
    d = compose c u
    f = compose d u
    """
}

fn is_refused_for_underflow(command: Str) -> Bool {
  result = run_command(command)
  result.exit_code == 2 and result.stdout == "" and result.stderr.contains("underflows")
}

test "a pipeline that underflows is refused" with scenarios {
  source = each(
    down_and_up("1e-200 1e-200 1e-200", "1e200 1e200 1e200"),
    down_and_up("1e-200 1e-200 1", "1e200 1e200 1"),
    down_and_up("1e-200 1e-200 1e-200", "1 1 1"),
    "a = scale 1e-400 1e-400 1\ne = euler zyx 10 0 0\nc = compose e a",
  )
  with_tool(() => {
    write_file("tiny", source)
    for command in ["list tiny", "show tiny", "run tiny -- true"] {
      expect is_refused_for_underflow(command)
    }
  })
}

test "a scale of 0, or a single one of 1e-200, is accepted" with scenarios {
  expected = """
    MUTANT            DIFFERENCE  CHANGED STEP
    2-swap-order      none        turn = euler xyz 0 0 10
    2-transpose       3.47e-201   turn = euler xyz 0 0 -10
    2-negate-angle-1  3.47e-201   turn = euler zyx -10 0 0
    2-negate-angle-2  none        turn = euler zyx 10 0 0
    2-negate-angle-3  none        turn = euler zyx 10 0 0
    3-swap-order      none        all = compose flat turn

    6 mutants, 4 equivalent

    """
  with_tool(() => {
    write_file(
      "flat",
      "flat = scale 1e-200 1e-200 0\nturn = euler zyx 10 0 0\nall = compose turn flat",
    )
    expect run_command("list flat") == CommandResult { stdout: expected }
  })
}

type Digits = Int where 0 <= it <= 420
type Factor = zero | one | tiny

// A scale whose tiny factors have `digits` zeros.
data Shrink { factors: [Factor; 3], digits: Digits }

fn Shrink.action(self, is_tame: Bool) -> Text {
  numbers = @factors.map(factor => match factor {
    :zero => "0"
    :tiny if not is_tame => "1e-{@digits}"
    else => "1"
  })

  "scale {numbers.join(" ")}"
}

// Has one scale before the sample, and two after it. If `is_tame`, their tiny factors are 1.
fn shrunk(sample: Sample, shrinks: [Shrink; 3], is_tame: Bool) -> Text {
  """
    {sample.source()}
    first = {shrinks[0].action(is_tame)}
    second = {shrinks[1].action(is_tame)}
    third = {shrinks[2].action(is_tame)}
    start = compose first all{sample.additions.size}
    end = compose second third
    whole = compose start end
    """
}

// A scale at either end multiplies whole rows or columns of the matrix. However small its factors
// are, a mistake in the sample changes the same entries as it would if they were 1.
test "however far a pipeline is shrunk, it's refused or keeps its verdicts" (
  sample: Sample,
  shrinks: [Shrink; 3],
) with scenarios {
  tame = parser.parse(shrunk(sample, shrinks, is_tame: true))
  with_tool(() => {
    write_file("shrunk", shrunk(sample, shrinks, is_tame: false))
    if shrinks.sum(shrink => shrink.digits) > 200 and is_refused_for_underflow("list shrunk") {
      return
    }

    // The first scale shrinks the model but not its moves, whose rounding may then swamp it.
    result = run_command("list shrunk")
    is_model_tiny = not shrinks[0].factors.has(:one) and shrinks[0].digits > 5
    if is_model_tiny and result.stderr.contains("lost in rounding") { return }

    expect result.exit_code == 0
    rows = result.stdout.lines()
    for index, id in mutation.ids(parser.parse(sample.source())) {
      expect rows[index + 1].words().list() is [label, difference, ..]
        and label == id.label()
        and (difference == "none") == model.moves_alike(tame, mutation.apply(tame, id))
    }
  })
}

test "a mutant whose underflow could hide a change stops list and run" with scenarios {
  with_tool(() => {
    write_file(
      "thin",
      "e = euler zxz 45 0 45\ns = scale 1e-200 0 0\na = compose s e\nb = compose a s",
    )
    for command in ["list thin", "run thin -- true"] {
      expect run_command(command)
        == refusal("the mutant 1-negate-angle-1 underflows, which could hide a change")
    }
  })
}
