import extra/space
import server/scenarios { CommandResult, run_command, write_file }
import ./fake_test { Watch, Watcher }
import ./harness { refusal, with_tool }
import ./model
import ./mutation
import ./parser
import ./samples { Angle, Sample }

with Watcher = Watch {}

fn occurs_in_compose(first: Str, second: Str) -> Bool {
  occurs_in(parser.parse("a = {first}\nb = {second}\nc = compose a b"))
}

test occurs_in_compose {
  "scale 1e-154 1 1", "scale 2.3e-154 1 1"       => false
  "scale 1e-154 1 1", "scale 2.2e-154 1 1"       => true
  "scale 1 -1e-200 1", "scale 1 1e-200 1"        => true
  "scale 1 1 1e-200", "scale 1 1 1e-200"         => true
  "scale 1e-200 1 0", "scale 1 1e-200 1e-200"    => false
  "translate 0 0 1e-200", "scale 1 1 1e-200"     => true
  "scale 1 1 1e-200", "translate 0 0 1e-200"     => false
  "euler zyx 1e-200 0 0", "euler zyx 1e-200 0 0" => false
}

test "a product that's too small doesn't count beside a larger translation" {
  source = """
    near = translate 1e-200 0 0
    small = scale 1e-200 1 1
    far = translate 1 0 0
    both = compose small far
    all = compose near both
    """
  expect not occurs_in(parser.parse(source))
}

// Returns a pipeline that uses `first` and then `second`, 4,096 times over.
fn repeated(first: Str, second: Str) -> Pipeline {
  var source = "a = {first}\nb = {second}\nall0 = compose a b\n"
  for index in 0..12 {
    source.add("all{index + 1} = compose all{index} all{index}\n")
  }

  parser.parse(source)
}

test "a pipeline can underflow with no small number in it" {
  expect occurs_in(repeated("euler zyx 60 0 0", "scale 1 0 1"))
  expect occurs_in(repeated("quat 0.5 0 0 0", "scale 1 1 1"))
  expect not occurs_in(repeated("scale 0.5 0.5 0.5", "scale 2 2 2"))
}

test "a long chain of ordinary rotations doesn't underflow" (
  order: space.EulerOrder,
  angles: [Angle; 3],
  parts: [i8; 3],
) {
  euler = "euler {order.name} {angles.map(angle => "{angle.degrees}").join(" ")}"
  quat = "quat {parts.map(part => "{part}").join(" ")} 1 normalize"
  var source = "a = {euler}\nb = {quat}\nall0 = compose a b\n"
  for index in 0..500 { source.add("all{index + 1} = compose all{index} all0\n") }
  expect not occurs_in(parser.parse(source))
  expect not occurs_in(repeated(euler, quat))
}

// Scales a turn down twice, and then up twice.
fn down_and_up(down: Str, up: Str) -> Text {
  """
    a = scale {down}
    b = compose a a
    e = euler zyx 10 0 0
    c = compose e b
    u = scale {up}
    d = compose c u
    f = compose d u
    """
}

fn is_refused_for_underflow(command: Str) -> Bool {
  result = run_command(command)
  result.exit_code == 2 and result.stdout == "" and result.stderr.contains("underflows")
}

test "a pipeline that underflows is refused" with scenarios {
  source = each(
    down_and_up("1e-200 1e-200 1e-200", "1e200 1e200 1e200"),
    down_and_up("1e-200 1e-200 1", "1e200 1e200 1"),
    down_and_up("1e-200 1e-200 1e-200", "1 1 1"),
    "a = scale 1e-400 1e-400 1\ne = euler zyx 10 0 0\nc = compose e a",
  )
  with_tool(() => {
    write_file("tiny", source)
    for command in ["list tiny", "show tiny", "run tiny -- true"] {
      expect is_refused_for_underflow(command)
    }
  })
}

test "a scale of 0, or a single one of 1e-200, is accepted" with scenarios {
  expected = """
    MUTANT            DIFFERENCE  CHANGED STEP
    2-swap-order      none        turn = euler xyz 0 0 10
    2-transpose       3.47e-201   turn = euler xyz 0 0 -10
    2-negate-angle-1  3.47e-201   turn = euler zyx -10 0 0
    2-negate-angle-2  none        turn = euler zyx 10 0 0
    2-negate-angle-3  none        turn = euler zyx 10 0 0
    3-swap-order      none        all = compose flat turn

    6 mutants, 4 equivalent

    """
  with_tool(() => {
    write_file(
      "flat",
      "flat = scale 1e-200 1e-200 0\nturn = euler zyx 10 0 0\nall = compose turn flat",
    )
    expect run_command("list flat") == CommandResult { stdout: expected }
  })
}

type Digits = Int where 0 <= it <= 420

type Factor = zero | one | tiny

// A scale whose tiny factors have `digits` zeros.
data Shrink { factors: [Factor; 3], digits: Digits }

fn Shrink.action(self, is_tame: Bool) -> Text {
  numbers = @factors.map(factor => match factor {
    :zero => "0"
    :tiny if not is_tame => "1e-{@digits}"
    else => "1"
  })

  "scale {numbers.join(" ")}"
}

// Has one scale before the sample, and two after it. If `is_tame`, their tiny factors are 1.
fn shrunk(sample: Sample, shrinks: [Shrink; 3], is_tame: Bool) -> Text {
  """
    {sample.source()}
    first = {shrinks[0].action(is_tame)}
    second = {shrinks[1].action(is_tame)}
    third = {shrinks[2].action(is_tame)}
    start = compose first all{sample.additions.size}
    end = compose second third
    whole = compose start end
    """
}

// A scale at either end multiplies whole rows or columns of the matrix. However small its factors
// are, a mistake in the sample changes the same entries as it would if they were 1.
test "however far a pipeline is shrunk, it's refused or keeps its verdicts" (
  sample: Sample,
  shrinks: [Shrink; 3],
) with scenarios {
  tame = parser.parse(shrunk(sample, shrinks, is_tame: true))
  with_tool(() => {
    write_file("shrunk", shrunk(sample, shrinks, is_tame: false))
    if shrinks.sum(shrink => shrink.digits) > 200 and is_refused_for_underflow("list shrunk") {
      return
    }

    // The first scale shrinks the model but not its moves, whose errors may then swamp it.
    result = run_command("list shrunk")
    is_model_tiny = not shrinks[0].factors.has(:one) and shrinks[0].digits > 5
    if is_model_tiny and result.stderr.contains("lost in rounding") { return }

    expect result.exit_code == 0
    rows = result.stdout.lines()
    for index, id in mutation.ids(parser.parse(sample.source())) {
      expect rows[index + 1].words().list() is [label, difference, ..]
        and label == id.label()
        and (difference == "none") == model.moves_alike(tame, mutation.apply(tame, id))
    }
  })
}

test "a mutant whose underflow could hide a change stops list and run" with scenarios {
  with_tool(() => {
    write_file(
      "thin",
      "e = euler zxz 45 0 45\ns = scale 1e-200 0 0\na = compose s e\nb = compose a s",
    )
    for command in ["list thin", "run thin -- true"] {
      expect run_command(command)
        == refusal("the mutant 1-negate-angle-1 underflows, which could hide a change")
    }
  })
}
