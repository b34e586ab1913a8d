import ./samples { Sample }

// Returns the pipeline as it's written back, or why it was refused.
fn reread(source: Str) -> Text {
  parse(source).source() catch e { e.message() }
}

test "comments, blank lines and spacing are dropped" {
  source = "\u{FEFF}# top\r\n\r\n a=scale\t1.0  +2 -.5 # note\r\nb = compose a a"
  expect reread(source) == "a = scale 1 2 -0.5\nb = compose a a\n"
}

test "each number keeps all of its digits" (number: F64) {
  if not number.is_finite() { return }
  expect parse("a = scale {number} 0 0").steps[0].action == :scale(vec3(number, 0.0, 0.0))
}

// MUTANT_FILE is written this way, so a lost digit could get a mutant killed for the wrong reason.
test "each number is written back with all of its digits" (number: F64) {
  if not number.is_finite() { return }
  action = each("scale N N N", "translate N N N", "quat 1 N N N", "euler zyx N N N")
  source = "a = {action.replace("N", "{number}")}\n"
  expect reread(source) == source
}

test "a pipeline is written back as it was read" (sample: Sample) {
  expect reread(sample.source()) == sample.source()
}

test reread {
  "# nothing"                => "the pipeline has no steps"
  "\nscale 1 1 1"            => "line 2: expected NAME = ACTION, as in: size = scale 1 1 3"
  "a ="                      => "line 1: expected NAME = ACTION, as in: size = scale 1 1 3"
  "a b = scale 1 1 1"        => "line 1: 'a b' isn't a name, which has only ASCII letters, digits and _"
  "a = shear 1"              => "line 1: 'shear' isn't scale, quat, euler, translate or compose"
  "a = scale 1 1"            => "line 1: expected scale X Y Z"
  "a = translate 1 1 1 1"    => "line 1: expected translate X Y Z"
  "a = quat 1 1 1 normalize" => "line 1: expected quat X Y Z W [normalize]"
  "a = euler 1 2 3"          => "line 1: expected euler ORDER DEGREES DEGREES DEGREES"
  "a = compose"              => "line 1: expected compose FIRST SECOND"
  "a = scale 1 nan 1"        => "line 1: 'nan' isn't a finite number"
  "a = scale 1 1e999 1"      => "line 1: '1e999' isn't a finite number"
  "a = quat 0 -0 0 0"        => "line 1: a quaternion of four zeros isn't a rotation"
  "a = euler xxy 1 2 3"      => "line 1: 'xxy' isn't an order of axes, such as zyx or zxz"
  "a = compose a a"          => "line 1: no earlier step is named 'a'"
}

test "each step has its own name, and is used" {
  expect reread("a = scale 1 1 1\na = compose a a") == "line 2: there's already a step named 'a'"
  expect reread("#\na = scale 1 1 1\nb = scale 2 2 2")
    == "line 2: 'a' isn't the last step, and no compose uses it"
}
