import ./samples { Sample }

// Returns the pipeline as it's written back, or why it was refused.
fn reread(source: Str) -> Text {
  parse(source).source() catch e { e.message() }
}

test "comments, blank lines and spacing are dropped" {
  source = "\u{FEFF}# top\r\n\r\n a=scale\t1.0  +2 -.5 # note\r\nb = compose a a"
  expect reread(source) == "a = scale 1 2 -0.5\nb = compose a a\n"
}

fn is_readable(number: F64) -> Bool {
  number.is_finite() and (number == 0.0 or number.abs() >= 2.2250738585072014e-308)
}

test "a number is refused just if it's too large or too small to hold" (number: F64) {
  expect reread("a = scale {number} 0 0").starts_with("line 1: ") == not is_readable(number)
}

test "each number keeps all of its digits" (number: F64) {
  if not is_readable(number) { return }
  expect parse("a = scale {number} 0 0").steps[0].action == :scale(vec3(number, 0.0, 0.0))
}

// MUTANT_FILE is written this way, so a lost digit could get a mutant killed for the wrong reason.
test "each number is written back with all of its digits" (number: F64) {
  if not is_readable(number) { return }
  action = each("scale N N N", "translate N N N", "quat 1 N N N", "euler zyx N N N")
  source = "a = {action.replace("N", "{number}")}\n"
  expect reread(source) == source
}

test "a pipeline is written back as it was read" (sample: Sample) {
  expect reread(sample.source()) == sample.source()
}

table Ending | text: Str {
  lf         | "\n"
  cr_lf      | "\r\n"
  cr         | "\r"
}

// What follows a step: perhaps a comment, the end of its line, and perhaps an empty line.
data Gap { has_comment: Bool, ending: Ending, empty_line: Ending? }

test "however lines end, every step is read and every line is counted once" (
  sample: Sample,
  gaps: [Gap; 9],
) {
  var source = "", line_count = 0
  for index, step in sample.source().lines() {
    Gap { has_comment, ending, empty_line } = gaps[index]
    source.add("{step}{if has_comment { " # note" } else { "" }}{ending.text}")
    line_count += 1
    if empty_line is some(second) {
      source.add(second.text)
      if (ending, second) != (:cr, :lf) { line_count += 1 }  // Those two make one CR LF.
    }
  }

  expect reread(source) == sample.source()
  expect reread("{source}oops").starts_with("line {line_count + 1}: ")
}

test reread {
  "# nothing"                   => "the pipeline has no steps"
  "\nscale 1 1 1"               => "line 2: expected NAME = ACTION, as in: size = scale 1 1 3"
  "a ="                         => "line 1: expected NAME = ACTION, as in: size = scale 1 1 3"
  "a b = scale 1 1 1"           => "line 1: 'a b' isn't a name, which has only ASCII letters, digits and _"
  "a = shear 1"                 => "line 1: 'shear' isn't scale, quat, euler, translate or compose"
  "a = scale 1 1"               => "line 1: expected scale X Y Z"
  "a = translate 1 1 1 1"       => "line 1: expected translate X Y Z"
  "a = quat 1 1 1 normalize"    => "line 1: expected quat X Y Z W [normalize]"
  "a = euler 1 2 3"             => "line 1: expected euler ORDER DEGREES DEGREES DEGREES"
  "a = compose"                 => "line 1: expected compose FIRST SECOND"
  "a = scale 1 nan 1"           => "line 1: 'nan' isn't a finite number"
  "a = scale 1 1e999 1"         => "line 1: '1e999' isn't a finite number"
  "a = scale 1 1e-400 1"        => "line 1: '1e-400' underflows, since it's too small to hold"
  "a = translate -.01E-999 0 0" => "line 1: '-.01E-999' underflows, since it's too small to hold"
  "a = quat 1e-321 0 0 1e-316"  => "line 1: '1e-321' underflows, since it's too small to hold"
  "a = scale 0e-400 0.0E-12 0"  => "a = scale 0 0 0\n"
  "a = quat 0 -0 0 0"           => "line 1: a quaternion of four zeros isn't a rotation"
  "a = euler xxy 1 2 3"         => "line 1: 'xxy' isn't an order of axes, such as zyx or zxz"
  "a = compose a a"             => "line 1: no earlier step is named 'a'"
}

test "each step has its own name, and is used" {
  expect reread("a = scale 1 1 1\na = compose a a") == "line 2: there's already a step named 'a'"
  expect reread("#\na = scale 1 1 1\nb = scale 2 2 2")
    == "line 2: 'a' isn't the last step, and no compose uses it"
}
