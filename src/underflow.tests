import extra/space
import ./parser
import ./samples { Angle }

fn occurs_in_compose(first: Str, second: Str) -> Bool {
  occurs_in(parser.parse("a = {first}\nb = {second}\nc = compose a b"))
}

test occurs_in_compose {
  "scale 1e-154 1 1", "scale 2.3e-154 1 1"       => false
  "scale 1e-154 1 1", "scale 2.2e-154 1 1"       => true
  "scale 1 -1e-200 1", "scale 1 1e-200 1"        => true
  "scale 1 1 1e-200", "scale 1 1 1e-200"         => true
  "scale 1e-200 1 0", "scale 1 1e-200 1e-200"    => false
  "translate 0 0 1e-200", "scale 1 1 1e-200"     => true
  "scale 1 1 1e-200", "translate 0 0 1e-200"     => false
  "euler zyx 1e-200 0 0", "euler zyx 1e-200 0 0" => false
}

test "a product that's too small doesn't count beside a larger translation" {
  source = """
    near = translate 1e-200 0 0
    small = scale 1e-200 1 1
    far = translate 1 0 0
    both = compose small far
    all = compose near both
    """
  expect not occurs_in(parser.parse(source))
}

// Returns a pipeline that uses `first` and then `second`, 4,096 times over.
fn repeated(first: Str, second: Str) -> Pipeline {
  var source = "a = {first}\nb = {second}\nall0 = compose a b\n"
  for index in 0..12 {
    source.add("all{index + 1} = compose all{index} all{index}\n")
  }

  parser.parse(source)
}

test "a pipeline can underflow with no small number in it" {
  expect occurs_in(repeated("euler zyx 60 0 0", "scale 1 0 1"))
  expect occurs_in(repeated("quat 0.5 0 0 0", "scale 1 1 1"))
  expect not occurs_in(repeated("scale 0.5 0.5 0.5", "scale 2 2 2"))
}

test "a long chain of ordinary rotations doesn't underflow" (
  order: space.EulerOrder,
  angles: [Angle; 3],
  parts: [i8; 3],
) {
  euler = "euler {order.name} {angles.map(angle => "{angle.degrees}").join(" ")}"
  quat = "quat {parts.map(part => "{part}").join(" ")} 1 normalize"
  var source = "a = {euler}\nb = {quat}\nall0 = compose a b\n"
  for index in 0..500 { source.add("all{index + 1} = compose all{index} all0\n") }
  expect not occurs_in(parser.parse(source))
  expect not occurs_in(repeated(euler, quat))
}
