import ./model
import ./parser
import ./samples { Sample }

fn matrix_of(source: Str) -> Text { matrix_text(evaluate(parser.parse(source))) }

test matrix_of {
  "a = scale 2 3 4"            => "2 0 0 0 0 3 0 0 0 0 4 0 0 0 0 1"
  "a = translate 2 3 4"        => "1 0 0 2 0 1 0 3 0 0 1 4 0 0 0 1"
  "a = euler zyx 90 0 0"       => "0 -1 0 0 1 0 0 0 0 0 1 0 0 0 0 1"
  "a = euler zyx 90 0 90"      => "0 0 1 0 1 0 0 0 0 1 0 0 0 0 0 1"
  "a = quat 0 0 2 0"           => "-7 0 0 0 0 -7 0 0 0 0 1 0 0 0 0 1"
  "a = quat 0 0 2 0 normalize" => "-1 0 0 0 0 -1 0 0 0 0 1 0 0 0 0 1"
}

test "compose applies its first step first" {
  expect matrix_of("a = translate 1 0 0\nb = scale 2 2 2\nc = compose a b")
    == "2 0 0 2 0 2 0 0 0 0 2 0 0 0 0 1"
}

test "a quaternion of any length can be normalized" {
  length = each("5e-324", "1e-200", "1e200", "1.7e308")
  expect matrix_of("a = quat {length} 0 {length} 0 normalize")
    == matrix_of("a = quat 1 0 1 0 normalize")
}

test "a huge angle loses only its whole turns" {
  expect matrix_of("a = euler xyz 1e20 -1e20 0") == matrix_of("a = euler xyz 280 -280 0")
}

test "points move as they do in the plain model" (sample: Sample) {
  pipeline = parser.parse(sample.source())
  for corner in model.corners {
    expected = model.moved(pipeline, corner)
    error = (evaluate(pipeline).transform_point(corner) - expected).length()
    expect error <= 1e-11 * (1.0 + expected.length())
  }
}

test "the printed matrix keeps every digit" (sample: Sample) {
  found = evaluate(parser.parse(sample.source()))
  printed = matrix_text(found).words().map(word => word.to_float() else F64.nan())
  expect printed[..12] == entries(found)[..]
}
