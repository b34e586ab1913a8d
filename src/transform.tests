import ./model
import ./parser
import ./samples { Sample }

fn matrix_of(source: Str) -> Text { matrix_text(evaluate(parser.parse(source))) }

test matrix_of {
  "a = scale 2 3 4"            => "2 0 0 0 0 3 0 0 0 0 4 0 0 0 0 1"
  "a = translate 2 3 4"        => "1 0 0 2 0 1 0 3 0 0 1 4 0 0 0 1"
  "a = euler zyx 90 0 0"       => "0 -1 0 0 1 0 0 0 0 0 1 0 0 0 0 1"
  "a = euler zyx 90 0 90"      => "0 0 1 0 1 0 0 0 0 1 0 0 0 0 0 1"
  "a = quat 0 0 2 0"           => "-7 0 0 0 0 -7 0 0 0 0 1 0 0 0 0 1"
  "a = quat 0 0 2 0 normalize" => "-1 0 0 0 0 -1 0 0 0 0 1 0 0 0 0 1"
}

test "compose applies its first step first" {
  expect matrix_of("a = translate 1 0 0\nb = scale 2 2 2\nc = compose a b")
    == "2 0 0 2 0 2 0 0 0 0 2 0 0 0 0 1"
}

test "a quaternion of any length can be normalized" {
  length = each("2.3e-308", "1e-200", "1e200", "1.7e308")
  expect matrix_of("a = quat {length} 0 {length} 0 normalize")
    == matrix_of("a = quat 1 0 1 0 normalize")
}

test "a huge angle loses only its whole turns" {
  expect matrix_of("a = euler xyz 1e20 -1e20 0") == matrix_of("a = euler xyz 280 -280 0")
}

// Returns about how much a sample's steps could lengthen a point on its way, and so an early error.
fn stretch_of(pipeline: Pipeline) -> F64 {
  var stretch = 1.0
  for step in pipeline.steps {
    if step.action is :compose(_, _) { continue }
    lengths = model.corners.map(corner => model.moved(Pipeline { steps: [step] }, corner).length())
    stretch *= max(lengths.max() else panic("there are four corners"), 1.0)
  }

  stretch
}

fn expect_moves_as_model(pipeline: Pipeline) {
  for corner in model.corners {
    expected = model.moved(pipeline, corner)
    error = (evaluate(pipeline).transform_point(corner) - expected).length()
    expect error <= max(1e-11 * (1.0 + expected.length()), 1e-14 * stretch_of(pipeline))
  }
}

test "points move as they do in the plain model" (sample: Sample) {
  expect_moves_as_model(parser.parse(sample.source()))
}

test "a point on the axis of a long quaternion stays there, while its errors are stretched" {
  source = """
    onto_axis = quat 1 0.5 0.5 0 normalize
    long0 = quat 1 2 2 1
    long1 = quat 1 2 2 1
    long2 = quat 1 2 2 1
    long3 = quat 1 2 2 1
    two = compose long0 long1
    all0 = compose onto_axis two
    all1 = compose all0 long2
    all2 = compose all1 long3
    """
  expect_moves_as_model(parser.parse(source))
}

test "the printed matrix keeps every digit" (sample: Sample) {
  found = evaluate(parser.parse(sample.source()))
  printed = matrix_text(found).words().map(word => word.to_float() else F64.nan())
  expect printed[..12] == entries(found)[..]
}
