import ./parser
import ./samples { Sample, Sketch }
import ./transform

// Returns each mutant's id, and the line that it changes.
fn changes(source: Str) -> List<Text> {
  original = parser.parse(source)
  ids(original).map(id => "{id.label()}: {apply(original, id).line(id.position)}")
}

test "a quaternion is transposed, negated and left unnormalized" {
  expect changes("q = quat 1 0 -3 4 normalize") == [
    "1-transpose: q = quat -1 0 3 4 normalize",
    "1-negate-quaternion: q = quat -1 0 3 -4 normalize",
    "1-drop-normalization: q = quat 1 0 -3 4",
  ]
  expect changes("q = quat 1 0 0 0")
    == ["1-transpose: q = quat -1 0 0 0", "1-negate-quaternion: q = quat -1 0 0 0"]
}

test "Euler angles are swapped, transposed and negated" {
  expect changes("e = euler zyx 10 20 30") == [
    "1-swap-order: e = euler xyz 30 20 10",
    "1-transpose: e = euler xyz -30 -20 -10",
    "1-negate-angle-1: e = euler zyx -10 20 30",
    "1-negate-angle-2: e = euler zyx 10 -20 30",
    "1-negate-angle-3: e = euler zyx 10 20 -30",
  ]
}

test "a compose is swapped, and its id counts steps and not lines" {
  expect changes("# top\ns = scale 1 2 3\n\nt = translate 1 2 3\nc = compose s t")
    == ["3-swap-order: c = compose t s"]
}

test "every order of axes is reversed" {
  order = each(space.EulerOrder.all)
  expect reversed(order).name.bytes == order.name.bytes.reversed()
}

test "a transposed rotation has the transposed matrix" (sketch: Sketch) {
  if sketch is :scale(_, _, _) | :translate(_, _, _) { return }
  original = parser.parse(Sample { first: sketch, additions: [] }.source())
  mutant = apply(original, Id { position: 0, operator: :transpose })
  gap = transform.evaluate(mutant).linear - transform.evaluate(original).linear.transpose()
  expect gap.x.length() + gap.y.length() + gap.z.length() < 1e-14
}

test "different ids have different labels" {
  labels = List.filled_by(200, position => position).flat_map(position => {
    Operator.all.map(operator => Id { position, operator }.label())
  })

  expect Set.of(labels).size == labels.size
}

test "adding steps leaves the earlier ids as they were" (sample: Sample) {
  shorter = Sample { ..sample, additions: sample.additions.first_items(1) }
  before = changes(shorter.source())
  expect changes(sample.source()).first_items(before.size) == before
}

test "every mutant is a pipeline that can be read back" (sample: Sample) {
  original = parser.parse(sample.source())
  for id in ids(original) {
    mutant = apply(original, id)
    expect parser.parse(mutant.source()) == mutant
  }
}
