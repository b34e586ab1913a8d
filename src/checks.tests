import ./equivalence
import ./parser
import ./samples

test smallest_cover {
  []                            => 0
  [0]                           => 0
  [0b0110_0000]                 => 0b0100_0000
  [0b1000_0001, 0, 0b0100_0001] => 0b0000_0001
  // The first corner breaks a tie before the second does.
  [0b1100_0000, 0b1010_0000, 0b0100_0001, 0b0010_0001] => 0b1000_0001
  [128, 64, 32, 16, 8, 4, 2, 1] => 0b1111_1111
}

test "the corner that catches the most needn't be checked" {
  catchers: [u8] = [0b1100_0000, 0b1100_0000, 0b1010_0000, 0b1010_0000, 0b0100_0000, 0b0010_0000]
  expect smallest_cover(catchers) == 0b0110_0000
}

fn targets_of(source: Str, box: Str, tolerance: Str, places: Places) -> Text {
  original = parser.parse(source)
  gauge = gauges.read(equivalence.estimate(original), box, tolerance)
  all = mutants.generate(original)
  survivors = all.filter(mutant => not mutant.is_equivalent)
  rounded(survivors, all.filter(mutant => mutant.is_equivalent), gauge, places)
    .map(check => pipeline.vector_text(check.target))
    .join(", ")
}

test "a check gets the fewest more places that let the original pass" {
  (tolerance, target) =
    each(("0.005", "0.87 0.5 0"), ("0.001", "0.866 0.5 0"), ("0.00001", "0.86603 0.5 0"))
  expect targets_of("r = euler zyx 30 0 0", "1,0,0,1,0,0", tolerance, 2) == target
}

test "it's the distance that counts, and not each coordinate" {
  source = "a = translate 2.7 2.7 2.7\nb = scale 2 2 2\nc = compose a b"
  expect targets_of(source, "0,0,0,0,0,0", "0.7", 0) == "5 5 5"
  expect targets_of(source, "0,0,0,0,0,0", "0.6", 0) == "5.4 5.4 5.4"
}

// The original puts the origin at twice `offset`, and its one mutant puts it at `offset`.
fn doubled_move(offset: Str) -> Text {
  "a = translate {offset} 0 0\nb = scale 2 1 1\nc = compose a b"
}

test "a check gets more places if it would let a survivor through" {
  expect targets_of(doubled_move("0.6"), "0,0,0,0,0,0", "0.3", 0) == "1 0 0"
  expect targets_of(doubled_move("0.6"), "0,0,0,0,0,0", "0.5", 0) == "1.2 0 0"
}

test "a check gets more places if a test's own rounding could decide it" {
  expect targets_of(doubled_move("1.25"), "0,0,0,0,0,0", "0.5", 0) == "2.5 0 0"
  expect targets_of(doubled_move("0.6"), "0,0,0,0,0,0", "0.399999999999999", 0) == "1.2 0 0"
}

test "a check stays in full if 15 places are too few" {
  expect targets_of(doubled_move("1e-20"), "0,0,0,0,0,0", "1e-21", each(0, 15)) == "2e-20 0 0"
}

test "a fine tolerance costs no places if rounding loses nothing that matters" {
  expect targets_of(doubled_move("1.0000000001"), "0,0,0,0,0,0", "1e-9", 0) == "2 0 0"
}

fn moved_and_turned(offset: Str) -> Text {
  "turn = euler xyz 90 0 90\nmove = translate {offset}\nall = compose move turn"
}

test "only the check that needs more places gets them" {
  expect targets_of(moved_and_turned("0.4 3 -2"), "-2,-2,-2,1,3,2.4", "8", 0)
    == "-1 4 -2, -6 -0.4 -1.6"
}

test "a check gets more places even if another catches what it would let through" {
  expect targets_of(moved_and_turned("1.4 2 -1"), "0,0,-2,1,3,2", "7", 0) == "-5 -1 1, -2 3 2.4"
}

test "a check gets more places if a test's own rounding could fail it on a tolerated mutant" {
  expect targets_of(samples.slide, "0,0,0,0,0,0", "0.81", 0) == "0 0 5"
  expect targets_of(samples.slide, "0,0,0,0,0,0", each("0.8", "0.800000000000001"), 0) == "0.4 0 5"
}
