import server/scenarios { CommandResult, run_command, write_file }
import ./fake_test { Watch, Watcher }
import ./harness { with_tool }
import ./printed_checks { expect_checks_to_work }
import ./samples { Region, Sample, Slack }

with Watcher = Watch {}

test smallest_cover {
  []                            => 0
  [0]                           => 0
  [0b0110_0000]                 => 0b0100_0000
  [0b1000_0001, 0, 0b0100_0001] => 0b0000_0001
  // The first corner breaks a tie before the second does.
  [0b1100_0000, 0b1010_0000, 0b0100_0001, 0b0010_0001] => 0b1000_0001
  [128, 64, 32, 16, 8, 4, 2, 1] => 0b1111_1111
}

test "the corner that catches the most needn't be checked" {
  catchers: [u8] = [0b1100_0000, 0b1100_0000, 0b1010_0000, 0b1010_0000, 0b0100_0000, 0b0010_0000]
  expect smallest_cover(catchers) == 0b0110_0000
}

test "list --tolerance gives the checks for a test that's written from nothing" with scenarios {
  expected = """
    MUTANT            DIFFERENCE  SHIFT  CHANGED STEP
    1-swap-order      3           7.87   turn = euler zyx 90 0 90
    1-transpose       1           6.16   turn = euler zyx -90 0 -90
    1-negate-angle-1  4           7.21   turn = euler xyz -90 0 90
    1-negate-angle-2  none        none   turn = euler xyz 90 0 90
    1-negate-angle-3  4           8.94   turn = euler xyz 90 0 -90
    3-swap-order      1           1.41   all = compose turn move

    6 mutants, 1 equivalent
    tolerated: 3-swap-order
    check: 0 0 -2 goes to -1 3 -2, which catches 1-swap-order, 1-negate-angle-1
    check: 0 3 2 goes to -4 -1 -2, which catches 1-swap-order, 1-transpose, 1-negate-angle-3

    """
  with_tool(() => {
    write_file(
      "turn",
      "turn = euler xyz 90 0 90\nmove = translate -2 1 -1\nall = compose move turn",
    )
    expect run_command("list turn --box 0,0,-2,1,3,2 --tolerance 6")
      == CommandResult { stdout: expected }
  })
}

test "a pipeline with no mutants needs no check" with scenarios {
  with_tool(() => {
    write_file("plain", "a = scale 1 2 3")
    expect run_command("list plain --box 0,0,0,1,1,1 --tolerance 1").stdout
      .ends_with("0 mutants, 0 equivalent\ntolerated: none\n")
  })
}

test "a survivor that matters gets a check" with scenarios {
  expected = """
    MUTANT                VERDICT     DIFFERENCE  SHIFT     CHANGED STEP
    1-transpose           killed      1           4.24e+03  fix = quat -0.5000001 -0.5000001 -0.5000001 0.5000001 normalize
    1-negate-quaternion   equivalent  none        none      fix = quat -0.5000001 -0.5000001 -0.5000001 -0.5000001 normalize
    1-drop-normalization  survived    4e-07       0.0017    fix = quat 0.5000001 0.5000001 0.5000001 0.5000001

    3 mutants: 1 killed, 1 survived, 1 equivalent, 0 timed out
    score: 1/2 (50.0%)
    tolerated: none
    check: 0 0 3000 goes to 3000 0 0, which catches 1-drop-normalization

    """
  with_tool(() => {
    options = "--box 0,0,0,1000,2000,3000 --tolerance 1e-5"
    expect run_command("run fix {options} -- told 1-transpose=rejects")
      == CommandResult { exit_code: 1, stdout: expected }
  })
}

test "a test with the printed checks passes, and kills all but the tolerated mutants" (
  sample: Sample,
  region: Region,
  slack: Slack,
) with scenarios {
  with_tool(() => expect_checks_to_work(sample.source(), region.text(), "{slack.tolerance}"))
}

test "the printed checks work on a tie, on the whole Earth, and on a mutant that overflows"
    with scenarios {
  (source, box, tolerance) = each(
    ("a = translate 0.1 0 0\nb = scale 2 2 2\nc = compose a b", "0,0,0,1,1,1", "0.1"),
    ("a = translate 0.1 0 0\nb = scale 4 4 4\nc = compose a b", "1,1,1,9,9,9", "0.3"),
    ("q = quat 0.1 0.7 0.1 0.7000001 normalize", "0,0,0,6378137,6378137,6378137", "0.001"),
    ("q = quat 0 0 1e200 1e200 normalize", "0,0,0,0,0,1", "0.5"),
  )
  with_tool(() => expect_checks_to_work(source, box, tolerance, each(none, 0, 2, 15)))
}
