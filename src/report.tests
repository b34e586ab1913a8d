import ./mutation { Id }
import ./scoring { Outcome }
import ./transform { Transform }

fn finding(step: Size, outcome: Outcome, is_equivalent: Bool = false) -> Finding {
  id = Id { position: step, operator: :transpose }
  Finding {
    mutant: Mutant {
      id,
      changed_line: "q = quat",
      matrix: Transform.identity(),
      difference: 0.5,
      is_equivalent,
    },
    outcome,
  }
}

test "each mutant has a row, and the score leaves out the equivalent ones" {
  findings = [
    finding(0, :failed),
    finding(1, :passed),
    finding(2, :passed, true),
    finding(3, :timed_out),
  ]
  expect results(findings) == """
    MUTANT       VERDICT     DIFFERENCE  CHANGED STEP
    1-transpose  killed      0.5         q = quat
    2-transpose  survived    0.5         q = quat
    3-transpose  equivalent  none        q = quat
    4-transpose  timed out   0.5         q = quat

    4 mutants: 1 killed, 1 survived, 1 equivalent, 1 timed out
    score: 1/3 (33.3%)

    """
}

test "an equivalent mutant that the test rejects stays equivalent, with a warning" {
  expect results([finding(0, each(:failed, :timed_out), true)]).lines().last_items(3) == [
    "warning: the test may be flaky or too strict, since it didn't pass on these equivalent mutants: 1-transpose",
    "1 mutant: 0 killed, 0 survived, 1 equivalent, 0 timed out",
    "score: none, since no mutant changes the transform",
  ]
}

test score_text {
  Score { killed: 0, out_of: 7 }        => "0/7 (0.0%)"
  Score { killed: 7, out_of: 7 }        => "7/7 (100.0%)"
  Score { killed: 9999, out_of: 10000 } => "9999/10000 (99.9%)"
}
