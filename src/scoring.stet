// Gives each tested mutant its verdict, and adds the verdicts up.
import ./mutants { Mutant }
import ./tolerances { Tolerance }

// How one run of the user's test command ended.
pub type Outcome = passed | failed | timed_out

pub table Verdict | label: Str {
  killed          | "killed"
  survived        | "survived"
  equivalent      | "equivalent"
  timed_out       | "timed out"
}

pub data Finding { mutant: Mutant, outcome: Outcome }

pub fn Finding.verdict(self) -> Verdict {
  claim (result == :equivalent) == @mutant.is_equivalent

  // Nobody is sent to write a test that can't exist, or told that a test caught what it didn't.
  claim if result == :survived { not @mutant.is_equivalent and @outcome == :passed }
  claim if result == :killed { @outcome == :failed }
  claim if result == :timed_out { @outcome == :timed_out }

  if @mutant.is_equivalent { return :equivalent }
  match @outcome {
    :passed => :survived
    :failed => :killed
    :timed_out => :timed_out
  }
}

pub fn survivors(findings: [Finding]) -> List<Mutant> {
  claim identical(
    result,
    findings
      .filter(finding => not finding.mutant.is_equivalent and finding.outcome == :passed)
      .map(finding => finding.mutant),
  )

  findings.filter(finding => finding.verdict() == :survived).map(finding => finding.mutant)
}

// Returns the position of the first of the smallest changes that the test failed on.
pub fn find_smallest_failure(findings: [Finding]) -> Int? {
  claim (result is none) == every finding in findings { finding.outcome != :failed }
  claim if result is some(index) {
    0 <= index < findings.size and findings[index].outcome == :failed
  }

  var failures = List<Int>()
  for index, finding in findings {
    if finding.outcome == :failed { failures.push(index) }
  }

  failures.min_by(index => findings[index].mutant.difference_rank())
}

pub data Tally { killed: Size, survived: Size, equivalent: Size, timed_out: Size }

pub fn tally(findings: [Finding]) -> Tally {
  claim result.killed + result.survived + result.equivalent + result.timed_out == findings.size
  claim result.equivalent == findings.count(finding => finding.mutant.is_equivalent)
  claim result.killed == real_changes_with(findings, :failed)
  claim result.survived == real_changes_with(findings, :passed)
  claim result.timed_out == real_changes_with(findings, :timed_out)

  var counts = Tally { killed: 0, survived: 0, equivalent: 0, timed_out: 0 }
  for finding in findings {
    match finding.verdict() {
      :killed => counts.killed += 1
      :survived => counts.survived += 1
      :equivalent => counts.equivalent += 1
      :timed_out => counts.timed_out += 1
    }
  }

  counts
}

spec fn real_changes_with(findings: [Finding], outcome: Outcome) -> Int {
  findings.count(finding => not finding.mutant.is_equivalent and finding.outcome == outcome)
}

pub data Score { killed: Int, out_of: Int }

pub fn score(findings: [Finding]) -> Score {
  claim result.out_of == findings.size - findings.count(finding => finding.mutant.is_equivalent)
  claim result.killed == real_changes_with(findings, :failed)

  counts = tally(findings)
  Score { killed: counts.killed, out_of: counts.killed + counts.survived + counts.timed_out }
}

// Returns the score in tenths of a percent, or none if there was nothing to kill.
pub fn Score.per_mille(self) -> Int? {
  require 0 <= @killed <= @out_of
  claim (result is none) == (@out_of == 0)

  // It's rounded down, so a test that missed a mutant is never shown 100%.
  claim if result is some(share) { share * @out_of <= 1000 * @killed < (share + 1) * @out_of }
  claim (result == 1000) == (@out_of > 0 and @killed == @out_of)

  if @out_of == 0 { none } else { @killed * 1000 / @out_of }
}

// Returns 1 if a mutant that changes the transform was neither killed nor tolerated.
pub fn exit_code(findings: [Finding], tolerance: Tolerance?) -> u8 {
  claim result == if are_all_caught_or_tolerated(findings, tolerance) { 0 } else { 1 }

  is_clean = findings.all(finding => match finding.verdict() {
    :killed | :equivalent => true
    :survived => tolerance is some(given) and given.tolerates(finding.mutant)
    :timed_out => false
  })

  if is_clean { 0 } else { 1 }
}

pub spec fn are_all_caught_or_tolerated(findings: [Finding], tolerance: Tolerance?) -> Bool {
  every finding in findings {
    finding.mutant.is_equivalent
      or finding.outcome == :failed
      or (finding.outcome == :passed
        and tolerance is some(given)
        and given.tolerates(finding.mutant))
  }
}
