// Words what the tool has found.
import unicode
import ./checks { Check }
import ./extras { Extras, is_tolerated_if_equivalent }
import ./gauges { Gauge }
import ./mutants { Mutant }
import ./pipeline
import ./rounded_checks
import ./scoring { Finding, Score }

pub fn listing(mutants: [Mutant], extras: Extras = :plain) -> Text {
  proved require every mutant in mutants { is_tolerated_if_equivalent(mutant, extras) }

  gauge = extras.gauge()
  var rows: List<List<Text>> = [["MUTANT"] + change_headings(gauge)]
  for mutant in mutants { rows.push([mutant.id.label()] + change_cells(mutant, gauge)) }

  equivalent = mutants.count(mutant => mutant.is_equivalent)
  "{unicode.format_table(rows, [])}\n{count_text(mutants.size)}, {equivalent} equivalent\n"
    + advice(mutants, mutants.filter(mutant => not mutant.is_equivalent), extras)
}

pub fn results(findings: [Finding], extras: Extras = :plain) -> Text {
  proved require every finding in findings { is_tolerated_if_equivalent(finding.mutant, extras) }

  gauge = extras.gauge()
  var rows: List<List<Text>> = [["MUTANT", "VERDICT"] + change_headings(gauge)]
  for finding in findings {
    mutant = finding.mutant
    rows.push([mutant.id.label(), finding.verdict().label] + change_cells(mutant, gauge))
  }

  "{unicode.format_table(rows, [])}\n{warning(findings)}{summary(findings)}"
    + advice(findings.map(finding => finding.mutant), scoring.survivors(findings), extras)
}

fn change_headings(gauge: Gauge?) -> List<Text> {
  if gauge is none {
    ["DIFFERENCE", "CHANGED STEP"]
  } else {
    ["DIFFERENCE", "SHIFT", "CHANGED STEP"]
  }
}

fn change_cells(mutant: Mutant, gauge: Gauge?) -> List<Text> {
  given = gauge else return [mutant.difference_text(), mutant.changed_line]
  [mutant.difference_text(), mutant.change_text(given.shift(mutant)), mutant.changed_line]
}

// Says which survivors don't matter, and what to check for the rest. It's empty if there's no
// tolerance.
fn advice(mutants: [Mutant], survivors: [Mutant], extras: Extras) -> Text {
  proved require every mutant in mutants { is_tolerated_if_equivalent(mutant, extras) }

  :advice(tolerance, places) = extras else return ""
  tolerated = survivors.filter(mutant => tolerance.tolerates(mutant))
  printed = if places is some(count) {
    rounded_checks.fewest(
      survivors,
      mutants.filter(mutant => mutant.is_equivalent),
      tolerance,
      count,
    )
  } else {
    checks.fewest(survivors, tolerance)
  }

  "tolerated: {ids_text(tolerated)}\n{printed.map(check_line).join("")}"
}

fn check_line(check: Check) -> Text {
  "check: {pipeline.vector_text(check.corner)} goes to {pipeline.vector_text(check.target)}, "
    + "which catches {ids_text(check.caught)}\n"
}

fn ids_text(mutants: [Mutant]) -> Text {
  if mutants.is_empty() { "none" } else { mutants.map(mutant => mutant.id.label()).join(", ") }
}

// A test that rejects the original's own transform may be killing other mutants for no good reason.
fn warning(findings: [Finding]) -> Text {
  labels = findings
    .filter(finding => finding.mutant.is_equivalent and finding.outcome != :passed)
    .map(finding => finding.mutant.id.label())
  if labels.is_empty() { return "" }
  "warning: the test may be flaky or too strict, since it didn't pass on these equivalent mutants: "
    + "{labels.join(", ")}\n"
}

fn summary(findings: [Finding]) -> Text {
  counts = scoring.tally(findings)
  "{count_text(findings.size)}: {counts.killed} killed, "
    + "{counts.survived} survived, {counts.equivalent} equivalent, {counts.timed_out} timed out\n"
    + "score: {score_text(scoring.score(findings))}\n"
}

// Unlike `with_noun`, this adds no commas, which separate the summary's counts.
fn count_text(count: Int) -> Text {
  if count == 1 { "1 mutant" } else { "{count} mutants" }
}

fn score_text(score: Score) -> Text {
  per_mille = score.per_mille() else return "none, since no mutant changes the transform"
  "{score.killed}/{score.out_of} ({per_mille / 10}.{per_mille % 10}%)"
}
