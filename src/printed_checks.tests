// Reads the `check:` lines of a report, and uses them as a user would.
import server/scenarios { run_command }
import ./fake_test { numbers_in }
import ./pipeline { Vector }
import ./rounding { Places }

// The points are kept just as they were printed.
pub data PrintedCheck { corner: Text, target: Text, named: List<Text> }

// Returns none for any other line of a report.
fn check_on(line: Str) -> PrintedCheck? {
  check = try line.strip_prefix("check: ")
  (corner, some(rest)) = check.cut_text(" goes to ") else panic("a check has two points")
  (target, some(names)) = rest.cut_text(", which catches ") else panic("a check names a mutant")
  PrintedCheck { corner, target, named: names.split_text(", ").map(name => "{name}") }
}

pub fn checks_in(report: Str) -> List<PrintedCheck> { report.lines().filter_map(check_on) }

pub fn without_target(line: Str) -> Text {
  check = check_on(line) else return line
  "check: {check.corner}, which catches {check.named.join(", ")}"
}

pub fn point_in(text: Str) -> Vector {
  [x, y, z] = numbers_in(text) else panic("a point has three numbers")
  Vector { x, y, z }
}

// Writes a test from the checks that `list` prints, and runs it.
pub fn expect_checks_to_work(source: Str, box: Str, tolerance: Str, places: Places? = none) {
  scenarios.write_file("sample", source)
  var options = "--box {box} --tolerance {tolerance}"
  if places is some(count) { options.add(" --decimals {count}") }
  listed = run_command("list sample {options}")
  expect listed.exit_code == 0

  tolerated = listed.stdout.lines().first_where(line => line.starts_with("tolerated: "))
    else panic("there's a tolerance")
  points = checks_in(listed.stdout).map(check => " {check.corner} {check.target}")
  result = run_command("run sample {options} -- measures {tolerance}{points.join("")}")
  expect result.exit_code == 0 and not result.stdout.contains("warning")
  expect result.stdout.ends_with("\n{tolerated}\n")
}
