// Runs the real main on a simulated machine, where `fake_test` plays the user's test command.
import server/scenarios { CommandResult }
import ./fake_test { fake_test }
import ./main as tool

const turret: [u8] = embed "../examples/turret.pipeline"

pub fn with_tool(scene: fn()) {
  files: [(Str, [u8])] = [
    ("turret", turret),
    ("half", "q = quat 0 0 2 0 normalize"),
    ("turn", "turn = euler zxz 30 20 30"),
    ("fix", "fix = quat 0.5000001 0.5000001 0.5000001 0.5000001 normalize"),
  ]
  scenarios.run(tool.main, autostart: false, files: files, other_programs: fake_test, scene)
}

// The result of a wrong command line or pipeline.
pub fn refusal(message: Str) -> CommandResult {
  CommandResult { exit_code: 2, stderr: "transmute: {message}\n" }
}

// The result of a run that gives no report.
pub fn no_report(message: Str) -> CommandResult {
  CommandResult { exit_code: 3, stderr: "transmute: {message}\n" }
}
