// Tests --box, --tolerance and --decimals together: which are refused, and what they leave alone.
import server/scenarios { run_command, write_file }
import ./fake_test { Behavior, Watch, Watcher }
import ./harness { refusal, with_tool }
import ./measuring { gauge_of }
import ./model
import ./mutation
import ./printed_checks { without_target }
import ./samples { Region, Sample, Slack }

with Watcher = Watch {}

fn refusal_of(box: Str) -> Text {
  _ = gauge_of("a = scale 1e10 1 1", box) catch Error(e) { return e.message() }
  "accepted"
}

test refusal_of {
  "-1,-.5,+0,1,2e3,3"    => "accepted"
  "1,2,3,1,2,3"          => "accepted"
  "0,0,0,-0,-0,-0"       => "accepted"
  "0,-1e308,0,0,1e308,0" => "accepted"
  ""                     => "--box has to be six numbers, X0,Y0,Z0,X1,Y1,Z1"
  "0,0,0,1,1"            => "--box has to be six numbers, X0,Y0,Z0,X1,Y1,Z1"
  "0,0,0,1,1,1,"         => "--box has to be six numbers, X0,Y0,Z0,X1,Y1,Z1"
  "0,0,,1,1,1"           => "--box: '' isn't a finite number"
  "0,0,0, 1,1,1"         => "--box: ' 1' isn't a finite number"
  "0,0,0,1,1,nan"        => "--box: 'nan' isn't a finite number"
  "0,0,0,1,1e999,1"      => "--box: '1e999' isn't a finite number"
  "1e-400,0,0,1,1,1"     => "--box: '1e-400' underflows, since it's too small to hold"
  "2,0,0,1,1,1"          => "--box has a low above its high"
  "0,2,0,1,1,1"          => "--box has a low above its high"
  "0,0,2,1,1,1"          => "--box has a low above its high"
  "0,0,0,1e300,1,1"      => "--box: the corner 1e+300 0 0 overflows"
  "-1e300,0,0,0,1,1"     => "--box: the corner -1e+300 0 0 overflows"
}

test "a wrong option is refused by name, before any test is run" with scenarios {
  (options, message) = each(
    ("--box 0,0,0,1,1", "--box has to be six numbers, X0,Y0,Z0,X1,Y1,Z1"),
    ("--box 0,0,0,1,1,1e308", "--box: the corner 0 0 1e+308 overflows"),
    ("--tolerance 0.001", "--tolerance needs --box"),
    ("--decimals 3", "--decimals needs --tolerance"),
    ("--box 0,0,0,1,1,1 --decimals 3", "--decimals needs --tolerance"),
    ("--box 0,0,0,1,1,1 --tolerance 0", "--tolerance has to be more than 0"),
    ("--box 0,0,0,1,1,1 --tolerance -1", "--tolerance has to be more than 0"),
    ("--box 0,0,0,1,1,1 --tolerance inf", "--tolerance: 'inf' isn't a finite number"),
    (
      "--box 0,0,0,0,0,0 --tolerance 1e-320",
      "--tolerance: '1e-320' underflows, since it's too small to hold",
    ),
  )
  with_tool(() => {
    for command in ["list turret {options}", "run turret {options} -- pass"] {
      expect run_command(command) == refusal(message)
    }

    expect Watcher.runs.is_empty()
  })
}

test "--decimals has to be a whole number from 0 to 15, or no test is run" with scenarios {
  places = each("16", "-1", "1.5", "1e1", "two", "99999999999999999999")
  options = "--box 0,0,0,1,1,1 --tolerance 0.001 --decimals {places}"
  with_tool(() => {
    for command in ["list turret {options}", "run turret {options} -- pass"] {
      result = run_command(command)
      expect result.exit_code == 2 and result.stdout == ""
      expect result.stderr.lines()[0].contains("--decimals")
    }

    expect Watcher.runs.is_empty()
  })
}

test "the options add the plain model's advice, and change no verdict, count or score" (
  sample: Sample,
  region: Region,
  slack: Slack,
  behaviors: [Behavior; 5],
  places: Places,
) with scenarios {
  original = parser.parse(sample.source())
  var told = "told", survivors = List<model.Survivor>(), has_timeout = false
  for index, id in mutation.ids(original) {
    (behavior, mutated) = (behaviors[index % 5], mutation.apply(original, id))
    told.add(" {id.label()}={behavior.name}")
    if model.moves_alike(original, mutated) { continue }
    if behavior == :passes {
      survivors.push(model.Survivor { label: id.label(), mutated })
    }

    if behavior == :hangs { has_timeout = true }
  }

  advice = model.advice(original, survivors, region.corners(), slack.tolerance)
  with_tool(() => {
    write_file("sample", sample.source())
    plain = run_command("run sample -t 2s -- {told}").stdout
    options = "--box {region.text()} --tolerance {slack.tolerance}"
    result = run_command("run sample -t 2s {options} -- {told}")
    (before, after) = (plain.lines(), result.stdout.lines())
    expect after[before.size..].map(without_target) == advice
    expect result.exit_code == if advice.size == 1 and not has_timeout { 0 } else { 1 }

    row_count = 1 + mutation.ids(original).size
    shift_at = after[0].find_bytes("SHIFT") else panic("there's a box")
    step_at = after[0].find_bytes("CHANGED") else panic("every table has this column")
    for index, row in after[..row_count] {
      expect row[..shift_at] + row[step_at..] == before[index]
    }

    expect after[row_count..before.size] == before[row_count..]

    rounded = run_command("run sample -t 2s {options} --decimals {places} -- {told}")
    expect rounded.exit_code == result.exit_code
    expect rounded.stdout.lines().map(without_target) == after.map(without_target)
  })
}

test "--decimals doesn't round what the test is given" with scenarios {
  command = "run turret --jobs 1 --box 0,0,0,1,1,1 --tolerance 1"
  with_tool(() => {
    _ = run_command("{command} -- pass")
    _ = run_command("{command} --decimals 0 -- pass")
    given = Watcher.runs.map(run => (run.id, run.source, run.matrix))
    expect given.size == 24 and given[..12] == given[12..]
  })
}
