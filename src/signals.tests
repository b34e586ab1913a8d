// Tests how a run ends when the tool gets a signal, and the signals that it sends to its tests.
import unix
import server/scenarios { start_command }
import ./fake_test { Watch, Watcher }
import ./harness { with_tool }

with Watcher = Watch {}

test "a signal ends the run with no report, and leaves no mutant on the disk" with scenarios {
  // The files are the user's own, the tool's copy of it, and one for each mutant that's running.
  (waiting_on, file_count) = each(("original", 2), ("1-transpose", 3))
  (signal, exit_code) = each((unix.SignalKind.int, 130), (:term, 143), (:hup, 129), (:quit, 131))
  with_tool(() => {
    process = start_command("run half -- told {waiting_on}=hangs")
    expect process.wait_for_exit(10s) is none
    expect scenarios.count_files_containing("q = quat") == file_count
    process.signal(signal)
    expect process.wait_for_exit(1s) == exit_code
    expect process.stdout() == "" and process.stderr() == "transmute: interrupted\n"
    expect scenarios.count_files_containing("q = quat") == 1
  })
}

test "a signal during the extra run leaves no score, and no mutant on the disk" with scenarios {
  with_tool(() => {
    process = start_command(`run turn -j 2 -- told {} 1-transpose=rejects,overruns`)
    expect scenarios.becomes_true(5s, () => Watcher.runs.size == 7)
    process.signal(:term)
    expect process.wait_for_exit(1s) == 143
    expect process.stdout() == "" and process.stderr() == "transmute: interrupted\n"
    expect scenarios.count_files_containing("turn = euler") == 1
  })
}

test "a signal during the last run leaves no score, and no mutant on the disk" with scenarios {
  with_tool(() => {
    process = start_command("run turn -j 1 -- told 1-transpose=rejects from-run-7=hangs")
    expect scenarios.becomes_true(10s, () => Watcher.runs.size == 7)
    process.signal(:term)
    expect process.wait_for_exit(1s) == 143
    expect process.stdout() == "" and process.stderr() == "transmute: interrupted\n"
    expect scenarios.count_files_containing("turn = euler") == 1
  })
}

test "an interrupted test gets SIGTERM, and a second to act on it" with scenarios {
  waiting_on = each("original", "1-transpose")
  with_tool(() => {
    process = start_command("run half -- told {waiting_on}=resists")
    expect process.wait_for_exit(10s) is none
    process.signal(:int)
    expect process.wait_for_exit(900ms) is none
    expect Watcher.got_sigterm == [waiting_on]
    expect process.wait_for_exit(200ms) == 130
  })
}

test "a test gets SIGTERM after 60s by default, and SIGKILL a second later" with scenarios {
  with_tool(() => {
    process = start_command("run half -- told 1-drop-normalization=resists")
    expect process.wait_for_exit(59.9s) is none and Watcher.got_sigterm.is_empty()
    expect process.wait_for_exit(1s) is none
    expect Watcher.got_sigterm == ["1-drop-normalization"]
    expect process.wait_for_exit(200ms) == 1
    expect process.stdout().contains("1-drop-normalization  timed out")
  })
}
