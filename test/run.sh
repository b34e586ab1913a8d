#!/bin/sh
# Tests the output and exit codes of the built program, $PROGRAM. It runs in an empty folder.
set -eu

# Runs a command, saves what it prints in the files out and err, and checks its exit code.
expect_exit() {
  expected_code=$1
  shift
  code=0
  "$@" > out 2> err || code=$?
  if [ "$code" != "$expected_code" ]; then
    echo "$*: expected exit code $expected_code, but got $code: $(cat err)"
    exit 1
  fi
}

expect_text() {
  grep -qF -- "$2" "$1" || { echo "expected '$2' in $1, but got: $(cat "$1")"; exit 1; }
}

echo 'turn = quat 0 0 1 2 normalize' > turn.pipeline
expect_exit 0 "$PROGRAM" show turn.pipeline
diff turn.pipeline out

expect_exit 2 "$PROGRAM" show missing
expect_text err 'no such file or folder'

expect_exit 0 "$PROGRAM" --help
expect_text out usage

mkdir temp
export TMPDIR="$PWD/temp"

# Fails if a process whose id is in the file pids still runs, or if a temporary file is left.
expect_nothing_left() {
  for pid in $(cat pids); do
    for _ in 1 2 3 4 5 6 7 8 9 10; do kill -0 "$pid" 2> /dev/null || continue 2; sleep 0.5; done
    echo "process $pid is still running"
    exit 1
  done
  rm pids
  [ -z "$(ls -A temp)" ] || { echo "files were left: $(ls -AR temp)"; exit 1; }
}

# The test gets each mutant's file, and the matrix that show prints for that file.
expect_exit 1 "$PROGRAM" run turn.pipeline -- \
  sh -c '[ "$1" = "$MUTANT_FILE" ] && [ "$("$PROGRAM" show "$1" --matrix)" = "$MUTANT_MATRIX" ]' sh {}
expect_text out '3 mutants: 0 killed, 2 survived, 1 equivalent, 0 timed out'

# A test that changes folder still finds its file, even if $TMPDIR is relative.
mkdir sub
expect_exit 1 env TMPDIR=temp "$PROGRAM" run turn.pipeline -- \
  sh -c 'cd sub && cat "$MUTANT_FILE" "$1"' sh {}
expect_text out '3 mutants: 0 killed, 2 survived, 1 equivalent, 0 timed out'

expect_exit 0 "$PROGRAM" run turn.pipeline -- cmp turn.pipeline {}
expect_text out 'score: 2/2 (100.0%)'
expect_text out 'equivalent mutants: 1-negate-quaternion'

# A test that compares the text fails on equivalent mutants too, which get a warning.
echo 'q = quat 0 0 2 0 normalize' > half.pipeline
expect_exit 0 "$PROGRAM" run half.pipeline -- cmp half.pipeline {}
diff - out << 'END'
MUTANT                VERDICT     DIFFERENCE  CHANGED STEP
1-transpose           equivalent  none        q = quat 0 0 -2 0 normalize
1-negate-quaternion   equivalent  none        q = quat 0 0 -2 0 normalize
1-drop-normalization  killed      6           q = quat 0 0 2 0

warning: the test may be flaky or too strict, since it didn't pass on these equivalent mutants: 1-transpose, 1-negate-quaternion
3 mutants: 1 killed, 0 survived, 2 equivalent, 0 timed out
score: 1/1 (100.0%)
END

# The pipeline may follow --, and the test gets every later word, even another --.
printf 'a = translate 1 2 3\nb = translate 10 0 -3\nc = compose a b\n' > moves.pipeline
cat > words.sh << 'END'
[ "$*" = "$MUTANT_FILE -j 8 -h -- x" ] && [ "$MUTANT_MATRIX" = "1 0 0 11 0 1 0 2 0 0 1 0 0 0 0 1" ]
END
expect_exit 0 "$PROGRAM" run --jobs 1 -- moves.pipeline sh words.sh {} -j 8 -h -- x
diff - out << 'END'
MUTANT        VERDICT     DIFFERENCE  CHANGED STEP
3-swap-order  equivalent  none        c = compose b a

1 mutant: 0 killed, 0 survived, 1 equivalent, 0 timed out
score: none, since no mutant changes the transform
END

# If the test fails on the original, its output is shown in place of a report.
echo 'a = euler zyx 10 20 30' > tilt.pipeline
expect_exit 3 "$PROGRAM" run tilt.pipeline -- sh -c 'echo no-such-module; exit 7'
expect_text err no-such-module
[ ! -s out ]

expect_exit 3 "$PROGRAM" run turn.pipeline -- ./no-such-test
expect_text err "can't run './no-such-test': no such file or folder"

expect_exit 2 "$PROGRAM" run turn.pipeline touch ran -h
expect_text err 'put -- before the command'
[ ! -e ran ]

# Tests that clash over a lock get no score. The first to take it keeps it until another has failed.
expect_exit 3 "$PROGRAM" run turn.pipeline --jobs 3 -- sh -c '
  mkdir lock || { touch clashed; exit 1; }
  until [ "$MUTANT_ID" = original ] || [ -e clashed ]; do sleep 0.1; done
  rmdir lock'
expect_text err 'Try --jobs 1'
[ ! -s out ]

# Nor does a test that only passes once.
expect_exit 3 "$PROGRAM" run turn.pipeline --jobs 1 -- mkdir once
expect_text err 'no longer passes on the original'
expect_text err 'mkdir: '
[ ! -s out ]

# A test has no input, and what it prints stays out of the report.
expect_exit 1 "$PROGRAM" run turn.pipeline -- \
  sh -c 'echo noise; echo noise >&2; ! read -r line' < turn.pipeline
expect_text out '3 mutants: 0 killed, 2 survived, 1 equivalent, 0 timed out'
if grep noise out err; then exit 1; fi

# A report that can't be written isn't a pass.
if [ -c /dev/full ]; then
  expect_exit 3 sh -c '"$PROGRAM" run turn.pipeline -- cmp turn.pipeline {} > /dev/full'
  expect_text err 'the output is incomplete'
fi

# A crash is a kill. A test that hangs is stopped, even if it ignores SIGTERM, and so is whatever
# any test leaves behind.
expect_exit 1 "$PROGRAM" run turn.pipeline --timeout 3s -- sh -c '
  trap "" TERM
  sleep 100 &
  echo $! >> pids
  case $MUTANT_ID in
    1-transpose) kill -KILL $$ ;;
    1-drop-normalization) wait ;;
  esac'
expect_text out '3 mutants: 1 killed, 0 survived, 1 equivalent, 1 timed out'
expect_nothing_left

# Starts the tool in the background, and returns once $1 tests of mutants hang, or 30 s have passed.
# Each leaves the id of a process of its own in the file pids.
start_hanging() {
  count=$1
  shift
  : > pids
  "$@" -- sh -c '[ "$MUTANT_ID" = original ] || { sleep 100 & echo $! >> pids; wait; }' > out 2> err &
  tool=$!
  for _ in $(seq 300); do
    [ "$(wc -l < pids)" -lt "$count" ] || break
    sleep 0.1
  done
}

# Stops the tool with the signal $1, and checks its exit code, $2, and how many tests it started, $3.
expect_stopped() {
  kill "-$1" "$tool"
  expect_exit "$2" wait "$tool"
  [ "$(wc -l < pids)" -eq "$3" ] || { echo "expected $3 tests, but got $(wc -l < pids)"; exit 1; }
}

# SIGTERM ends the tool and its tests.
start_hanging 3 "$PROGRAM" run turn.pipeline --jobs 3
expect_stopped TERM 143 3
expect_nothing_left

# With no --jobs, one test runs for each core.
echo 'turn = euler zyx 10 20 30' > five.pipeline
for cores in 2 4; do
  start_hanging "$cores" env STET_CORES="$cores" "$PROGRAM" run five.pipeline
  sleep 0.5  # One test too many would start in this time.
  expect_stopped TERM 143 "$cores"
  expect_nothing_left
done

# Even SIGKILL leaves no test running, though the tool can't remove its files.
start_hanging 3 "$PROGRAM" run turn.pipeline --jobs 3
expect_stopped KILL 137 3
rm -r temp/*
expect_nothing_left
