#!/bin/sh
# Runs a pipeline of 501 steps through the built program, $PROGRAM, with many tests at once.
set -eu

awk 'BEGIN {
  print "all0 = scale 1 2 3"
  for (i = 1; i <= 250; i++) {
    if (i % 2) print "turn" i " = euler zyx " i " 20 30"
    else print "turn" i " = quat 1 2 " i " 4 normalize"
    print "all" i " = compose all" i - 1 " turn" i
  }
}' > long.pipeline

# Only the 125 negated quaternions are equivalent. The test fails on just the 250 transposes.
code=0
"$PROGRAM" run long.pipeline --jobs 32 -- sh -c '[ "${MUTANT_ID#*-}" != transpose ]' > out || code=$?
[ "$code" = 1 ]
grep -qx '1250 mutants: 250 killed, 875 survived, 125 equivalent, 0 timed out' out
[ "$(grep -c -- '-transpose  *killed' out)" = 250 ]
[ "$(grep -c -- '-negate-quaternion  *equivalent' out)" = 125 ]

# Another run gives the same ids, in the same order.
"$PROGRAM" list long.pipeline > listed
grep -o '^[0-9]*-[^ ]*' out > run_ids
grep -o '^[0-9]*-[^ ]*' listed | diff run_ids -

# A test that's made of the printed checks kills every mutant that isn't tolerated.
options='--box -1,-2,-3,4,5,6 --tolerance 5'
"$PROGRAM" list long.pipeline $options > listed
grep '^tolerated: [0-9]' listed > tolerated
grep '^check: ' listed > checks
cat > checks.awk << 'END'
BEGIN { split(ENVIRON["MUTANT_MATRIX"], m, " ") }
{
  squared = 0
  for (row = 0; row < 3; row++) {
    at = m[4 * row + 1] * $2 + m[4 * row + 2] * $3 + m[4 * row + 3] * $4 + m[4 * row + 4]
    squared += (at - $(7 + row)) ^ 2
  }
  if (!(sqrt(squared) <= 5)) exit 1
}
END
"$PROGRAM" run long.pipeline $options --jobs 32 -- env LC_ALL=C awk -f checks.awk checks > out
tail -n 1 out | diff tolerated -

# So does one whose checks are rounded, and it kills no tolerated mutant either.
"$PROGRAM" list long.pipeline $options --decimals 0 | grep '^check: ' > checks
"$PROGRAM" run long.pipeline $options --jobs 32 -- env LC_ALL=C awk -f checks.awk checks > out
tail -n 1 out | diff tolerated -

# Rounded checks work even if whole numbers would be too coarse for the tolerance.
options='--box -1,-2,-3,4,5,6 --tolerance 0.001 --decimals 0'
"$PROGRAM" list long.pipeline $options | grep '^check: ' > checks
if grep -E '\.[0-9]{5}' checks; then exit 1; fi
sed 's/<= 5/<= 0.001/' checks.awk > fine.awk
"$PROGRAM" run long.pipeline $options --jobs 32 -- env LC_ALL=C awk -f fine.awk checks > out
grep -qx '1250 mutants: 1125 killed, 0 survived, 125 equivalent, 0 timed out' out
