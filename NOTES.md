# Notes

## Open questions about the spec
None.

## Rules that must always hold
1. A mutant with the same transform as my pipeline is called equivalent, and never a survivor.
2. A mutant that really changes my transform isn't hidden among the equivalent ones.
3. The killed, survived, equivalent and timed-out counts add up to the number of mutants, and the
   score's denominator leaves out just the equivalent ones.
4. A mutant's id comes only from its step's index and its operator, so it's the same on every run,
   and no two mutants share one.
5. A mutant is called killed only if my test failed on it, and passed on the original both before and
   after the mutants.
6. No more tests run at once than I asked for, and none is left running when the tool ends.
7. If my test fails on a mutant and then passes on it alone, I get no score.
8. The extra runs never change a verdict or a count in a report.
9. Underflow never hides a real change in a pipeline that's accepted.
10. A survivor that moves any point of my box by more than my tolerance is never tolerated.
11. With that tolerance, each printed check, rounded or not, passes on the original and on every
    equivalent or tolerated mutant, and fails on every survivor that it names. Some check names each
    survivor that isn't tolerated.
12. Neither `--box` nor `--tolerance` changes a verdict, a count or the score.
13. With `--decimals N`, a printed coordinate is within half a unit, in the Nth decimal place, of the
    full one.
14. `--decimals` changes no verdict, count or score, and the same survivors are tolerated.
15. With a tolerance that's accepted, no equivalent mutant moves a corner of my box past it.
16. No word of my test command is taken as the tool's option.

## Other rules
- The score is rounded down to a tenth of a percent. If no mutant changes the transform, there's no
  score, and the exit code is 0.
- A timeout isn't a kill. It's in the score's denominator and not in its numerator, so a busy machine
  can't raise the score.
- The test is run on equivalent mutants too. They stay equivalent whatever it does, and the report
  names those that it didn't pass on.
- Transforms are equal if an error in the 12th digit of each step could explain their difference.
  Dropping the normalization of `0 0 0.7071 0.7071` is therefore a real change, though a small one.
- Equivalence is judged on the whole pipeline's transform, so a change that a later step hides is
  equivalent.
- Operators don't look at a step's numbers. Negating an angle of 0 still makes a mutant, which is
  equivalent.
- The limit on rounding is 0.1% of the original's largest entry, or 0.001 if that's more. For an entry
  of the 3 by 3 part, only that part's entries count. Each use of a scale that shrinks every axis
  shrinks the 0.001 by its largest factor, unless that's 0. The original's errors and the mutant's
  may each explain a change of up to that limit. So beside an entry of 1e15, a change of 1 in another
  may count as equal, if a later rotation's errors could explain it.
- A mutant that's lost in rounding is a real change past that limit, since a test can see the
  difference in its matrix.
- A pipeline is refused if its transform overflows, or if errors in the 12th digit of its steps could
  move an entry of its 3 by 3 part past the limit. For the translation, it's the 14th digit, which
  refuses a move of about 1e11 times the model's size there and back.
- An angle of over about 16 turns is taken to be uncertain in its 14th digit, so one of 1e13 degrees
  gets its pipeline refused.
- A mutant whose matrix overflows isn't equivalent. It's tested with `Infinity` or `NaN` in
  `MUTANT_MATRIX`.
- A mutant that underflows, and still differs from the original, is a real change. `show` only looks
  for underflow in the original.
- A pipeline that underflows is refused for that, even if it also overflows or is lost in rounding.
- A quaternion that isn't normalized goes through the usual matrix formula, with `1 - 2(y² + z²)` on
  the diagonal, as in glam, Eigen and three.js.
- A quaternion of four zeros is refused, with or without `normalize`.
- A step's name has only ASCII letters, digits and `_`, and no two steps share one.
- `run` only gives its help if no word of a test command comes before `--`, so
  `run my.pipeline -h make` is refused. The pipeline itself may come after `--`.
- The test has no input and its output is dropped, except that up to its last 20 lines are shown if
  it doesn't pass on the original.
- The mutant that's tried again is chosen by DIFFERENCE as it's printed, so two that agree to three
  digits tie.
- Timeouts are checked between starts. A test that ends after its timeout, but before the next check,
  keeps its own result.
- A test that times out or is interrupted gets SIGTERM, and SIGKILL a second later. Processes that a
  test leaves behind are killed when it ends.
- SIGINT, SIGTERM, SIGHUP and SIGQUIT interrupt a run, and its temporary files are removed. Any other
  signal that ends the tool, such as SIGKILL, ends the tests too but leaves those files.
- If any test can't be started, or the tool is interrupted, there's no report.
- SHIFT comes from the difference of the two matrices, so a long move that they share doesn't hide
  it. It's 0 if errors in the 14th digit of the original's steps could explain it, or if it's too
  small for a float.
- A mutant whose matrix overflows has a SHIFT of `overflow` in any box, and every corner catches it.
- A corner overflows if any product or partial sum does, as the matrix is applied to it.
- The numbers of `--box` have no spaces around them.
- A corner is judged by where the two matrices put it, in 64-bit floats. So a shift that ties with the
  tolerance, as 0.1 does with 0.1, may go either way. Rules 10 and 11 allow that.
- The equivalent mutant that gets a tolerance refused is chosen by those same distances, so only equal
  floats tie. The message gives its distance to three digits, so go a little above that. One that
  overflows on a corner counts as the farthest, and gets every tolerance refused.
- A tolerance that's under the limit for rounding is refused for that, before any mutant is made.
- Rounded checks have to keep rule 11 with room to spare for a test's own rounding, which is that
  limit. So one that's off by exactly the tolerance gets more places.
- A check names what its corner catches, before rounding. Once it's rounded, it may also fail on a
  survivor that another check names, or on a small change that was killed or timed out.
- A rounded number keeps the usual notation, so 0.0000001 is written `1e-7`.
