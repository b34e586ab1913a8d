# Notes

## Open questions about the spec
None.

## Rules that must always hold
README.md's known limits say where rules 1 and 2 give way, at extreme sizes.

1. A mutant with the same transform as my pipeline is called equivalent, and never a survivor.
2. A mutant that really changes my transform isn't hidden among the equivalent ones. Underflow never
   hides one in a pipeline that's accepted.
3. The killed, survived, equivalent and timed-out counts add up to the number of mutants, and the
   score's denominator leaves out just the equivalent ones.
4. A mutant's id comes only from its step's index and its operator, so it's the same on every run,
   and no two mutants share one.
5. A mutant is called killed only if my test failed on it, and passed on the original both before and
   after the mutants. If it fails on a mutant and then passes on it alone, I get no score. Those extra
   runs can stop a report, but never change a verdict or a count in one.
6. No more tests run at once than I asked for, and none is left running when the tool ends.
7. No word of my test command is taken as the tool's option.
8. `--box`, `--tolerance` and `--decimals` change no verdict, count or score.
9. With a tolerance that's accepted, no mutant that moves a point of my box by more than that is
   tolerated or called equivalent.
10. With that tolerance, each printed check, rounded or not, passes on the original and on every
    equivalent or tolerated mutant, and fails on every survivor that it names. Some check names each
    survivor that isn't tolerated.
11. With `--decimals N`, the same survivors are tolerated, and a printed coordinate is within half a
    unit, in the Nth decimal place, of the full one.

## Other rules
Pipelines:
- A step's name has only ASCII letters, digits and `_`, and no two steps share one.
- A quaternion that isn't normalized goes through the usual matrix formula, with `1 - 2(y² + z²)` on
  the diagonal, as in glam, Eigen and three.js. One of four zeros is refused, with or without
  `normalize`.
- A pipeline is lost in float errors, and so refused, if errors in the 12th digit of its steps could
  move an entry of its 3 by 3 part past the error limit, which is given below. For the translation,
  it's the 14th digit, which refuses a move of about 1e11 times the model's size there and back. An
  angle of over about 16 turns is taken to be uncertain in its 14th digit, so one of 1e13 degrees gets
  its pipeline refused.
- A pipeline that underflows is refused for that, even if it also overflows or is lost in float errors.
  `show` only looks for underflow in the original.

Equivalence:
- Operators don't look at a step's numbers. Negating an angle of 0 still makes a mutant, which is
  equivalent.
- Equivalence is judged on the whole pipeline's transform, so a change that a later step hides is
  equivalent.
- The error limit is 0.1% of the original's largest entry, or 0.001 if that's more. For an entry of the
  3 by 3 part, only that part's entries count. Each use of a scale that shrinks every axis shrinks the
  0.001 by its largest factor, unless that's 0.
- The original's errors in the 12th digit, and the mutant's, may each explain a change of up to that
  limit. A larger change is real even if the mutant is lost in float errors, since a test can see it.
  So is a small one that those errors don't explain, such as dropping the normalization of
  `0 0 0.7071 0.7071`, and so is one in a mutant that underflows.
- A mutant whose matrix overflows is tested with `Infinity` or `NaN` in `MUTANT_MATRIX`. It has a SHIFT
  of `overflow` in any box, and every corner catches it.

Running and scoring:
- `run` only gives its help if no word of a test command comes before `--`, so
  `run my.pipeline -h make` is refused. The pipeline itself may come after `--`.
- The test has no input and its output is dropped, except that up to its last 20 lines are shown if
  it doesn't pass on the original.
- The test is run on equivalent mutants too. They stay equivalent whatever it does, and the report
  names those that it didn't pass on.
- A timeout isn't a kill. It's in the score's denominator and not in its numerator, so a busy machine
  can't raise the score. If no mutant changes the transform, there's no score, and the exit code is 0.
- Timeouts are checked between starts. A test that ends after its timeout, but before the next check,
  keeps its own result.
- A test that times out or is interrupted gets SIGTERM, and SIGKILL a second later. Processes that a
  test leaves behind are killed when it ends.
- The mutant that's tried again is chosen by DIFFERENCE as it's printed, so two that agree to three
  digits tie.
- SIGINT, SIGTERM, SIGHUP and SIGQUIT interrupt a run, and its temporary files are removed. Any other
  signal that ends the tool, such as SIGKILL, ends the tests too but leaves those files.
- If any test can't be started, or the tool is interrupted, there's no report.

Boxes, tolerances and checks:
- The numbers of `--box` have no spaces around them.
- SHIFT comes from the difference of the two matrices, so a long move that they share doesn't hide
  it. It's 0 if errors in the 14th digit of the original's steps could explain it, or if it's too
  small for a float.
- A corner is judged by where the two matrices put it, in 64-bit floats, and rules 9 and 10 allow for
  their errors. It overflows if any product or partial sum does.
- A tolerance that float errors alone could exceed is refused for that, before any mutant is made.
- The equivalent mutant that gets a tolerance refused is chosen by its corners' distances, so only equal
  floats tie. The message gives its distance to three digits, so go a little above that. One that
  overflows on a corner counts as the farthest, and gets every tolerance refused.
- A rounded check has to keep rule 10 with room to spare for a test's own float errors, which is the
  finest tolerance that they allow. So one that's off by exactly the tolerance gets more places.
- A check names what its corner catches, before rounding. Once it's rounded, it may also fail on a
  survivor that another check names, or on a small change that was killed or timed out.
- A very small rounded number has an exponent, so 0.0000001 is written `1e-7`.
