# Reviews

## 2027-01-07, at a9c7e81
No bug was found. Six cases that could hurt a user are listed below, for the owner to decide.

### What was tried
- 16,000 random pipelines, each with a box, a tolerance and `--decimals`, against a separate model in
  120-digit arithmetic. About 14,000 were accepted. None had a false survivor, a wrongly tolerated
  mutant, checks that failed on the original or missed a survivor, or a coordinate over half a unit off.
  `--decimals` changed only the `check:` lines. About 30 figures in DIFFERENCE and SHIFT were over 1%
  off, and those that were looked at came from float rounding beside a move of 1.5e11.
- The edges of each option, ties, -0, overflow, a byte order mark, CR LF, names and arguments that aren't
  UTF-8, `show` piped into `list`, and a `run` inside a `run`.
- Tests that hang, stop, crash, print without end, leave daemons, delete their file or themselves, or
  change the pipeline during the run. Also `nohup`, SIGSTOP, SIGKILL, too few open files, and a
  `$TMPDIR` that's missing, relative or a link.
- A `run` of 2,001 steps and 6,000 mutants, 200 at a time, which took 31 s.

### For the owner to decide, worst first
1. **A test that fails for another reason can score 100%, with exit code 0 and no warning.** README.md
   names this gap for clashes. On `a = euler zyx 10 20 30`, the test
   `sh -c 'mkdir lock || exit 1; sleep 0.3; rmdir lock; [ $MUTANT_ID != 1-swap-order ]'` scores 1/5 with
   `--jobs 1` and 5/5 with `--jobs 5`, since the one mutant that's tried again is really killed. A test
   that only passes once, such as `mkdir out`, scores 5/5 even with `--jobs 1`. Should a run also
   check that the test still passes on the original at the end?

2. **A mutant can be called equivalent though it moves the model by more than `--tolerance`.**
   Equivalence allows errors in the 12th digit, but a tolerance is accepted down to the 14th.

       a = translate 0.000004 0 0
       b = scale -1 1 1
       c = compose a b
       d = translate 6378137 0 0
       e = compose c d

   With `--box 0,0,0,1,1,1 --tolerance 1e-6`, `3-swap-order` moves every point by 8e-6. It's `equivalent`
   with a SHIFT of `none`, and a test that misses it scores 100%. A test that has the printed check fails
   on it, and is told that it "may be flaky or too strict". With 0.1 and 1.496e11 as the two moves, 0.2
   is hidden at a tolerance of 0.01. Should such a tolerance be refused, or such a mutant be a survivor?

3. **A rounded check may not catch what its line says that it catches.** On `a = euler xyz 80 60 20`,
   `list --box 0,0,0,1,1,1 --tolerance 2 --decimals 0` prints
   `check: 1 0 1 goes to 1 0 0, which catches 1-negate-angle-2`. That mutant lands 1.95 from `1 0 0`, so
   it passes. The other check catches it, so rule 11 holds, but not for someone who pastes just this
   line. NOTES.md allows it. Should each check have to catch all that it names?

4. **A rounded check can fail on a tolerated mutant,** so the test is stricter than was asked.

       a = translate 0.4 5 0
       b = scale 2 1 1
       c = compose b a
       d = euler zyx 0 0 90
       e = compose c d

   `list --box 0,0,0,0,0,0 --tolerance 0.5 --decimals 0` tolerates `3-swap-order`, and prints
   `0 0 0 goes to 0 0 5`. A test with that check kills it. NOTES.md allows this too. Should it cost
   more places?

5. **`--decimals N` can print more than N places, and doesn't say why.** On `a = euler zyx 30 0 0`,
   `--box 1,0,0,1,0,0 --tolerance 0.001 --decimals 2` gives `0.866`, where the ticket's rule gives `0.87`.
   Someone who trims that by hand gets a test that fails on the original. It's the open question in
   NOTES.md.

6. **A comment swallows the steps after it if lines end in a lone CR.** Such files are rare. The text
   `a = quat 0 0 1 2 # turn\rb = translate 1 2 3\rc = compose a b\r` is read as one step, with no warning.
   A test that only checks that the fifth number of the matrix is positive scores 100% on it, and 50%
   with LF. Without the comment, the file is refused. Should a lone CR always be refused, or end a line?

## 2027-01-07, at 5d381a2
A second review, of what the first left out. No bug was found. Five more cases are listed for the owner
to decide, numbered on from the six above, which are still open.

### What was tried
- 12,000 pipelines that were built to have equivalent mutants, from inverses, shared axes, quarter turns,
  exact unit quaternions, shared steps and repeated squaring. Of their 92,000 mutants, 41,000 were
  called equivalent. Against a 90-digit model, no survivor had the original's transform, and no equivalent
  one was off by 1e-8 of the largest entry.
- The checks of 9,000 of those, half at 1.01 times the finest tolerance, in a test that works out its
  own matrix from the steps, with radians and quaternions. None failed on the original or missed a survivor.
- 12,000 copies of the turret with odd bytes or extreme numbers, and with steps named `normalize`,
  `original` and `12`. There was no panic, no lost step, and no verdict that depended on a name.
- A real terminal: Ctrl-C, Ctrl-\, Ctrl-Z for longer than the timeout, a run in the background, and tests
  that use `/dev/tty`. A second Ctrl-C while tests are being stopped leaves the temporary folder.
- Signals to the tool's whole process group, tests that signal their own group or parent, and timeouts
  of tests behind `make` or a wrapper script. Nothing was left running.
- What a test inherits (arguments, variables, descriptors, signals and `PATH`), a pipeline that's read
  from a pipe or through a link, and an output that's full or closed.
- The 24 given cases, which all pass.

### For the owner to decide, worst first
7. **A timeout can turn later survivors into kills, even with `--jobs 1`.** README.md says that one job
   rules out clashes. But this test, which does clean up after a pass or a failure, gets no chance to
   when it's sent SIGTERM:

       import os, time
       os.mkdir("out")
       try:
           if os.environ["MUTANT_ID"] == "1-swap-order": time.sleep(9)
       finally:
           os.rmdir("out")

   On `a = euler zyx 10 20 30` it checks nothing, and scores 0/5. With `--jobs 1 --timeout 1s` it scores
   4/5 with no warning, though the exit code is still 1. Trying the original again at the end, as case 1
   asks, would notice this.

8. **Tests that share a helper get false kills, since it's killed when the test that started it ends.**
   Build servers and compiler caches are started that way. On the same pipeline, `sh test.sh` with

       flock -o lock sh -c 'kill -0 $(cat pid) || { sleep 20 & echo $! > pid; }'
       helper=$(cat pid)
       [ $MUTANT_ID != 1-swap-order ] && sleep 0.5 && kill -0 $helper

   scores 1/5 with `--jobs 1`, and 4/5 with `--jobs 5`, with no warning. Five copies that are started
   together from a shell give the right answers. Trying the original again wouldn't notice this.
   NOTES.md allows the killing, and README.md doesn't mention it. Should leftovers live until the run
   ends, or should README.md say to start such a helper first?

9. **Without `--`, the tool silently takes the test's own options.** `run my.pipeline sh test.sh -t 5s -- x`
   runs `sh test.sh x`, so it scores another test than the one that was typed. With `-h` after the
   command, it prints its help and exits with 0. The help says to put `--` first. Should it be required?

10. **The time before any test starts grows with the square of the steps, and nothing is printed.** For
    the chain in test/large.sh, `list` takes 17 s at 2,001 steps and 97 s at 5,001, in a release build.
    At 10,001 it was stopped after 400 s. Only a generated pipeline would be so long. Is that size wanted?

11. **Rules 1 and 2 give way at extreme sizes,** as NOTES.md says that they may. With

        a = euler zyx 0 0 30
        b = scale 1e13 1 1
        c = compose a b
        r = euler zyx 10 20 30
        e = compose c r

    `1-negate-angle-3` changes an entry by 0.883, and is called equivalent. It's a real change at 1e12. With

        a = translate 1e17 0 0
        f = scale 0 1 1
        b = compose a f
        r = euler zyx 10 20 30
        s = euler xyz -30 -20 -10
        c = compose b r
        d = compose c s
        e = compose d f

    `3-swap-order` has the original's transform, and is listed with a DIFFERENCE of 8. It's equivalent at
    1e14. Should such pipelines be refused?
