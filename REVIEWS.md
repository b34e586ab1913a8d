# Reviews

## 2027-01-07, at a9c7e81
No bug was found. Six cases that could hurt a user are listed below, for the owner to decide.

### What was tried
- 16,000 random pipelines, each with a box, a tolerance and `--decimals`, against a separate model in
  120-digit arithmetic. About 14,000 were accepted. None had a false survivor, a wrongly tolerated
  mutant, checks that failed on the original or missed a survivor, or a coordinate over half a unit off.
  `--decimals` changed only the `check:` lines. About 30 figures in DIFFERENCE and SHIFT were over 1%
  off, and those that were looked at came from float rounding beside a move of 1.5e11.
- The edges of each option, ties, -0, overflow, a byte order mark, CR LF, names and arguments that aren't
  UTF-8, `show` piped into `list`, and a `run` inside a `run`.
- Tests that hang, stop, crash, print without end, leave daemons, delete their file or themselves, or
  change the pipeline during the run. Also `nohup`, SIGSTOP, SIGKILL, too few open files, and a
  `$TMPDIR` that's missing, relative or a link.
- A `run` of 2,001 steps and 6,000 mutants, 200 at a time, which took 31 s.

### For the owner to decide, worst first
1. **A test that fails for another reason can score 100%, with exit code 0 and no warning.** README.md
   names this gap for clashes. On `a = euler zyx 10 20 30`, the test
   `sh -c 'mkdir lock || exit 1; sleep 0.3; rmdir lock; [ $MUTANT_ID != 1-swap-order ]'` scores 1/5 with
   `--jobs 1` and 5/5 with `--jobs 5`, since the one mutant that's tried again is really killed. A test
   that only passes once, such as `mkdir out`, scores 5/5 even with `--jobs 1`. Should a run also
   check that the test still passes on the original at the end?

2. **A mutant can be called equivalent though it moves the model by more than `--tolerance`.**
   Equivalence allows errors in the 12th digit, but a tolerance is accepted down to the 14th.

       a = translate 0.000004 0 0
       b = scale -1 1 1
       c = compose a b
       d = translate 6378137 0 0
       e = compose c d

   With `--box 0,0,0,1,1,1 --tolerance 1e-6`, `3-swap-order` moves every point by 8e-6. It's `equivalent`
   with a SHIFT of `none`, and a test that misses it scores 100%. A test that has the printed check fails
   on it, and is told that it "may be flaky or too strict". With 0.1 and 1.496e11 as the two moves, 0.2
   is hidden at a tolerance of 0.01. Should such a tolerance be refused, or such a mutant be a survivor?

3. **A rounded check may not catch what its line says that it catches.** On `a = euler xyz 80 60 20`,
   `list --box 0,0,0,1,1,1 --tolerance 2 --decimals 0` prints
   `check: 1 0 1 goes to 1 0 0, which catches 1-negate-angle-2`. That mutant lands 1.95 from `1 0 0`, so
   it passes. The other check catches it, so rule 11 holds, but not for someone who pastes just this
   line. NOTES.md allows it. Should each check have to catch all that it names?

4. **A rounded check can fail on a tolerated mutant,** so the test is stricter than was asked.

       a = translate 0.4 5 0
       b = scale 2 1 1
       c = compose b a
       d = euler zyx 0 0 90
       e = compose c d

   `list --box 0,0,0,0,0,0 --tolerance 0.5 --decimals 0` tolerates `3-swap-order`, and prints
   `0 0 0 goes to 0 0 5`. A test with that check kills it. NOTES.md allows this too. Should it cost
   more places?

5. **`--decimals N` can print more than N places, and doesn't say why.** On `a = euler zyx 30 0 0`,
   `--box 1,0,0,1,0,0 --tolerance 0.001 --decimals 2` gives `0.866`, where the ticket's rule gives `0.87`.
   Someone who trims that by hand gets a test that fails on the original. It's the open question in
   NOTES.md.

6. **A comment swallows the steps after it if lines end in a lone CR.** Such files are rare. The text
   `a = quat 0 0 1 2 # turn\rb = translate 1 2 3\rc = compose a b\r` is read as one step, with no warning.
   A test that only checks that the fifth number of the matrix is positive scores 100% on it, and 50%
   with LF. Without the comment, the file is refused. Should a lone CR always be refused, or end a line?
