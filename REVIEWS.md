# Reviews

## 2027-01-08, at 2f87c43
**No bug found.**

### What was tried
- About 340,000 random plans went through the built program, beside a separate model that follows
  every branch. They had nested retests, `else`, `stop`, blanks inside blanks, ties, bars of exactly
  the shortest length and 0.001 mm less, and `--failed`. Of those, 12,000 passed, 194,000 had
  problems, and the rest were refused for an unused blank or a wrong line number. The two agreed on
  exit codes, problems and their branches, shortest bars, worst branches, Blank lines, whole cutting
  lists and warnings.
- Odd text: a byte order mark, CR LF, a lone CR, no-break spaces, Latin-1, UTF-16, keywords and
  Japanese words as names, and the largest lengths and saw widths. Also 25 odd command lines.
- A plan cut short at every byte, one written twice, one reached through a link, a report piped back
  in, and output that's full or closed.
- 25 large runs, among them blanks that are all cut first, chained, nested or used again at the end.

### For the owner to decide
These follow from rules in NOTES.md or README.md, but could hurt a user. The worst come first.

1. **A heat number after a `#` can hide the bar's length, and the plan then passes.** This prints
   "The plan works on every branch" and a list for 203 mm, and exits with 0. So does
   `bar heat # 4471 150 mm`. The rule that you accepted speaks only of comments after a step.

       saw 3 mm
       bar heat #A471 150 mm
       cut 100 mm from heat as x, y

2. **`--failed` leaves out cuts that there is steel for.** With
   `examples/acceptance.plan --bar 320 --failed none`, the 171 mm `blank` doesn't fit. The 120 mm
   `t1` is then left out too, as a cut that "can't be made", while the list closes with "167 mm left
   of the bar". Someone could skip a tensile test that the bar would cover.
3. **A partial list looks whole once it's saved or printed.** This is the open question in NOTES.md.
   `examples/blanks.plan --bar 1000 --failed none` lists one of the branch's seven cuts, under the
   usual heading and with a closing line that adds up. Only standard error says that it's partial.
4. **`--failed` can list a specimen that its test won't accept, with no problem shown for that
   branch.** With `--failed 14`, the plan below reports line 19 only "when t fails at line 10, and t
   passes at line 14", which is another branch. The list has `z` in condition `w`, which `t` doesn't
   take either, and standard error is empty. The exit code is 1, as it would be for a sound branch.

       saw 3 mm
       bar b
       treatments q, w
       test t
         length at least 100 mm
         condition untreated
         destroys
       end
       cut 100 mm from b as x, y
       run t on x
       if failed
         apply q to b
       end
       run t on y
       if failed
         apply w to b
       end
       cut 100 mm from b as z
       run t on z

5. **A range is read as one name.** `cut 100 mm from b as c1-c3` and `run t on c1-c3` pass with a
   150 mm bar, though three specimens need 306 mm with a 3 mm saw. The list does show just one piece.

You've already accepted these, and they still happen:
- `as s #A, s #B, s #C` cuts one piece, so a bar that's too short for three passes.
- Treating the remainder of the bar calls for only 0.001 mm of it.
- A short bar hides the reuse of a specimen that couldn't be cut. The plan still fails.
- A problem doesn't name the failure that it takes to get past a `stop`.
- Names with combining marks are refused.

### Also seen
- NOTES.md says that a step is reported once for each kind of problem. A line with several cuts is
  reported once for each cut, as line 46 is three times in the run of item 2.
- 10,000 retests that each treat the bar took 39 s and 9 GB of memory, and printed 800 MB. README.md
  gives 20 to 30 seconds. No laboratory would have such a plan, and 1,000 took 0.3 s.

## 2027-01-08, second review, at 800d02f
**No bug found.** The program is the same as in the review above, so this one looked elsewhere.

### What was tried
- Typing slips: 266,000 copies of the example plans, each with one to three lines, words or
  characters dropped, added, changed or moved. A separate reader and model refused the same 228,000,
  and agreed with the program's answers for the rest.
- The wording of problems: 187,000 plans with up to nine retests crowded onto one bar, with short
  lengths and several cuts to a line. Nearly all had problems. Each quoted length, history and
  earlier line was right on every branch that fits its "when" and reaches its line.
- For every one of those plans that was accepted, its "Worst branch" was handed back to `--failed`.
  That branch needed the whole shortest bar, and gave the usual list wherever there was one.
- How a plan gets in and out: named pipes, `/dev/stdin`, a writer or reader that stalls for 12 s,
  non-blocking pipes, odd file names, and standard error full or closed.
- About 65 command lines, mostly ways to write `--bar` and `--failed`. Also 300-letter, wide and
  right-to-left names in the cutting list, the 16 given cases, and README.md's sample report.
- Nine more shapes of large plan, at three sizes each, such as 200,000 pieces on a line, long `else`
  chains, and a batch that's treated again at each retest.

### For the owner to decide
These are new. None breaks a written rule, but each could hurt a user. The worst come first. Each
plan starts with these seven lines:

    saw 3 mm
    bar b
    test t
      length at least 100 mm
      condition any
      destroys
    end

1. **A forgotten inner `end` is blamed on the outer `if failed`, and the obvious mend changes the
   plan.** The `if failed` at line 13 below lacks its `end`, but the message is "line 10: this 'if
   failed' has no 'end'". Add one at the bottom, and the plan "works on every branch". Indentation is
   ignored, so `z` is now cut and tested only when line 9 fails, and `--failed none` lists just `x`.

       cut 100 mm from b as x
       run t on x
       if failed
         cut 100 mm from b as y
         run t on y
         if failed
           stop
       end
       cut 100 mm from b as z
       run t on z

2. **Steel that a test has destroyed is called "left of the bar".** With `--bar 400`, the list below
   closes with "297 mm left of the bar", though line 10 destroys all 297 mm. The sum is right, but
   someone could count on that steel for another test.

       cut 100 mm from b as x
       run t on x
       run t on b

3. **A point that's meant to mark thousands is read as a decimal point.** With `--bar 500`,
   `cut at least 1.200 mm from b as spare` passes, and keeps a spare of 1.2 mm. The report does show
   "1.2 mm". `1,200` is refused.

### Also seen
- If `--bar` is given twice, the last one counts, without a word. It also takes `1e3` and `+900`,
  which a plan doesn't. Neither README.md nor NOTES.md says so.
- A test with 256 accepted conditions, on a bar that can be in any of them, took 41 s and 4.8 GB
  for 2,000 retests, and 0.6 s for 100. No laboratory would have such a plan. Every other large run
  took under 10 s.
