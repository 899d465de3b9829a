# Reviews

## 2027-01-08, at 2f87c43
**No bug found.**

### What was tried
- About 340,000 random plans went through the built program, beside a separate model that follows
  every branch. They had nested retests, `else`, `stop`, blanks inside blanks, ties, bars of exactly
  the shortest length and 0.001 mm less, and `--failed`. Of those, 12,000 passed, 194,000 had
  problems, and the rest were refused for an unused blank or a wrong line number. The two agreed on
  exit codes, problems and their branches, shortest bars, worst branches, Blank lines, whole cutting
  lists and warnings.
- Odd text: a byte order mark, CR LF, a lone CR, no-break spaces, Latin-1, UTF-16, keywords and
  Japanese words as names, and the largest lengths and saw widths. Also 25 odd command lines.
- A plan cut short at every byte, one written twice, one reached through a link, a report piped back
  in, and output that's full or closed.
- 25 large runs, among them blanks that are all cut first, chained, nested or used again at the end.

### For the owner to decide
These follow from rules in NOTES.md or README.md, but could hurt a user. The worst come first.

1. **A heat number after a `#` can hide the bar's length, and the plan then passes.** This prints
   "The plan works on every branch" and a list for 203 mm, and exits with 0. So does
   `bar heat # 4471 150 mm`. The rule that you accepted speaks only of comments after a step.

       saw 3 mm
       bar heat #A471 150 mm
       cut 100 mm from heat as x, y

2. **`--failed` leaves out cuts that there is steel for.** With
   `examples/acceptance.plan --bar 320 --failed none`, the 171 mm `blank` doesn't fit. The 120 mm
   `t1` is then left out too, as a cut that "can't be made", while the list closes with "167 mm left
   of the bar". Someone could skip a tensile test that the bar would cover.
3. **A partial list looks whole once it's saved or printed.** This is the open question in NOTES.md.
   `examples/blanks.plan --bar 1000 --failed none` lists one of the branch's seven cuts, under the
   usual heading and with a closing line that adds up. Only standard error says that it's partial.
4. **`--failed` can list a specimen that its test won't accept, with no problem shown for that
   branch.** With `--failed 14`, the plan below reports line 19 only "when t fails at line 10, and t
   passes at line 14", which is another branch. The list has `z` in condition `w`, which `t` doesn't
   take either, and standard error is empty. The exit code is 1, as it would be for a sound branch.

       saw 3 mm
       bar b
       treatments q, w
       test t
         length at least 100 mm
         condition untreated
         destroys
       end
       cut 100 mm from b as x, y
       run t on x
       if failed
         apply q to b
       end
       run t on y
       if failed
         apply w to b
       end
       cut 100 mm from b as z
       run t on z

5. **A range is read as one name.** `cut 100 mm from b as c1-c3` and `run t on c1-c3` pass with a
   150 mm bar, though three specimens need 306 mm with a 3 mm saw. The list does show just one piece.

You've already accepted these, and they still happen:
- `as s #A, s #B, s #C` cuts one piece, so a bar that's too short for three passes.
- Treating the remainder of the bar calls for only 0.001 mm of it.
- A short bar hides the reuse of a specimen that couldn't be cut. The plan still fails.
- A problem doesn't name the failure that it takes to get past a `stop`.
- Names with combining marks are refused.

### Also seen
- NOTES.md says that a step is reported once for each kind of problem. A line with several cuts is
  reported once for each cut, as line 46 is three times in the run of item 2.
- 10,000 retests that each treat the bar took 39 s and 9 GB of memory, and printed 800 MB. README.md
  gives 20 to 30 seconds. No laboratory would have such a plan, and 1,000 took 0.3 s.
