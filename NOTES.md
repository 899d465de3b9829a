# Notes

## Open questions
None.

## Rules that must always hold
1. At every cut, the piece, the remainder and the saw loss add up exactly to the original length.
2. A destroyed specimen is never used again: not cut, treated or tested.
3. A piece inherits the treatments that its parent had before the cut, and none from after it.
4. A test never accepts a piece of the wrong length or in the wrong condition.
5. The shortest bar is enough whichever tests fail, and no shorter bar is. Each blank counts at its
   full length.
6. A plan passes only if it works on every branch, and every problem reported is on a real branch.
7. A blank never runs short, whichever tests fail after its cut, and no shorter one would do, unless
   its stated minimum sets its length.
8. With `--failed`, every cut in the list is on the named branch, in the order written.
9. Unless it's refused, `--failed` changes nothing above the list, nor the exit code.
10. With `--failed`, the printed report says whether the list is whole, and shows under it exactly
    the named branch's problems.
11. Destroyed steel is never called left of the bar.

## Other rules
- Size is just length. Pieces are cut across the bar, and never along it.
- The saw takes its full width, or whatever is left if that is less. So two 55 mm pieces come out of
  113 mm with a 3 mm saw. A laboratory that trims the ends of its bars cuts the trimmings as pieces.
- A piece's whole history has to match, in order, one of the conditions that a test lists. An extra
  treatment is never assumed to be harmless.
- Any test may pass or fail, whatever happened before. A branch depends only on the test just before
  it.
- A treatment needs some steel, and any will do. So a plan that ends by treating the remainder of
  the bar or of a blank leaves 0.001 mm of it.
- The bar starts untreated. Treatments from the mill are written as the first `apply` steps.
- A name starts with a letter, and case matters. No two cuts may use the same name, even on
  different branches. A name can't have a combining mark, which rules out most Hindi and Thai words.
- A range is refused for a blank too, and whatever its numbers, as in `c3-c1`. `C1-c3` isn't one.
- Only a line's first `#` needs white space after it. A space that isn't ASCII, such as a no-break
  space, counts only if a plain space or a tab comes before the `#`.
- A digit is one of 0 to 9, in a comment as in a name or a length.
- Lines end with LF or CR LF. Any other line break inside one is refused, even in a comment.
- A line that no branch reaches, a piece listed twice on one line and a plan with no steps are
  refused. Reading stops at the first such mistake.
- At the top of the report, a step is shown once for each kind of problem that a piece has there,
  with one branch that has it. Each cut on a line counts as a step. Earlier results that the report
  doesn't name make no difference to it, unless they stop the plan before that line. One that it
  names may make none either, as when a piece has run out at a line with several cuts.
- A problem doesn't name the results that it takes to get past a `stop`. So after `if failed` ...
  `else`, `stop`, `end`, it's listed without saying that the test has to fail.
- After a problem, checking goes on. A test still marks or destroys an unsuitable piece. A piece that
  was too short for a cut has run out, and the piece that couldn't be cut isn't checked further on
  that branch. So a short bar hides that piece's reuse, and mending one problem can bring another
  to light.
- The shortest bar counts only the least that each step needs. If a test of the bar itself finds it
  too long, that's reported as a problem. Steps after a test that destroys the bar add nothing to it.
- If several branches need all of the shortest bar, the worst is the one that passes at the first
  test where they differ. So a test isn't named if passing it can need just as long a bar.
- The cutting list is for the bar that was checked, and gives each piece's condition at its cut.
- A list with no table has no closing line either, even if a test destroys the bar.

### Blanks
- Each name in `cut enough` or `cut at least` is a blank with one length of its own, for every
  branch and every bar. What it needs is counted as for the shortest bar, over the branches that go
  on from its cut. `at least` gives the greater of that and its minimum.
- From then on it's a piece like any other. A parent that's too short for it, or a test that finds
  it too long, is the usual problem, and no piece with a fixed length grows to hold it.
- A plan is refused if no branch from an `enough` blank's cut cuts from it or tests it. Treating it
  doesn't count, and nor does a step that only other branches reach. The first such blank is named,
  once the whole plan has been read without another mistake. An unused `at least` blank is fine.
- The report has a line for every blank, in the order written, even if the plan has problems. It
  names the failures on the blank's own worst branch, from its cut onwards, with ties settled as for
  the bar. If the minimum is as long as the need or longer, it names the minimum instead.
- "Worst branch" is the bar's, as if each blank's length had been written out. So is the cutting
  list, unless `--failed` names a branch.

### The results that really came
- The steel of a piece that has run out still counts in the closing line.
- If cuts are left out, standard error gives their count and the first of them, after the report.
- A `run` line is reached even if its piece is unsuitable or couldn't be cut.
- A number is plain digits, with no sign or spaces. Leading zeros make no difference. 0, or a number
  of any size past the plan's end, is a wrong number like any other.
- If `--failed` is given more than once, all of its numbers count.
- A plan that's refused is refused for its own mistake, before the numbers are compared with it.
