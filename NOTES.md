# Notes

## Open questions
SPEC.md is a brief, so these were decided here. The laboratory should confirm them.

- **Does the last piece cost a saw cut?** Here the saw takes its full width, or whatever is left if
  that is less. So two 55 mm pieces come out of 113 mm with a 3 mm saw. A laboratory that trims the
  ends of its bars has to cut the trimmings as pieces.
- **What makes a piece's condition suitable?** Here its whole history has to match, in order, one of
  the conditions that the test lists. An extra treatment is never assumed to be harmless.
- **Can one result predict another?** Here it can't: any test may pass or fail, whatever happened
  before. A branch depends only on the test just before it.
- **Is size more than length?** Here it isn't. Pieces are cut across the bar, and never along it.
- **Should a report name the results that it takes to get past a `stop`?** Here it doesn't. So after
  `if failed` ... `else`, `stop`, `end`, a problem is listed without saying that the test has to
  fail. Naming them would make the branch complete, and most reports longer.
- **How much of the bar does a treatment need?** Here any will do, so a plan that ends by treating
  the remainder gets a shortest bar that leaves 0.001 mm. A furnace may need a real minimum.
- **Should a piece that couldn't be cut still be checked?** Here it isn't, so a short bar hides that
  piece's reuse until the bar is longer. Checking it would report on steel that doesn't exist.
- **May a comment follow a step?** Here it may, so `as bar #A, bar #B` or `as bar # 1, bar # 2` cuts
  one piece, named `bar`. Keeping comments on lines of their own would rule that mistake out.

## Rules that must always hold
1. At every cut, the piece, the remainder and the saw loss add up exactly to the original length.
2. A destroyed specimen is never used again: not cut, treated or tested.
3. A piece inherits the treatments that its parent had before the cut, and none from after it.
4. A test never accepts a piece of the wrong length or in the wrong condition.
5. The shortest bar is enough whichever tests fail, and no shorter bar is.
6. A plan passes only if it works on every branch, and every problem reported is on a real branch.

## Other rules
- The bar starts untreated. Treatments from the mill are written as the first `apply` steps.
- A name starts with a letter, and case matters. No two cuts may use the same name, even on
  different branches. A name can't have a combining mark, which rules out most Hindi and Thai words.
- A comment that follows other words can't start inside a word or with a digit straight after the
  `#`. That's refused, since `t#1` or `specimen #1` may be meant as a name.
- Lines end with LF or CR LF. Any other line break inside one is refused, even in a comment.
- A line that no branch reaches, a piece listed twice on one line and a plan with no steps are
  refused. Reading stops at the first such mistake.
- A step is reported once for each kind of problem that a piece has there, with one branch that
  shows it. Earlier results that the report doesn't name make no difference to it, unless they stop
  the plan before that line. One that it names may make none either, as when a piece has run out at
  a line with several cuts.
- After a problem, checking goes on. A test still marks or destroys an unsuitable piece. A piece that
  was too short for a cut has run out, and the piece that couldn't be cut isn't checked further on
  that branch, so mending one problem can bring another to light.
- The shortest bar counts only the least that each step needs. If a test of the bar itself finds it
  too long, that's reported as a problem. Steps after a test that destroys the bar add nothing to it.
- If several branches need all of the shortest bar, the worst is the one that passes at the first
  test where they differ. So a test isn't named if passing it can need just as long a bar.
- The cutting list is for the bar that was checked, and gives each piece's condition at its cut.
