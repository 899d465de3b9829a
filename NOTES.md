# Notes

## Rules that must always hold
1. At every cut, the piece, the remainder and the saw loss add up exactly to the original length.
2. A destroyed specimen is never used again: not cut, treated or tested.
3. A piece inherits the treatments that its parent had before the cut, and none from after it.
4. A test never accepts a piece of the wrong length or in the wrong condition.
5. The shortest bar and each blank are enough whichever tests fail, and no shorter one would be,
   unless a blank's stated minimum sets its length. A blank takes its full length from its parent.
6. A plan passes only if it works on every branch, and every problem reported is on a real branch.
7. With `--failed`, every cut in the list is on the named branch, in the order written. The printed
   report says whether the list is whole, and shows under it exactly that branch's problems.
8. Unless it's refused, `--failed` changes nothing above the list, nor the exit code.
9. Destroyed steel is never called left of the bar.

## Other rules
### Steel and tests
- Size is just length. Pieces are cut across the bar, and never along it.
- The saw takes its full width, or whatever is left if that is less. So two 55 mm pieces come out of
  113 mm with a 3 mm saw. A laboratory that trims the ends of its bars cuts the trimmings as pieces.
- The bar starts untreated. Treatments from the mill are written as the first `apply` steps.
- A treatment needs some steel, and any will do. So a plan that ends by treating the remainder of
  the bar or of a blank leaves 0.001 mm of it.
- Any test may pass or fail, whatever happened before.

### Reading a plan and its options
- A name starts with a letter, and case matters. No two cuts may use the same name, even on
  different branches. A name can't have a combining mark, which rules out most Hindi and Thai words.
- A range is refused for a blank too, and whatever its numbers, as in `c3-c1`. `C1-c3` isn't one.
- Only a line's first `#` needs white space after it. A space that isn't ASCII, such as a no-break
  space, counts only if a plain space or a tab comes before the `#`.
- A digit is one of 0 to 9, in a comment as in a name or a length.
- Lines end with LF or CR LF. Any other line break inside one is refused, even in a comment.
- A line that no branch reaches, a piece listed twice on one line and a plan with no steps are
  refused.
- Only one mistake is named. The first that's met in reading the plan comes before the first unused
  blank, and any mistake in the plan comes before a wrong number in `--failed`.
- A number in `--failed` is plain digits, with no sign or spaces. Leading zeros make no difference.
  0, or a number of any size past the plan's end, is a wrong number like any other.
- If `--failed` is given more than once, all of its numbers count.

### Problems
- At the top of the report, a step is shown once for each kind of problem that a piece has there,
  with one branch that has it. The kinds are not cut, destroyed, too little steel, too long and
  wrong condition. Each cut on a line counts as a step.
- Earlier results that a problem doesn't name make no difference to it, unless they stop the plan
  before its line. So after `if failed` ... `else`, `stop`, `end`, it doesn't say that the test has
  to fail. A result that it names may make no difference either, as when a piece has run out at a
  line with several cuts.
- After a problem, checking goes on. A test still marks or destroys an unsuitable piece, and its
  line counts as reached even if the piece couldn't be cut. A short bar hides the reuse of a piece
  that couldn't be cut, so mending one problem can bring another to light.

### The shortest bar and the blanks
- The bar's or a blank's need counts only the least that each step needs, and nothing after a test
  that destroys it. If a test then finds it too long, that's reported as a problem.
- If several branches need all of the bar or the blank, its worst is the one that passes at the
  first test where they differ. So a test isn't named if passing it can need just as much.
- A blank has one length, for every branch and every bar. No piece with a fixed length grows to hold
  it.
- The blanks' lines are in the order written, and are printed even if the plan has problems. Each
  names the failures on that blank's own worst branch, from its cut onwards. If its minimum is as
  long as its need or longer, it names the minimum instead.

### Cutting lists
- A list is for the bar that was checked, and gives each piece's condition at its cut.
- If cuts are left out, standard error gives their count and the first of them, after the report.
- The steel of a piece that has run out still counts in the closing line.
- A list with no table has no closing line either, even if a test destroys the bar.
