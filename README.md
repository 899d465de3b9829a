# steelplan

A steel laboratory cuts one sample bar into pieces for its tests, and a test that fails may call for
more pieces. steelplan checks the plan for that work before the bar is cut. It reports each step
that could get a spent or unsuitable piece, and finds the shortest bar that's enough whichever tests
fail.

## A first plan
This plan, examples/retest.plan, tests one specimen, and then two more if the first one fails.

    saw 3 mm
    bar sample 400 mm

    test tensile
      length 120 mm
      condition untreated
      destroys
    end

    cut 120 mm from sample as t1
    run tensile on t1
    if failed
      cut 120 mm from sample as t2, t3
      run tensile on t2, t3
    end

Build the program, and give it the plan:

    stet build
    tmp/main examples/retest.plan

It prints this report:

    The plan works on every branch.
    Shortest bar: 366 mm. The 400 mm bar has 34 mm to spare.
    Worst branch: tensile fails at line 11. Any other test passes.

    Line  Piece  From    Length   Saw    Left  Condition
      10  t1     sample  120 mm  3 mm  277 mm  untreated
      13  t2     sample  120 mm  3 mm  154 mm  untreated
      13  t3     sample  120 mm  3 mm   31 mm  untreated

    400 mm = 360 mm in pieces + 9 mm lost to the saw + 31 mm left of the bar

A *branch* is one way through the plan, which depends on the tests that fail. The *worst branch* is
the one that needs the longest bar, and the table is its *cutting list*. Each row gives a piece,
what the saw took, and what's left of the steel that it was cut from. The closing line accounts for
the whole bar. If a test destroys the bar itself, that line ends with words such as "destroyed by
tensile at line 16" in place of "left of the bar".

There are longer plans in examples/. acceptance.plan has heat treatments, blanks.plan has the
program work out some lengths, and mistakes.plan has three problems.

## Writing a plan
A plan has its declarations first, and then its steps, one to a line. Lengths are in millimetres,
with up to three decimals. A point is always a decimal point, so `1.200 mm` is 1.2 mm.

| Declaration | Meaning |
|-|-|
| `saw 3 mm` | Gives the length that each cut loses. |
| `bar NAME 400 mm` | Names the bar. If you leave out its length, the shortest bar is checked. |
| `treatments quenched, tempered, bent` | Names the treatments that the plan uses, if it has any. |
| `test NAME` ... `end` | Describes a kind of test. |

A test has to say all three of these:

| What | How |
|-|-|
| The piece's length | `length 55 mm`, `length 150 to 200 mm` or `length at least 20 mm` |
| Its condition | `condition untreated`, `condition any`, or its whole history in order, as in `condition quenched, tempered`. Repeat the line to accept several histories. |
| What the test does to it | `destroys`, `harmless`, or the treatments that it adds, as in `leaves bent` |

| Step | Meaning |
|-|-|
| `cut 55 mm from PIECE as NAME, ...` | Cuts a piece of that length for each name. The remainder keeps the parent's name. |
| `cut enough from PIECE as NAME, ...` | Cuts a blank for each name, just long enough for its own later steps. |
| `cut at least 300 mm from PIECE as NAME, ...` | The same, but no blank is shorter than that. |
| `apply TREATMENT to PIECE, ...` | Adds the treatment to each piece's history. |
| `run TEST on PIECE, ...` | Tests each piece. |
| `if failed` ... `else` ... `end` | Branches on the `run` line just above. The `else` is optional, and branches can nest. |
| `stop` | Ends this branch, as when the heat is rejected. |

Indentation is ignored, so a forgotten inner `end` is blamed on the outer `if failed`. Look for the
place where it's really missing, since adding it at the bottom makes a different plan.

A piece is *spent* once it's destroyed, used up, or found too short for a cut. Any later step on it
is a problem, and changes nothing, so a test can't destroy a bar that's already spent.

### Comments and names
`# ` starts a comment, and a name can't have a `#` in it. The forms below are refused, with advice
on what to write, since they could hide steel that the plan needs.

| Refused | Example | Write instead |
|-|-|-|
| A comment after other words, unless white space or the line's end follows its `#` | `as s #A, s #B` | `as s-A, s-B`, or a space after the `#` if it's a comment |
| A comment with a digit, on a `bar` line that gives no length | `bar heat # 4471 150 mm` | `bar heat 150 mm # 4471`, or the comment on a line of its own |
| A cut's new name that is the same text twice, each time followed by digits, joined by `-` or `..` | `as c1-c3` or `as KV_1..KV_12` | `as c1, c2, c3`, or `as c1_c3` if it's one piece |

That doesn't catch every slip. `as s # 1, s # 2` still cuts one piece, named `s`. `as c1-3` cuts one
piece too, since it's a single name, as `H4471-2` and `a1-b2` are.

### Blanks
A *blank* is a piece whose length the program works out. It goes through the furnace with the steel
for its retests, so it's cut before their results are known. It gets the least length that's enough
whichever tests fail after its cut, and from then on it's a piece like any other. It may come from
the bar, a piece or another blank, and may be cut inside a retest.

    cut enough from sample as coupon
    apply quenched to coupon
    apply tempered to coupon
    cut 120 mm from coupon as t1
    run tensile on t1
    if failed
      cut 120 mm from coupon as t2, t3
      run tensile on t2, t3
    end

With a 3 mm saw, that coupon is 366 mm long. The report has a line for each blank, such as these for
examples/blanks.plan:

    Blank spare at line 18: 300 mm, its stated minimum.
    Blank coupon at line 19: 1104 mm, needed when tensile fails at line 23.
    Blank strip at line 29: 345 mm, needed when charpy fails at line 32.

"Worst branch" and the cutting list are still the bar's, so they may not show a blank's retests.
Use `--failed` to list those.

If no branch from an `enough` blank's cut either cuts from it or tests it, the plan is refused. Use
`at least` for a spare.

## Options
    tmp/main PLAN [--bar MM] [--failed LINES]

Give `-` as the plan to read it from standard input.

| Exit code | Meaning |
|-|-|
| 0 | The plan works on every branch. |
| 1 | The plan has problems. |
| 2 | The plan or the command line was refused. There's no report, and standard error says why, with the line of any mistake in the plan. |
| 3 | The output was lost. A closed pipe gives 141 instead, as usual. |

### Checking another bar
`--bar` checks a bar of that many millimetres in place of the plan's. If you give it more than once,
the last one counts. It also takes forms such as `1e3` and `+900`, which a plan doesn't. With
`--bar 300`, the first plan has a problem, so it gets no cutting list:

    line 13: can't cut t3 from sample: it is 54 mm long, and has to be at least 120 mm
      when tensile fails at line 11

    The plan has 1 problem.
    Shortest bar: 366 mm. The 300 mm bar is 66 mm too short.
    Worst branch: tensile fails at line 11. Any other test passes.

### Listing the cuts for the results that really came
To get the list for any branch, give `--failed` the numbers of the `run` lines that failed, as in
`--failed 23,32`, or give `--failed none`. Every other test passes. Order and repeats make no
difference. Each number has to be that of a `run` line which the branch reaches, with or without an
`if failed`. Otherwise the command is refused, and names the lowest wrong number.

The rest of the report and the exit code stay the same. The list is for the bar that was checked,
and blanks keep their lengths. It says `No cuts.` if the branch has none. It's printed even if the
plan has problems, since a bar that's too short for the worst branch may do for yours. With
`--bar 300 --failed 11`, the first plan's report ends like this:

    Cutting list when tensile fails at line 11:
    Incomplete. Cuts left out: 1 of 3.
    Line  Piece  From    Length   Saw    Left  Condition
      10  t1     sample  120 mm  3 mm  177 mm  untreated
      13  t2     sample  120 mm  3 mm   54 mm  untreated

    300 mm = 240 mm in pieces + 6 mm lost to the saw + 54 mm left of the bar

    Problems on this branch:
    line 13: can't cut t3 from sample: it is 54 mm long, and has to be at least 120 mm

The list leaves out a cut from a piece that's too short, spent or not there, and goes on. Standard
error says so, and so does the "Incomplete" line, which counts pieces. A cut that's left out may
still fit. A piece that was too short for one cut gives no later ones, even shorter ones, since you
have to choose which test gets its steel.

All of your branch's problems come last, even those already shown above. They're in the order that
the branch meets them, a piece's length before its condition, and have that branch's own lengths,
histories and lines. Steps on a piece that couldn't be cut aren't checked, here or in the rest of
the report.

## What's proved
The proofs cover the answers that are worked out once a plan and its options have been accepted.
src/rules.stet says what a branch is and what each step does, and src/guarantees/ builds on that.

- **The steel adds up.** At a cut, the piece, the remainder and the saw loss add up exactly to the
  original length. So does the whole bar after all the cuts of a list. The rest of the bar counts as
  destroyed just when a destructive test is run on it before it's spent.
- **The verdict is exact.** A plan passes just when it works on every branch, and a check exits with
  0 only if it passed. A line is reported for a piece and a kind of problem just when some branch
  has that problem.
- **A plan that passes is safe on every branch.** No destroyed specimen is used again. A piece has
  the treatments that its parent had at the cut, and then just its own. Each test gets a piece with
  a length and a condition that it accepts.
- **The shortest bar is the shortest.** It never runs short on any branch, though a piece that's cut
  from it may. Any shorter bar runs short on the worst branch, so the plan doesn't pass with it.
- **A blank is just long enough.** Once cut, it never runs short. It's never below its stated
  minimum, and unless that sets its length, any shorter blank runs short. Working out the blanks
  changes nothing else in the plan.
- **A worst branch is a real branch.** A test fails on it only if passing there would need less of
  that bar or blank.
- **`--failed` follows the branch that you name,** and doesn't change the verdict. Its list has that
  branch's cuts, in order, each with its line, parent, length and condition. A cut is left out, and
  counted as such, just when its parent is too short, spent or not there. The problems under the
  list are just that branch's, by line, piece and kind. If there are none, no cut is left out.

## What's only tested
- Reading plans and options, deciding what to refuse, printing the answers and choosing among the
  other exit codes are only tested.
- The details of a report are compared with a slow, plain model on thousands of random plans. These
  include the results that are named for a problem, a worst branch or a blank, the figures that a
  problem quotes, and that it's listed once. They also include which branch and bar a printed list
  is for, its Saw and Left columns, and its closing line.
- The proofs are about runs that finish, so it's only tested that the program doesn't panic or hang.
- Speed was measured by hand. The tests run such plans at these sizes or smaller, untimed.

| Plan | Time |
|-|-|
| 10,000 retests in a row that only cut and test | under a second |
| The same, with `--failed` naming all 10,000 | under a second |
| 1,000 in a row that each also treat the bar, with two treatments in turn | under a second |
| 10,000 of those | 20 to 30 seconds |
| 2,000 retests, each inside the last | under a second |
| 2,000 in a row, with half the bar that they need | under a second, but the report is 87 MB |
| 1,000 blanks with a retest each, in a row or each inside the last | under a second |
| 10,000 of those in a row | 5 to 10 seconds |

## What's checked at run time
- The checker panics if the steps that were read include one that no branch reaches, or an `else` or
  `end` that's out of place. The reader refuses such plans first.
- Before the worst branch's cutting list is printed, that branch is carried out again, which checks
  each step. As any list is made, each cut is checked to make a piece that wasn't there before.
