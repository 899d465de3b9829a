# steelplan

Checks a steel laboratory's test plan before the bar is cut. It tracks each piece's length and
treatments through every branch of retests, reports each step that's given a spent or unsuitable
piece, and works out the shortest bar that covers the worst branch. It also works out how long
each blank has to be.

    stet build
    tmp/main examples/acceptance.plan              # works, so it prints a cutting list
    tmp/main examples/acceptance.plan --bar 850    # would a shorter bar do?
    tmp/main examples/blanks.plan                  # how long does each blank have to be?
    tmp/main examples/blanks.plan --failed 23      # what do I cut, now that line 23 has failed?
    tmp/main examples/mistakes.plan

The last of those prints:

    line 15: can't run tensile on t1: it was destroyed by tensile at line 13
      when tensile fails at line 13
    line 20: can't run tensile on t2: it is annealed, and has to be untreated
      when tensile fails at line 13
    line 22: can't cut t4 from sample: it is 31 mm long, and has to be at least 120 mm
      when tensile fails at line 20

    The plan has 3 problems.
    Shortest bar: 489 mm. The 400 mm bar is 89 mm too short.
    Worst branch: tensile fails at line 20. Any other test passes.

Give `-` to read the plan from standard input. The exit code is 0 if the plan works on every branch,
1 if it has problems, 2 if it or the command line can't be read, and 3 if the output was lost.
A closed pipe ends it with 141, as usual.

A cutting list closes by accounting for the whole bar. The last part is "left of the bar", unless a
test on the listed branch destroys the bar itself. A test of a bar that's already destroyed, used up
or run out changes nothing there.

    400 mm = 100 mm in pieces + 3 mm lost to the saw + 297 mm destroyed by t at line 10

## The cutting list for the results that really came
The usual cutting list is for the bar's worst branch, and only for a plan that works. For another
branch, give `--failed` the numbers of the `run` lines that failed, as in `--failed 23,32`, or give
`--failed none`. Every other test passes. Order and repeats make no difference, and a `run` line
with no `if failed` may be given too.

The rest of the report and the exit code stay the same. The list is for the bar that was checked,
and blanks keep their lengths. It comes under a heading, and is `No cuts.` if the branch has none:

    Cutting list when tensile fails at line 23, and charpy fails at line 32:

It's printed even if the plan has problems, since a bar that's too short for the worst branch may do
for yours. If your own branch has a cut from a piece that's too short, destroyed or not there, the
list leaves it out and goes on. Standard error says so, and so does a line straight under the
heading, which counts pieces and gives the branch's total last:

    Incomplete. Cuts left out: 5 of 6.

A cut that's left out may still fit. A piece that was too short for one cut gives no later ones,
even shorter ones, since you have to choose which test gets its steel.

If your branch has problems, the output ends with all of them, even those already shown above. They
come in the order that the branch meets them, a piece's length before its condition, and with this
branch's own lengths, histories and lines. Steps on a piece that couldn't be cut aren't checked.

    Problems on this branch:
    line 19: can't run t on z: it is w, and has to be untreated

Each number has to be that of a `run` line which the branch reaches. Otherwise there's no report,
the lowest wrong number is named on standard error, and the exit code is 2.

## Writing a plan
Declarations come first, and then steps, one to a line. `# ` starts a comment. Indentation is up to
you. Lengths are in millimetres, with up to three decimals.

    saw 3 mm                        # what each cut loses
    bar sample 400 mm               # leave out the length to check the shortest bar
    treatments quenched, tempered, bent

    test tensile
      length 120 mm
      condition quenched, tempered
      destroys
    end

    apply quenched to sample
    apply tempered to sample
    cut 120 mm from sample as t1
    run tensile on t1
    if failed
      cut 120 mm from sample as t2, t3
      run tensile on t2, t3
    end

A test has to say all three of these:

| What | How |
|-|-|
| The piece's length | `length 55 mm`, `length 150 to 200 mm` or `length at least 20 mm` |
| Its condition | `condition untreated`, `condition any`, or its whole history in order, as in `condition quenched, tempered`. Repeat the line to accept several histories. |
| What the test does to it | `destroys`, `harmless`, or the treatments that it adds, as in `leaves bent` |

| Step | Meaning |
|-|-|
| `cut 55 mm from PIECE as NAME, ...` | Cuts a piece of that length for each name. The remainder keeps the parent's name. |
| `cut enough from PIECE as NAME, ...` | Cuts a blank for each name, just long enough for its own later steps. |
| `cut at least 300 mm from PIECE as NAME, ...` | The same, but no blank is shorter than that. |
| `apply TREATMENT to PIECE, ...` | Adds the treatment to each piece's history. |
| `run TEST on PIECE, ...` | Tests each piece. |
| `if failed` ... `else` ... `end` | Branches on the `run` line just above. The `else` is optional, and branches can nest. |
| `stop` | Ends this branch, as when the heat is rejected. |

### Comments and names
A name can't have a `#` in it. These are refused, since they could hide steel that the plan needs.
There's then no report, standard error names the line and says what to write, and the exit code is 2.

| Refused | Example | Write instead |
|-|-|-|
| A comment after other words, unless white space or the line's end follows its `#` | `as s #A, s #B` | `as s-A, s-B`, or a space after the `#` if it's a comment |
| A comment with a digit, on a `bar` line that gives no length | `bar heat # 4471 150 mm` | `bar heat 150 mm # 4471`, or the comment on a line of its own |
| A cut's new name that is the same text twice, each time followed by digits, joined by `-` or `..` | `as c1-c3` or `as KV_1..KV_12` | `as c1, c2, c3`, or `as c1_c3` if it's one piece |

That doesn't catch every slip. `as s # 1, s # 2` still cuts one piece, named `s`. `as c1-3` cuts one
piece too, since it's a single name, as `H4471-2` and `a1-b2` are.

### Blanks
A blank goes through the furnace with the steel for its retests, so it's cut before their results
are known. It gets the least length that's enough whichever tests fail after its cut, and from then
on it's a piece like any other. It may come from the bar, a piece or another blank, and may be cut
inside a retest.

    cut enough from sample as coupon
    apply quenched to coupon
    apply tempered to coupon
    cut 120 mm from coupon as t1
    run tensile on t1
    if failed
      cut 120 mm from coupon as t2, t3
      run tensile on t2, t3
    end

That coupon is 366 mm long. The report has a line for each blank, as these for examples/blanks.plan:

    Blank spare at line 18: 300 mm, its stated minimum.
    Blank coupon at line 19: 1104 mm, needed when tensile fails at line 23.
    Blank strip at line 29: 345 mm, needed when charpy fails at line 32.

"Worst branch" and the cutting list are still the bar's, so they may not show a blank's retests.
Use `--failed` to list those.

If no branch from an `enough` blank's cut either cuts from it or tests it, the plan is refused with
exit code 2. Use `at least` for a spare.

## What's proved
The proofs cover the answers that are worked out once a plan and its options have been read and
accepted. Reading those, handing them to the checker, deciding what to refuse, and printing the
answers are only tested. src/rules.stet says what a branch is and what each step does, and
src/guarantees.stet says what can't happen in a plan that passes.

A piece is *spent* once it's destroyed, used up, or found too short for a cut. In that last case it
still has steel, but nothing more is cut from it, even a shorter piece that would fit.

Blanks:
- Once a blank has been cut, it never runs short, on any branch. Its parent may still be too short
  to cut it from, which is reported as a problem.
- No blank is shorter than its stated minimum.
- Unless that minimum sets its length, any shorter blank runs short on the blank's worst branch.
- Working out the blanks' lengths changes nothing else in the plan. The rules below are about the
  plan with those lengths.

The verdict and the problems, for any bar:
- A plan passes if and only if it works on every branch. When it's asked to check a plan, the command
  exits with 0 only after a check that passed.
- A line is reported for a piece and a kind of problem if and only if some branch has that problem.
  The kinds are "not cut", "destroyed", "too little steel", "too long" and "wrong condition". If a
  cut can't be made, that's the problem, and the missing piece's steps aren't checked on that branch.
- On every branch of a plan that passes:
  - No step cuts, treats or tests a destroyed specimen, or cuts a new piece under its name.
  - A piece has the treatments that its parent had at the cut, and then just its own.
  - Each test gets a piece with a length and a condition that it accepts.

The shortest bar and the worst branch:
- With the shortest bar or a longer one, the bar itself never runs short, on any branch, and no
  problem says that it does. The plan may still have other problems, such as a piece that's cut too
  short.
- Any shorter bar runs short on the worst branch, so the plan doesn't pass with it.
- A worst branch, the bar's or a blank's, is a real branch. A test fails on it only if every branch
  that passes that test instead, after the same earlier results, needs less of that bar or blank.

With `--failed`, whether or not the plan passes:
- The verdict is the same as without it.
- The branch is the one on which just the given lines fail, and each is a `run` line that it reaches.
- The list has just that branch's cuts, in order, each with its line, parent, length and condition.
  A cut is left out if and only if its parent is too short, spent or not there. So none is from a
  destroyed specimen.
- The cuts in the list and those counted as left out add up to all of that branch's cuts.
- The problems under the list have a line, a piece and a kind if and only if that branch has that
  problem. So there are none just when the branch works.
- If that branch has no problem of its own, none of its cuts is left out. But a whole list doesn't
  show that the branch works, since a piece in it may not suit its test.

Each cut, treatment and test:
- At a cut, the piece, the remainder and the saw loss add up exactly to the original length. The
  same holds for the whole bar, once all the cuts of a cutting list have been made.
- On any branch, the rest of the bar counts as destroyed if and only if a destructive test is run on
  it before it's spent. Saying so in the closing line, with that test and its line, is only tested.
- A piece starts with exactly the treatments that its parent had at the cut, and never loses one.
- A destructive test leaves its piece spent, and every cut, treatment or test of a spent piece is
  refused and changes nothing.
- A test accepts a piece if and only if it isn't spent, and has the right length and condition.

## What's only tested
- The details of a problem: the branch that's named, the lengths, histories and earlier lines that
  it quotes, which of a line's cuts it's about, and that it's listed just once. On thousands of
  random plans, a plain model that follows every branch has the same problem on all the branches
  that fit the report and reach its line.
- Which plans are refused for an unused blank, and that the report gives each blank in order, with
  its length and its own worst branch or minimum. These are compared with a model that tries lengths
  on every branch.
- That the cutting list has the worst branch's cuts. It's compared with the same model, and so are
  the Saw and Left columns of a named branch's list.
- That `--failed` accepts every right set of numbers, names the lowest wrong one, changes no text
  above the list, and warns of cuts that are left out. Also that the command prints the list for the
  named branch and the checked bar, and not for others.
- What's printed under a named list's heading: the "Incomplete" line, `No cuts.`, and the branch's
  problems, each once, in order and with its own figures. These and every list's closing line are
  compared with the model, on thousands of random plans.
- Which comments and ranges are refused. The tests try labels with every printable ASCII mark, and
  every short name made of a letter, a digit, `-` and `.`.
- Reading plans and the command line, refusing lengths whose sum overflows, the words and figures
  that are printed, and which exit code each outcome gets.
- That the program doesn't panic or hang. The proofs are about the runs that finish.
- Speed, which was measured by hand. The tests run such plans at these sizes or smaller, untimed.

| Plan | Time |
|-|-|
| 10,000 retests in a row that only cut and test | under a second |
| The same, with `--failed` naming all 10,000 | under a second |
| 1,000 in a row that each also treat the bar, with two treatments in turn | under a second |
| 10,000 of those | 20 to 30 seconds |
| 2,000 retests, each inside the last | under a second |
| 2,000 in a row, with half the bar that they need | under a second, but the report is 87 MB |
| 1,000 blanks with a retest each, in a row or each inside the last | under a second |
| 10,000 of those in a row | 5 to 10 seconds |

## What's checked at run time
- The checker panics if the steps that were read include one that no branch reaches, or an `else` or
  `end` that's out of place. The reader refuses such plans first.
- Before the worst branch's cutting list is printed, that branch is carried out again, which checks
  each step.
