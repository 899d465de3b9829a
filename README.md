# steelplan

Checks a steel laboratory's test plan before the bar is cut. It tracks each piece's length and
treatments through every branch of retests, reports each step that's given a spent or unsuitable
piece, and works out the shortest bar that covers the worst branch.

    stet build
    tmp/main examples/acceptance.plan              # works, so it prints a cutting list
    tmp/main examples/acceptance.plan --bar 850    # would a shorter bar do?
    tmp/main examples/mistakes.plan

The last of those prints:

    line 15: can't run tensile on t1: it was destroyed by tensile at line 13
      when tensile fails at line 13
    line 20: can't run tensile on t2: it is annealed, and has to be untreated
      when tensile fails at line 13
    line 22: can't cut t4 from sample: it is 31 mm long, and has to be at least 120 mm
      when tensile fails at line 20

    The plan has 3 problems.
    Shortest bar: 489 mm. The 400 mm bar is 89 mm too short.
    Worst branch: tensile fails at line 20. Any other test passes.

Give `-` to read the plan from standard input. The exit code is 0 if the plan works on every branch,
1 if it has problems, 2 if it or the command line can't be read, and 3 if the output was lost.

## Writing a plan
Declarations come first, and then steps, one to a line. `#` starts a comment, and indentation is up
to you. Lengths are in millimetres, with up to three decimals.

    saw 3 mm                        # what each cut loses
    bar sample 400 mm               # leave out the length to check the shortest bar
    treatments quenched, tempered, bent

    test tensile
      length 120 mm
      condition quenched, tempered
      destroys
    end

    apply quenched to sample
    apply tempered to sample
    cut 120 mm from sample as t1
    run tensile on t1
    if failed
      cut 120 mm from sample as t2, t3
      run tensile on t2, t3
    end

A test has to say all three of these:

| What | How |
|-|-|
| The piece's length | `length 55 mm`, `length 150 to 200 mm` or `length at least 20 mm` |
| Its condition | `condition untreated`, `condition any`, or its whole history in order, as in `condition quenched, tempered`. Repeat the line to accept several histories. |
| What the test does to it | `destroys`, `harmless`, or the treatments that it adds, as in `leaves bent` |

| Step | Meaning |
|-|-|
| `cut 55 mm from PIECE as NAME, ...` | Cuts a piece of that length for each name. The remainder keeps the parent's name. |
| `apply TREATMENT to PIECE, ...` | Adds the treatment to each piece's history. |
| `run TEST on PIECE, ...` | Tests each piece. |
| `if failed` ... `else` ... `end` | Branches on the `run` line just above. The `else` is optional, and branches can nest. |
| `stop` | Ends this branch, as when the heat is rejected. |

## What's proved
For every piece and every length:
- At a cut, the piece, the remainder and the saw loss add up exactly to the original length. The
  same holds for the whole bar, over all the cuts of the cutting list.
- A piece starts with exactly the treatments that its parent had at the cut, and never loses one.
- A destructive test leaves its piece spent, and every cut, treatment or test of a spent piece is
  refused and changes nothing.
- A test accepts a piece if and only if it isn't spent, and has the right length and condition.
- Whichever tests fail, the shortest bar is long enough for every step that uses the bar itself, and
  no shorter bar is. A longer bar can't mend other problems, such as a blank that's cut too short.

## What's only tested
- Taking each piece through all the branches, and choosing the worst branch. On thousands of random
  plans, a plain model that follows every branch finds the same problems on the branches that are
  named, and agrees on the shortest bar and the cutting list.
- Reading plans, refusing lengths whose sum overflows, and the words and figures that are printed.
- Speed. A plan with 10,000 retests in a row takes under a second. Deep nesting is slower: 2,000
  retests, each inside the last, take about 5 seconds.

Before a cutting list is printed, its branch is carried out again, which checks each step at run time.
