// The usual report: its problems, its summary, its cutting list and that list's closing line.
import server/scenarios { CommandResult, run_command, write_file }
import ../samples { retest, sample, test_t }
import ./tool { run_plan, with_tool }

test "a plan that works" with scenarios {
  with_tool(() => {
    write_file("plan", sample(retest))
    expect run_command("plan") == CommandResult {
      stdout: """
        The plan works on every branch.
        Shortest bar: 203 mm.
        Worst branch: pull fails at line 102. Any other test passes.

        Line  Piece  From  Length   Saw    Left  Condition
         101  x      b     100 mm  3 mm  100 mm  untreated
         104  y      b     100 mm  0 mm    0 mm  untreated

        203 mm = 200 mm in pieces + 3 mm lost to the saw + 0 mm left of the bar

        """,
    }

    expect run_command("-", input: sample("run scan on b")).stdout
      == "The plan works on every branch.\nShortest bar: 20 mm.\nWorst branch: every test passes.\n"
  })
}

test "the bar's length comes from the plan, unless the command gives one" with scenarios {
  with_tool(() => {
    write_file("plan", sample(retest).replace("bar b", "bar b 150 mm"))
    expect run_command("plan") == CommandResult {
      exit_code: 1,
      stdout: """
        line 104: can't cut y from b: it is 47 mm long, and has to be at least 100 mm
          when pull fails at line 102

        The plan has 1 problem.
        Shortest bar: 203 mm. The 150 mm bar is 53 mm too short.
        Worst branch: pull fails at line 102. Any other test passes.

        """,
    }

    longer = run_command("plan --bar 210.5")
    expect longer.exit_code == 0 and longer.stdout.contains("The 210.5 mm bar has 7.5 mm to spare.")
  })
}

test "each kind of problem has its own words" with scenarios {
  steps = [
    "cut 100 mm from b as x; run bend on x; if failed; cut 55 mm from x as y; end",
    "run notch on y; apply aged to y",
    "cut 200 mm from b as z; run bend on z; cut 200 mm from z as w; run scan on z",
    "cut 201 mm from w as p, q",
  ]
  expected = """
    line 106: can't run notch on y: it is cut at line 104, which is skipped
      when bend passes at line 102
    line 106: can't run notch on y: it is bent, and has to be quenched then tempered
      when bend fails at line 102
    line 107: can't apply aged to y: it is cut at line 104, which is skipped
      when bend passes at line 102
    line 107: can't apply aged to y: it was destroyed by notch at line 106
      when bend fails at line 102
    line 109: can't run bend on z: it is 200 mm long, and has to be at most 150 mm
    line 111: can't run scan on z: the last of it was used at line 110
    line 112: can't cut p from w: it is 200 mm long, and has to be at least 201 mm
    line 112: can't cut q from w: it already ran out at line 112

    The plan has 8 problems.
    Shortest bar: 303 mm.
    Worst branch: every test passes.

    """
  with_tool(() => {
    expect run_command("-", input: sample(steps.join(";")))
      == CommandResult { exit_code: 1, stdout: expected }
  })
}

test "a retest from a destroyed bar doesn't call for a longer one" with scenarios {
  text = sample("run pull on b; if failed; cut 150 mm from b as x; end")
  expected = """
    line 103: can't cut x from b: it was destroyed by pull at line 101
      when pull fails at line 101

    The plan has 1 problem.
    Shortest bar: 100 mm.
    Worst branch: every test passes.

    """
  with_tool(() => {
    expect run_command("-", input: text) == CommandResult { exit_code: 1, stdout: expected }
    expect not run_command("- --bar 100", input: text).stdout.contains("too short")
  })
}

test "destroyed steel isn't called left of the bar" with scenarios {
  text = "saw 3 mm; bar b; {test_t}; cut 100 mm from b as x; run t on x; run t on b"
  summary = """
    The plan works on every branch.
    Shortest bar: 203 mm. The 400 mm bar has 197 mm to spare.
    Worst branch: every test passes.

    """
  list = """
    Line  Piece  From  Length   Saw    Left  Condition
       8  x      b     100 mm  3 mm  297 mm  untreated

    400 mm = 100 mm in pieces + 3 mm lost to the saw + 297 mm destroyed by t at line 10

    """
  with_tool(() => {
    expect run_plan("- --bar 400", text) == CommandResult { stdout: "{summary}\n{list}" }
    expect run_plan("- --bar 400 --failed none", text)
      == CommandResult { stdout: "{summary}\nCutting list when every test passes:\n{list}" }
  })
}

test "a test of a bar that's destroyed, used up or run out doesn't change the closing line"
    with scenarios {
  (step, ending) = each(
    ("run notch on b", "297 mm destroyed by notch at line 102"),
    ("cut 297 mm from b as y", "0 mm left of the bar"),
    ("cut 298 mm from b as y", "297 mm left of the bar"),
  )
  text = sample("cut 100 mm from b as x; {step}; run pull on b")
  with_tool(() => {
    expect run_command("- --bar 400 --failed none", input: text).stdout
      .contains("lost to the saw + {ending}\n")
  })
}

test "a piece inherits what a test left on its parent, and no later treatment" with scenarios {
  text = """
    saw 3 mm
    bar b
    treatments bent, aged
    test bend; length 150 to 200 mm; condition untreated; leaves bent; end
    test charpy; length 55 mm; condition untreated; condition bent, aged; destroys; end
    cut 150 mm from b as x
    run bend on x
    cut 55 mm from x as before
    apply aged to x
    cut 55 mm from x as after
    run charpy on before, after
    """
  expected = """
    line 20: can't run charpy on before: it is bent, and has to be untreated, or bent then aged

    The plan has 1 problem.
    Shortest bar: 150 mm.
    Worst branch: every test passes.

    """
  with_tool(() => {
    expect run_plan("-", text) == CommandResult { exit_code: 1, stdout: expected }
  })
}

test "of two branches that need the whole bar, the worst passes sooner" with scenarios {
  text = """
    saw 0 mm
    bar b
    test hardness; length at least 20 mm; condition any; harmless; end
    run hardness on b
    if failed
      cut 50 mm from b as x
      stop
    end
    run hardness on b
    if failed
      cut 25 mm from b as y, z
    end
    """
  expected = """
    The plan works on every branch.
    Shortest bar: 50 mm. The 50 mm bar has 0 mm to spare.
    Worst branch: hardness fails at line 13. Any other test passes.

    Line  Piece  From  Length   Saw   Left  Condition
      15  y      b      25 mm  0 mm  25 mm  untreated
      15  z      b      25 mm  0 mm   0 mm  untreated

    50 mm = 50 mm in pieces + 0 mm lost to the saw + 0 mm left of the bar

    """
  with_tool(() => {
    expect run_plan("- --bar 50", text) == CommandResult { stdout: expected }
  })
}

test "a report with no cuts has no closing line, though the bar is destroyed" with scenarios {
  text = """
    saw 3 mm
    bar b 250 mm
    test t; length at least 100 mm; condition any; destroys; end
    run t on b
    """
  expected = """
    The plan works on every branch.
    Shortest bar: 100 mm. The 250 mm bar has 150 mm to spare.
    Worst branch: every test passes.

    """
  with_tool(() => {
    expect run_plan("-", text) == CommandResult { stdout: expected }
  })
}
