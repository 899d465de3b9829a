// What `--failed` prints when the named branch has problems of its own.
import server/scenarios { CommandResult, run_command, write_file }
import ../samples { retest, sample, test_t }
import ./tool { run_plan, with_tool }

test "--failed leaves out the cuts that its own branch can't make, and says so" with scenarios {
  steps = [
    "cut 100 mm from b as x, k; run pull on x; if failed",
    "cut 20 mm from x as reused; cut 101 mm from k as long; cut 10 mm from k as short",
    "cut 5 mm from long as orphan; run scan on long; if failed; cut 30 mm from b as y; end; end",
  ]
  expected = """
    Cutting list when pull fails at line 102, and scan fails at line 108:
    Incomplete. Cuts left out: 4 of 7.
    Line  Piece  From  Length   Saw    Left  Condition
     101  x      b     100 mm  3 mm  133 mm  untreated
     101  k      b     100 mm  3 mm   30 mm  untreated
     110  y      b      30 mm  0 mm    0 mm  untreated

    236 mm = 230 mm in pieces + 6 mm lost to the saw + 0 mm left of the bar

    Problems on this branch:
    line 104: can't cut reused from x: it was destroyed by pull at line 102
    line 105: can't cut long from k: it is 100 mm long, and has to be at least 101 mm
    line 106: can't cut short from k: it already ran out at line 105

    """
  all_left_out = """
    Cutting list when every test passes:
    Incomplete. Cuts left out: 2 of 2.

    Problems on this branch:
    line 101: can't cut x from b: it is 99 mm long, and has to be at least 100 mm
    line 101: can't cut k from b: it already ran out at line 101

    """
  with_tool(() => {
    write_file("plan", sample(steps.join(";")))
    partial = run_command("plan --failed 102,108")
    expect partial.exit_code == 1 and partial.stdout.ends_with(expected)
    expect partial.stderr
      == "steelplan: the list leaves out 4 cuts that can't be made on this branch, "
        + "starting with reused at line 104\n"

    empty = run_command("plan --bar 99 --failed none")
    expect empty.exit_code == 1 and empty.stdout.ends_with(all_left_out)
    expect empty.stderr.contains("leaves out 2 cuts")

    // An unsuitable specimen is a problem, but it costs no cut.
    whole = run_command("- --failed 102", input: sample("cut 90 mm from b as x; run pull on x"))
    expect whole.exit_code == 1 and whole.stderr == ""
  })
}

test "a partial list says so, and a piece that ran out gives no later cuts" with scenarios {
  text = """
    saw 3 mm
    bar sample 500 mm
    test tensile; length 120 mm; condition untreated; destroys; end
    test charpy; length 55 mm; condition untreated; destroys; end
    cut 150 mm from sample as spare
    cut 171 mm from sample as blank
    cut 55 mm from blank as c1, c2, c3
    run charpy on c1, c2, c3
    cut 120 mm from sample as t1
    run tensile on t1
    """
  expected = """
    line 14: can't cut blank from sample: it is 167 mm long, and has to be at least 171 mm
    line 17: can't cut t1 from sample: it already ran out at line 14

    The plan has 2 problems.
    Shortest bar: 447 mm. The 320 mm bar is 127 mm too short.
    Worst branch: every test passes.

    Cutting list when every test passes:
    Incomplete. Cuts left out: 5 of 6.
    Line  Piece  From    Length   Saw    Left  Condition
      13  spare  sample  150 mm  3 mm  167 mm  untreated

    320 mm = 150 mm in pieces + 3 mm lost to the saw + 167 mm left of the bar

    Problems on this branch:
    line 14: can't cut blank from sample: it is 167 mm long, and has to be at least 171 mm
    line 17: can't cut t1 from sample: it already ran out at line 14

    """
  with_tool(() => {
    expect run_plan("- --bar 320 --failed none", text) == CommandResult {
      exit_code: 1,
      stdout: expected,
      stderr: "steelplan: the list leaves out 5 cuts that can't be made on this branch, "
        + "starting with blank at line 14\n",
    }
  })
}

test "a branch whose cuts are all left out isn't said to have none" with scenarios {
  text = """
    saw 3 mm; bar b; {test_t}
    cut 100 mm from b as x; run t on x
    if failed; cut 100 mm from b as y; run t on y; end
    """
  expected = """
    line 8: can't cut x from b: it is 90 mm long, and has to be at least 100 mm
    line 11: can't cut y from b: it already ran out at line 8
      when t fails at line 9

    The plan has 2 problems.
    Shortest bar: 203 mm. The 90 mm bar is 113 mm too short.
    Worst branch: t fails at line 9. Any other test passes.

    Cutting list when t fails at line 9:
    Incomplete. Cuts left out: 2 of 2.

    Problems on this branch:
    line 8: can't cut x from b: it is 90 mm long, and has to be at least 100 mm
    line 11: can't cut y from b: it already ran out at line 8

    """
  with_tool(() => {
    expect run_plan("- --bar 90 --failed 9", text) == CommandResult {
      exit_code: 1,
      stdout: expected,
      stderr: "steelplan: the list leaves out 2 cuts that can't be made on this branch, "
        + "starting with x at line 8\n",
    }
  })
}

test "the named branch's problem is shown, though the report blames another branch" with scenarios {
  text = """
    saw 3 mm; bar b; treatments q, w
    test t; length at least 100 mm; condition untreated; destroys; end
    cut 100 mm from b as x, y
    run t on x; if failed; apply q to b; end
    run t on y; if failed; apply w to b; end
    cut 100 mm from b as z; run t on z
    """
  expected = """
    line 19: can't run t on z: it is q, and has to be untreated
      when t fails at line 10, and t passes at line 14

    The plan has 1 problem.
    Shortest bar: 306 mm.
    Worst branch: every test passes.

    Cutting list when t fails at line 14:
    Line  Piece  From  Length   Saw    Left  Condition
       9  x      b     100 mm  3 mm  203 mm  untreated
       9  y      b     100 mm  3 mm  100 mm  untreated
      18  z      b     100 mm  0 mm    0 mm  w

    306 mm = 300 mm in pieces + 6 mm lost to the saw + 0 mm left of the bar

    Problems on this branch:
    line 19: can't run t on z: it is w, and has to be untreated

    """
  with_tool(() => {
    expect run_plan("- --failed 14", text) == CommandResult { exit_code: 1, stdout: expected }
  })
}

test "a branch with no cuts shows its problems too, a piece's length before its condition"
    with scenarios {
  expected = """
    Cutting list when every test passes:
    No cuts.

    Problems on this branch:
    line 101: can't run notch on b: it is 60 mm long, and has to be at most 55 mm
    line 101: can't run notch on b: it is untreated, and has to be quenched then tempered
    line 102: can't apply aged to b: it was destroyed by notch at line 101

    """
  text = sample("run notch on b; apply aged to b")
  with_tool(() => {
    expect run_command("- --bar 60 --failed none", input: text).stdout.ends_with(expected)
  })
}

test "a skipped piece is a problem on the named branch, and one that couldn't be cut isn't checked"
    with scenarios {
  expected = """
    203 mm = 100 mm in pieces + 3 mm lost to the saw + 100 mm left of the bar

    Problems on this branch:
    line 106: can't cut z from y: it is cut at line 104, which is skipped
    line 107: can't run scan on y: it is cut at line 104, which is skipped

    """
  text = sample("{retest}; cut 5 mm from y as z; run scan on z, y")
  with_tool(() => {
    expect run_command("- --failed none", input: text).stdout.ends_with(expected)
  })
}

test "the list goes on after a cut from a piece that was skipped" with scenarios {
  text = """
    saw 3 mm
    bar b
    test t; length at least 100 mm; condition any; destroys; end
    cut 100 mm from b as x
    run t on x
    if failed
      cut 150 mm from b as y
    end
    cut 100 mm from y as z
    run t on z
    cut 100 mm from b as w
    """
  expected = """
    line 13: can't cut z from y: it is cut at line 11, which is skipped
      when t passes at line 9

    The plan has 1 problem.
    Shortest bar: 356 mm.
    Worst branch: t fails at line 9. Any other test passes.

    Cutting list when every test passes:
    Incomplete. Cuts left out: 1 of 3.
    Line  Piece  From  Length   Saw    Left  Condition
       8  x      b     100 mm  3 mm  253 mm  untreated
      15  w      b     100 mm  3 mm  150 mm  untreated

    356 mm = 200 mm in pieces + 6 mm lost to the saw + 150 mm left of the bar

    Problems on this branch:
    line 13: can't cut z from y: it is cut at line 11, which is skipped

    """
  with_tool(() => {
    expect run_plan("- --failed none", text) == CommandResult {
      exit_code: 1,
      stdout: expected,
      stderr: "steelplan: the list leaves out 1 cut that can't be made on this branch, "
        + "starting with z at line 13\n",
    }
  })
}
