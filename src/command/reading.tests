// Which plans and command lines can be read, and what's said of those that can't.
import server/scenarios { CommandResult, run_command, write_file }
import ../samples { retest, sample, test_t }
import ./tool { refusal, run_plan, with_tool }

test "input that can't be checked exits with 2" with scenarios {
  with_tool(() => {
    write_file("binary", [u8(0xff)])
    expect run_command("binary") == refusal("the plan isn't UTF-8 text")
    expect run_command("missing") == refusal("\"missing\": no such file or folder")
    expect run_command("-", input: sample("run pul on b"))
      == refusal("line 101: no test is named 'pul'")
    expect run_command("-", input: sample("cut 9000000000000000 mm from b as x, y"))
      == refusal("line 101: the lengths add up to too much to count")
    expect run_command("-", input: sample("cut enough from b as k, witness; run scan on k"))
      == refusal(
        "line 101: can't tell how long 'witness' has to be, since no branch from here cuts from it or tests it"
      )
    for arguments in ["", "- --bar 0", "- --bar -5", "- --bar 1.0001", "- --bar long"] {
      expect run_command(arguments, input: sample(retest)).exit_code == 2
    }
  })
}

test "a '#' hides neither the bar's length nor a line's other pieces" with scenarios {
  (text, line) = each(
    ("saw 3 mm;bar heat #A471 150 mm;cut 100 mm from heat as x, y", 2),
    ("saw 3 mm;bar heat # 4471 150 mm;cut 100 mm from heat as x, y", 2),
    ("saw 3 mm;bar b 150 mm;cut 100 mm from b as s #A, s #B, s #C", 3),
  )
  with_tool(() => {
    refused = run_plan("-", text)
    expect refused.exit_code == 2 and refused.stdout == ""
    expect refused.stderr.starts_with("steelplan: line {line}: ")
  })
}

test "a range isn't counted as one specimen" with scenarios {
  text = "saw 3 mm; bar b; {test_t}; cut 100 mm from b as c1-c3; run t on c1-c3"
  with_tool(() => {
    expect run_plan("- --bar 150", text) == refusal(
      "line 8: 'c1-c3' looks like a range: write out each name, with commas between them, "
        + "or if it's one piece, join its parts with '_'"
    )
  })
}

test "comments and names that only come close to those are accepted" with scenarios {
  text = """
    #Heat 4471
    saw 3 mm # 3 mm blade, machine #A
    bar b # as rolled
      #2 is the order
    cut 50 mm from b as c1-3, H4471-2, a1-b2 #
    """
  expected = """
    The plan works on every branch.
    Shortest bar: 156 mm.
    Worst branch: every test passes.

    Line  Piece    From  Length   Saw    Left  Condition
       5  c1-3     b      50 mm  3 mm  103 mm  untreated
       5  H4471-2  b      50 mm  3 mm   50 mm  untreated
       5  a1-b2    b      50 mm  0 mm    0 mm  untreated

    156 mm = 150 mm in pieces + 6 mm lost to the saw + 0 mm left of the bar

    """
  with_tool(() => {
    expect run_plan("-", text) == CommandResult { stdout: expected }
  })
}

test "a point is a decimal point, and the last --bar counts, even as 1e3" with scenarios {
  text = """
    saw 3 mm
    bar b 20 mm
    cut at least 1.200 mm from b as spare
    cut 100 mm from b as x
    """
  expected = """
    The plan works on every branch.
    Shortest bar: 104.2 mm. The 1000 mm bar has 895.8 mm to spare.
    Worst branch: every test passes.
    Blank spare at line 3: 1.2 mm, its stated minimum.

    Line  Piece  From  Length   Saw      Left  Condition
       3  spare  b     1.2 mm  3 mm  995.8 mm  untreated
       4  x      b     100 mm  3 mm  892.8 mm  untreated

    1000 mm = 101.2 mm in pieces + 6 mm lost to the saw + 892.8 mm left of the bar

    """
  with_tool(() => {
    expect run_plan("- --bar 50 --bar 1e3", text) == CommandResult { stdout: expected }
  })
}

test "a forgotten inner 'end' is blamed on the outer 'if failed'" with scenarios {
  text = """
    saw 3 mm
    bar b
    test t; length at least 100 mm; condition any; destroys; end
    cut 100 mm from b as x
    run t on x
    if failed
      cut 100 mm from b as y
      run t on y
      if failed
        stop
    end
    cut 100 mm from b as z
    run t on z
    """
  with_tool(() => {
    expect run_plan("-", text) == refusal("line 10: this 'if failed' has no 'end'")
  })
}

test "a file may have a byte order mark, CR LF and letters that aren't ASCII" with scenarios {
  text = """
    saw 3.175 mm
    bar Stab
    treatments geglüht
    cut 55 mm from Stab as Stück
    apply geglüht to Stab

    """
  expected = """
    The plan works on every branch.
    Shortest bar: 58.176 mm.
    Worst branch: every test passes.

    Line  Piece  From  Length       Saw      Left  Condition
       4  Stück  Stab   55 mm  3.175 mm  0.001 mm  untreated

    58.176 mm = 55 mm in pieces + 3.175 mm lost to the saw + 0.001 mm left of the bar

    """
  with_tool(() => {
    write_file("heat.plan", "\u{feff}" + text.replace("\n", "\r\n"))
    expect run_command("heat.plan") == CommandResult { stdout: expected }
  })
}
