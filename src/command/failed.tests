// Which branch `--failed` lists, and which numbers it refuses.
import server/scenarios { CommandResult, run_command }
import ../samples { coupon_plan }
import ./tool { refusal, run_plan, with_tool }

const short_bar_plan = """
  saw 3 mm
  bar sample 500 mm
  test tensile; length 120 mm; condition untreated; destroys; end
  test charpy; length 55 mm; condition untreated; destroys; end
  cut 120 mm from sample as t1
  run tensile on t1
  if failed
    cut 120 mm from sample as t2, t3
    run tensile on t2, t3
  end
  cut 55 mm from sample as c1, c2, c3
  run charpy on c1, c2, c3
  if failed
    cut 55 mm from sample as c4, c5, c6
    run charpy on c4, c5, c6
  end
  """

test "--failed lists a blank's retests, up to any stop" with scenarios {
  both_retests = """
    The plan works on every branch.
    Shortest bar: 1104 mm.
    Worst branch: every test passes.
    Blank coupon at line 14: 1104 mm, needed when tensile fails at line 17, and charpy fails at line 26.

    Cutting list when tensile fails at line 17, and charpy fails at line 26:
    Line  Piece   From     Length   Saw    Left  Condition
      14  coupon  sample  1104 mm  0 mm    0 mm  untreated
      16  t1      coupon   250 mm  3 mm  851 mm  normalized
      19  t2      coupon   250 mm  3 mm  598 mm  normalized
      19  t3      coupon   250 mm  3 mm  345 mm  normalized
      25  c1      coupon    55 mm  3 mm  287 mm  normalized
      25  c2      coupon    55 mm  3 mm  229 mm  normalized
      25  c3      coupon    55 mm  3 mm  171 mm  normalized
      28  c4      coupon    55 mm  3 mm  113 mm  normalized
      28  c5      coupon    55 mm  3 mm   55 mm  normalized
      28  c6      coupon    55 mm  0 mm    0 mm  normalized

    1104 mm = 1080 mm in pieces + 24 mm lost to the saw + 0 mm left of the bar

    """
  stopped = """
    The plan works on every branch.
    Shortest bar: 1104 mm. The 1200 mm bar has 96 mm to spare.
    Worst branch: every test passes.
    Blank coupon at line 14: 1104 mm, needed when tensile fails at line 17, and charpy fails at line 26.

    Cutting list when tensile fails at line 17, and tensile fails at line 20:
    Line  Piece   From     Length   Saw    Left  Condition
      14  coupon  sample  1104 mm  3 mm   93 mm  untreated
      16  t1      coupon   250 mm  3 mm  851 mm  normalized
      19  t2      coupon   250 mm  3 mm  598 mm  normalized
      19  t3      coupon   250 mm  3 mm  345 mm  normalized

    1200 mm = 1095 mm in pieces + 12 mm lost to the saw + 93 mm left of the bar

    """
  with_tool(() => {
    for arguments in ["- --failed 26,17", "- --failed 26 --failed none --failed 017"] {
      expect run_plan(arguments, coupon_plan) == CommandResult { stdout: both_retests }
    }

    expect run_plan("- --bar 1200 --failed 17,20,17", coupon_plan)
      == CommandResult { stdout: stopped }
  })
}

test "--failed may name a test with no 'if failed', or a branch with no cuts" with scenarios {
  text = """
    saw 1.5 mm
    bar sample
    treatments tempered
    test hardness; length at least 20 mm; condition any; harmless; end
    run hardness on sample
    if failed
      apply tempered to sample
      run hardness on sample
      if failed
        stop
      end
      cut 20.25 mm from sample as d2, d3
      run hardness on d2, d3
    else
      cut 100 mm from sample as d1
      run hardness on d1
    end
    """
  retested = """
    The plan works on every branch.
    Shortest bar: 100 mm.
    Worst branch: every test passes.

    Cutting list when hardness fails at line 9, and hardness fails at line 17:
    Line  Piece  From      Length     Saw      Left  Condition
      16  d2     sample  20.25 mm  1.5 mm  78.25 mm  tempered
      16  d3     sample  20.25 mm  1.5 mm   56.5 mm  tempered

    100 mm = 40.5 mm in pieces + 3 mm lost to the saw + 56.5 mm left of the bar

    """
  stopped = """
    The plan works on every branch.
    Shortest bar: 100 mm.
    Worst branch: every test passes.

    Cutting list when hardness fails at line 9, and hardness fails at line 12:
    No cuts.

    """
  with_tool(() => {
    expect run_plan("- --failed 9,17", text) == CommandResult { stdout: retested }
    expect run_plan("- --failed 9,12", text) == CommandResult { stdout: stopped }
  })
}

test "--failed gives a list when the bar is too short for another branch" with scenarios {
  one_retest = """
    line 19: can't cut c3 from sample: it is 15 mm long, and has to be at least 55 mm
      when tensile fails at line 14
    line 22: can't cut c4 from sample: it already ran out at line 19
      when tensile fails at line 14, and charpy fails at line 20
    line 22: can't cut c5 from sample: it already ran out at line 19
      when tensile fails at line 14, and charpy fails at line 20
    line 22: can't cut c6 from sample: it already ran out at line 19
      when tensile fails at line 14, and charpy fails at line 20

    The plan has 4 problems.
    Shortest bar: 714 mm. The 500 mm bar is 214 mm too short.
    Worst branch: tensile fails at line 14, and charpy fails at line 20. Any other test passes.

    Cutting list when charpy fails at line 20:
    Line  Piece  From    Length   Saw    Left  Condition
      13  t1     sample  120 mm  3 mm  377 mm  untreated
      19  c1     sample   55 mm  3 mm  319 mm  untreated
      19  c2     sample   55 mm  3 mm  261 mm  untreated
      19  c3     sample   55 mm  3 mm  203 mm  untreated
      22  c4     sample   55 mm  3 mm  145 mm  untreated
      22  c5     sample   55 mm  3 mm   87 mm  untreated
      22  c6     sample   55 mm  3 mm   29 mm  untreated

    500 mm = 450 mm in pieces + 21 mm lost to the saw + 29 mm left of the bar

    """
  no_retest = """
    line 16: can't cut t3 from sample: it is 49 mm long, and has to be at least 120 mm
      when tensile fails at line 14
    line 19: can't cut c1 from sample: it already ran out at line 16
      when tensile fails at line 14
    line 19: can't cut c2 from sample: it already ran out at line 16
      when tensile fails at line 14
    line 19: can't cut c3 from sample: it already ran out at line 16
      when tensile fails at line 14
    line 22: can't cut c4 from sample: the last of it was used at line 19
      when tensile passes at line 14, and charpy fails at line 20
    line 22: can't cut c5 from sample: the last of it was used at line 19
      when tensile passes at line 14, and charpy fails at line 20
    line 22: can't cut c6 from sample: the last of it was used at line 19
      when tensile passes at line 14, and charpy fails at line 20

    The plan has 7 problems.
    Shortest bar: 714 mm. The 295 mm bar is 419 mm too short.
    Worst branch: tensile fails at line 14, and charpy fails at line 20. Any other test passes.

    Cutting list when every test passes:
    Line  Piece  From    Length   Saw    Left  Condition
      13  t1     sample  120 mm  3 mm  172 mm  untreated
      19  c1     sample   55 mm  3 mm  114 mm  untreated
      19  c2     sample   55 mm  3 mm   56 mm  untreated
      19  c3     sample   55 mm  1 mm    0 mm  untreated

    295 mm = 285 mm in pieces + 10 mm lost to the saw + 0 mm left of the bar

    """
  with_tool(() => {
    expect run_plan("- --failed 20", short_bar_plan)
      == CommandResult { exit_code: 1, stdout: one_retest }
    expect run_plan("- --bar 295 --failed none", short_bar_plan)
      == CommandResult { exit_code: 1, stdout: no_retest }
  })
}

test "--failed is refused for a wrong number or a malformed list, and is in the help"
    with scenarios {
  with_tool(() => {
    for (given, lowest) in [("26,20", 20), ("99,17,18", 18), ("17,20,26", 26)] {
      expect run_plan("- --failed {given}", coupon_plan)
        == refusal("--failed: line {lowest} isn't a 'run' line that this branch reaches")
    }

    for given in ["", "17,", "-17", "none,17"] {
      expect run_plan("- --failed={given}", coupon_plan)
        == refusal("--failed has to be 'none', or whole numbers separated by commas (see --help)")
    }

    expect run_command("--help").stdout.contains("--failed LINES")
  })
}

test "--failed follows a retest inside an 'else'" with scenarios {
  text = """
    saw 3 mm
    bar b
    test hardness; length at least 20 mm; condition any; harmless; end
    run hardness on b
    if failed
      run hardness on b
      if failed
        stop
      else
        cut 90 mm from b as p
      end
    else
      run hardness on b
      if failed
        cut 30 mm from b as q
        cut 20 mm from q as r
        run hardness on r
      else
        cut 40 mm from b as s
      end
    end
    cut 25 mm from b as last
    """
  expected = """
    The plan works on every branch.
    Shortest bar: 118 mm.
    Worst branch: hardness fails at line 8. Any other test passes.

    Cutting list when hardness fails at line 17, and hardness fails at line 21:
    Line  Piece  From  Length   Saw   Left  Condition
      19  q      b      30 mm  3 mm  85 mm  untreated
      20  r      q      20 mm  3 mm   7 mm  untreated
      26  last   b      25 mm  3 mm  57 mm  untreated

    118 mm = 52 mm in pieces + 9 mm lost to the saw + 57 mm left of the bar

    """
  with_tool(() => {
    expect run_plan("- --failed 21 --failed none --failed 017", text)
      == CommandResult { stdout: expected }
  })
}
