// The report for a plan with blanks.
import server/scenarios { CommandResult, run_command }
import ../samples { coupon_plan, sample }
import ./tool { refusal, run_plan, with_tool }

test "a coupon holds all of its retests, and a short bar doesn't shrink it" with scenarios {
  expected = """
    The plan works on every branch.
    Shortest bar: 1104 mm.
    Worst branch: every test passes.
    Blank coupon at line 14: 1104 mm, needed when tensile fails at line 17, and charpy fails at line 26.

    Line  Piece   From     Length   Saw    Left  Condition
      14  coupon  sample  1104 mm  0 mm    0 mm  untreated
      16  t1      coupon   250 mm  3 mm  851 mm  normalized
      25  c1      coupon    55 mm  3 mm  793 mm  normalized
      25  c2      coupon    55 mm  3 mm  735 mm  normalized
      25  c3      coupon    55 mm  3 mm  677 mm  normalized

    1104 mm = 1092 mm in pieces + 12 mm lost to the saw + 0 mm left of the bar

    """
  too_short = """
    line 14: can't cut coupon from sample: it is 1100 mm long, and has to be at least 1104 mm

    The plan has 1 problem.
    Shortest bar: 1104 mm. The 1100 mm bar is 4 mm too short.
    Worst branch: every test passes.
    Blank coupon at line 14: 1104 mm, needed when tensile fails at line 17, and charpy fails at line 26.

    """
  with_tool(() => {
    expect run_plan("-", coupon_plan) == CommandResult { stdout: expected }
    expect run_plan("- --bar 1100", coupon_plan)
      == CommandResult { exit_code: 1, stdout: too_short }
  })
}

test "a blank keeps its length whatever bar is checked" with scenarios {
  text = sample("cut enough from b as k; cut 100 mm from k as x, y")
  with_tool(() => {
    expect run_command("- --bar 500", input: text).stdout.contains("k      b     203 mm")
    expect run_command("- --bar 200", input: text).stdout
      .starts_with("line 101: can't cut k from b: it is 200 mm long, and has to be at least 203 mm")
  })
}

test "a blank is cut from a blank" with scenarios {
  text = """
    saw 3 mm
    bar sample 700 mm
    treatments normalized, aged
    test tensile; length 250 mm; condition normalized; destroys; end
    test charpy; length 55 mm; condition normalized, aged; destroys; end
    cut enough from sample as coupon
    apply normalized to coupon
    cut enough from coupon as strip
    apply aged to strip
    cut 55 mm from strip as c1
    run charpy on c1
    if failed
      cut 55 mm from strip as c2, c3
      run charpy on c2, c3
    end
    cut 250 mm from coupon as t1
    run tensile on t1
    if failed
      cut 250 mm from coupon as t2
      run tensile on t2
    end
    """
  expected = """
    The plan works on every branch.
    Shortest bar: 677 mm. The 700 mm bar has 23 mm to spare.
    Worst branch: every test passes.
    Blank coupon at line 14: 677 mm, needed when tensile fails at line 25.
    Blank strip at line 16: 171 mm, needed when charpy fails at line 19.

    Line  Piece   From    Length   Saw    Left  Condition
      14  coupon  sample  677 mm  3 mm   20 mm  untreated
      16  strip   coupon  171 mm  3 mm  503 mm  normalized
      18  c1      strip    55 mm  3 mm  113 mm  normalized then aged
      24  t1      coupon  250 mm  3 mm  250 mm  normalized

    700 mm = 668 mm in pieces + 12 mm lost to the saw + 20 mm left of the bar

    """
  with_tool(() => {
    expect run_plan("-", text) == CommandResult { stdout: expected }
  })
}

test "a minimum sets the length unless the need is greater" with scenarios {
  text = """
    saw 3 mm
    bar sample
    treatments normalized
    test charpy; length 55 mm; condition normalized; destroys; end
    cut at least 113 mm from sample as a, b, c, spare
    apply normalized to a, b, c
    cut 55 mm from a as a1
    cut 55 mm from b as b1, b2
    cut 55 mm from c as c1, c2, c3
    run charpy on a1, b1, b2, c1, c2, c3
    """
  expected = """
    The plan works on every branch.
    Shortest bar: 519 mm.
    Worst branch: every test passes.
    Blank a at line 9: 113 mm, its stated minimum.
    Blank b at line 9: 113 mm, its stated minimum.
    Blank c at line 9: 171 mm, needed when every later test passes.
    Blank spare at line 9: 113 mm, its stated minimum.

    Line  Piece  From    Length   Saw    Left  Condition
       9  a      sample  113 mm  3 mm  403 mm  untreated
       9  b      sample  113 mm  3 mm  287 mm  untreated
       9  c      sample  171 mm  3 mm  113 mm  untreated
       9  spare  sample  113 mm  0 mm    0 mm  untreated
      11  a1     a        55 mm  3 mm   55 mm  normalized
      12  b1     b        55 mm  3 mm   55 mm  normalized
      12  b2     b        55 mm  0 mm    0 mm  normalized
      13  c1     c        55 mm  3 mm  113 mm  normalized
      13  c2     c        55 mm  3 mm   55 mm  normalized
      13  c3     c        55 mm  0 mm    0 mm  normalized

    519 mm = 498 mm in pieces + 21 mm lost to the saw + 0 mm left of the bar

    """
  with_tool(() => {
    expect run_plan("-", text) == CommandResult { stdout: expected }
  })
}

test "a blank is cut inside a retest" with scenarios {
  text = """
    saw 3 mm
    bar sample
    treatments normalized
    test charpy; length 55 mm; condition normalized; destroys; end
    test hardness; length at least 20.5 mm; condition any; harmless; end
    cut enough from sample as disc
    run hardness on disc
    if failed
      cut enough from sample as second
      apply normalized to second
      cut 55 mm from second as c1
      run charpy on c1
      if failed
        cut 55 mm from second as c2
        run charpy on c2
        stop
      end
      run hardness on second
      if failed
        cut 55 mm from second as c3
        run charpy on c3
      end
    end
    """
  expected = """
    The plan works on every branch.
    Shortest bar: 136.5 mm.
    Worst branch: hardness fails at line 15. Any other test passes.
    Blank disc at line 14: 20.5 mm, needed when every later test passes.
    Blank second at line 17: 113 mm, needed when hardness fails at line 26.

    Line  Piece   From     Length   Saw    Left  Condition
      14  disc    sample  20.5 mm  3 mm  113 mm  untreated
      17  second  sample   113 mm  0 mm    0 mm  untreated
      19  c1      second    55 mm  3 mm   55 mm  normalized

    136.5 mm = 130.5 mm in pieces + 6 mm lost to the saw + 0 mm left of the bar

    """
  with_tool(() => {
    expect run_plan("-", text) == CommandResult { stdout: expected }
  })
}

test "a test can find a blank too long" with scenarios {
  text = """
    saw 3 mm
    bar sample
    treatments normalized
    test charpy; length 55 mm; condition normalized; destroys; end
    test bend; length 150 to 200 mm; condition normalized; destroys; end
    cut enough from sample as coupon
    apply normalized to coupon
    cut 55 mm from coupon as c1
    run charpy on c1
    if failed
      cut 55 mm from coupon as c2
      run charpy on c2
    end
    run bend on coupon
    cut 55 mm from coupon as c3
    """
  expected = """
    line 22: can't run bend on coupon: it is 208 mm long, and has to be at most 200 mm
      when charpy passes at line 17
    line 23: can't cut c3 from coupon: it was destroyed by bend at line 22

    The plan has 2 problems.
    Shortest bar: 266 mm.
    Worst branch: every test passes.
    Blank coupon at line 14: 266 mm, needed when charpy fails at line 17.

    """
  with_tool(() => {
    expect run_plan("-", text) == CommandResult { exit_code: 1, stdout: expected }
  })
}

test "a piece with a fixed length doesn't grow to hold a blank" with scenarios {
  text = """
    saw 3 mm
    bar sample
    treatments normalized
    test charpy; length 55 mm; condition normalized; destroys; end
    cut 100 mm from sample as block
    cut enough from block as strip
    apply normalized to strip
    cut 55 mm from strip as c1
    run charpy on c1
    if failed
      cut 55 mm from strip as c2
      run charpy on c2
    end
    """
  expected = """
    line 10: can't cut strip from block: it is 100 mm long, and has to be at least 113 mm

    The plan has 1 problem.
    Shortest bar: 100 mm.
    Worst branch: every test passes.
    Blank strip at line 10: 113 mm, needed when charpy fails at line 13.

    """
  with_tool(() => {
    expect run_plan("-", text) == CommandResult { exit_code: 1, stdout: expected }
  })
}

test "a blank that's only treated is refused" with scenarios {
  text = """
    saw 3 mm
    bar sample
    treatments normalized
    test charpy; length 55 mm; condition normalized; destroys; end
    cut enough from sample as coupon, witness
    apply normalized to coupon, witness
    cut 55 mm from coupon as c1
    run charpy on c1
    """
  with_tool(() => {
    expect run_plan("-", text) == refusal(
      "line 9: can't tell how long 'witness' has to be, since no branch from here cuts from it or tests it"
    )
  })
}
