// These tests run the real main on a simulated machine.
import random
import tasks
import server/scenarios { CommandResult, run_command, write_file }
import ./cases { Kind, kind_of }
import ./checker { Problem }
import ./command/tool { refusal, run_plan, with_tool }
import ./length { Mm, show }
import ./model
import ./plan { Plan, Work }
import ./samples { acceptance, coupon_plan, mistakes, retest, sample, test_t, with_blanks }

test "a plan that works" with scenarios {
  with_tool(() => {
    write_file("plan", sample(retest))
    expect run_command("plan") == CommandResult {
      stdout: """
        The plan works on every branch.
        Shortest bar: 203 mm.
        Worst branch: pull fails at line 102. Any other test passes.

        Line  Piece  From  Length   Saw    Left  Condition
         101  x      b     100 mm  3 mm  100 mm  untreated
         104  y      b     100 mm  0 mm    0 mm  untreated

        203 mm = 200 mm in pieces + 3 mm lost to the saw + 0 mm left of the bar

        """,
    }

    expect run_command("-", input: sample("run scan on b")).stdout
      == "The plan works on every branch.\nShortest bar: 20 mm.\nWorst branch: every test passes.\n"
  })
}

test "the bar's length comes from the plan, unless the command gives one" with scenarios {
  with_tool(() => {
    write_file("plan", sample(retest).replace("bar b", "bar b 150 mm"))
    expect run_command("plan") == CommandResult {
      exit_code: 1,
      stdout: """
        line 104: can't cut y from b: it is 47 mm long, and has to be at least 100 mm
          when pull fails at line 102

        The plan has 1 problem.
        Shortest bar: 203 mm. The 150 mm bar is 53 mm too short.
        Worst branch: pull fails at line 102. Any other test passes.

        """,
    }

    longer = run_command("plan --bar 210.5")
    expect longer.exit_code == 0 and longer.stdout.contains("The 210.5 mm bar has 7.5 mm to spare.")
  })
}

test "each kind of problem has its own words" with scenarios {
  steps = [
    "cut 100 mm from b as x; run bend on x; if failed; cut 55 mm from x as y; end",
    "run notch on y; apply aged to y",
    "cut 200 mm from b as z; run bend on z; cut 200 mm from z as w; run scan on z",
    "cut 201 mm from w as p, q",
  ]
  expected = """
    line 106: can't run notch on y: it is cut at line 104, which is skipped
      when bend passes at line 102
    line 106: can't run notch on y: it is bent, and has to be quenched then tempered
      when bend fails at line 102
    line 107: can't apply aged to y: it is cut at line 104, which is skipped
      when bend passes at line 102
    line 107: can't apply aged to y: it was destroyed by notch at line 106
      when bend fails at line 102
    line 109: can't run bend on z: it is 200 mm long, and has to be at most 150 mm
    line 111: can't run scan on z: the last of it was used at line 110
    line 112: can't cut p from w: it is 200 mm long, and has to be at least 201 mm
    line 112: can't cut q from w: it already ran out at line 112

    The plan has 8 problems.
    Shortest bar: 303 mm.
    Worst branch: every test passes.

    """
  with_tool(() => {
    expect run_command("-", input: sample(steps.join(";")))
      == CommandResult { exit_code: 1, stdout: expected }
  })
}

test "a retest from a destroyed bar doesn't call for a longer one" with scenarios {
  text = sample("run pull on b; if failed; cut 150 mm from b as x; end")
  expected = """
    line 103: can't cut x from b: it was destroyed by pull at line 101
      when pull fails at line 101

    The plan has 1 problem.
    Shortest bar: 100 mm.
    Worst branch: every test passes.

    """
  with_tool(() => {
    expect run_command("-", input: text) == CommandResult { exit_code: 1, stdout: expected }
    expect not run_command("- --bar 100", input: text).stdout.contains("too short")
  })
}

test "input that can't be checked exits with 2" with scenarios {
  with_tool(() => {
    write_file("binary", [u8(0xff)])
    expect run_command("binary") == refusal("the plan isn't UTF-8 text")
    expect run_command("missing") == refusal("\"missing\": no such file or folder")
    expect run_command("-", input: sample("run pul on b"))
      == refusal("line 101: no test is named 'pul'")
    expect run_command("-", input: sample("cut 9000000000000000 mm from b as x, y"))
      == refusal("line 101: the lengths add up to too much to count")
    expect run_command("-", input: sample("cut enough from b as k, witness; run scan on k"))
      == refusal(
        "line 101: can't tell how long 'witness' has to be, since no branch from here cuts from it or tests it"
      )
    for arguments in ["", "- --bar 0", "- --bar -5", "- --bar 1.0001", "- --bar long"] {
      expect run_command(arguments, input: sample(retest)).exit_code == 2
    }
  })
}

test "the examples" with scenarios {
  with_tool(() => {
    write_file("acceptance", acceptance)
    write_file("mistakes", mistakes)
    expect run_command("acceptance --bar 867").exit_code == 0
    expect run_command("acceptance --bar 866.999").stdout.starts_with("line 54: can't cut t3")
    expect run_command("mistakes").stdout
      .contains("The plan has 3 problems.\nShortest bar: 489 mm.")
  })
}

test "the example with blanks" with scenarios {
  expected = """
    The plan works on every branch.
    Shortest bar: 1407 mm. The 1500 mm bar has 93 mm to spare.
    Worst branch: every test passes.
    Blank spare at line 18: 300 mm, its stated minimum.
    Blank coupon at line 19: 1104 mm, needed when tensile fails at line 23.
    Blank strip at line 29: 345 mm, needed when charpy fails at line 32.
    """
  with_tool(() => {
    write_file("blanks", with_blanks)
    expect run_command("blanks").stdout.starts_with(expected)
  })
}

test "the cutting list follows pieces that are cut from pieces, and each one's condition"
    with scenarios {
  expected = """
    The plan works on every branch.
    Shortest bar: 867 mm. The 900 mm bar has 33 mm to spare.
    Worst branch: charpy fails at line 44, and tensile fails at line 51. Any other test passes.

    Line  Piece  From    Length   Saw    Left  Condition
      31  b1     sample  150 mm  3 mm  747 mm  untreated
      42  blank  sample  171 mm  3 mm  573 mm  quenched then tempered
      43  c1     blank    55 mm  3 mm  113 mm  quenched then tempered
      43  c2     blank    55 mm  3 mm   55 mm  quenched then tempered
      43  c3     blank    55 mm  0 mm    0 mm  quenched then tempered
      46  c4     sample   55 mm  3 mm  515 mm  quenched then tempered
      46  c5     sample   55 mm  3 mm  457 mm  quenched then tempered
      46  c6     sample   55 mm  3 mm  399 mm  quenched then tempered
      50  t1     sample  120 mm  3 mm  276 mm  quenched then tempered
      54  t2     sample  120 mm  3 mm  153 mm  quenched then tempered then tempered
      54  t3     sample  120 mm  3 mm   30 mm  quenched then tempered then tempered

    900 mm = 840 mm in pieces + 30 mm lost to the saw + 30 mm left of the bar

    """
  with_tool(() => {
    write_file("acceptance", acceptance)
    expect run_command("acceptance") == CommandResult { stdout: expected }
  })
}

type Damage = drop_line(u8) | swap_lines(u8, u8) | copy_line(u8, u8) | set_byte(u16, u8)

test "a damaged plan is checked or refused, with no panic or hang" (damages: List<Damage>) {
  example = each(acceptance, with_blanks)
  var lines = example.split('\n').list().map(line => copy line)
  for damage in damages.first_items(4) {
    match damage {
      :drop_line(at) => lines[Int(at) % lines.size].clear()
      :swap_lines(a, b) => lines.swap(Int(a) % lines.size, Int(b) % lines.size)
      :copy_line(from, to) => lines.insert(Int(to) % lines.size, lines[Int(from) % lines.size])
      :set_byte(at, byte) => {
        edit line = lines[Int(at) % lines.size]
        if not line.is_empty() { line[Int(at) % line.size] = byte }
      }
    }
  }

  text = lines.join("\n").utf8_lossy()
  _ = tasks.isolated(limits: tasks.Limits { cpu: :total(5s), memory: 1 << 28 }, () => {
    (review(text, none, []).output.size catch parser.Invalid(_) { 0 }) catch blanks.Unused(_) { 0 }
  })
}

test "--failed lists a blank's retests, up to any stop" with scenarios {
  both_retests = """
    The plan works on every branch.
    Shortest bar: 1104 mm.
    Worst branch: every test passes.
    Blank coupon at line 14: 1104 mm, needed when tensile fails at line 17, and charpy fails at line 26.

    Cutting list when tensile fails at line 17, and charpy fails at line 26:
    Line  Piece   From     Length   Saw    Left  Condition
      14  coupon  sample  1104 mm  0 mm    0 mm  untreated
      16  t1      coupon   250 mm  3 mm  851 mm  normalized
      19  t2      coupon   250 mm  3 mm  598 mm  normalized
      19  t3      coupon   250 mm  3 mm  345 mm  normalized
      25  c1      coupon    55 mm  3 mm  287 mm  normalized
      25  c2      coupon    55 mm  3 mm  229 mm  normalized
      25  c3      coupon    55 mm  3 mm  171 mm  normalized
      28  c4      coupon    55 mm  3 mm  113 mm  normalized
      28  c5      coupon    55 mm  3 mm   55 mm  normalized
      28  c6      coupon    55 mm  0 mm    0 mm  normalized

    1104 mm = 1080 mm in pieces + 24 mm lost to the saw + 0 mm left of the bar

    """
  stopped = """
    The plan works on every branch.
    Shortest bar: 1104 mm. The 1200 mm bar has 96 mm to spare.
    Worst branch: every test passes.
    Blank coupon at line 14: 1104 mm, needed when tensile fails at line 17, and charpy fails at line 26.

    Cutting list when tensile fails at line 17, and tensile fails at line 20:
    Line  Piece   From     Length   Saw    Left  Condition
      14  coupon  sample  1104 mm  3 mm   93 mm  untreated
      16  t1      coupon   250 mm  3 mm  851 mm  normalized
      19  t2      coupon   250 mm  3 mm  598 mm  normalized
      19  t3      coupon   250 mm  3 mm  345 mm  normalized

    1200 mm = 1095 mm in pieces + 12 mm lost to the saw + 93 mm left of the bar

    """
  with_tool(() => {
    for arguments in ["- --failed 26,17", "- --failed 26 --failed none --failed 017"] {
      expect run_plan(arguments, coupon_plan) == CommandResult { stdout: both_retests }
    }

    expect run_plan("- --bar 1200 --failed 17,20,17", coupon_plan)
      == CommandResult { stdout: stopped }
  })
}

const short_bar_plan = """
  saw 3 mm
  bar sample 500 mm
  test tensile; length 120 mm; condition untreated; destroys; end
  test charpy; length 55 mm; condition untreated; destroys; end
  cut 120 mm from sample as t1
  run tensile on t1
  if failed
    cut 120 mm from sample as t2, t3
    run tensile on t2, t3
  end
  cut 55 mm from sample as c1, c2, c3
  run charpy on c1, c2, c3
  if failed
    cut 55 mm from sample as c4, c5, c6
    run charpy on c4, c5, c6
  end
  """

test "--failed gives a list when the bar is too short for another branch" with scenarios {
  one_retest = """
    line 19: can't cut c3 from sample: it is 15 mm long, and has to be at least 55 mm
      when tensile fails at line 14
    line 22: can't cut c4 from sample: it already ran out at line 19
      when tensile fails at line 14, and charpy fails at line 20
    line 22: can't cut c5 from sample: it already ran out at line 19
      when tensile fails at line 14, and charpy fails at line 20
    line 22: can't cut c6 from sample: it already ran out at line 19
      when tensile fails at line 14, and charpy fails at line 20

    The plan has 4 problems.
    Shortest bar: 714 mm. The 500 mm bar is 214 mm too short.
    Worst branch: tensile fails at line 14, and charpy fails at line 20. Any other test passes.

    Cutting list when charpy fails at line 20:
    Line  Piece  From    Length   Saw    Left  Condition
      13  t1     sample  120 mm  3 mm  377 mm  untreated
      19  c1     sample   55 mm  3 mm  319 mm  untreated
      19  c2     sample   55 mm  3 mm  261 mm  untreated
      19  c3     sample   55 mm  3 mm  203 mm  untreated
      22  c4     sample   55 mm  3 mm  145 mm  untreated
      22  c5     sample   55 mm  3 mm   87 mm  untreated
      22  c6     sample   55 mm  3 mm   29 mm  untreated

    500 mm = 450 mm in pieces + 21 mm lost to the saw + 29 mm left of the bar

    """
  no_retest = """
    line 16: can't cut t3 from sample: it is 49 mm long, and has to be at least 120 mm
      when tensile fails at line 14
    line 19: can't cut c1 from sample: it already ran out at line 16
      when tensile fails at line 14
    line 19: can't cut c2 from sample: it already ran out at line 16
      when tensile fails at line 14
    line 19: can't cut c3 from sample: it already ran out at line 16
      when tensile fails at line 14
    line 22: can't cut c4 from sample: the last of it was used at line 19
      when tensile passes at line 14, and charpy fails at line 20
    line 22: can't cut c5 from sample: the last of it was used at line 19
      when tensile passes at line 14, and charpy fails at line 20
    line 22: can't cut c6 from sample: the last of it was used at line 19
      when tensile passes at line 14, and charpy fails at line 20

    The plan has 7 problems.
    Shortest bar: 714 mm. The 295 mm bar is 419 mm too short.
    Worst branch: tensile fails at line 14, and charpy fails at line 20. Any other test passes.

    Cutting list when every test passes:
    Line  Piece  From    Length   Saw    Left  Condition
      13  t1     sample  120 mm  3 mm  172 mm  untreated
      19  c1     sample   55 mm  3 mm  114 mm  untreated
      19  c2     sample   55 mm  3 mm   56 mm  untreated
      19  c3     sample   55 mm  1 mm    0 mm  untreated

    295 mm = 285 mm in pieces + 10 mm lost to the saw + 0 mm left of the bar

    """
  with_tool(() => {
    expect run_plan("- --failed 20", short_bar_plan)
      == CommandResult { exit_code: 1, stdout: one_retest }
    expect run_plan("- --bar 295 --failed none", short_bar_plan)
      == CommandResult { exit_code: 1, stdout: no_retest }
  })
}

test "--failed leaves out the cuts that its own branch can't make, and says so" with scenarios {
  steps = [
    "cut 100 mm from b as x, k; run pull on x; if failed",
    "cut 20 mm from x as reused; cut 101 mm from k as long; cut 10 mm from k as short",
    "cut 5 mm from long as orphan; run scan on long; if failed; cut 30 mm from b as y; end; end",
  ]
  expected = """
    Cutting list when pull fails at line 102, and scan fails at line 108:
    Incomplete. Cuts left out: 4 of 7.
    Line  Piece  From  Length   Saw    Left  Condition
     101  x      b     100 mm  3 mm  133 mm  untreated
     101  k      b     100 mm  3 mm   30 mm  untreated
     110  y      b      30 mm  0 mm    0 mm  untreated

    236 mm = 230 mm in pieces + 6 mm lost to the saw + 0 mm left of the bar

    Problems on this branch:
    line 104: can't cut reused from x: it was destroyed by pull at line 102
    line 105: can't cut long from k: it is 100 mm long, and has to be at least 101 mm
    line 106: can't cut short from k: it already ran out at line 105

    """
  all_left_out = """
    Cutting list when every test passes:
    Incomplete. Cuts left out: 2 of 2.

    Problems on this branch:
    line 101: can't cut x from b: it is 99 mm long, and has to be at least 100 mm
    line 101: can't cut k from b: it already ran out at line 101

    """
  with_tool(() => {
    write_file("plan", sample(steps.join(";")))
    partial = run_command("plan --failed 102,108")
    expect partial.exit_code == 1 and partial.stdout.ends_with(expected)
    expect partial.stderr
      == "steelplan: the list leaves out 4 cuts that can't be made on this branch, "
        + "starting with reused at line 104\n"

    empty = run_command("plan --bar 99 --failed none")
    expect empty.exit_code == 1 and empty.stdout.ends_with(all_left_out)
    expect empty.stderr.contains("leaves out 2 cuts")

    // An unsuitable specimen is a problem, but it costs no cut.
    whole = run_command("- --failed 102", input: sample("cut 90 mm from b as x; run pull on x"))
    expect whole.exit_code == 1 and whole.stderr == ""
  })
}

test "--failed may name a test with no 'if failed', or a branch with no cuts" with scenarios {
  text = """
    saw 1.5 mm
    bar sample
    treatments tempered
    test hardness; length at least 20 mm; condition any; harmless; end
    run hardness on sample
    if failed
      apply tempered to sample
      run hardness on sample
      if failed
        stop
      end
      cut 20.25 mm from sample as d2, d3
      run hardness on d2, d3
    else
      cut 100 mm from sample as d1
      run hardness on d1
    end
    """
  retested = """
    The plan works on every branch.
    Shortest bar: 100 mm.
    Worst branch: every test passes.

    Cutting list when hardness fails at line 9, and hardness fails at line 17:
    Line  Piece  From      Length     Saw      Left  Condition
      16  d2     sample  20.25 mm  1.5 mm  78.25 mm  tempered
      16  d3     sample  20.25 mm  1.5 mm   56.5 mm  tempered

    100 mm = 40.5 mm in pieces + 3 mm lost to the saw + 56.5 mm left of the bar

    """
  stopped = """
    The plan works on every branch.
    Shortest bar: 100 mm.
    Worst branch: every test passes.

    Cutting list when hardness fails at line 9, and hardness fails at line 12:
    No cuts.

    """
  with_tool(() => {
    expect run_plan("- --failed 9,17", text) == CommandResult { stdout: retested }
    expect run_plan("- --failed 9,12", text) == CommandResult { stdout: stopped }
  })
}

test "--failed is refused for a wrong number or a malformed list, and is in the help"
    with scenarios {
  with_tool(() => {
    for (given, lowest) in [("26,20", 20), ("99,17,18", 18), ("17,20,26", 26)] {
      expect run_plan("- --failed {given}", coupon_plan)
        == refusal("--failed: line {lowest} isn't a 'run' line that this branch reaches")
    }

    for given in ["", "17,", "-17", "none,17"] {
      expect run_plan("- --failed={given}", coupon_plan)
        == refusal("--failed has to be 'none', or whole numbers separated by commas (see --help)")
    }

    expect run_command("--help").stdout.contains("--failed LINES")
  })
}

test "--failed changes nothing above the list, nor the exit code" {
  var working = 0, failing = 0
  for seed in 0..1500 {
    var rng = random.new(u64(seed))
    var sketch = model.random_sketch_with_blanks(edit rng)
    _ = sketch.size_blanks() catch _ { continue }
    bar = PositiveLength.of(Mm(rng.below(60)))
    given = sketch.random_failures(edit rng).map(line => "{line}") + ["none"]

    plain = review(sketch.text(), bar, [])
    picked = review(sketch.text(), bar, given.filter_map(text => named.Lines.read(text)))
    expect picked.exit == plain.exit and plain.warning is none
    expect picked.output.starts_with(
      plain.output.cut_text("\nLine  Piece").0 + "\nCutting list when "
    )
    if plain.exit is :works { working += 1 } else { failing += 1 }
  }

  expect working >= 100 and failing >= 100
}

test "a '#' hides neither the bar's length nor a line's other pieces" with scenarios {
  (text, line) = each(
    ("saw 3 mm;bar heat #A471 150 mm;cut 100 mm from heat as x, y", 2),
    ("saw 3 mm;bar heat # 4471 150 mm;cut 100 mm from heat as x, y", 2),
    ("saw 3 mm;bar b 150 mm;cut 100 mm from b as s #A, s #B, s #C", 3),
  )
  with_tool(() => {
    refused = run_plan("-", text)
    expect refused.exit_code == 2 and refused.stdout == ""
    expect refused.stderr.starts_with("steelplan: line {line}: ")
  })
}

test "a range isn't counted as one specimen" with scenarios {
  text = "saw 3 mm; bar b; {test_t}; cut 100 mm from b as c1-c3; run t on c1-c3"
  with_tool(() => {
    expect run_plan("- --bar 150", text) == refusal(
      "line 8: 'c1-c3' looks like a range: write out each name, with commas between them, "
        + "or if it's one piece, join its parts with '_'"
    )
  })
}

test "comments and names that only come close to those are accepted" with scenarios {
  text = """
    #Heat 4471
    saw 3 mm # 3 mm blade, machine #A
    bar b # as rolled
      #2 is the order
    cut 50 mm from b as c1-3, H4471-2, a1-b2 #
    """
  expected = """
    The plan works on every branch.
    Shortest bar: 156 mm.
    Worst branch: every test passes.

    Line  Piece    From  Length   Saw    Left  Condition
       5  c1-3     b      50 mm  3 mm  103 mm  untreated
       5  H4471-2  b      50 mm  3 mm   50 mm  untreated
       5  a1-b2    b      50 mm  0 mm    0 mm  untreated

    156 mm = 150 mm in pieces + 6 mm lost to the saw + 0 mm left of the bar

    """
  with_tool(() => {
    expect run_plan("-", text) == CommandResult { stdout: expected }
  })
}

test "a partial list says so, and a piece that ran out gives no later cuts" with scenarios {
  text = """
    saw 3 mm
    bar sample 500 mm
    test tensile; length 120 mm; condition untreated; destroys; end
    test charpy; length 55 mm; condition untreated; destroys; end
    cut 150 mm from sample as spare
    cut 171 mm from sample as blank
    cut 55 mm from blank as c1, c2, c3
    run charpy on c1, c2, c3
    cut 120 mm from sample as t1
    run tensile on t1
    """
  expected = """
    line 14: can't cut blank from sample: it is 167 mm long, and has to be at least 171 mm
    line 17: can't cut t1 from sample: it already ran out at line 14

    The plan has 2 problems.
    Shortest bar: 447 mm. The 320 mm bar is 127 mm too short.
    Worst branch: every test passes.

    Cutting list when every test passes:
    Incomplete. Cuts left out: 5 of 6.
    Line  Piece  From    Length   Saw    Left  Condition
      13  spare  sample  150 mm  3 mm  167 mm  untreated

    320 mm = 150 mm in pieces + 3 mm lost to the saw + 167 mm left of the bar

    Problems on this branch:
    line 14: can't cut blank from sample: it is 167 mm long, and has to be at least 171 mm
    line 17: can't cut t1 from sample: it already ran out at line 14

    """
  with_tool(() => {
    expect run_plan("- --bar 320 --failed none", text) == CommandResult {
      exit_code: 1,
      stdout: expected,
      stderr: "steelplan: the list leaves out 5 cuts that can't be made on this branch, "
        + "starting with blank at line 14\n",
    }
  })
}

test "a branch whose cuts are all left out isn't said to have none" with scenarios {
  text = """
    saw 3 mm; bar b; {test_t}
    cut 100 mm from b as x; run t on x
    if failed; cut 100 mm from b as y; run t on y; end
    """
  expected = """
    line 8: can't cut x from b: it is 90 mm long, and has to be at least 100 mm
    line 11: can't cut y from b: it already ran out at line 8
      when t fails at line 9

    The plan has 2 problems.
    Shortest bar: 203 mm. The 90 mm bar is 113 mm too short.
    Worst branch: t fails at line 9. Any other test passes.

    Cutting list when t fails at line 9:
    Incomplete. Cuts left out: 2 of 2.

    Problems on this branch:
    line 8: can't cut x from b: it is 90 mm long, and has to be at least 100 mm
    line 11: can't cut y from b: it already ran out at line 8

    """
  with_tool(() => {
    expect run_plan("- --bar 90 --failed 9", text) == CommandResult {
      exit_code: 1,
      stdout: expected,
      stderr: "steelplan: the list leaves out 2 cuts that can't be made on this branch, "
        + "starting with x at line 8\n",
    }
  })
}

test "the named branch's problem is shown, though the report blames another branch" with scenarios {
  text = """
    saw 3 mm; bar b; treatments q, w
    test t; length at least 100 mm; condition untreated; destroys; end
    cut 100 mm from b as x, y
    run t on x; if failed; apply q to b; end
    run t on y; if failed; apply w to b; end
    cut 100 mm from b as z; run t on z
    """
  expected = """
    line 19: can't run t on z: it is q, and has to be untreated
      when t fails at line 10, and t passes at line 14

    The plan has 1 problem.
    Shortest bar: 306 mm.
    Worst branch: every test passes.

    Cutting list when t fails at line 14:
    Line  Piece  From  Length   Saw    Left  Condition
       9  x      b     100 mm  3 mm  203 mm  untreated
       9  y      b     100 mm  3 mm  100 mm  untreated
      18  z      b     100 mm  0 mm    0 mm  w

    306 mm = 300 mm in pieces + 6 mm lost to the saw + 0 mm left of the bar

    Problems on this branch:
    line 19: can't run t on z: it is w, and has to be untreated

    """
  with_tool(() => {
    expect run_plan("- --failed 14", text) == CommandResult { exit_code: 1, stdout: expected }
  })
}

test "a branch with no cuts shows its problems too, a piece's length before its condition"
    with scenarios {
  expected = """
    Cutting list when every test passes:
    No cuts.

    Problems on this branch:
    line 101: can't run notch on b: it is 60 mm long, and has to be at most 55 mm
    line 101: can't run notch on b: it is untreated, and has to be quenched then tempered
    line 102: can't apply aged to b: it was destroyed by notch at line 101

    """
  text = sample("run notch on b; apply aged to b")
  with_tool(() => {
    expect run_command("- --bar 60 --failed none", input: text).stdout.ends_with(expected)
  })
}

test "a skipped piece is a problem on the named branch, and one that couldn't be cut isn't checked"
    with scenarios {
  expected = """
    203 mm = 100 mm in pieces + 3 mm lost to the saw + 100 mm left of the bar

    Problems on this branch:
    line 106: can't cut z from y: it is cut at line 104, which is skipped
    line 107: can't run scan on y: it is cut at line 104, which is skipped

    """
  text = sample("{retest}; cut 5 mm from y as z; run scan on z, y")
  with_tool(() => {
    expect run_command("- --failed none", input: text).stdout.ends_with(expected)
  })
}

test "destroyed steel isn't called left of the bar" with scenarios {
  text = "saw 3 mm; bar b; {test_t}; cut 100 mm from b as x; run t on x; run t on b"
  summary = """
    The plan works on every branch.
    Shortest bar: 203 mm. The 400 mm bar has 197 mm to spare.
    Worst branch: every test passes.

    """
  list = """
    Line  Piece  From  Length   Saw    Left  Condition
       8  x      b     100 mm  3 mm  297 mm  untreated

    400 mm = 100 mm in pieces + 3 mm lost to the saw + 297 mm destroyed by t at line 10

    """
  with_tool(() => {
    expect run_plan("- --bar 400", text) == CommandResult { stdout: "{summary}\n{list}" }
    expect run_plan("- --bar 400 --failed none", text)
      == CommandResult { stdout: "{summary}\nCutting list when every test passes:\n{list}" }
  })
}

test "a test of a bar that's destroyed, used up or run out doesn't change the closing line"
    with scenarios {
  (step, ending) = each(
    ("run notch on b", "297 mm destroyed by notch at line 102"),
    ("cut 297 mm from b as y", "0 mm left of the bar"),
    ("cut 298 mm from b as y", "297 mm left of the bar"),
  )
  text = sample("cut 100 mm from b as x; {step}; run pull on b")
  with_tool(() => {
    expect run_command("- --bar 400 --failed none", input: text).stdout
      .contains("lost to the saw + {ending}\n")
  })
}

// All that's printed under a named list's heading, and the model's account of that branch.
type Listed { text: Text, sketch: model.Sketch, bar: PositiveLength, branch: model.Branch }

// Returns none if the plan has an unused blank.
fn list_random_branch(seed: Int) -> Listed? {
  var rng = random.new(u64(seed))
  var sketch = if seed % 4 == 0 {
    model.random_sketch_with_blanks(edit rng)
  } else {
    model.random_sketch(edit rng)
  }

  _ = sketch.size_blanks() catch model.UnusedBlank(_) { return none }
  bar = PositiveLength(Mm(1 + rng.below(40)))
  failing = sketch.random_failures(edit rng)

  given = (failing.map(line => "{line}") + ["none"]).filter_map(text => named.Lines.read(text))
  from_heading = review(sketch.text(), bar, given).output.cut_text("\nCutting list when ").1
  text = from_heading?.cut('\n').1 else panic("the list has no heading")
  Listed { text, sketch, bar, branch: sketch.follow(failing, bar) }
}

test "each cut of a named branch is printed in its list, or counted there as left out" {
  var shapes = Map<(Bool, Bool), Int>()
  for seed in 0..3000 {
    Listed { text, branch, .. } = list_random_branch(seed) else continue
    total = branch.reached.count(use => use.new_piece is not none)
    made = branch.cuts.size
    shapes.increment((made > 0, made < total))

    var lines = text.cut_text("\n\n").0.lines()
    if made < total {
      expect lines.remove(0) == "Incomplete. Cuts left out: {total - made} of {total}."
    }

    if total == 0 { expect lines.remove(0) == "No cuts." }
    if made > 0 { expect lines.remove(0).starts_with("Line  Piece") }
    expect lines.map(line => line.words().list().first_items(2).join(" "))
      == branch.cuts.map(((use, _, _)) => "{use.line} p{use.made()}")
  }

  expect shapes.size == 4 and shapes.all((_, count) => count >= 100)
}

test "a named list is followed by just the problems that the model meets on its branch" {
  var sound = 0, kinds = Map<Kind, Int>()
  for seed in 0..3000 {
    Listed { text, sketch, branch, .. } = list_random_branch(seed) else continue
    section = text.cut_text("\n\nProblems on this branch:\n").1
    if branch.findings.is_empty() {
      expect section is none
      sound += 1
      continue
    }

    parsed = parser.parse(sketch.text())
    reporter = Reporter.new(parsed)
    var expected = ""
    for (use, trouble) in branch.findings {
      problem = Problem {
        line: use.line,
        piece: use.piece,
        work: work_of(use, parsed),
        trouble,
        route: [],
      }

      expected.add(reporter.problem(problem))
      kinds.increment(kind_of(trouble))
    }

    expect section == expected
  }

  expect sound >= 100 and Kind.all.all(kind => kinds[kind] >= 100)
}

fn work_of(use: model.Use, parsed: Plan) -> Work {
  for step in parsed.steps {
    :use(_, work) = step.action else continue
    if work is :cut(piece, _) and piece != use.new_piece { continue }
    if step.line == use.line { return work }
  }

  panic("the plan has no such step")
}

test "any list closes with what became of the bar in the model, with or without --failed" {
  var named_destroyed = 0, worst_destroyed = 0
  for seed in 0..3000 {
    Listed { text, sketch, bar, branch } = list_random_branch(seed) else continue
    expect closing_line(text) == account_of(sketch, bar, branch)
    if text.contains(" mm destroyed") { named_destroyed += 1 }

    // Few random plans both work and destroy the bar, so this one ends by doing that.
    ended = model.Sketch { ..sketch, lines: sketch.lines + [:apply([0], "b"), :run([0], :notch)] }
    usual = review(ended.text(), bar, []) catch parser.Invalid(invalid) {
      expect invalid.message.contains("every branch has stopped")
      continue
    }

    if usual.exit is not :works { continue }
    worst = sizing.worst_branch(blanks.sized(parser.parse(ended.text())), sizing.whole_bar)
    failing = worst.failures().map(outcome => outcome.test_line)
    expect closing_line(usual.output) == account_of(ended, bar, ended.follow(failing, bar))
    if usual.output.contains(" mm destroyed") { worst_destroyed += 1 }
  }

  expect named_destroyed >= 100 and worst_destroyed >= 100
}

fn closing_line(output: Str) -> Text? { output.lines().first_where(line => line.contains(" = ")) }

// A list with no cuts has no closing line.
fn account_of(sketch: model.Sketch, bar: Mm, branch: model.Branch) -> Text? {
  if branch.cuts.is_empty() { return none }
  rest = branch.pieces[0] else panic("the bar is always there")
  fate = if rest.spent is some(:unfit(:spent(:destroyed(line))))
      and sketch.lines[line - 101] is :run(_, test) {
    "destroyed by {test.name} at line {line}"
  } else {
    "left of the bar"
  }

  "{show(bar)} = {show(bar - branch.sawdust - rest.length)} in pieces"
    + " + {show(branch.sawdust)} lost to the saw + {show(rest.length)} {fate}"
}
