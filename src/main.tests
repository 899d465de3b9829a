// These tests run the real main on a simulated machine.
import tasks
import server/scenarios { CommandResult, run_command, write_file }
import ./samples { sample }

const retest = "cut 100 mm from b as x; run pull on x; if failed; cut 100 mm from b as y; end"

fn with_tool(scene: fn()) { scenarios.run(main, autostart: false, scene) }

test "a plan that works" with scenarios {
  with_tool(() => {
    write_file("plan", sample(retest))
    expect run_command("plan") == CommandResult {
      stdout: """
        The plan works on every branch.
        Shortest bar: 203 mm.
        Worst branch: pull fails at line 102. Any other test passes.

        Line  Piece  From  Length   Saw    Left  Condition
         101  x      b     100 mm  3 mm  100 mm  untreated
         104  y      b     100 mm  0 mm    0 mm  untreated

        203 mm = 200 mm in pieces + 3 mm lost to the saw + 0 mm left of the bar

        """,
    }

    expect run_command("-", input: sample("run scan on b")).stdout
      == "The plan works on every branch.\nShortest bar: 20 mm.\nWorst branch: every test passes.\n"
  })
}

test "the bar's length comes from the plan, unless the command gives one" with scenarios {
  with_tool(() => {
    write_file("plan", sample(retest).replace("bar b", "bar b 150 mm"))
    expect run_command("plan") == CommandResult {
      exit_code: 1,
      stdout: """
        line 104: can't cut y from b: it is 47 mm long, and has to be at least 100 mm
          when pull fails at line 102

        The plan has 1 problem.
        Shortest bar: 203 mm. The 150 mm bar is 53 mm too short.
        Worst branch: pull fails at line 102. Any other test passes.

        """,
    }

    longer = run_command("plan --bar 210.5")
    expect longer.exit_code == 0 and longer.stdout.contains("The 210.5 mm bar has 7.5 mm to spare.")
  })
}

test "each kind of problem has its own words" with scenarios {
  steps = [
    "cut 100 mm from b as x; run bend on x; if failed; cut 55 mm from x as y; end",
    "run notch on y; apply aged to y",
    "cut 200 mm from b as z; run bend on z; cut 200 mm from z as w; run scan on z",
    "cut 201 mm from w as p, q",
  ]
  expected = """
    line 106: can't run notch on y: it is cut at line 104, which is skipped
      when bend passes at line 102
    line 106: can't run notch on y: it is bent, and has to be quenched then tempered
      when bend fails at line 102
    line 107: can't apply aged to y: it is cut at line 104, which is skipped
      when bend passes at line 102
    line 107: can't apply aged to y: it was destroyed by notch at line 106
      when bend fails at line 102
    line 109: can't run bend on z: it is 200 mm long, and has to be at most 150 mm
    line 111: can't run scan on z: the last of it was used at line 110
    line 112: can't cut p from w: it is 200 mm long, and has to be at least 201 mm
    line 112: can't cut q from w: it already ran out at line 112

    The plan has 8 problems.
    Shortest bar: 303 mm.
    Worst branch: every test passes.

    """
  with_tool(() => {
    expect run_command("-", input: sample(steps.join(";")))
      == CommandResult { exit_code: 1, stdout: expected }
  })
}

test "a retest from a destroyed bar doesn't call for a longer one" with scenarios {
  text = sample("run pull on b; if failed; cut 150 mm from b as x; end")
  expected = """
    line 103: can't cut x from b: it was destroyed by pull at line 101
      when pull fails at line 101

    The plan has 1 problem.
    Shortest bar: 100 mm.
    Worst branch: every test passes.

    """
  with_tool(() => {
    expect run_command("-", input: text) == CommandResult { exit_code: 1, stdout: expected }
    expect not run_command("- --bar 100", input: text).stdout.contains("too short")
  })
}

test "a blank keeps its length whatever bar is checked" with scenarios {
  text = sample("cut enough from b as k; cut 100 mm from k as x, y")
  with_tool(() => {
    expect run_command("- --bar 500", input: text).stdout.contains("k      b     203 mm")
    expect run_command("- --bar 200", input: text).stdout
      .starts_with("line 101: can't cut k from b: it is 200 mm long, and has to be at least 203 mm")
  })
}

fn refusal(message: Str) -> CommandResult {
  CommandResult { exit_code: 2, stderr: "steelplan: {message}\n" }
}

test "input that can't be checked exits with 2" with scenarios {
  with_tool(() => {
    write_file("binary", [u8(0xff)])
    expect run_command("binary") == refusal("the plan isn't UTF-8 text")
    expect run_command("missing") == refusal("\"missing\": no such file or folder")
    expect run_command("-", input: sample("run pul on b"))
      == refusal("line 101: no test is named 'pul'")
    expect run_command("-", input: sample("cut 9000000000000000 mm from b as x, y"))
      == refusal("line 101: the lengths add up to too much to count")
    expect run_command("-", input: sample("cut enough from b as k, witness; run scan on k"))
      == refusal(
        "line 101: can't tell how long 'witness' has to be, since no branch from here cuts from it or tests it"
      )
    for arguments in ["", "- --bar 0", "- --bar -5", "- --bar 1.0001", "- --bar long"] {
      expect run_command(arguments, input: sample(retest)).exit_code == 2
    }
  })
}

const acceptance: [u8] = embed "../examples/acceptance.plan"
const mistakes: [u8] = embed "../examples/mistakes.plan"

test "the examples" with scenarios {
  with_tool(() => {
    write_file("acceptance", acceptance)
    write_file("mistakes", mistakes)
    expect run_command("acceptance --bar 867").exit_code == 0
    expect run_command("acceptance --bar 866.999").stdout.starts_with("line 54: can't cut t3")
    expect run_command("mistakes").stdout
      .contains("The plan has 3 problems.\nShortest bar: 489 mm.")
  })
}

test "the cutting list follows pieces that are cut from pieces, and each one's condition"
    with scenarios {
  expected = """
    The plan works on every branch.
    Shortest bar: 867 mm. The 900 mm bar has 33 mm to spare.
    Worst branch: charpy fails at line 44, and tensile fails at line 51. Any other test passes.

    Line  Piece  From    Length   Saw    Left  Condition
      31  b1     sample  150 mm  3 mm  747 mm  untreated
      42  blank  sample  171 mm  3 mm  573 mm  quenched then tempered
      43  c1     blank    55 mm  3 mm  113 mm  quenched then tempered
      43  c2     blank    55 mm  3 mm   55 mm  quenched then tempered
      43  c3     blank    55 mm  0 mm    0 mm  quenched then tempered
      46  c4     sample   55 mm  3 mm  515 mm  quenched then tempered
      46  c5     sample   55 mm  3 mm  457 mm  quenched then tempered
      46  c6     sample   55 mm  3 mm  399 mm  quenched then tempered
      50  t1     sample  120 mm  3 mm  276 mm  quenched then tempered
      54  t2     sample  120 mm  3 mm  153 mm  quenched then tempered then tempered
      54  t3     sample  120 mm  3 mm   30 mm  quenched then tempered then tempered

    900 mm = 840 mm in pieces + 30 mm lost to the saw + 30 mm left of the bar

    """
  with_tool(() => {
    write_file("acceptance", acceptance)
    expect run_command("acceptance") == CommandResult { stdout: expected }
  })
}

type Damage = drop_line(u8) | swap_lines(u8, u8) | copy_line(u8, u8) | set_byte(u16, u8)

test "a damaged plan is checked or refused, with no panic or hang" (damages: List<Damage>) {
  var lines = acceptance.split('\n').list().map(line => copy line)
  for damage in damages.first_items(4) {
    match damage {
      :drop_line(at) => lines[Int(at) % lines.size].clear()
      :swap_lines(a, b) => lines.swap(Int(a) % lines.size, Int(b) % lines.size)
      :copy_line(from, to) => lines.insert(Int(to) % lines.size, lines[Int(from) % lines.size])
      :set_byte(at, byte) => {
        edit line = lines[Int(at) % lines.size]
        if not line.is_empty() { line[Int(at) % line.size] = byte }
      }
    }
  }

  text = lines.join("\n").utf8_lossy()
  _ = tasks.isolated(limits: tasks.Limits { cpu: :total(5s), memory: 1 << 28 }, () => {
    review(text, none).1.size catch parser.Invalid(_) { 0 }
  })
}
