// These tests run the real main on a simulated machine.
import random
import tasks
import server/scenarios { CommandResult, run_command, write_file }
import ./cases { Kind, kind_of }
import ./checker { Problem }
import ./command/tool { refusal, run_plan, with_tool }
import ./length { Mm, show }
import ./model
import ./plan { Plan, Work }
import ./samples { acceptance, mistakes, retest, sample, test_t, with_blanks }

test "a plan that works" with scenarios {
  with_tool(() => {
    write_file("plan", sample(retest))
    expect run_command("plan") == CommandResult {
      stdout: """
        The plan works on every branch.
        Shortest bar: 203 mm.
        Worst branch: pull fails at line 102. Any other test passes.

        Line  Piece  From  Length   Saw    Left  Condition
         101  x      b     100 mm  3 mm  100 mm  untreated
         104  y      b     100 mm  0 mm    0 mm  untreated

        203 mm = 200 mm in pieces + 3 mm lost to the saw + 0 mm left of the bar

        """,
    }

    expect run_command("-", input: sample("run scan on b")).stdout
      == "The plan works on every branch.\nShortest bar: 20 mm.\nWorst branch: every test passes.\n"
  })
}

test "the bar's length comes from the plan, unless the command gives one" with scenarios {
  with_tool(() => {
    write_file("plan", sample(retest).replace("bar b", "bar b 150 mm"))
    expect run_command("plan") == CommandResult {
      exit_code: 1,
      stdout: """
        line 104: can't cut y from b: it is 47 mm long, and has to be at least 100 mm
          when pull fails at line 102

        The plan has 1 problem.
        Shortest bar: 203 mm. The 150 mm bar is 53 mm too short.
        Worst branch: pull fails at line 102. Any other test passes.

        """,
    }

    longer = run_command("plan --bar 210.5")
    expect longer.exit_code == 0 and longer.stdout.contains("The 210.5 mm bar has 7.5 mm to spare.")
  })
}

test "each kind of problem has its own words" with scenarios {
  steps = [
    "cut 100 mm from b as x; run bend on x; if failed; cut 55 mm from x as y; end",
    "run notch on y; apply aged to y",
    "cut 200 mm from b as z; run bend on z; cut 200 mm from z as w; run scan on z",
    "cut 201 mm from w as p, q",
  ]
  expected = """
    line 106: can't run notch on y: it is cut at line 104, which is skipped
      when bend passes at line 102
    line 106: can't run notch on y: it is bent, and has to be quenched then tempered
      when bend fails at line 102
    line 107: can't apply aged to y: it is cut at line 104, which is skipped
      when bend passes at line 102
    line 107: can't apply aged to y: it was destroyed by notch at line 106
      when bend fails at line 102
    line 109: can't run bend on z: it is 200 mm long, and has to be at most 150 mm
    line 111: can't run scan on z: the last of it was used at line 110
    line 112: can't cut p from w: it is 200 mm long, and has to be at least 201 mm
    line 112: can't cut q from w: it already ran out at line 112

    The plan has 8 problems.
    Shortest bar: 303 mm.
    Worst branch: every test passes.

    """
  with_tool(() => {
    expect run_command("-", input: sample(steps.join(";")))
      == CommandResult { exit_code: 1, stdout: expected }
  })
}

test "a retest from a destroyed bar doesn't call for a longer one" with scenarios {
  text = sample("run pull on b; if failed; cut 150 mm from b as x; end")
  expected = """
    line 103: can't cut x from b: it was destroyed by pull at line 101
      when pull fails at line 101

    The plan has 1 problem.
    Shortest bar: 100 mm.
    Worst branch: every test passes.

    """
  with_tool(() => {
    expect run_command("-", input: text) == CommandResult { exit_code: 1, stdout: expected }
    expect not run_command("- --bar 100", input: text).stdout.contains("too short")
  })
}

test "input that can't be checked exits with 2" with scenarios {
  with_tool(() => {
    write_file("binary", [u8(0xff)])
    expect run_command("binary") == refusal("the plan isn't UTF-8 text")
    expect run_command("missing") == refusal("\"missing\": no such file or folder")
    expect run_command("-", input: sample("run pul on b"))
      == refusal("line 101: no test is named 'pul'")
    expect run_command("-", input: sample("cut 9000000000000000 mm from b as x, y"))
      == refusal("line 101: the lengths add up to too much to count")
    expect run_command("-", input: sample("cut enough from b as k, witness; run scan on k"))
      == refusal(
        "line 101: can't tell how long 'witness' has to be, since no branch from here cuts from it or tests it"
      )
    for arguments in ["", "- --bar 0", "- --bar -5", "- --bar 1.0001", "- --bar long"] {
      expect run_command(arguments, input: sample(retest)).exit_code == 2
    }
  })
}

test "the examples" with scenarios {
  with_tool(() => {
    write_file("acceptance", acceptance)
    write_file("mistakes", mistakes)
    expect run_command("acceptance --bar 867").exit_code == 0
    expect run_command("acceptance --bar 866.999").stdout.starts_with("line 54: can't cut t3")
    expect run_command("mistakes").stdout
      .contains("The plan has 3 problems.\nShortest bar: 489 mm.")
  })
}

test "the example with blanks" with scenarios {
  expected = """
    The plan works on every branch.
    Shortest bar: 1407 mm. The 1500 mm bar has 93 mm to spare.
    Worst branch: every test passes.
    Blank spare at line 18: 300 mm, its stated minimum.
    Blank coupon at line 19: 1104 mm, needed when tensile fails at line 23.
    Blank strip at line 29: 345 mm, needed when charpy fails at line 32.
    """
  with_tool(() => {
    write_file("blanks", with_blanks)
    expect run_command("blanks").stdout.starts_with(expected)
  })
}

test "the cutting list follows pieces that are cut from pieces, and each one's condition"
    with scenarios {
  expected = """
    The plan works on every branch.
    Shortest bar: 867 mm. The 900 mm bar has 33 mm to spare.
    Worst branch: charpy fails at line 44, and tensile fails at line 51. Any other test passes.

    Line  Piece  From    Length   Saw    Left  Condition
      31  b1     sample  150 mm  3 mm  747 mm  untreated
      42  blank  sample  171 mm  3 mm  573 mm  quenched then tempered
      43  c1     blank    55 mm  3 mm  113 mm  quenched then tempered
      43  c2     blank    55 mm  3 mm   55 mm  quenched then tempered
      43  c3     blank    55 mm  0 mm    0 mm  quenched then tempered
      46  c4     sample   55 mm  3 mm  515 mm  quenched then tempered
      46  c5     sample   55 mm  3 mm  457 mm  quenched then tempered
      46  c6     sample   55 mm  3 mm  399 mm  quenched then tempered
      50  t1     sample  120 mm  3 mm  276 mm  quenched then tempered
      54  t2     sample  120 mm  3 mm  153 mm  quenched then tempered then tempered
      54  t3     sample  120 mm  3 mm   30 mm  quenched then tempered then tempered

    900 mm = 840 mm in pieces + 30 mm lost to the saw + 30 mm left of the bar

    """
  with_tool(() => {
    write_file("acceptance", acceptance)
    expect run_command("acceptance") == CommandResult { stdout: expected }
  })
}

type Damage = drop_line(u8) | swap_lines(u8, u8) | copy_line(u8, u8) | set_byte(u16, u8)

test "a damaged plan is checked or refused, with no panic or hang" (damages: List<Damage>) {
  example = each(acceptance, with_blanks)
  var lines = example.split('\n').list().map(line => copy line)
  for damage in damages.first_items(4) {
    match damage {
      :drop_line(at) => lines[Int(at) % lines.size].clear()
      :swap_lines(a, b) => lines.swap(Int(a) % lines.size, Int(b) % lines.size)
      :copy_line(from, to) => lines.insert(Int(to) % lines.size, lines[Int(from) % lines.size])
      :set_byte(at, byte) => {
        edit line = lines[Int(at) % lines.size]
        if not line.is_empty() { line[Int(at) % line.size] = byte }
      }
    }
  }

  text = lines.join("\n").utf8_lossy()
  _ = tasks.isolated(limits: tasks.Limits { cpu: :total(5s), memory: 1 << 28 }, () => {
    (review(text, none, []).output.size catch parser.Invalid(_) { 0 }) catch blanks.Unused(_) { 0 }
  })
}

test "--failed changes nothing above the list, nor the exit code" {
  var working = 0, failing = 0
  for seed in 0..1500 {
    var rng = random.new(u64(seed))
    var sketch = model.random_sketch_with_blanks(edit rng)
    _ = sketch.size_blanks() catch _ { continue }
    bar = PositiveLength.of(Mm(rng.below(60)))
    given = sketch.random_failures(edit rng).map(line => "{line}") + ["none"]

    plain = review(sketch.text(), bar, [])
    picked = review(sketch.text(), bar, given.filter_map(text => named.Lines.read(text)))
    expect picked.exit == plain.exit and plain.warning is none
    expect picked.output.starts_with(
      plain.output.cut_text("\nLine  Piece").0 + "\nCutting list when "
    )
    if plain.exit is :works { working += 1 } else { failing += 1 }
  }

  expect working >= 100 and failing >= 100
}

test "a '#' hides neither the bar's length nor a line's other pieces" with scenarios {
  (text, line) = each(
    ("saw 3 mm;bar heat #A471 150 mm;cut 100 mm from heat as x, y", 2),
    ("saw 3 mm;bar heat # 4471 150 mm;cut 100 mm from heat as x, y", 2),
    ("saw 3 mm;bar b 150 mm;cut 100 mm from b as s #A, s #B, s #C", 3),
  )
  with_tool(() => {
    refused = run_plan("-", text)
    expect refused.exit_code == 2 and refused.stdout == ""
    expect refused.stderr.starts_with("steelplan: line {line}: ")
  })
}

test "a range isn't counted as one specimen" with scenarios {
  text = "saw 3 mm; bar b; {test_t}; cut 100 mm from b as c1-c3; run t on c1-c3"
  with_tool(() => {
    expect run_plan("- --bar 150", text) == refusal(
      "line 8: 'c1-c3' looks like a range: write out each name, with commas between them, "
        + "or if it's one piece, join its parts with '_'"
    )
  })
}

test "comments and names that only come close to those are accepted" with scenarios {
  text = """
    #Heat 4471
    saw 3 mm # 3 mm blade, machine #A
    bar b # as rolled
      #2 is the order
    cut 50 mm from b as c1-3, H4471-2, a1-b2 #
    """
  expected = """
    The plan works on every branch.
    Shortest bar: 156 mm.
    Worst branch: every test passes.

    Line  Piece    From  Length   Saw    Left  Condition
       5  c1-3     b      50 mm  3 mm  103 mm  untreated
       5  H4471-2  b      50 mm  3 mm   50 mm  untreated
       5  a1-b2    b      50 mm  0 mm    0 mm  untreated

    156 mm = 150 mm in pieces + 6 mm lost to the saw + 0 mm left of the bar

    """
  with_tool(() => {
    expect run_plan("-", text) == CommandResult { stdout: expected }
  })
}

test "destroyed steel isn't called left of the bar" with scenarios {
  text = "saw 3 mm; bar b; {test_t}; cut 100 mm from b as x; run t on x; run t on b"
  summary = """
    The plan works on every branch.
    Shortest bar: 203 mm. The 400 mm bar has 197 mm to spare.
    Worst branch: every test passes.

    """
  list = """
    Line  Piece  From  Length   Saw    Left  Condition
       8  x      b     100 mm  3 mm  297 mm  untreated

    400 mm = 100 mm in pieces + 3 mm lost to the saw + 297 mm destroyed by t at line 10

    """
  with_tool(() => {
    expect run_plan("- --bar 400", text) == CommandResult { stdout: "{summary}\n{list}" }
    expect run_plan("- --bar 400 --failed none", text)
      == CommandResult { stdout: "{summary}\nCutting list when every test passes:\n{list}" }
  })
}

test "a test of a bar that's destroyed, used up or run out doesn't change the closing line"
    with scenarios {
  (step, ending) = each(
    ("run notch on b", "297 mm destroyed by notch at line 102"),
    ("cut 297 mm from b as y", "0 mm left of the bar"),
    ("cut 298 mm from b as y", "297 mm left of the bar"),
  )
  text = sample("cut 100 mm from b as x; {step}; run pull on b")
  with_tool(() => {
    expect run_command("- --bar 400 --failed none", input: text).stdout
      .contains("lost to the saw + {ending}\n")
  })
}

// All that's printed under a named list's heading, and the model's account of that branch.
type Listed { text: Text, sketch: model.Sketch, bar: PositiveLength, branch: model.Branch }

// Returns none if the plan has an unused blank.
fn list_random_branch(seed: Int) -> Listed? {
  var rng = random.new(u64(seed))
  var sketch = if seed % 4 == 0 {
    model.random_sketch_with_blanks(edit rng)
  } else {
    model.random_sketch(edit rng)
  }

  _ = sketch.size_blanks() catch model.UnusedBlank(_) { return none }
  bar = PositiveLength(Mm(1 + rng.below(40)))
  failing = sketch.random_failures(edit rng)

  given = (failing.map(line => "{line}") + ["none"]).filter_map(text => named.Lines.read(text))
  from_heading = review(sketch.text(), bar, given).output.cut_text("\nCutting list when ").1
  text = from_heading?.cut('\n').1 else panic("the list has no heading")
  Listed { text, sketch, bar, branch: sketch.follow(failing, bar) }
}

test "each cut of a named branch is printed in its list, or counted there as left out" {
  var shapes = Map<(Bool, Bool), Int>()
  for seed in 0..3000 {
    Listed { text, branch, .. } = list_random_branch(seed) else continue
    total = branch.reached.count(use => use.new_piece is not none)
    made = branch.cuts.size
    shapes.increment((made > 0, made < total))

    var lines = text.cut_text("\n\n").0.lines()
    if made < total {
      expect lines.remove(0) == "Incomplete. Cuts left out: {total - made} of {total}."
    }

    if total == 0 { expect lines.remove(0) == "No cuts." }
    if made > 0 { expect lines.remove(0).starts_with("Line  Piece") }
    expect lines.map(line => line.words().list().first_items(2).join(" "))
      == branch.cuts.map(((use, _, _)) => "{use.line} p{use.made()}")
  }

  expect shapes.size == 4 and shapes.all((_, count) => count >= 100)
}

test "a named list is followed by just the problems that the model meets on its branch" {
  var sound = 0, kinds = Map<Kind, Int>()
  for seed in 0..3000 {
    Listed { text, sketch, branch, .. } = list_random_branch(seed) else continue
    section = text.cut_text("\n\nProblems on this branch:\n").1
    if branch.findings.is_empty() {
      expect section is none
      sound += 1
      continue
    }

    parsed = parser.parse(sketch.text())
    reporter = Reporter.new(parsed)
    var expected = ""
    for (use, trouble) in branch.findings {
      problem = Problem {
        line: use.line,
        piece: use.piece,
        work: work_of(use, parsed),
        trouble,
        route: [],
      }

      expected.add(reporter.problem(problem))
      kinds.increment(kind_of(trouble))
    }

    expect section == expected
  }

  expect sound >= 100 and Kind.all.all(kind => kinds[kind] >= 100)
}

fn work_of(use: model.Use, parsed: Plan) -> Work {
  for step in parsed.steps {
    :use(_, work) = step.action else continue
    if work is :cut(piece, _) and piece != use.new_piece { continue }
    if step.line == use.line { return work }
  }

  panic("the plan has no such step")
}

test "any list closes with what became of the bar in the model, with or without --failed" {
  var named_destroyed = 0, worst_destroyed = 0
  for seed in 0..3000 {
    Listed { text, sketch, bar, branch } = list_random_branch(seed) else continue
    expect closing_line(text) == account_of(sketch, bar, branch)
    if text.contains(" mm destroyed") { named_destroyed += 1 }

    // Few random plans both work and destroy the bar, so this one ends by doing that.
    ended = model.Sketch { ..sketch, lines: sketch.lines + [:apply([0], "b"), :run([0], :notch)] }
    usual = review(ended.text(), bar, []) catch parser.Invalid(invalid) {
      expect invalid.message.contains("every branch has stopped")
      continue
    }

    if usual.exit is not :works { continue }
    worst = sizing.worst_branch(blanks.sized(parser.parse(ended.text())), sizing.whole_bar)
    failing = worst.failures().map(outcome => outcome.test_line)
    expect closing_line(usual.output) == account_of(ended, bar, ended.follow(failing, bar))
    if usual.output.contains(" mm destroyed") { worst_destroyed += 1 }
  }

  expect named_destroyed >= 100 and worst_destroyed >= 100
}

fn closing_line(output: Str) -> Text? { output.lines().first_where(line => line.contains(" = ")) }

// A list with no cuts has no closing line.
fn account_of(sketch: model.Sketch, bar: Mm, branch: model.Branch) -> Text? {
  if branch.cuts.is_empty() { return none }
  rest = branch.pieces[0] else panic("the bar is always there")
  fate = if rest.spent is some(:unfit(:spent(:destroyed(line))))
      and sketch.lines[line - 101] is :run(_, test) {
    "destroyed by {test.name} at line {line}"
  } else {
    "left of the bar"
  }

  "{show(bar)} = {show(bar - branch.sawdust - rest.length)} in pieces"
    + " + {show(branch.sawdust)} lost to the saw + {show(rest.length)} {fate}"
}
