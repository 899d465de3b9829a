// These tests call `review` on generated plans. Those that run the whole command are in command/.
import random
import tasks
import ./cases { Kind, kind_of }
import ./checker { Problem }
import ./length { Mm, show }
import ./model
import ./plan { Plan, Work }
import ./samples { acceptance, with_blanks }

type Damage = drop_line(u8) | swap_lines(u8, u8) | copy_line(u8, u8) | set_byte(u16, u8)

// All that's printed under a named list's heading, and the model's account of that branch.
type Listed { text: Text, sketch: model.Sketch, bar: PositiveLength, branch: model.Branch }

// Returns none if the plan has an unused blank.
fn list_random_branch(seed: Int) -> Listed? {
  var rng = random.new(u64(seed))
  var sketch = if seed % 4 == 0 {
    model.random_sketch_with_blanks(edit rng)
  } else {
    model.random_sketch(edit rng)
  }

  _ = sketch.size_blanks() catch model.UnusedBlank(_) { return none }
  bar = PositiveLength(Mm(1 + rng.below(40)))
  failing = sketch.random_failures(edit rng)

  given = named.options_naming(failing)
  from_heading = review(sketch.text(), bar, given).output.cut_text("\nCutting list when ").1
  text = from_heading?.cut('\n').1 else panic("the list has no heading")
  Listed { text, sketch, bar, branch: sketch.follow(failing, bar) }
}

fn work_of(use: model.Use, parsed: Plan) -> Work {
  for step in parsed.steps {
    :use(_, work) = step.action else continue
    if work is :cut(piece, _) and piece != use.new_piece { continue }
    if step.line == use.line { return work }
  }

  panic("the plan has no such step")
}

fn closing_line(output: Str) -> Text? { output.lines().first_where(line => line.contains(" = ")) }

// A list with no cuts has no closing line.
fn account_of(sketch: model.Sketch, bar: Mm, branch: model.Branch) -> Text? {
  if branch.cuts.is_empty() { return none }
  rest = branch.pieces[0] else panic("the bar is always there")
  fate = if rest.spent is some(:unfit(:spent(:destroyed(line))))
      and sketch.lines[line - 101] is :run(_, test) {
    "destroyed by {test.name} at line {line}"
  } else {
    "left of the bar"
  }

  "{show(bar)} = {show(bar - branch.sawdust - rest.length)} in pieces"
    + " + {show(branch.sawdust)} lost to the saw + {show(rest.length)} {fate}"
}

test "a damaged plan is checked or refused, with no panic or hang" (damages: List<Damage>) {
  example = each(acceptance, with_blanks)
  var lines = example.split('\n').list().map(line => copy line)
  for damage in damages.first_items(4) {
    match damage {
      :drop_line(at) => lines[Int(at) % lines.size].clear()
      :swap_lines(a, b) => lines.swap(Int(a) % lines.size, Int(b) % lines.size)
      :copy_line(from, to) => lines.insert(Int(to) % lines.size, lines[Int(from) % lines.size])
      :set_byte(at, byte) => {
        edit line = lines[Int(at) % lines.size]
        if not line.is_empty() { line[Int(at) % line.size] = byte }
      }
    }
  }

  text = lines.join("\n").utf8_lossy()
  _ = tasks.isolated(limits: tasks.Limits { cpu: :total(5s), memory: 1 << 28 }, () => {
    (review(text, none, []).output.size catch parser.Invalid(_) { 0 }) catch blanks.Unused(_) { 0 }
  })
}

test "--failed changes nothing above the list, nor the exit code" {
  var working = 0, failing = 0
  for seed in 0..1500 {
    var rng = random.new(u64(seed))
    var sketch = model.random_sketch_with_blanks(edit rng)
    _ = sketch.size_blanks() catch _ { continue }
    bar = PositiveLength.of(Mm(rng.below(60)))
    given = named.options_naming(sketch.random_failures(edit rng))

    plain = review(sketch.text(), bar, [])
    picked = review(sketch.text(), bar, given)
    expect picked.exit == plain.exit and plain.warning is none
    expect picked.output.starts_with(
      plain.output.cut_text("\nLine  Piece").0 + "\nCutting list when "
    )
    if plain.exit is :works { working += 1 } else { failing += 1 }
  }

  expect working >= 100 and failing >= 100
}

test "each cut of a named branch is printed in its list, or counted there as left out" {
  var shapes = Map<(Bool, Bool), Int>()
  for seed in 0..3000 {
    Listed { text, branch, .. } = list_random_branch(seed) else continue
    total = branch.reached.count(use => use.new_piece is not none)
    made = branch.cuts.size
    shapes.increment((made > 0, made < total))

    var lines = text.cut_text("\n\n").0.lines()
    if made < total {
      expect lines.remove(0) == "Incomplete. Cuts left out: {total - made} of {total}."
    }

    if total == 0 { expect lines.remove(0) == "No cuts." }
    if made > 0 { expect lines.remove(0).starts_with("Line  Piece") }
    expect lines.map(line => line.words().list().first_items(2).join(" "))
      == branch.cuts.map(((use, _, _)) => "{use.line} p{use.made()}")
  }

  expect shapes.size == 4 and shapes.all((_, count) => count >= 100)
}

test "a named list is followed by just the problems that the model meets on its branch" {
  var sound = 0, kinds = Map<Kind, Int>()
  for seed in 0..3000 {
    Listed { text, sketch, branch, .. } = list_random_branch(seed) else continue
    section = text.cut_text("\n\nProblems on this branch:\n").1
    if branch.findings.is_empty() {
      expect section is none
      sound += 1
      continue
    }

    parsed = parser.parse(sketch.text())
    reporter = Reporter.new(parsed)
    var expected = ""
    for (use, trouble) in branch.findings {
      problem = Problem {
        line: use.line,
        piece: use.piece,
        work: work_of(use, parsed),
        trouble,
        route: [],
      }

      expected.add(reporter.problem(problem))
      kinds.increment(kind_of(trouble))
    }

    expect section == expected
  }

  expect sound >= 100 and Kind.all.all(kind => kinds[kind] >= 100)
}

test "any list closes with what became of the bar in the model, with or without --failed" {
  var named_destroyed = 0, worst_destroyed = 0
  for seed in 0..3000 {
    Listed { text, sketch, bar, branch } = list_random_branch(seed) else continue
    expect closing_line(text) == account_of(sketch, bar, branch)
    if text.contains(" mm destroyed") { named_destroyed += 1 }

    // Few random plans both work and destroy the bar, so this one ends by doing that.
    ended = model.Sketch { ..sketch, lines: sketch.lines + [:apply([0], "b"), :run([0], :notch)] }
    usual = review(ended.text(), bar, []) catch parser.Invalid(invalid) {
      expect invalid.message.contains("every branch has stopped")
      continue
    }

    if usual.exit is not :works { continue }
    worst = sizing.worst_branch(blanks.sized(parser.parse(ended.text())), sizing.whole_bar)
    failing = worst.failures().map(outcome => outcome.test_line)
    expect closing_line(usual.output) == account_of(ended, bar, ended.follow(failing, bar))
    if usual.output.contains(" mm destroyed") { worst_destroyed += 1 }
  }

  expect named_destroyed >= 100 and worst_destroyed >= 100
}
