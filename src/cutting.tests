import random
import ./checker
import ./model { Steel, Use }
import ./named
import ./parser
import ./report { Reporter }
import ./sizing

fn pieces_on(bench: Bench) -> List<Piece> {
  bench.states.filter_map(state => if state is :exists(piece) { piece } else { none })
}

test "the worst branch of a plan that works is the model's, and needs all of the shortest bar" {
  var compared = 0
  for seed in 0..3000 {
    var rng = random.new(u64(seed))
    sketch = model.random_sketch(edit rng)
    parsed = parser.parse(sketch.text())
    bar_length = sizing.shortest_bar(parsed)
    if not checker.check(parsed, bar_length).is_empty() { continue }
    compared += 1

    worst = sizing.worst_branch(parsed, sizing.whole_bar)
    failing = worst.failures().map(outcome => outcome.test_line)
    expected = sketch.follow(failing, bar_length)
    expect worst.steps.map(step => step.line) == expected.reached.map(use => use.line)
    expect not sketch.follow(failing, bar_length - 0.001).findings.is_empty()

    bench = carry_out(parsed, worst.steps, bar_length)
    expect bench.saw_loss == expected.sawdust
    expect bench.rows.sum(row => Mm(row.saw_loss)) == expected.sawdust
    expect pieces_on(bench).map(piece => (Mm(piece.length), piece.history))
      == expected.pieces.values().filter_map(steel => steel.map(it => (it.length, it.history)))
  }

  expect compared >= 100
}

test "on any branch and with any bar, the model makes the same cuts and has the same problems" {
  var cut_after_a_problem = 0
  for seed in 0..3000 {
    var rng = random.new(u64(seed))
    sketch = model.random_sketch(edit rng)
    parsed = parser.parse(sketch.text())
    bar_length = Length(Mm(1 + rng.below(40)))
    failing = sketch.random_failures(edit rng)
    expected = sketch.follow(failing, bar_length)

    given = named.options_naming(failing)
    bench = carry_out(parsed, named.branch(parsed, given).steps, bar_length)
    expect expected.cuts == bench.rows.map(
      row => (
        Use { line: row.line, piece: row.parent, new_piece: row.id },
        Steel { length: row.piece.length, history: row.piece.history },
        Mm(row.left),
      )
    )

    not_made = expected.reached.filter(use => {
      use.new_piece is some(piece) and expected.pieces.get(piece) is some(none)
    })

    expect bench.left_out().map(piece => Int(piece)) == not_made.map(use => use.made())
    if not_made.first() is some(first) {
      expect Reporter.new(parsed).cuts_left_out(bench) is some(warning)
        and warning.ends_with("starting with p{first.made()} at line {first.line}")
    }

    expect bench.problems.map(problem => (problem.line, Int(problem.piece), problem.trouble))
      == expected.findings.map(((use, trouble)) => (use.line, use.piece, trouble))
    expect bench.saw_loss == expected.sawdust
    if bench.problems.any(problem => bench.rows.any(row => row.line > problem.line)) {
      cut_after_a_problem += 1
    }
  }

  expect cut_after_a_problem >= 300
}
