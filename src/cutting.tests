import random
import ./checker
import ./model
import ./parser
import ./sizing

test "the worst branch of a plan that works is the model's, and needs all of the shortest bar" {
  var compared = 0
  for seed in 0..3000 {
    var rng = random.new(u64(seed))
    sketch = model.random_sketch(edit rng)
    parsed = parser.parse(sketch.text())
    bar_length = sizing.shortest_bar(parsed)
    if not checker.check(parsed, bar_length).is_empty() { continue }
    compared += 1

    worst = sizing.worst_branch(parsed, sizing.whole_bar)
    failing = worst.failures().map(outcome => outcome.test_line)
    expected = sketch.follow(failing, bar_length)
    expect worst.steps.map(step => step.line) == expected.reached.map(use => use.line)
    expect not sketch.follow(failing, bar_length - 0.001).findings.is_empty()

    bench = carry_out(worst.steps, bar_length, parsed.saw)
    expect bench.saw_loss == expected.sawdust
    expect bench.rows.sum(row => Mm(row.saw_loss)) == expected.sawdust
    expect bench.pieces.map(piece => (Mm(piece.length), piece.history))
      == expected.pieces.values().filter_map(steel => steel.map(it => (it.length, it.history)))
  }

  expect compared >= 100
}
