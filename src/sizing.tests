import random
import ./checker
import ./model
import ./parser
import ./samples { sample }

fn shortest(steps: Str) -> Length { shortest_bar(parser.parse(sample(steps))) }

test "the saw takes its width between pieces" {
  expect shortest("cut 55 mm from b as x") == 55
  expect shortest("cut 55 mm from b as x, y, z") == 171
}

test "cutting up a piece takes no more of the bar" {
  expect shortest("cut 200 mm from b as x; cut 55 mm from x as y, z") == 200
}

test "a test or a treatment of the remainder needs one" {
  expect shortest("cut 55 mm from b as x; run scan on b") == 78
  expect shortest("run scan on b; cut 55 mm from b as x") == 55
  expect shortest("cut 55 mm from b as x; apply aged to b") == 58.001
  expect shortest("apply aged to b") == 0.001
}

test "only the longer arm of a branch counts" {
  expect shortest(
    "run scan on b; if failed; cut 50 mm from b as x; else; cut 70 mm from b as y; end; cut 1 mm from b as z"
  ) == 74
}

test "a branch that stops doesn't need the steel for later steps" {
  retest = "run scan on b; if failed; cut 100 mm from b as x; stop; end"
  expect shortest("{retest}; cut 60 mm from b as y") == 100
  expect shortest("{retest}; cut 160 mm from b as y") == 160
}

test "lengths that overflow are refused" {
  expect shortest("cut 9000000000000000 mm from b as x") == 9_000_000_000_000_000
  expect shortest("cut 9000000000000000 mm from b as x, y") fails TooLong { line: 101 }
}

// The troubles that the bar itself has, on any branch of the model.
fn troubles_of_bar(sketch: model.Sketch, bar: Mm) -> List<checker.Kind> {
  findings = sketch.every_branch(bar).flat_map(branch => branch.findings)
  findings.filter(((use, _)) => use.piece == 0).map(((_, trouble)) => checker.kind_of(trouble))
}

test "in the model, the shortest bar never runs out, and a hair less does" (seed: u64) {
  var rng = random.new(seed)
  sketch = model.random_sketch(edit rng)
  bar = shortest_bar(parser.parse(sketch.text()))
  troubles = troubles_of_bar(sketch, bar)
  expect not troubles.has(:shortage)

  // A plan that goes on with a destroyed bar fails for that reason, at any length.
  if not troubles.has(:destroyed) { expect troubles_of_bar(sketch, bar - 0.001).has(:shortage) }
}
