import random
import ./model
import ./parser
import ./samples { sample }

fn shortest(steps: Str) -> Length { shortest_bar(parser.parse(sample(steps))) }

test "the saw takes its width between pieces" {
  expect shortest("cut 55 mm from b as x") == 55
  expect shortest("cut 55 mm from b as x, y, z") == 171
}

test "cutting up a piece takes no more of the bar" {
  expect shortest("cut 200 mm from b as x; cut 55 mm from x as y, z") == 200
}

test "a test or a treatment of the remainder needs one" {
  expect shortest("cut 55 mm from b as x; run scan on b") == 78
  expect shortest("run scan on b; cut 55 mm from b as x") == 55
  expect shortest("cut 55 mm from b as x; apply aged to b") == 58.001
  expect shortest("apply aged to b") == 0.001
}

test "only the longer arm of a branch counts" {
  expect shortest(
    "run scan on b; if failed; cut 50 mm from b as x; else; cut 70 mm from b as y; end; cut 1 mm from b as z"
  ) == 74
}

test "a branch that stops doesn't need the steel for later steps" {
  retest = "run scan on b; if failed; cut 100 mm from b as x; stop; end"
  expect shortest("{retest}; cut 60 mm from b as y") == 100
  expect shortest("{retest}; cut 160 mm from b as y") == 160
}

fn worst_failures(text: Str) -> List<Int> {
  worst_branch(parser.parse(text), whole_bar).failures().map(outcome => outcome.test_line)
}

test "a test passes on the worst branch unless failing needs a longer bar" {
  // The scan needs 20 mm, so a retest that takes no more than that makes no difference.
  expect worst_failures(sample("run scan on b; if failed; cut {each(5, 20)} mm from b as x; end"))
    == []
  expect worst_failures(sample("run scan on b; if failed; cut 20.001 mm from b as x; end")) == [101]
  long_scan = sample("run scan on b; if failed; cut 55 mm from b as x; end")
    .replace("at least 20 mm", "at least 500 mm")
  expect worst_failures(long_scan) == []
}

test "of two failures that each need the whole bar, the later is named" {
  expect worst_failures(
    sample(
      "run scan on b; if failed; cut 50 mm from b as x; stop; end; run scan on b; if failed; cut 50 mm from b as y; end"
    )
  ) == [106]
}

test "a cut piece is sized over the branches that go on from its cut" {
  steps = [
    "run scan on b; if failed; cut 1 mm from b as x; run scan on x",
    "if failed; cut 50 mm from x as p; end",
    "else; cut 500 mm from x as q; end",
    "cut 7 mm from x as r; cut 900 mm from b as s",
  ]
  parsed = parser.parse(sample(steps.join(";")))
  x = Stock { piece: 1, start: 3 }
  expect least_length(parsed, x) == 60
  worst = worst_branch(parsed, x)
  expect worst.failures() == [Outcome { test_line: 104, failed: true }]
  expect worst.steps.map(step => step.line) == [104, 106, 111, 112]
}

test "lengths that overflow are refused" {
  expect shortest("cut 9000000000000000 mm from b as x") == 9_000_000_000_000_000
  expect shortest("cut 9000000000000000 mm from b as x, y") fails TooLong { line: 101 }
}

// The model's branches on which the bar itself runs short.
fn short_branches(sketch: model.Sketch, bar: Mm) -> List<model.Branch> {
  sketch.every_branch(bar).filter(branch => branch.runs_short_of(0))
}

test "in the model, the shortest bar never runs out, and a hair less does" (seed: u64) {
  var rng = random.new(seed)
  sketch = model.random_sketch(edit rng)
  bar = shortest_bar(parser.parse(sketch.text()))
  expect short_branches(sketch, bar).is_empty()
  expect not short_branches(sketch, bar - 0.001).is_empty()
}

// Compares a random plan's worst branch with the model's, and returns the tests that fail on it.
fn compare_worst_branch(seed: u64) -> List<Int> {
  var rng = random.new(seed)
  sketch = model.random_sketch(edit rng)
  parsed = parser.parse(sketch.text())
  short = short_branches(sketch, shortest_bar(parsed) - 0.001).map(branch => branch.failing)

  // Of those that run short, this one passes at the first test where it differs from any other.
  expected = short.min_by(failing => failing.map(line => -line)) else panic("none runs short")
  expect worst_failures(sketch.text()) == expected
  copy expected
}

test "in the model, the worst branch runs short, and no branch that passes sooner does" {
  set_time_limit(120s)
  expect List.filled_by(1500, seed => compare_worst_branch(u64(seed))).count(it => it.size > 0)
    >= 100
}
