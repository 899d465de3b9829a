import random
import ./blanks
import ./cases { Kind }
import ./model
import ./parser
import ./samples { sample }

// Each problem's line, trouble and route. A route is the lines of its tests, negated if they
// failed.
fn problems(steps: Str, bar_length: Length = 1000) -> List<(Int, Trouble, List<Int>)> {
  check(parser.parse(sample(steps)), bar_length).map(problem => {
    route = problem.route.map(step => if step.failed { -step.test_line } else { step.test_line })
    (problem.line, problem.trouble, route)
  })
}

const first_pull = "cut 100 mm from b as x; run pull on x"

test "a retest needs a new specimen" {
  expect problems("{first_pull}; if failed; cut 100 mm from b as y; run pull on y; end") == []
  expect problems("{first_pull}; if failed; run pull on x; end")
    == [(104, :unfit(:spent(:destroyed(102))), [-102])]
}

test "a retest needs steel, and a piece that couldn't be cut isn't reported again" {
  retest = "{first_pull}; if failed; cut 100 mm from b as y; run pull on y; end"
  expect problems(retest, 203) == []
  expect problems(retest, 202.999) == [(104, :unfit(:too_short(99.999, 100)), [-102])]
}

test "a spare that one retest took is gone for the next" {
  expect problems(
    "cut 100 mm from b as s; {first_pull}; if failed; run pull on s; end; run scan on b; if failed; run pull on s; end"
  ) == [(109, :unfit(:spent(:destroyed(105))), [-103, -107])]
}

test "a piece from one arm isn't there after the other" {
  expect problems("{first_pull}; if failed; cut 100 mm from b as y; end; run pull on y")
    == [(106, :not_cut, [102])]
  expect problems("{first_pull}; if failed; cut 100 mm from b as y; else; stop; end; run pull on y")
    == []
}

test "a treatment on one branch reaches the pieces that are cut later, and no others" {
  expect problems(
    "cut 100 mm from b as x; run scan on b; if failed; apply aged to b; end; cut 100 mm from b as y; run pull on x, y"
  ) == [(107, :unfit(:wrong_condition(["aged"], [[]])), [-102])]
}

test "a problem on every branch names none" {
  expect problems(
    "{first_pull}; if failed; cut 9 mm from b as y; end; cut 99 mm from b as z; run pull on z"
  ) == [(107, :unfit(:too_short(99, 100)), [])]
}

test "a retest that only shortens the bar isn't blamed for its condition" {
  expect problems(
    "{first_pull}; if failed; cut 9 mm from b as y; end; apply aged to b; run bend on b",
    230,
  ) == [(107, :unfit(:wrong_condition(["aged"], [[]])), [])]
}

test "a cut piece has only its own length to give" {
  expect problems("cut 112 mm from b as x; cut 55 mm from x as p, q, r")
    == [(102, :unfit(:too_short(54, 55)), []), (102, :unfit(:spent(:ran_out(102))), [])]
}

test "a piece that one branch uses up, between two that run out, isn't said to run out on all" {
  // The three branches leave 15, 10 and 5 mm.
  steps = [
    "run scan on b; if failed; cut 5 mm from b as p; run scan on b",
    "if failed; cut 5 mm from b as q; end; end",
    "cut 10 mm from b as x, y; run scan on b",
  ]
  text = sample(steps.join(";"))
    .replace("saw 3 mm", "saw 0 mm")
    .replace("at least 20 mm", "at least 1 mm")
  last = check(parser.parse(text), 15).last() else panic("the bar is too short")
  expect last.line == 110 and last.trouble == :unfit(:spent(:ran_out(109)))
  expect last.route == [Outcome { test_line: 101, failed: false }]
}

test "a bar that runs out at the same cut on every branch names none" {
  expect problems(
    "{first_pull}; if failed; cut 9 mm from b as y; end; cut 950 mm from b as z; run scan on b"
  )[1..] == [(107, :unfit(:spent(:ran_out(106))), [])]
}

fn use_of(problem: Problem) -> model.Use {
  new_piece: Int? = if problem.work is :cut(piece, _) { piece } else { none }
  model.Use { line: problem.line, piece: problem.piece, new_piece }
}

fn compare_random_plan(seed: u64) -> List<Kind> {
  var rng = random.new(seed)
  sketch = model.random_sketch(edit rng)
  compare_with_model(sketch, Length(1 + rng.below(45)))
}

// Checks a plan both ways, and returns the kinds of problem that it has.
fn compare_with_model(sketch: model.Sketch, bar_length: Length) -> List<Kind> {
  found = check(blanks.sized(parser.parse(sketch.text())), bar_length)
  branches = sketch.every_branch(bar_length)

  // Whatever goes wrong on any branch is reported, once.
  expected = Set.of(
    branches.flat_map(branch => branch.findings.map(((use, trouble)) => (use, kind_of(trouble))))
  )
  reported = found.map(problem => (use_of(problem), kind_of(problem.trouble)))
  expect Set.of(reported) == expected and reported.size == expected.size

  // Some branch fits each report's route, and all that fit it have just that trouble.
  for problem in found {
    fitting = branches.filter(branch => {
      branch.reached.has(use_of(problem))
        and problem.route.all(outcome => branch.failing.has(outcome.test_line) == outcome.failed)
    })

    expect not fitting.is_empty()
    expect fitting.all(branch => branch.findings.has((use_of(problem), problem.trouble)))
  }

  found.map(problem => kind_of(problem.trouble))
}

test "one pass finds what following every branch finds" (seed: u64) {
  _ = compare_random_plan(seed)
}

test "so it does on many fixed plans, which between them have every kind of problem" {
  set_time_limit(120s)
  results = List.filled_by(3000, seed => compare_random_plan(u64(seed)))
  expect results.count(kinds => kinds.is_empty()) >= 100
  for kind in Kind.all { expect results.count(kinds => kinds.has(kind)) >= 100 }
}

test "so it does on plans with blanks" (seed: u64) {
  set_time_limit(120s)
  var rng = random.new(seed)
  var sketch = model.random_sketch_with_blanks(edit rng)
  _ = sketch.size_blanks() catch model.UnusedBlank(_) { return }
  _ = compare_with_model(sketch, Length(1 + rng.below(45)))
}

// Random plans seldom leave a piece with several lengths that are all about to run out.
test "so it does wherever two retests leave the bar short for a line of cuts" {
  set_time_limit(120s)
  var sketch = model.Sketch { saw: each(0, 1) }
  for length in [each(1, 2), each(2, 3)] {
    sketch.lines.extend([:run([0], :scan), :if_failed])
    sketch.add_cut(0, 1, length)
    sketch.lines.push(:end)
  }

  sketch.add_cut(0, each(1..=4), each(1..=3))
  sketch.lines.push(:run([0], :scan))
  for bar_length in 1..=16 { _ = compare_with_model(sketch, Length(bar_length)) }
}

test "200 retests in a row, each with its own length and treatment, are checked exactly" {
  var steps = "cut 20 mm from b as probe"
  for n in 1..=200 {
    treatment = ["aged", "bent", "quenched", "tempered"][n % 4]
    steps.add(
      "; run scan on probe; if failed; cut 1.{n.zero_pad(3)} mm from b as r{n}; apply {treatment} to b; end"
    )
  }

  steps.add("; cut 100 mm from b as x; run scan on x")
  expect problems(steps, 943.1) == []
  expect problems(steps, 943.099)
    == [(1102, :unfit(:too_short(99.999, 100)), List.filled_by(200, n => -102 - 5 * n))]
}
