import random
import ./length { Mm }
import ./model
import ./parser
import ./samples { sample }

// The length of each blank, in the order written.
fn lengths(steps: Str) -> List<Mm> {
  of = sized(parser.parse(sample(steps)))
  var found = List<Mm>()
  for step in of.steps {
    if step.action is :use(_, :cut(piece, length)) and of.blanks.has(piece) { found.push(length) }
  }

  found
}

test "a blank holds its retests, with the saw's width between pieces" {
  expect lengths(
    "cut enough from b as k; cut 100 mm from k as x; run pull on x; if failed; cut 100 mm from k as y, z; end"
  ) == [306]
}

test "a blank's own tests and treatments count as the bar's do" {
  first = "cut enough from b as k; cut 55 mm from k as x"
  expect lengths("{first}; run scan on k") == [78]
  expect lengths("{first}; apply aged to k") == [58.001]
  expect lengths("{first}; run pull on k; cut 500 mm from k as y") == [158]
}

test "each blank on a line is sized on its own, and is never below its minimum" {
  expect lengths(
    "cut at least 60 mm from b as j, k, spare; cut 55 mm from j as x; cut 55 mm from k as y, z"
  ) == [60, 113, 60]
}

test "a blank counts at its full length towards its parent, whichever branch is taken" {
  steps = [
    "cut enough from b as k; cut enough from k as inner; cut at least 40 mm from inner as spare",
    "run scan on b; if failed; cut 50 mm from inner as x; else; cut 7 mm from k as y; end",
  ].join(";")
  expect lengths(steps) == [103, 93, 40]
  expect sizing.shortest_bar(sized(parser.parse(sample(steps)))) == 126
}

test "a step that no branch from the cut reaches adds nothing" {
  expect lengths(
    "run scan on b; if failed; cut enough from b as k; run scan on k; stop; else; run pull on k; end; run pull on k"
  ) == [20]
}

test "a blank whose need overflows is refused" {
  expect lengths(
    "cut enough from b as k; cut 9000000000000000 mm from k as x, y"
  ) fails sizing.TooLong { line: 102 }
}

test "an 'enough' blank is refused unless a branch from its cut cuts from it or tests it" {
  in_retest = "run scan on b; if failed; cut enough from b as k"
  (steps, line) = each(
    ("cut enough from b as k", 101),
    ("cut enough from b as k; apply aged to k", 101),
    ("{in_retest}; else; run scan on k; end", 103),
    ("{in_retest}; stop; end; run scan on k", 103),
    ("{in_retest}; run scan on b; if failed; stop; else; stop; end; end; run scan on k", 103),
  )
  expect lengths(steps) fails Unused { line, name: "k" }
}

test "one use on one branch will do, however little it needs" {
  expect lengths("cut enough from b as k; run scan on b; if failed; run scan on k; end") == [20]
  expect lengths("run scan on b; if failed; cut enough from b as k; end; run scan on k") == [20]
  expect lengths("cut enough from b as k; cut 0.001 mm from k as x") == [0.001]
}

test "the first unused blank is named, and not one that it's cut from" {
  expect lengths(
    "cut enough from b as j; cut enough from j as k, l; cut enough from b as m"
  ) fails Unused { line: 102, name: "k" }
}

// Sizes a random plan's blanks both ways, and returns them, or none if the plan is refused.
fn compare_with_model(seed: u64) -> List<model.Blank>? {
  var rng = random.new(seed)
  var sketch = model.random_sketch_with_blanks(edit rng)
  written = parser.parse(sketch.text())
  expected = sketch.size_blanks() catch unused {
    expect sized(written) fails Unused { line: unused.line, name: "p{unused.piece}" }
    return none
  }

  of = sized(written)
  expect expected == explain(of).map(blank => model.Blank {
    line: blank.line,
    piece: blank.piece,
    length: blank.length,
    failing: match blank.reason {
      :minimum => none
      :needed(failures) => failures.map(outcome => outcome.test_line)
    },
  })

  bar = sizing.shortest_bar(of)
  expect sketch.every_branch(bar - 0.001).any(branch => branch.runs_short_of(0))
  for branch in sketch.every_branch(bar) {
    expect not branch.runs_short_of(0)
    expect not expected.any(blank => branch.runs_short_of(blank.piece))
  }

  expected
}

test "blanks and their bar come out as they do by trying lengths on every branch" (seed: u64) {
  set_time_limit(120s)
  _ = compare_with_model(seed)
}

test "so they do on many fixed plans, which between them have every kind of blank" {
  set_time_limit(120s)
  results = List.filled_by(600, seed => compare_with_model(u64(seed)))
  expect results.count(blanks => blanks is none) >= 30
  found = results.flat_map(blanks => blanks else [])
  expect found.count(blank => blank.failing is none) >= 30
  expect found.count(blank => blank.failing is some([])) >= 30
  expect found.count(blank => blank.failing is some([_, ..])) >= 30
}
