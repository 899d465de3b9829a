import ./length { Mm }
import ./parser
import ./samples { sample }

// The length of each blank, in the order written.
fn lengths(steps: Str) -> List<Mm> {
  of = sized(parser.parse(sample(steps)))
  var found = List<Mm>()
  for step in of.steps {
    if step.action is :use(_, :cut(piece, length)) and of.blanks.has(piece) { found.push(length) }
  }

  found
}

test "a blank holds its retests, with the saw's width between pieces" {
  expect lengths(
    "cut enough from b as k; cut 100 mm from k as x; run pull on x; if failed; cut 100 mm from k as y, z; end"
  ) == [306]
}

test "a blank's own tests and treatments count as the bar's do" {
  first = "cut enough from b as k; cut 55 mm from k as x"
  expect lengths("{first}; run scan on k") == [78]
  expect lengths("{first}; apply aged to k") == [58.001]
  expect lengths("{first}; run pull on k; cut 500 mm from k as y") == [158]
}

test "each blank on a line is sized on its own, and is never below its minimum" {
  expect lengths(
    "cut at least 60 mm from b as j, k, spare; cut 55 mm from j as x; cut 55 mm from k as y, z"
  ) == [60, 113, 60]
}

test "a blank counts at its full length towards its parent, whichever branch is taken" {
  steps = [
    "cut enough from b as k; cut enough from k as inner; cut at least 40 mm from inner as spare",
    "run scan on b; if failed; cut 50 mm from inner as x; else; cut 7 mm from k as y; end",
  ].join(";")
  expect lengths(steps) == [103, 93, 40]
  expect sizing.shortest_bar(sized(parser.parse(sample(steps)))) == 126
}

test "a step that no branch from the cut reaches adds nothing" {
  expect lengths(
    "run scan on b; if failed; cut enough from b as k; run scan on k; stop; else; run pull on k; end; run pull on k"
  ) == [20]
}

test "a blank whose need overflows is refused" {
  expect lengths(
    "cut enough from b as k; cut 9000000000000000 mm from k as x, y"
  ) fails sizing.TooLong { line: 102 }
}
