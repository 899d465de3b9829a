// Finds the branch that `--failed` names.
import ./branches { Branch, Walk }
import ./plan { Plan }
import ./rules { follow, outcomes_when, steps_taken }

// The numbers are kept as digits with no leading zeros, since a wrong one may not fit in an Int.
pub type Lines { numbers: List<Text> }

pub Lines is Shown {
  fn text(self) -> Text {
    if @numbers.is_empty() { "none" } else { @numbers.join(",") }
  }
}

pub Lines is FromText {
  misfit = "has to be 'none', or whole numbers separated by commas"

  fn read(text: Str) -> Lines? {
    if text == "none" { return Lines { numbers: [] } }

    var numbers = List<Text>()
    for digits in text.split(',') {
      if digits.is_empty() or not digits.bytes.all(byte => byte.is_digit()) { return none }
      numbers.push(digits[min(digits.skip(0, "0"), digits.size - 1)..])
    }

    Lines { numbers }
  }
}

// The lowest number that isn't that of a `run` line on the branch.
pub data WrongLine { number: Text }

pub fn branch(of: Plan, given: [Lines]) -> Branch fails WrongLine {
  claim if succeeds {
    result.steps == steps_taken(of, outcomes_when(of, 0, 0, result.failing))
  }

  // Just the given lines fail, whatever their order or repeats.
  claim if succeeds {
    every line: Int {
      result.failing.has(line)
        == any number in given.flat_map(lines => lines.numbers) { number.to_int() == line }
    }
  }

  // Each of them is a `run` line that the branch reaches.
  claim if succeeds {
    every line in result.failing {
      any step in result.steps { step.line == line and step.action is :use(_, :run(_)) }
    }
  }

  numbers = given.flat_map(lines => lines.numbers)
  failing = Set.of(numbers.filter_map(number => number.to_int()))
  found = branch_when(of, failing)

  runs = found.steps.filter(step => step.action is :use(_, :run(_)))
  reached = Set.of(runs.map(step => step.line))
  wrong = numbers.filter(number => not (number.to_int() is some(line) and reached.has(line)))
  if wrong.min_by(number => (number.size, number[..])) is some(lowest) {
    fail WrongLine { number: lowest }
  }

  prove every line in reached {
    any step in found.steps { step.line == line and step.action is :use(_, :run(_)) }
  }

  found
}

// The branch on which the tests on these lines fail, and no others.
fn branch_when(of: Plan, failing: Set<Int>) -> Branch {
  spec taken = steps_taken(of, outcomes_when(of, 0, 0, failing))

  claim result.steps == taken and identical(result.failing, failing)

  var walk = Walk.new(of.steps.size)
  for at, step in of.steps {
    invariant walk.is_under_way()
    invariant taken == follow(
      of,
      at,
      walk.depth(),
      outcomes_when(of, at, walk.depth(), failing),
      walk.branch.steps,
    )

    walk.advance(step, step.action is :if_failed(test_line) and failing.has(test_line))
    if walk.has_stopped { break }
  }

  // The walk has only seen the failures of tests that have an `if failed`.
  Branch { ..walk.finish(), failing }
}
