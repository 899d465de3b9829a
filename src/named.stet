// Finds the branch that `--failed` names.
import ./plan { Outcome, Plan, Step }
import ./rules { follow, outcomes_when, steps_taken }

// The numbers are kept as digits with no leading zeros, since a wrong one may not fit in an Int.
pub type Lines { numbers: List<Text> }

pub Lines is Shown {
  fn text(self) -> Text {
    if @numbers.is_empty() { "none" } else { @numbers.join(",") }
  }
}

pub Lines is FromText {
  misfit = "has to be 'none', or whole numbers separated by commas"

  fn read(text: Str) -> Lines? {
    if text == "none" { return Lines { numbers: [] } }

    var numbers = List<Text>()
    for digits in text.split(',') {
      if digits.is_empty() or not digits.bytes.all(byte => byte.is_digit()) { return none }
      numbers.push(digits[min(digits.skip(0, "0"), digits.size - 1)..])
    }

    Lines { numbers }
  }
}

// The `failing` lines may include tests with no `if failed`.
pub data Branch { failing: Set<Int>, steps: List<Step> }

pub fn Branch.failures(self) -> List<Outcome> {
  @failing.keys().sorted().map(test_line => Outcome { test_line, failed: true })
}

// The lowest number that isn't that of a `run` line on the branch.
pub data WrongLine { number: Text }

pub fn branch(of: Plan, given: [Lines]) -> Branch fails WrongLine {
  claim if succeeds {
    result.steps == steps_taken(of, outcomes_when(of, 0, 0, result.failing))
  }

  // Just the given lines fail, whatever their order or repeats.
  claim if succeeds {
    every line: Int {
      result.failing.has(line)
        == any number in given.flat_map(lines => lines.numbers) { number.to_int() == line }
    }
  }

  // Each of them is a `run` line that the branch reaches.
  claim if succeeds {
    every line in result.failing {
      any step in result.steps { step.line == line and step.action is :use(_, :run(_)) }
    }
  }

  numbers = given.flat_map(lines => lines.numbers)
  failing = Set.of(numbers.filter_map(number => number.to_int()))
  steps = steps_when(of, failing)

  reached = Set.of(steps.filter(step => step.action is :use(_, :run(_))).map(step => step.line))
  wrong = numbers.filter(number => not (number.to_int() is some(line) and reached.has(line)))
  if wrong.min_by(number => (number.size, number[..])) is some(lowest) {
    fail WrongLine { number: lowest }
  }

  prove every line in reached {
    any step in steps { step.line == line and step.action is :use(_, :run(_)) }
  }

  Branch { failing, steps }
}

// The cuts, treatments and tests that are reached if the tests on these lines fail, and no others.
fn steps_when(of: Plan, failing: Set<Int>) -> List<Step> {
  spec taken = steps_taken(of, outcomes_when(of, 0, 0, failing))

  claim result == taken

  var steps = List<Step>(), depth = 0
  for at, step in of.steps {
    invariant depth >= 0
      and follow(of, at, depth, outcomes_when(of, at, depth, failing), steps) == taken

    match step.action {
      :use(_, _) => if depth == 0 { steps.push(step) }
      :if_failed(test_line) => if depth > 0 or not failing.has(test_line) { depth += 1 }
      :otherwise => if depth <= 1 { depth = 1 - depth }
      :end => if depth > 0 { depth -= 1 }
      :stop => if depth == 0 { break }
    }
  }

  steps
}
