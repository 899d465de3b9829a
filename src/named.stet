// Finds the branch that `--failed` names.
import ./plan { Outcome, Plan, Step }

// The numbers are kept as digits with no leading zeros, since a wrong one may not fit in an Int.
pub type Lines { numbers: List<Text> }

pub Lines is Shown {
  fn text(self) -> Text {
    if @numbers.is_empty() { "none" } else { @numbers.join(",") }
  }
}

pub Lines is FromText {
  misfit = "has to be 'none', or whole numbers separated by commas"

  fn read(text: Str) -> Lines? {
    if text == "none" { return Lines { numbers: [] } }

    var numbers = List<Text>()
    for digits in text.split(',') {
      if digits.is_empty() or not digits.bytes.all(byte => byte.is_digit()) { return none }
      numbers.push(digits[min(digits.skip(0, "0"), digits.size - 1)..])
    }

    Lines { numbers }
  }
}

// `failures` are in the order of their lines, and may include tests with no `if failed`.
pub data Branch { failures: List<Outcome>, steps: List<Step> }

// The lowest number that isn't that of a `run` line on the branch.
pub data WrongLine { number: Text }

pub fn branch(of: Plan, given: [Lines]) -> Branch fails WrongLine {
  numbers = given.flat_map(lines => lines.numbers)
  failing = Set.of(numbers.filter_map(number => number.to_int()))
  steps = steps_when(of, failing)

  reached = Set.of(steps.filter(step => step.action is :use(_, :run(_))).map(step => step.line))
  wrong = numbers.filter(number => not (number.to_int() is some(line) and reached.has(line)))
  if wrong.min_by(number => (number.size, number[..])) is some(lowest) {
    fail WrongLine { number: lowest }
  }

  failures = failing.keys().sorted().map(test_line => Outcome { test_line, failed: true })
  Branch { failures, steps }
}

// The cuts, treatments and tests that are reached if the tests on these lines fail, and no others.
fn steps_when(of: Plan, failing: Set<Int>) -> List<Step> {
  var steps = List<Step>(), depth = 0
  for step in of.steps {
    match step.action {
      :use(_, _) => if depth == 0 { steps.push(step) }
      :if_failed(test_line) => if depth > 0 or not failing.has(test_line) { depth += 1 }
      :otherwise => if depth <= 1 { depth = 1 - depth }
      :end => if depth > 0 { depth -= 1 }
      :stop => if depth == 0 { break }
    }
  }

  steps
}
