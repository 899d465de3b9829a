import random
import ./model
import ./parser
import ./samples { sample }

fn lines(text: Str) -> Lines { Lines.read(text) else panic("it's well formed") }

// The uses of `--failed` that name these lines. The last is `none`, so there's always at least one.
pub fn options_naming(failing: [Int]) -> List<Lines> {
  failing.map(line => lines("{line}")) + [lines("none")]
}

test "the lines are 'none', or whole numbers with commas between them" {
  expect lines("none").numbers.is_empty()
  expect lines("26,017,00,100").numbers == ["26", "17", "0", "100"]
  for bad in ["", ",", "1,", ",1", "1,,2", "1, 2", " 1", "+1", "-1", "1.0", "1e3", "1_0", "1-3"] {
    expect Lines.read(bad) is none
  }

  for bad in ["None", "none,1", "none,none", "all", "١"] { expect Lines.read(bad) is none }
}

test "the lowest wrong number is named, however large it is" {
  parsed = parser.parse(sample("run scan on b; cut 20 mm from b as x"))
  huge = "9".repeat(30)
  for (given, lowest) in [
    ("1000,101,102,99", "99"),
    ("101,0", "0"),
    ("{huge},102", "102"),
    ("1{huge},101,00{huge}", huge),
  ] {
    expect branch(parsed, [lines(given)]) fails WrongLine { number } and number == lowest
  }
}

test "the branch is the model's, or else the lowest wrong number is" {
  var accepted = 0, refused = 0
  for seed in 0..3000 {
    var rng = random.new(u64(seed))
    sketch = model.random_sketch(edit rng)
    parsed = parser.parse(sketch.text())

    // These come in any order, with repeats, and most of them are `run` lines.
    var failing = List<Int>()
    for _ in 0..sketch.lines.size {
      at = rng.below(sketch.lines.size)
      if sketch.lines[at] is :run(_, _) or rng.below(40) == 0 { failing.push(101 + at) }
    }

    given = options_naming(failing)
    reached = sketch.follow(failing, 0).reached.map(use => use.line)
    wrong =
      failing.filter(line => not reached.has(line) or sketch.lines[line - 101] is not :run(_, _))

    if wrong.min() is some(lowest) {
      refused += 1
      expect branch(parsed, given) fails WrongLine { number } and number == "{lowest}"
    } else {
      accepted += 1
      found = branch(parsed, given)
      expect found.steps.map(step => step.line) == reached
      expect found.failures().map(outcome => outcome.test_line)
        == Set.of(reached).keys().filter(line => failing.has(line))
    }
  }

  expect accepted >= 1000 and refused >= 1000
}
