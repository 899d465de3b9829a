// Works out the shortest bar that covers every branch, in one pass from the last step to the first.
// Only steps that use the bar itself count, since a longer bar doesn't make a cut piece longer.
import ./length { Length, Mm }
import ./plan { Outcome, Plan, Step, Work }

// The lengths add up to more than a Length can hold.
pub data TooLong { line: Int }

// Whether a bar with `left` remaining gets through the steps from `at` on, whichever tests fail.
spec fn is_enough(of: Plan, at: Int, left: Mm) -> Bool {
  decreases max(of.steps.size - at, 0)

  step = of.steps.get(at) else return true
  match step.action {
    :use(piece, work) if piece == plan.bar => match work {
      :cut(_, length) => left >= length and is_enough(of, at + 1, max(left - length - of.saw, 0))
      :treat(_) => left > 0 and is_enough(of, at + 1, left)
      :run(method) => left >= method.shortest and is_enough(of, at + 1, left)
    }
    :use(_, _) | :end => is_enough(of, at + 1, left)
    :if_failed(_, skip) => is_enough(of, at + 1, left) and is_enough(of, at + 1 + skip, left)
    :otherwise(skip) => is_enough(of, at + 1 + skip, left)
    :stop => true
  }
}

pub fn shortest_bar(of: Plan) -> Length fails TooLong {
  // This bar and every longer one is enough on every branch, and no shorter one is.
  claim if succeeds {
    every bar: Length { is_enough(of, 0, bar) == (bar >= result) }
  }

  needs(of)[0]
}

// Returns how much of the bar has to be left before each step, and after the last.
fn needs(of: Plan) -> List<Length> fails TooLong {
  claim if succeeds {
    every left: Length { is_enough(of, 0, left) == (left >= result[0]) }
  }

  var need = List<Length>.filled(of.steps.size + 1, 0)
  for at, step in reverse of.steps {
    invariant every later in at..=of.steps.size {
      every left: Length { is_enough(of, later, left) == (left >= need[later]) }
    }

    need[at] = match step.action {
      :use(piece, work) if piece == plan.bar => {
        need_before(work, of.saw, need[at + 1]) else fail TooLong { line: step.line }
      }
      :use(_, _) | :end => need[at + 1]
      :if_failed(_, skip) => max(need[at + 1], need[at + 1 + skip])
      :otherwise(skip) => need[at + 1 + skip]
      :stop => 0
    }
  }

  need
}

// Returns none if the sum overflows.
fn need_before(work: Work, saw: Length, after: Length) -> Length? {
  match work {
    // The last piece needs nothing behind it for the saw.
    :cut(_, length) if after == 0 => length
    :cut(_, length) => try (try Mm(length).checked_add(saw)).checked_add(after)
    :treat(_) => max(after, Mm.units(1))
    :run(method) => max(after, method.shortest)
  }
}

// One way through a plan: the tests that fail on it, and the steps that it takes.
pub data Branch { failures: List<Outcome> = [], steps: List<Step> = [] }

// Returns a branch that needs all of the shortest bar. Where it makes no difference, a test passes.
pub fn worst_branch(of: Plan) -> Branch fails TooLong {
  need = needs(of)
  var branch = Branch {}, at = 0
  while of.steps.get(at) is some(step) {
    at += 1
    match step.action {
      :use(_, _) => branch.steps.push(step)
      :if_failed(test_line, skip) if need[at] > need[at + skip] => {
        branch.failures.push(Outcome { test_line, failed: true })
      }
      :if_failed(_, skip) | :otherwise(skip) => at += skip
      :end => {}
      :stop => break
    }
  }

  branch
}
