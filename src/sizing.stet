// Works out the shortest bar that covers every branch, in one pass from the last step to the first.
// Only steps that use the bar itself count, since a longer bar doesn't make a cut piece longer.
part proofs/sizing

import ./cases { Kind }
import ./length { Length, Mm }
import ./plan { Outcome, Plan, Step, Work, depth_after }
import ./proofs/apart
import ./rules { Issue, Results, follow, steps_taken }

// The least that two lengths can differ by.
const hair: Mm = 0.001

// The lengths add up to more than a Length can hold.
pub data TooLong { line: Int }

// Whether a bar with `left` remaining gets through the steps from `at` on, whichever tests fail.
spec fn is_enough(of: Plan, at: Int, depth: Int, left: Mm) -> Bool {
  decreases max(of.steps.size - at, 0)

  step = of.steps.get(at) else return true
  match step.action {
    _ if depth != 0 => is_enough(of, at + 1, depth_after(step.action, depth), left)
    :use(piece, work) if piece == plan.bar => match work {
      :cut(_, length) => left >= length and is_enough(of, at + 1, 0, max(left - length - of.saw, 0))
      :treat(_) => left > 0 and is_enough(of, at + 1, 0, left)
      :run(method) => left >= method.shortest and is_enough(of, at + 1, 0, left)
    }
    :use(_, _) | :end => is_enough(of, at + 1, 0, left)
    :if_failed(_) => is_enough(of, at + 1, 0, left) and is_enough(of, at + 1, 1, left)
    :otherwise => is_enough(of, at + 1, 1, left)
    :stop => true
  }
}

// Whether `need` is the least that's enough from `at` on.
spec fn is_need(of: Plan, at: Int, depth: Int, need: Mm) -> Bool {
  every left: Length { is_enough(of, at, depth, left) == (left >= need) }
}

// Whether some step has this kind of trouble with the bar itself.
pub spec fn bar_meets(steps: [Step], saw: Mm, bar: Mm, kind: Kind) -> Bool {
  any issue: Issue {
    issue.piece == plan.bar and issue.kind == kind and rules.meets(steps, saw, bar, issue)
  }
}

pub spec fn runs_short(of: Plan, bar: Mm, outcomes: [Outcome]) -> Bool {
  bar_meets(steps_taken(of, outcomes), of.saw, bar, :shortage)
}

pub fn shortest_bar(of: Plan) -> Length fails TooLong {
  // This bar and every longer one is enough on every branch, and no shorter one is.
  claim if succeeds {
    every bar: Length { is_enough(of, 0, 0, bar) == (bar >= result) }
  }

  // The same, by the rules that the checker follows. `worst_branch` shows that no less will do.
  claim if succeeds {
    every bar: Length {
      every results: Results { bar < result or not runs_short(of, bar, results.outcomes) }
    }
  }

  shortest = needs(of).at_start
  prove every bar: Length {
    every results: Results {
      if bar >= shortest { not runs_short(of, bar, results.outcomes) }
    }
  } by {
    stays_enough(of, bar, 0, 0, results.outcomes, [])
    never_runs_short(of, bar, results.outcomes)
  }

  shortest
}

// How much of the bar has to be left. `on_pass` has an item for each step, which at an `if_failed`
// is the need from there on if the test passed.
type Needs { at_start: Length, on_pass: List<Length> }

fn needs(of: Plan) -> Needs fails TooLong {
  claim if succeeds { is_need(of, 0, 0, result.at_start) }

  var need: Length = 0, on_pass = List<Length>.filled(of.steps.size, 0)

  // For each arm that this step is in, the need of a branch that passes over it.
  var beyond = List<Length>()
  for at, step in reverse of.steps {
    invariant is_need(of, at, 0, need)
    invariant every level, later in beyond { is_need(of, at, beyond.size - level, later) }

    match step.action {
      :use(piece, work) => if piece == plan.bar {
        need = need_before(work, of.saw, need) else fail TooLong { line: step.line }
      }
      :if_failed(_) => {
        on_pass[at] = beyond.pop() else panic("the parser ends each 'if failed'")
        need = max(need, on_pass[at])
      }
      :otherwise => need = replace(edit beyond[beyond.size - 1], need)
      :end => beyond.push(need)
      :stop => need = 0
    }
  }

  Needs { at_start: need, on_pass }
}

// Returns none if the sum overflows.
fn need_before(work: Work, saw: Length, after: Length) -> Length? {
  match work {
    // The last piece needs nothing behind it for the saw.
    :cut(_, length) if after == 0 => length
    :cut(_, length) => try (try Mm(length).checked_add(saw)).checked_add(after)
    :treat(_) => max(after, hair)
    :run(method) => max(after, method.shortest)
  }
}

// One way through a plan: the tests that fail on it, and the steps that it takes.
pub data Branch { failures: List<Outcome> = [], steps: List<Step> = [] }

// Returns a branch that needs all of the shortest bar. A test fails on it only if every branch that
// passes there would do with less.
pub fn worst_branch(of: Plan) -> Branch fails TooLong {
  need = needs(of)

  // This is what remains of a bar that's a hair too short, until it runs out.
  var left = Length.of(need.at_start - hair)
  var branch = Branch {}, depth = 0
  for at, step in of.steps {
    match step.action {
      :use(piece, work) => if depth == 0 {
        branch.steps.push(step)
        if piece == plan.bar and left is some(before) { left = left_after(work, of.saw, before) }
      }
      :if_failed(test_line) if depth == 0 and left is some(now) and now >= need.on_pass[at] => {
        branch.failures.push(Outcome { test_line, failed: true })
      }
      :if_failed(_) => depth += 1
      :otherwise => if depth <= 1 { depth = 1 - depth }
      :end => if depth > 0 { depth -= 1 }
      :stop => if depth == 0 { break }
    }
  }

  branch
}

// Returns none if there isn't enough for the work.
fn left_after(work: Work, saw: Length, before: Length) -> Length? {
  match work {
    :cut(_, length) if before >= length => max(before - length - saw, 0)
    :treat(_) if before > 0 => before
    :run(method) if before >= method.shortest => before
    else => none
  }
}
