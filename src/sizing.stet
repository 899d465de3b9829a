// Works out the shortest bar that covers every branch, in one pass from the last step to the first.
// Only steps that use the bar itself count, since a longer bar doesn't make a cut piece longer.
// Nor does it help once a test has destroyed the bar, so the steps after that don't count.
part proofs/sizing

import ./length { Length, Mm, PositiveLength }
import ./plan { Outcome, Plan, Step, Work, depth_after }
import ./proofs/apart
import ./rules { Issue, Results, follow, steps_taken }

// The least that two lengths can differ by.
const hair: Mm = 0.001

// The lengths add up to more than a Length can hold.
pub data TooLong { line: Int }

// Whether a bar with `left` remaining gets through the steps from `at` on, whichever tests fail.
spec fn is_enough(of: Plan, at: Int, depth: Int, left: Mm) -> Bool {
  decreases max(of.steps.size - at, 0)

  step = of.steps.get(at) else return true
  match step.action {
    _ if depth != 0 => is_enough(of, at + 1, depth_after(step.action, depth), left)
    :use(piece, work) if piece == plan.bar => match work {
      :cut(_, length) => left >= length and is_enough(of, at + 1, 0, max(left - length - of.saw, 0))
      :treat(_) => left > 0 and is_enough(of, at + 1, 0, left)
      :run(method) if method.effect is :destroys => left >= method.shortest
      :run(method) => left >= method.shortest and is_enough(of, at + 1, 0, left)
    }
    :use(_, _) | :end => is_enough(of, at + 1, 0, left)
    :if_failed(_) => is_enough(of, at + 1, 0, left) and is_enough(of, at + 1, 1, left)
    :otherwise => is_enough(of, at + 1, 1, left)
    :stop => true
  }
}

// Whether `need` is the least that's enough from `at` on.
spec fn is_need(of: Plan, at: Int, depth: Int, need: Mm) -> Bool {
  every left: Length { is_enough(of, at, depth, left) == (left >= need) }
}

// Whether some step finds too little of the bar itself.
spec fn has_shortage(steps: [Step], saw: Mm, bar: Mm) -> Bool {
  any issue: Issue {
    issue.piece == plan.bar and issue.kind is :shortage and rules.meets(steps, saw, bar, issue)
  }
}

pub spec fn runs_short(of: Plan, bar: Mm, outcomes: [Outcome]) -> Bool {
  has_shortage(steps_taken(of, outcomes), of.saw, bar)
}

pub fn shortest_bar(of: Plan) -> Length fails TooLong {
  // This bar and every longer one is enough on every branch, and no shorter one is.
  claim if succeeds {
    every bar: Length { is_enough(of, 0, 0, bar) == (bar >= result) }
  }

  // The same, by the rules that the checker follows. `worst_branch` shows that no less will do.
  claim if succeeds {
    every bar: Length {
      every results: Results { bar < result or not runs_short(of, bar, results.outcomes) }
    }
  }

  shortest = needs(of).at_start
  prove every bar: Length {
    every results: Results {
      if bar >= shortest { not runs_short(of, bar, results.outcomes) }
    }
  } by {
    stays_enough(of, bar, 0, 0, results.outcomes, [])
    never_runs_short(of, bar, results.outcomes)
  }

  shortest
}

// How much of the bar has to be left. `on_pass` has an item for each step, which at an `if_failed`
// is the need from there on if the test passed.
type Needs { at_start: Length, on_pass: List<Length> }

fn needs(of: Plan) -> Needs fails TooLong {
  claim if succeeds { is_need(of, 0, 0, result.at_start) }
  claim if succeeds { knows_passes(of, 0, result.on_pass) }

  var need: Length = 0, on_pass = List<Length>.filled(of.steps.size, 0)

  // For each arm that this step is in, the need of a branch that passes over it.
  var beyond = List<Length>()
  for at, step in reverse of.steps {
    invariant is_need(of, at, 0, need) and knows_passes(of, at, on_pass)
    invariant every level, later in beyond { is_need(of, at, beyond.size - level, later) }

    match step.action {
      :use(piece, work) => if piece == plan.bar {
        need = need_before(work, of.saw, need) else fail TooLong { line: step.line }
      }
      :if_failed(_) => {
        on_pass[at] = beyond.pop() else panic("the parser ends each 'if failed'")
        need = max(need, on_pass[at])
      }
      :otherwise => need = replace(edit beyond[beyond.size - 1], need)
      :end => beyond.push(need)
      :stop => need = 0
    }
  }

  Needs { at_start: need, on_pass }
}

// Returns none if the sum overflows.
fn need_before(work: Work, saw: Length, after: Length) -> Length? {
  match work {
    // The last piece needs nothing behind it for the saw.
    :cut(_, length) if after == 0 => length
    :cut(_, length) => try (try Mm(length).checked_add(saw)).checked_add(after)
    :treat(_) => max(after, hair)
    :run(method) if method.effect is :destroys => method.shortest
    :run(method) => max(after, method.shortest)
  }
}

// One way through a plan: the outcome at each `if failed` that it reaches, and the steps it takes.
pub data Branch { outcomes: List<Outcome> = [], steps: List<Step> = [] }

pub fn Branch.failures(self) -> List<Outcome> { @outcomes.filter(outcome => outcome.failed) }

// Returns a branch that needs all of the shortest bar.
pub fn worst_branch(of: Plan) -> Branch fails TooLong {
  claim if succeeds { result.steps == steps_taken(of, result.outcomes) }

  // Any shorter bar runs out on it.
  claim if succeeds and shortest_bar(of) returns shortest {
    every bar: PositiveLength { bar >= shortest or runs_short(of, bar, result.outcomes) }
  }

  // A test fails on it only if every branch that passes there instead would do with a shorter bar.
  claim if succeeds and shortest_bar(of) returns shortest {
    are_failures_needed(of, shortest - hair, result.outcomes)
  }

  need = needs(of)
  spec bar = need.at_start - hair

  // This is what remains of a bar that's a hair too short, until it runs out.
  var left = Length.of(need.at_start - hair)
  var branch = Branch {}, depth = 0
  for at, step in of.steps {
    invariant depth >= 0 and has_led_to(of, branch, at, depth)

    // A test only fails where passing would get through with that bar.
    invariant are_failures_needed(of, bar, branch.outcomes)
    invariant match left {
      some(now) => bar >= 0 and left_by(branch.steps, of.saw, bar) == :remaining(now)
      none => bar < 0 or left_by(branch.steps, of.saw, bar) is :ran_short
    }

    invariant if left is some(now) { not is_enough(of, at, depth, now) }

    match step.action {
      :use(piece, work) => if depth == 0 {
        branch.steps.push(step)
        if piece == plan.bar and left is some(now) { left = left_after(work, of.saw, now) }
      }
      :if_failed(test_line) if depth == 0 => {
        failed = left is some(now) and now >= need.on_pass[at]
        proof takes_outcome(of, bar, branch, at, Outcome { test_line, failed })
        branch.outcomes.push(Outcome { test_line, failed })
        if not failed { depth = 1 }
      }
      :if_failed(_) => depth += 1
      :otherwise => if depth <= 1 { depth = 1 - depth }
      :end => if depth > 0 { depth -= 1 }
      :stop => if depth == 0 { break }
    }
  }

  proof no_less_will_do(of, bar, branch.outcomes)
  branch
}

spec fn are_failures_needed(of: Plan, shorter: Mm, outcomes: [Outcome]) -> Bool {
  every at, outcome in outcomes {
    if outcome.failed {
      every rest: Results {
        not runs_short(
          of,
          shorter,
          outcomes[..at] + [Outcome { ..outcome, failed: false }] + rest.outcomes,
        )
      }
    }
  }
}

// Returns none if there isn't enough for the work.
fn left_after(work: Work, saw: Length, before: Length) -> Length? {
  match work {
    :cut(_, length) if before >= length => max(before - length - saw, 0)
    :treat(_) if before > 0 => before
    :run(method) if before >= method.shortest => before
    else => none
  }
}
