// Ties the sizing's account of a piece's length to the rules that the checker follows.
part of sizing

spec type Left = remaining(Mm) | destroyed | ran_short

// What these steps leave of a piece that came to them with the length `full`.
spec fn left_by(steps: [Step], saw: Mm, piece: Int, full: Mm) -> Left {
  last = steps.last() else return :remaining(full)
  before = left_by(steps[..steps.size - 1], saw, piece, full)
  :remaining(left) = before else return before
  match last.action {
    :use(used, work) if used == piece => match work {
      :cut(_, length) if left >= length => :remaining(max(left - length - saw, 0))
      :treat(_) if left > 0 => before
      :run(method) if left >= method.shortest => {
        if method.effect is :destroys { :destroyed } else { before }
      }
      else => :ran_short
    }
    else => before
  }
}

proof fn left_follows_rules(steps: [Step], saw: Length, piece: Int, full: Mm) {
  spec steel = rules.steel_from(steps, saw, piece, full)

  require full >= 0

  claim if left_by(steps, saw, piece, full) is :remaining(left) {
    not rules.runs_out(steps, saw, piece, full) and left >= 0 and match steel {
      :usable(length, _) => length == left and (length > 0 or full == 0)
      :out_of_steel => left == 0
      else => false
    }
  }

  claim if left_by(steps, saw, piece, full) is :destroyed {
    not rules.runs_out(steps, saw, piece, full) and steel is :destroyed
  }

  claim if left_by(steps, saw, piece, full) is :ran_short and full > 0 {
    rules.runs_out(steps, saw, piece, full)
  }

  if steps.size > 0 {
    left_follows_rules(steps[..steps.size - 1], saw, piece, full)
  }
}

proof fn stays_enough(
  of: Plan,
  piece: Int,
  full: Mm,
  at: Int,
  depth: Int,
  outcomes: [Outcome],
  done: [Step],
) {
  require left_by(done, of.saw, piece, full) is :destroyed
    or (left_by(done, of.saw, piece, full) is :remaining(left)
      and is_enough(of, piece, at, depth, left))
  decreases max(of.steps.size - at, 0)
  claim left_by(follow(of, at, depth, outcomes, done), of.saw, piece, full) is not :ran_short

  if of.steps.get(at) is some(step) {
    if depth == 0 and step.action is :use(_, _) {
      next = done + [step]
      stays_enough(of, piece, full, at + 1, 0, outcomes, next)
    } else if depth == 0 and step.action is :if_failed(_) and outcomes.size > 0 {
      stays_enough(of, piece, full, at + 1, 0, outcomes[1..], done)
      stays_enough(of, piece, full, at + 1, 1, outcomes[1..], done)
    } else if depth != 0 or step.action is not :stop {
      stays_enough(of, piece, full, at + 1, depth_after(step.action, depth), outcomes, done)
    }
  }
}

proof fn never_runs_short(of: Plan, stock: Stock, full: Mm, outcomes: [Outcome]) {
  require full >= 0,
    left_by(follow(of, stock.start, 0, outcomes, []), of.saw, stock.piece, full) is not :ran_short
  claim not runs_short(of, stock, full, outcomes)

  left_follows_rules(follow(of, stock.start, 0, outcomes, []), of.saw, stock.piece, full)
}

spec fn knows_passes(of: Plan, piece: Int, from: Int, on_pass: [Length]) -> Bool {
  on_pass.size == of.steps.size and every at in max(from, 0)..of.steps.size {
    if of.steps[at].action is :if_failed(_) { is_need(of, piece, at + 1, 1, on_pass[at]) }
  }
}

// Every branch that begins with these outcomes has taken these steps, and is at this depth.
spec fn has_led_to(of: Plan, stock: Stock, branch: Branch, at: Int, depth: Int) -> Bool {
  every rest: Results {
    follow(of, stock.start, 0, branch.outcomes + rest.outcomes, [])
      == follow(of, at, depth, rest.outcomes, branch.steps)
  }
}

proof fn takes_outcome(
  of: Plan,
  stock: Stock,
  full: Mm,
  branch: Branch,
  at: Int,
  outcome: Outcome,
) {
  require has_led_to(of, stock, branch, at, 0),
    are_failures_needed(of, stock, full, branch.outcomes)
  require 0 <= at < of.steps.size,
    of.steps[at].action is :if_failed(line) and line == outcome.test_line
  require if outcome.failed {
    full >= 0
      and left_by(branch.steps, of.saw, stock.piece, full) is :remaining(left)
      and is_enough(of, stock.piece, at + 1, 1, left)
  }

  claim every rest: Results {
    follow(of, stock.start, 0, branch.outcomes + [outcome] + rest.outcomes, [])
      == follow(of, at + 1, if outcome.failed { 0 } else { 1 }, rest.outcomes, branch.steps)
  }

  claim are_failures_needed(of, stock, full, branch.outcomes + [outcome])

  prove every rest: Results {
    follow(of, stock.start, 0, branch.outcomes + [outcome] + rest.outcomes, [])
      == follow(of, at + 1, if outcome.failed { 0 } else { 1 }, rest.outcomes, branch.steps)
  } by {
    goes_on(of, stock, branch, at, outcome, rest.outcomes)
  }

  passing = Outcome { ..outcome, failed: false }
  if outcome.failed {
    prove every rest: Results {
      not runs_short(of, stock, full, branch.outcomes + [passing] + rest.outcomes)
    } by {
      goes_on(of, stock, branch, at, passing, rest.outcomes)
      stays_enough(of, stock.piece, full, at + 1, 1, rest.outcomes, branch.steps)
      never_runs_short(of, stock, full, branch.outcomes + [passing] + rest.outcomes)
    }
  }
}

proof fn goes_on(
  of: Plan,
  stock: Stock,
  branch: Branch,
  at: Int,
  outcome: Outcome,
  rest: [Outcome],
) {
  require has_led_to(of, stock, branch, at, 0)
  require 0 <= at < of.steps.size,
    of.steps[at].action is :if_failed(line) and line == outcome.test_line
  claim follow(of, stock.start, 0, branch.outcomes + [outcome] + rest, [])
    == follow(of, at + 1, if outcome.failed { 0 } else { 1 }, rest, branch.steps)

  longer = Results { outcomes: [outcome] + rest }
  prove branch.outcomes + [outcome] + rest == branch.outcomes + longer.outcomes
  prove longer.outcomes[1..] == rest
}

proof fn no_less_will_do(of: Plan, stock: Stock, limit: Mm, outcomes: [Outcome]) {
  spec steps = follow(of, stock.start, 0, outcomes, [])

  require limit < 0 or left_by(steps, of.saw, stock.piece, limit) is :ran_short

  claim every full: PositiveLength {
    if full <= limit { runs_short(of, stock, full, outcomes) }
  }

  prove every full: PositiveLength {
    if full <= limit { runs_short(of, stock, full, outcomes) }
  } by {
    more_is_enough(steps, of.saw, stock.piece, full, limit)
    left_follows_rules(steps, of.saw, stock.piece, full)
  }
}

proof fn more_is_enough(steps: [Step], saw: Mm, piece: Int, full: Mm, longer: Mm) {
  require full <= longer
  claim if left_by(steps, saw, piece, full) is :remaining(left) {
    left_by(steps, saw, piece, longer) is :remaining(more) and more >= left
  }

  claim if left_by(steps, saw, piece, full) is :destroyed {
    left_by(steps, saw, piece, longer) is :destroyed
  }
}
