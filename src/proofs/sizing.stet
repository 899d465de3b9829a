// Ties the sizing's account of the bar's length to the rules that the checker follows.
part of sizing

spec type Left = remaining(Mm) | destroyed | ran_short

// What remains of the bar after these steps.
spec fn left_by(steps: [Step], saw: Mm, bar: Mm) -> Left {
  last = steps.last() else return :remaining(bar)
  before = left_by(steps[..steps.size - 1], saw, bar)
  :remaining(left) = before else return before
  match last.action {
    :use(piece, work) if piece == plan.bar => match work {
      :cut(_, length) if left >= length => :remaining(max(left - length - saw, 0))
      :treat(_) if left > 0 => before
      :run(method) if left >= method.shortest => {
        if method.effect is :destroys { :destroyed } else { before }
      }
      else => :ran_short
    }
    else => before
  }
}

proof fn left_follows_rules(steps: [Step], saw: Length, bar: Mm, count: Int) {
  spec steel = rules.steel_after(steps, saw, bar, plan.bar)

  require plan.are_pieces_apart(steps, count), bar >= 0

  claim if left_by(steps, saw, bar) is :remaining(left) {
    not has_shortage(steps, saw, bar) and left >= 0 and match steel {
      :usable(length, _) => length == left and (length > 0 or bar == 0)
      :out_of_steel => left == 0
      else => false
    }
  }

  claim if left_by(steps, saw, bar) is :destroyed {
    not has_shortage(steps, saw, bar) and steel is :destroyed
  }

  claim if left_by(steps, saw, bar) is :ran_short and bar > 0 { has_shortage(steps, saw, bar) }

  if steps.last() is some(last) {
    earlier = steps[..steps.size - 1]
    left_follows_rules(earlier, saw, bar, count)
    meets_last(steps, saw, bar)
  }
}

proof fn meets_last(steps: [Step], saw: Mm, bar: Mm) {
  require steps.size > 0

  spec earlier = steps[..steps.size - 1]
  spec last = steps[steps.size - 1]
  spec issue = Issue { line: last.line, piece: plan.bar, kind: :shortage }
  claim has_shortage(steps, saw, bar)
    == (has_shortage(earlier, saw, bar)
      or rules.raises(last, rules.steel_after(earlier, saw, bar, plan.bar), issue))
}

proof fn stays_enough(of: Plan, bar: Mm, at: Int, depth: Int, outcomes: [Outcome], done: [Step]) {
  require left_by(done, of.saw, bar) is :destroyed
    or (left_by(done, of.saw, bar) is :remaining(left) and is_enough(of, at, depth, left))
  decreases max(of.steps.size - at, 0)
  claim left_by(follow(of, at, depth, outcomes, done), of.saw, bar) is not :ran_short

  if of.steps.get(at) is some(step) {
    if depth == 0 and step.action is :use(_, _) {
      next = done + [step]
      stays_enough(of, bar, at + 1, 0, outcomes, next)
    } else if depth == 0 and step.action is :if_failed(_) and outcomes.size > 0 {
      stays_enough(of, bar, at + 1, 0, outcomes[1..], done)
      stays_enough(of, bar, at + 1, 1, outcomes[1..], done)
    } else if depth != 0 or step.action is not :stop {
      stays_enough(of, bar, at + 1, depth_after(step.action, depth), outcomes, done)
    }
  }
}

proof fn never_runs_short(of: Plan, bar: Mm, outcomes: [Outcome]) {
  require bar >= 0, left_by(steps_taken(of, outcomes), of.saw, bar) is not :ran_short
  claim not runs_short(of, bar, outcomes)

  apart.on_every_branch(of, outcomes)
  left_follows_rules(steps_taken(of, outcomes), of.saw, bar, of.names.size)
}

spec fn knows_passes(of: Plan, from: Int, on_pass: [Length]) -> Bool {
  on_pass.size == of.steps.size and every at in max(from, 0)..of.steps.size {
    if of.steps[at].action is :if_failed(_) { is_need(of, at + 1, 1, on_pass[at]) }
  }
}

// Every branch that begins with these outcomes has taken these steps, and is at this depth.
spec fn has_led_to(of: Plan, branch: Branch, at: Int, depth: Int) -> Bool {
  every rest: Results {
    steps_taken(of, branch.outcomes + rest.outcomes)
      == follow(of, at, depth, rest.outcomes, branch.steps)
  }
}

proof fn takes_outcome(of: Plan, bar: Mm, branch: Branch, at: Int, outcome: Outcome) {
  require has_led_to(of, branch, at, 0), are_failures_needed(of, bar, branch.outcomes)
  require 0 <= at < of.steps.size,
    of.steps[at].action is :if_failed(line) and line == outcome.test_line
  require if outcome.failed {
    bar >= 0
      and left_by(branch.steps, of.saw, bar) is :remaining(left)
      and is_enough(of, at + 1, 1, left)
  }

  claim every rest: Results {
    steps_taken(of, branch.outcomes + [outcome] + rest.outcomes)
      == follow(of, at + 1, if outcome.failed { 0 } else { 1 }, rest.outcomes, branch.steps)
  }

  claim are_failures_needed(of, bar, branch.outcomes + [outcome])

  prove every rest: Results {
    steps_taken(of, branch.outcomes + [outcome] + rest.outcomes)
      == follow(of, at + 1, if outcome.failed { 0 } else { 1 }, rest.outcomes, branch.steps)
  } by {
    goes_on(of, branch, at, outcome, rest.outcomes)
  }

  passing = Outcome { ..outcome, failed: false }
  if outcome.failed {
    prove every rest: Results {
      not runs_short(of, bar, branch.outcomes + [passing] + rest.outcomes)
    } by {
      stays_enough(of, bar, at + 1, 1, rest.outcomes, branch.steps)
      never_runs_short(of, bar, branch.outcomes + [passing] + rest.outcomes)
    }
  }
}

proof fn goes_on(of: Plan, branch: Branch, at: Int, outcome: Outcome, rest: [Outcome]) {
  require has_led_to(of, branch, at, 0)
  require 0 <= at < of.steps.size,
    of.steps[at].action is :if_failed(line) and line == outcome.test_line
  claim steps_taken(of, branch.outcomes + [outcome] + rest)
    == follow(of, at + 1, if outcome.failed { 0 } else { 1 }, rest, branch.steps)

  longer = Results { outcomes: [outcome] + rest }
  prove branch.outcomes + [outcome] + rest == branch.outcomes + longer.outcomes
  prove longer.outcomes[1..] == rest
}

proof fn no_less_will_do(of: Plan, limit: Mm, outcomes: [Outcome]) {
  spec steps = steps_taken(of, outcomes)

  require limit < 0 or left_by(steps, of.saw, limit) is :ran_short

  claim every bar: PositiveLength {
    if bar <= limit { runs_short(of, bar, outcomes) }
  }

  apart.on_every_branch(of, outcomes)
  prove every bar: PositiveLength {
    if bar <= limit { runs_short(of, bar, outcomes) }
  } by {
    more_is_enough(steps, of.saw, bar, limit)
    left_follows_rules(steps, of.saw, bar, of.names.size)
  }
}

proof fn more_is_enough(steps: [Step], saw: Mm, bar: Mm, longer: Mm) {
  require bar <= longer
  claim if left_by(steps, saw, bar) is :remaining(left) {
    left_by(steps, saw, longer) is :remaining(more) and more >= left
  }

  claim if left_by(steps, saw, bar) is :destroyed { left_by(steps, saw, longer) is :destroyed }
}
