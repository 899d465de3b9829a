// Why one pass finds what following every branch would. Between steps, an issue is on some branch
// just when it has been reported, or one of the cases that the checker holds can lead to it.
part of checker

// A piece's cases on the branches that are passing over `depth` arms.
spec fn Checker.cases_at(self, depth: Int, piece: Int) -> [Case] {
  if not 0 <= piece < @pieces.size { return [] }
  if depth > 0 { return waiting(@arms, @pieces[piece], depth, piece) }
  if @has_stopped { [] } else { @pieces[piece] }
}

spec fn waiting(arms: [Arm], now: [Case], depth: Int, piece: Int) -> [Case] {
  arm = arms.last() else return []
  before = changed(arm.before, piece, now)
  if depth > 1 {
    return waiting(arms[..arms.size - 1], before, depth - 1, piece)
  }

  if arm.outcome.failed { return before }
  changes = arm.after_failure else return []
  changed(changes, piece, before)
}

spec fn changed(changes: Pieces, piece: Int, otherwise: [Case]) -> [Case] {
  if changes.get(piece) is some(cases) { cases } else { otherwise }
}

spec fn Checker.holds(self, depth: Int, risk: Risk) -> Bool {
  has_risk(@pruner.of, @cases_at(depth, risk.piece), risk)
}

spec fn Checker.holds_now(self, risk: Risk) -> Bool {
  0 <= risk.piece < @pieces.size and has_risk(@pruner.of, @pieces[risk.piece], risk)
}

spec fn Checker.holds_with(self, changes: Pieces, risk: Risk) -> Bool {
  0 <= risk.piece < @pieces.size
    and has_risk(@pruner.of, changed(changes, risk.piece, @pieces[risk.piece]), risk)
}

// The piece can lead to the issue, on a branch that's passing over `depth` arms before step `at`.
spec fn Checker.risks(self, at: Int, depth: Int, piece: Int, issue: Issue) -> Bool {
  @holds(depth, Risk { at, depth, piece, issue })
}

spec fn Checker.is_at_risk(self, at: Int, piece: Int, issue: Issue) -> Bool {
  any depth in 0..=@arms.size { @risks(at, depth, piece, issue) }
}

spec fn Checker.foresees(self, at: Int, issue: Issue) -> Bool {
  is_reported(@problems, issue) or any piece in 0..@pieces.size { @is_at_risk(at, piece, issue) }
}

spec fn Checker.has_same_plan(self, before: Checker) -> Bool {
  identical(@pruner, before.pruner) and @saw == before.saw and @pieces.size == before.pieces.size
}

// The branches that were passing over more than `depth` arms now pass over `shift` more.
spec fn Checker.keeps_waiting(self, before: Checker, depth: Int, shift: Int) -> Bool {
  @arms.size == before.arms.size + shift and every piece in 0..@pieces.size {
    every deeper in depth + 1..=before.arms.size {
      @cases_at(deeper + shift, piece) == before.cases_at(deeper, piece)
    }
  }
}

spec fn Checker.is_for(self, of: Plan) -> Bool {
  identical(@pruner.of, of) and @saw == of.saw and @pieces.size == of.names.size
}

spec fn Checker.has_only_set(self, before: Checker) -> Bool {
  @has_same_plan(before)
    and @problems == before.problems
    and @has_stopped == before.has_stopped
    and @keeps_waiting(before, 0, 0)
}

spec fn Checker.has_entered(self, before: Checker) -> Bool {
  @has_same_plan(before)
    and @problems == before.problems
    and @keeps_waiting(before, -1, 1)
    and every piece in 0..@pieces.size { @cases_at(0, piece) == before.cases_at(0, piece) }
}

spec fn Checker.has_switched(self, before: Checker) -> Bool {
  @has_same_plan(before)
    and @problems == before.problems
    and @arms.size > 0
    and @keeps_waiting(before, 1, 0)
    and every piece in 0..@pieces.size {
      @cases_at(0, piece) == before.cases_at(1, piece)
        and @cases_at(1, piece) == before.cases_at(0, piece)
    }
}

spec fn Checker.has_joined(self, before: Checker, at: Int) -> Bool {
  @has_same_plan(before)
    and @problems == before.problems
    and @keeps_waiting(before, 1, -1)
    and every risk: Risk {
      is_unused_from(@pruner.of, at, risk.piece)
        or @holds(0, risk) == (before.holds(0, risk) or before.holds(1, risk))
    }
}

spec fn Checker.has_used(self, before: Checker, piece: Int, work: Work, line: Int) -> Bool {
  cases = before.cases_at(0, piece)
  @has_same_plan(before)
    and @keeps_waiting(before, 0, 0)
    and (every issue: Issue {
      is_reported(@problems, issue)
        == (is_reported(before.problems, issue)
          or (issue.line == line
            and issue.piece == piece
            and any case in cases { rules.has_trouble(case.state.steel(), work, issue.kind) }))
    })
    and every risk: Risk {
      @holds(0, risk) == match work {
        :cut(new_piece, wanted) if risk.piece == new_piece => any case in cases {
          risk.is_run_by(@pruner.of, rules.offcut(case.state.steel(), wanted))
        }
        _ if risk.piece == piece => any case in cases {
          risk.is_run_by(@pruner.of, rules.remains(case.state.steel(), work, @saw))
        }
        else => before.holds(0, risk)
      }
    }
}

spec fn Checker.has_taken(self, before: Checker, at: Int, step: Step) -> Bool {
  match step.action {
    :use(piece, work) => @has_used(before, piece, work, step.line)
    :if_failed(_) => @has_entered(before)
    :otherwise => @has_switched(before)
    :end => @has_joined(before, at)
    :stop => identical(self, Checker { ..before, has_stopped: true })
  }
}

proof fn foresees_at_start(checker: Checker, of: Plan, bar: Length) {
  require checker.is_for(of), checker.arms.is_empty(), checker.problems.is_empty()
  require every risk: Risk {
    if 0 <= risk.piece < of.names.size {
      checker.holds(0, risk) == risk.is_run_by(of, rules.steel_after([], of.saw, bar, risk.piece))
    }
  }

  claim every issue: Issue {
    checker.foresees(0, issue) == rules.is_on_a_branch(of, bar, issue)
  }

  prove every issue: Issue {
    checker.foresees(0, issue) == rules.is_on_a_branch(of, bar, issue)
  } by {
    one_piece_at_a_time(of, bar, issue)
    prove every piece: PieceId {
      starts_at_risk(of, bar, piece, issue)
        == (piece < of.names.size and checker.is_at_risk(0, piece, issue))
    } by {
      if piece >= of.names.size {
        unused_leads_nowhere(of, 0, 0, piece, rules.steel_after([], of.saw, bar, piece), issue)
      }
    }
  }
}

proof fn foresees_the_same(before: Checker, after: Checker, of: Plan, at: Int) {
  require before.is_for(of), 0 <= at < of.steps.size, after.has_taken(before, at, of.steps[at])
  claim every issue: Issue { after.foresees(at + 1, issue) == before.foresees(at, issue) }

  prove every issue: Issue { after.foresees(at + 1, issue) == before.foresees(at, issue) } by {
    if of.steps[at].action is :use(piece, work) {
      use_is_exact(before, after, of, at, piece, work, issue)
    } else {
      prove every piece in 0..of.names.size {
        after.is_at_risk(at + 1, piece, issue) == before.is_at_risk(at, piece, issue)
      } by {
        if is_unused_from(of, at, piece) {
          // It leads to no issue before this step or after it, whatever cases it's left with.
          is_past_risk(before, of, at, piece, issue)
          is_past_risk(after, of, at + 1, piece, issue)
        } else {
          branching_is_exact(before, after, of, at, piece, issue)
        }
      }
    }
  }
}

proof fn is_past_risk(checker: Checker, of: Plan, at: Int, piece: Int, issue: Issue) {
  require checker.is_for(of), is_unused_from(of, at, piece)
  claim not checker.is_at_risk(at, piece, issue)

  prove every depth in 0..=checker.arms.size {
    every case in checker.cases_at(depth, piece) {
      not Risk { at, depth, piece, issue }.is_run_by(of, case.state.steel())
    }
  } by {
    unused_leads_nowhere(of, at, depth, piece, case.state.steel(), issue)
  }
}

// A branch that isn't at a step only has its depth changed by it.
proof fn passes_over(of: Plan, cases: [Case], at: Int, depth: Int, piece: Int, issue: Issue) {
  require 0 <= at < of.steps.size
  require depth > 0 or of.steps[at].action is :otherwise | :end
  claim has_risk(of, cases, Risk { at, depth, piece, issue }) == has_risk(of, cases, Risk {
    at: at + 1,
    depth: plan.depth_after(of.steps[at].action, depth),
    piece,
    issue,
  })
}

proof fn branching_is_exact(
  before: Checker,
  after: Checker,
  of: Plan,
  at: Int,
  piece: Int,
  issue: Issue,
) {
  require before.is_for(of), 0 <= at < of.steps.size, after.has_taken(before, at, of.steps[at])
  require 0 <= piece < of.names.size, of.steps[at].action is not :use(_, _)
  require not is_unused_from(of, at, piece)
  claim after.is_at_risk(at + 1, piece, issue) == before.is_at_risk(at, piece, issue)

  action = of.steps[at].action
  prove every depth in 1..=before.arms.size {
    before.risks(at, depth, piece, issue) == has_risk(of, before.cases_at(depth, piece), Risk {
      at: at + 1,
      depth: plan.depth_after(action, depth),
      piece,
      issue,
    })
  } by {
    passes_over(of, before.cases_at(depth, piece), at, depth, piece, issue)
  }

  if action is :if_failed(_) {
    prove every depth in 1..=before.arms.size {
      before.risks(at, depth, piece, issue) == after.risks(at + 1, depth + 1, piece, issue)
    }
  } else if action is :end {
    passes_over(of, before.cases_at(0, piece), at, 0, piece, issue)
  }
}

proof fn use_is_exact(
  before: Checker,
  after: Checker,
  of: Plan,
  at: Int,
  used: Int,
  work: Work,
  issue: Issue,
) {
  require before.is_for(of), 0 <= at < of.steps.size
  require of.steps[at].action is :use(piece, its_work)
    and piece == used
    and identical(its_work, work)
  require after.has_used(before, used, work, of.steps[at].line)
  claim after.foresees(at + 1, issue) == before.foresees(at, issue)

  prove every piece in 0..of.names.size {
    every depth in 1..=before.arms.size {
      before.risks(at, depth, piece, issue) == after.risks(at + 1, depth, piece, issue)
    }
  }

  // The risks of a new piece come from its parent, and all others stay where they are.
  made = if work is :cut(new_piece, _) { Int(new_piece) } else { used }
  prove every piece in 0..of.names.size {
    if piece != used and piece != made {
      before.risks(at, 0, piece, issue) == after.risks(at + 1, 0, piece, issue)
    }
  }

  prove (is_reported(before.problems, issue) or before.risks(at, 0, used, issue))
    == (is_reported(after.problems, issue)
      or after.risks(at + 1, 0, used, issue)
      or after.risks(at + 1, 0, made, issue))
}
