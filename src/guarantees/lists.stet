// A cutting list is true to its branch, whether or not the plan passes.
part of guarantees

// A named list has just the cuts that its branch can make, and none is from a destroyed specimen.
pub proof fn named_list_can_be_followed(of: Plan, bar: Length, given: [named.Lines]) {
  claim if named.branch(of, given) returns branch
      and cutting.carry_out(of, branch.steps, bar) returns bench {
    listed = bench.rows.map(row => row.made())
    listed == rules.cuts_made(branch.steps, of.saw, bar) and is_safe_list(listed, branch.steps)
  }

  if named.branch(of, given) returns branch {
    apart.on_every_branch(of, rules.outcomes_when(of, 0, 0, branch.failing))
    cuts_made_are_safe(branch.steps, of.saw, bar, of.names.size)
  }
}

// Each cut is one of the steps, and no test before it has destroyed its parent.
spec fn is_safe_list(listed: [Made], steps: [Step]) -> Bool {
  every made in listed {
    any at in 0..steps.size { is_cut_safely(made, steps, at) }
  }
}

spec fn is_cut_safely(made: Made, steps: [Step], at: Int) -> Bool {
  steps.get(at) is some(step)
    and step.line == made.line
    and step.action is :use(parent, :cut(piece, _))
    and parent == made.parent
    and piece == made.piece
    and every earlier in 0..at { not destroys(steps[earlier], parent) }
}

spec fn destroys(step: Step, piece: Int) -> Bool {
  step.action is :use(used, :run(method)) and used == piece and method.effect is :destroys
}

// A named list never looks better than its branch is. It comes with no problem only if the branch
// has none, and then it has every cut.
pub proof fn named_list_hides_nothing(of: Plan, bar: Length, given: [named.Lines]) {
  claim if named.branch(of, given) returns branch
      and cutting.carry_out(of, branch.steps, bar) returns bench {
    total = rules.cut_count(branch.steps)
    bench.left_out().size == total - bench.rows.size
      and bench.problems.is_empty() == is_clear(branch.steps, of.saw, bar)
      and if bench.problems.is_empty() { bench.rows.size == total }
  }

  if named.branch(of, given) returns branch
      and cutting.carry_out(of, branch.steps, bar) returns bench {
    clear_steps_lose_no_cut(branch.steps, of.saw, bar)
    prove if bench.problems.first() is some(problem) {
      checker.is_reported(bench.problems, Issue {
        line: problem.line,
        piece: problem.piece,
        kind: kind_of(problem.trouble),
      })
    }
  }
}

// Whether these steps meet no issue at all.
spec fn is_clear(steps: [Step], saw: Mm, bar: Mm) -> Bool {
  every issue: Issue { not meets(steps, saw, bar, issue) }
}

// On any branch, the rest of the bar counts as destroyed if and only if a destructive test is run
// on it while it can still be used.
pub proof fn destroyed_bar_is_not_left(
  of: Plan,
  bar: Length,
  outcomes: [Outcome],
  steps: List<Step>,
) {
  require steps == steps_taken(of, outcomes)

  claim if cutting.carry_out(of, steps, bar) returns bench {
    (bench.rest_of_bar().spent is some(:destroyed(_))) == destroys_bar(steps, of.saw, bar)
  }

  apart.on_every_branch(of, outcomes)
  bar_ends_destroyed(steps, of.saw, bar, of.names.size)
}

spec fn destroys_bar(steps: [Step], saw: Mm, bar: Mm) -> Bool {
  any at, step in steps {
    destroys(step, plan.bar) and steel_after(steps[..at], saw, bar, plan.bar) is :usable(_, _)
  }
}
