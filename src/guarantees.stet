// The harm that can't happen on any branch of a plan that passes. These are worded without the
// checker's kinds of trouble, so a slip in those would show here.
part proofs/guarantees

import ./blanks
import ./cases { Kind, kind_of }
import ./checker
import ./cutting
import ./length { Length, Mm, PositiveLength }
import ./named
import ./plan { Outcome, PieceId, Plan, Step, are_pieces_apart, depth_after }
import ./proofs/apart
import ./rules { Issue, Made, Results, follow, meets, steel_after, steps_taken }
import ./sizing { Stock }

// Nothing after a destructive test cuts, treats or tests its specimen, or makes another by its
// name.
pub proof fn destroyed_is_never_used(
  of: Plan,
  bar: Mm,
  outcomes: [Outcome],
  test: Int,
  later: Int,
) {
  spec steps = steps_taken(of, outcomes)

  require rules.works_on_every_branch(of, bar), 0 <= test < later < steps.size

  claim if steps[test].action is :use(piece, :run(method)) and method.effect is :destroys {
    not steps[later].mentions(piece)
  }

  if steps[test].action is :use(piece, :run(method)) and method.effect is :destroys {
    apart.on_every_branch(of, outcomes)
    has_no_trouble(of, bar, outcomes, test)
    has_no_trouble(of, bar, outcomes, later)
    stays_destroyed(steps, of.saw, bar, piece, test, later, of.names.size)
  }
}

// A piece comes to each of its steps with the treatments that its parent had at the cut, followed
// by just those that it has been given itself.
pub proof fn treatments_are_inherited(
  of: Plan,
  bar: Mm,
  outcomes: [Outcome],
  cut: Int,
  later: Int,
) {
  spec steps = steps_taken(of, outcomes)

  require rules.works_on_every_branch(of, bar), 0 <= cut < later < steps.size

  claim if steps[cut].action is :use(parent, :cut(piece, _))
      and steps[later].action is :use(used, _)
      and used == piece {
    steel_after(steps[..cut], of.saw, bar, parent) is :usable(_, inherited)
      and steel_after(steps[..later], of.saw, bar, piece) is :usable(_, history)
      and history
        == inherited + steps[cut + 1..later].flat_map(step => treatments_given(step, piece))
  }

  apart.on_every_branch(of, outcomes)
  has_no_trouble(of, bar, outcomes, later)
  keeps_treatments(steps, of.saw, bar, cut, later, of.names.size)
}

spec fn treatments_given(step: Step, piece: Int) -> List<Text> {
  match step.action {
    :use(used, :treat(treatment)) if used == piece => [treatment]
    :use(used, :run(method)) if used == piece and method.effect is :leaves(marks) => marks
    else => []
  }
}

// Every test gets a piece that's there, with a length and a history that it asks for.
pub proof fn tests_get_suitable_pieces(of: Plan, bar: Mm, outcomes: [Outcome], at: Int) {
  spec steps = steps_taken(of, outcomes)

  require rules.works_on_every_branch(of, bar), 0 <= at < steps.size

  claim if steps[at].action is :use(piece, :run(method)) {
    steel_after(steps[..at], of.saw, bar, piece) is :usable(length, history)
      and method.shortest <= length <= (method.longest else length)
      and if method.conditions is :one_of(accepted) {
        any condition in accepted { condition == history }
      }
  }

  has_no_trouble(of, bar, outcomes, at)
}

// The bar runs short in the sizing's claims just when a step has that issue with it.
pub proof fn running_short_is_an_issue(of: Plan, bar: Mm, outcomes: [Outcome]) {
  claim sizing.runs_short(of, sizing.whole_bar, bar, outcomes)
    == has_shortage(steps_taken(of, outcomes), of.saw, bar)

  apart.on_every_branch(of, outcomes)
  bar_runs_out(steps_taken(of, outcomes), of.saw, bar, of.names.size)
}

// Whether some step finds too little of the bar itself.
spec fn has_shortage(steps: [Step], saw: Mm, bar: Mm) -> Bool {
  any issue: Issue {
    issue.piece == plan.bar and issue.kind is :shortage and meets(steps, saw, bar, issue)
  }
}

// The checker never finds the bar itself too short if it's as long as the shortest bar, and never
// passes the plan if it isn't.
pub proof fn checker_agrees_with_sizing(of: Plan, bar: PositiveLength) {
  claim if sizing.shortest_bar(of) returns shortest
      and sizing.worst_branch(of, sizing.whole_bar) returns _
      and checker.check(of, bar) returns problems {
    if bar >= shortest {
      every problem in problems {
        problem.piece != plan.bar or kind_of(problem.trouble) is not :shortage
      }
    } else {
      not problems.is_empty()
    }
  }

  if sizing.shortest_bar(of) returns shortest
      and sizing.worst_branch(of, sizing.whole_bar) returns worst
      and checker.check(of, bar) returns problems {
    if bar >= shortest {
      prove every results: Results {
        not has_shortage(steps_taken(of, results.outcomes), of.saw, bar)
      } by {
        running_short_is_an_issue(of, bar, results.outcomes)
      }

      prove every problem in problems {
        problem.piece != plan.bar or kind_of(problem.trouble) is not :shortage
      } by {
        prove checker.is_reported(problems, Issue {
          line: problem.line,
          piece: problem.piece,
          kind: kind_of(problem.trouble),
        })
      }
    } else {
      running_short_is_an_issue(of, bar, worst.outcomes)
    }
  }
}

// No step of any branch finds too little of a blank, whatever the bar and its other problems.
pub proof fn blanks_never_run_short(written: Plan, bar: Mm, at: Int, line: Int) {
  claim if blanks.sized(written) returns of
      and of.steps.get(at) is some(step)
      and step.action is :use(_, :cut(piece, _))
      and of.blanks.has(piece) {
    not rules.is_on_a_branch(of, bar, Issue { line, piece, kind: :shortage })
  }

  if blanks.sized(written) returns of
      and of.steps.get(at) is some(step)
      and step.action is :use(_, :cut(piece, _))
      and of.blanks.has(piece) {
    issue = Issue { line, piece, kind: :shortage }
    prove every results: Results {
      not meets(steps_taken(of, results.outcomes), of.saw, bar, issue)
    } by {
      blank_lasts(of, bar, 0, 0, results.outcomes, [], issue)
    }
  }
}

// A blank that's longer than any stated minimum needs all of its length on its worst branch.
pub proof fn no_shorter_blank_will_do(written: Plan, at: Size, shorter: PositiveLength) {
  claim if blanks.sized(written) returns of
      and of.steps.get(at) is some(step)
      and step.action is :use(_, :cut(piece, length))
      and of.blanks.get(piece) is some(blank)
      and blank != :at_least(length)
      and sizing.least_length(of, Stock { piece, start: at + 1 }) returns least
      and sizing.worst_branch(of, Stock { piece, start: at + 1 }) returns worst {
    shorter >= length or (length == least and rules.runs_out(worst.steps, of.saw, piece, shorter))
  }
}

// A named list has just the cuts that its branch can make, and none is from a destroyed specimen.
pub proof fn named_list_can_be_followed(of: Plan, bar: Length, given: [named.Lines]) {
  claim if named.branch(of, given) returns branch
      and cutting.carry_out(of, branch.steps, bar) returns bench {
    listed = bench.rows.map(row => row.made())
    listed == rules.cuts_made(branch.steps, of.saw, bar) and is_safe_list(listed, branch.steps)
  }

  if named.branch(of, given) returns branch {
    apart.on_every_branch(of, rules.outcomes_when(of, 0, 0, branch.failing))
    cuts_made_are_safe(branch.steps, of.saw, bar, of.names.size)
  }
}

// Each cut is one of the steps, and no test before it has destroyed its parent.
spec fn is_safe_list(listed: [Made], steps: [Step]) -> Bool {
  every made in listed {
    any at in 0..steps.size { is_cut_safely(made, steps, at) }
  }
}

spec fn is_cut_safely(made: Made, steps: [Step], at: Int) -> Bool {
  steps.get(at) is some(step)
    and step.line == made.line
    and step.action is :use(parent, :cut(piece, _))
    and parent == made.parent
    and piece == made.piece
    and every earlier in 0..at { not destroys(steps[earlier], parent) }
}

spec fn destroys(step: Step, piece: Int) -> Bool {
  step.action is :use(used, :run(method)) and used == piece and method.effect is :destroys
}

// A named list never looks better than its branch is. It comes with no problem only if the branch
// has none, and then it has every cut.
pub proof fn named_list_hides_nothing(of: Plan, bar: Length, given: [named.Lines]) {
  claim if named.branch(of, given) returns branch
      and cutting.carry_out(of, branch.steps, bar) returns bench {
    total = rules.cut_count(branch.steps)
    bench.left_out().size == total - bench.rows.size
      and bench.problems.is_empty() == is_clear(branch.steps, of.saw, bar)
      and if bench.problems.is_empty() { bench.rows.size == total }
  }

  if named.branch(of, given) returns branch
      and cutting.carry_out(of, branch.steps, bar) returns bench {
    clear_steps_lose_no_cut(branch.steps, of.saw, bar)
    prove if bench.problems.first() is some(problem) {
      checker.is_reported(bench.problems, Issue {
        line: problem.line,
        piece: problem.piece,
        kind: kind_of(problem.trouble),
      })
    }
  }
}

// On any branch, the rest of the bar counts as destroyed if and only if a destructive test is run
// on it while it can still be used.
pub proof fn destroyed_bar_is_not_left(
  of: Plan,
  bar: Length,
  outcomes: [Outcome],
  steps: List<Step>,
) {
  require steps == steps_taken(of, outcomes)

  claim if cutting.carry_out(of, steps, bar) returns bench {
    (bench.rest_of_bar().spent is some(:destroyed(_))) == destroys_bar(steps, of.saw, bar)
  }

  apart.on_every_branch(of, outcomes)
  bar_ends_destroyed(steps, of.saw, bar, of.names.size)
}

spec fn destroys_bar(steps: [Step], saw: Mm, bar: Mm) -> Bool {
  any at, step in steps {
    destroys(step, plan.bar) and steel_after(steps[..at], saw, bar, plan.bar) is :usable(_, _)
  }
}
