// The shortest bar and the blanks are long enough, and no longer than they have to be, whether or
// not the plan passes.
part of guarantees

// The bar runs short in the sizing's claims just when a step has that issue with it.
pub proof fn running_short_is_an_issue(of: Plan, bar: Mm, outcomes: [Outcome]) {
  claim sizing.runs_short(of, sizing.whole_bar, bar, outcomes)
    == has_shortage(steps_taken(of, outcomes), of.saw, bar)

  apart.on_every_branch(of, outcomes)
  bar_runs_out(steps_taken(of, outcomes), of.saw, bar, of.names.size)
}

// Whether some step finds too little of the bar itself.
spec fn has_shortage(steps: [Step], saw: Mm, bar: Mm) -> Bool {
  any issue: Issue {
    issue.piece == plan.bar and issue.kind is :shortage and meets(steps, saw, bar, issue)
  }
}

// The checker never finds the bar itself too short if it's as long as the shortest bar, and never
// passes the plan if it isn't.
pub proof fn checker_agrees_with_sizing(of: Plan, bar: PositiveLength) {
  claim if sizing.shortest_bar(of) returns shortest
      and sizing.worst_branch(of, sizing.whole_bar) returns _
      and checker.check(of, bar) returns problems {
    if bar >= shortest {
      every problem in problems {
        problem.piece != plan.bar or kind_of(problem.trouble) is not :shortage
      }
    } else {
      not problems.is_empty()
    }
  }

  if sizing.shortest_bar(of) returns shortest
      and sizing.worst_branch(of, sizing.whole_bar) returns worst
      and checker.check(of, bar) returns problems {
    if bar >= shortest {
      prove every results: Results {
        not has_shortage(steps_taken(of, results.outcomes), of.saw, bar)
      } by {
        // The sizing says that the bar never runs short, and this puts that in the checker's terms.
        running_short_is_an_issue(of, bar, results.outcomes)
      }

      prove every problem in problems {
        problem.piece != plan.bar or kind_of(problem.trouble) is not :shortage
      } by {
        prove checker.is_reported(problems, Issue {
          line: problem.line,
          piece: problem.piece,
          kind: kind_of(problem.trouble),
        })
      }
    } else {
      running_short_is_an_issue(of, bar, worst.outcomes)
    }
  }
}

// No step of any branch finds too little of a blank, whatever the bar and its other problems.
pub proof fn blanks_never_run_short(written: Plan, bar: Mm, at: Int, line: Int) {
  claim if blanks.sized(written) returns of
      and of.steps.get(at) is some(step)
      and step.action is :use(_, :cut(piece, _))
      and of.blanks.has(piece) {
    not rules.is_on_a_branch(of, bar, Issue { line, piece, kind: :shortage })
  }

  if blanks.sized(written) returns of
      and of.steps.get(at) is some(step)
      and step.action is :use(_, :cut(piece, _))
      and of.blanks.has(piece) {
    issue = Issue { line, piece, kind: :shortage }
    prove every results: Results {
      not meets(steps_taken(of, results.outcomes), of.saw, bar, issue)
    } by {
      blank_lasts(of, bar, 0, 0, results.outcomes, [], issue)
    }
  }
}

// A blank that's longer than any stated minimum needs all of its length on its worst branch.
pub proof fn no_shorter_blank_will_do(written: Plan, at: Size, shorter: PositiveLength) {
  claim if blanks.sized(written) returns of
      and of.steps.get(at) is some(step)
      and step.action is :use(_, :cut(piece, length))
      and of.blanks.get(piece) is some(blank)
      and blank != :at_least(length)
      and sizing.least_length(of, Stock { piece, start: at + 1 }) returns least
      and sizing.worst_branch(of, Stock { piece, start: at + 1 }) returns worst {
    shorter >= length or (length == least and rules.runs_out(worst.steps, of.saw, piece, shorter))
  }
}
