// Works out all that a report says about a plan whose blanks have been sized.
import ./blanks { Explained }
import ./branches { Branch }
import ./checker { Problem }
import ./cutting { Bench }
import ./length { Length, PositiveLength }
import ./named
import ./plan { Outcome, Plan }
import ./sizing

pub data Findings {
  shortest_bar: Length,
  // The length on the command line, or else the plan's.
  given_bar: PositiveLength?,
  // The given bar, or else the shortest.
  checked_bar: Length,
  problems: List<Problem>,
  worst: Branch,
  blanks: List<Explained>,
}

pub fn check(of: Plan, bar: PositiveLength?) -> Findings {
  shortest_bar = sizing.shortest_bar(of)
  given_bar = bar else of.bar_length
  checked_bar = given_bar else shortest_bar
  Findings {
    shortest_bar,
    given_bar,
    checked_bar,
    problems: checker.check(of, checked_bar),
    worst: sizing.worst_branch(of, sizing.whole_bar),
    blanks: blanks.explain(of),
  }
}

pub type CuttingList = worst(Bench) | named(failures: List<Outcome>, bench: Bench)

// The list for the branch that `--failed` names. Without that option it's for the worst branch, and
// a plan with problems has none.
pub fn Findings.cutting_list(self, of: Plan, failed: [named.Lines]) -> CuttingList? {
  if not failed.is_empty() {
    branch = named.branch(of, failed)
    return :named(branch.failures(), cutting.carry_out(of, branch.steps, @checked_bar))
  }

  if not @problems.is_empty() { return none }

  bench = cutting.carry_out(of, @worst.steps, @checked_bar)
  if bench.problems.first() is some(problem) {
    panic("the checker passed line {problem.line}, which has a problem")
  }

  :worst(bench)
}
