// The states that one piece can be in at one point of a plan, over all the branches that get there.
import ./piece { Fault, Piece }
import ./plan { Outcome, Work }
import ./length { Length }

pub type State =
  | not_cut
  | lost  // Its cut couldn't be made. That was reported, so its later steps aren't checked.
  | exists(Piece)

// The piece is in this state on every branch that has these outcomes.
pub data Case { state: State, route: List<Outcome> = [] }

pub type Trouble = not_cut | unfit(Fault)

// What a step did with a piece. Only a cut makes a `new_piece`.
pub data Worked { troubles: List<Trouble> = [], new_piece: State = :lost }

pub fn State.work(edit self, work: Work, saw: Length, line: Int) -> Worked {
  // No step of any kind gets to use a spent piece, or to make a new one from it.
  claim if old self is :exists(piece) and piece.spent is some(spent) {
    result.troubles == [:unfit(:spent(spent))] and result.new_piece is :lost and self == old self
  }

  if self is :not_cut { return Worked { troubles: [:not_cut] } }
  :exists(piece) = edit self else return Worked {}
  match work {
    :cut(_, length) => {
      cut = piece.cut(length, saw, line) catch fault { return Worked { troubles: [:unfit(fault)] } }
      Worked { new_piece: :exists(cut.piece) }
    }
    :treat(treatment) => {
      piece.treat(treatment) catch fault { return Worked { troubles: [:unfit(fault)] } }
      Worked {}
    }
    :run(method) => {
      Worked { troubles: piece.undergo(method, line).map(fault => Trouble.unfit(fault)) }
    }
  }
}

// Brings together a piece's cases from the two arms of a branch.
pub fn join(test_line: Int, on_failure: [Case], on_pass: [Case]) -> List<Case> {
  if on_failure == on_pass { return copy on_pass }

  passed = on_pass.map(case => case.after(Outcome { test_line, failed: false }))
  failed = on_failure.map(case => case.after(Outcome { test_line, failed: true }))
  reduce(passed + failed)
}

fn Case.after(self, outcome: Outcome) -> Case { Case { state: @state, route: @route + [outcome] } }

// Drops the cases that can't show a problem that the others don't.
pub fn reduce(take cases: List<Case>) -> List<Case> {
  // If every branch leads to the same state, a report needn't name any of them.
  if cases.all(case => case.state == cases[0].state) { return [Case { state: cases[0].state }] }

  cases.sort_by(case => case.route.size)
  var kept = List<Case>()
  for case in take cases {
    if not kept.any(other => other.state == case.state) { kept.push(case) }
  }

  kept
}
