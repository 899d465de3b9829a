// A plan as the parser leaves it, with every name looked up.
import ./length { Length, PositiveLength, hair }
import ./piece { Method }

// A position in `Plan.names`.
pub type PieceId = Size

pub const bar: PieceId = 0

pub type Plan {
  pub readonly saw: Length,
  pub readonly bar_length: PositiveLength?,
  pub readonly names: List<Text>,
  pub readonly steps: List<Step>,
  // Until `blanks.sized` has lengthened it, a blank's cut has just its minimum.
  pub readonly blanks: Map<PieceId, Blank>,
}
  claim are_pieces_apart(@steps, @names.size)

pub fn Plan.new(
  saw: Length,
  bar_length: PositiveLength?,
  take names: List<Text>,
  take steps: List<Step>,
  take blanks: Map<PieceId, Blank>,
) -> Plan {
  proved require are_pieces_apart(steps, names.size)

  Plan { saw, bar_length, names, steps, blanks }
}

pub fn Plan.set_cut_length(edit self, at: Size, length: PositiveLength) {
  :use(parent, :cut(piece, _)) = @steps[at].action else panic("only a cut has a length")
  @steps[at].action = :use(parent, :cut(piece, length))
}

// How the plan asks for a piece whose length is to be worked out.
pub type Blank = enough | at_least(PositiveLength)

pub fn Blank.minimum(self) -> PositiveLength {
  if self is :at_least(minimum) { minimum } else { PositiveLength(hair) }
}

// Each piece is one of `count`, and each cut makes one that hasn't come up before. So no cut can
// replace the bar or a destroyed specimen.
pub spec fn are_pieces_apart(steps: [Step], count: Int) -> Bool {
  every at, step in steps {
    if step.action is :use(piece, work) {
      piece < count
        and if work is :cut(new_piece, _) {
          bar < new_piece < count
            and piece != new_piece
            and every earlier in 0..at { not steps[earlier].mentions(new_piece) }
        }
    }
  }
}

pub spec fn Step.mentions(self, piece: Int) -> Bool {
  @action is :use(used, work) and (used == piece or (work is :cut(made, _) and made == piece))
}

// A line that lists several pieces has a step for each.
pub data Step { line: Int, action: Action }

// The steps are flat, as the plan's lines are. Every `if_failed` has an `otherwise` and an `end`.
pub type Action = use(PieceId, Work) | if_failed(test_line: Int) | otherwise | end | stop

pub type Work = cut(new_piece: PieceId, length: PositiveLength) | treat(Text) | run(Frozen<Method>)

// The result of the `run` on a line, which decides a branch.
pub data Outcome { test_line: Int, failed: Bool }

// A branch passes over the arms that it doesn't take. `depth` counts those that it's inside, so
// it's 0 at the steps that the branch takes. This is the depth after a step, unless that's an
// `if_failed` that the branch reaches and whose test fails, which leaves it at 0.
pub spec fn depth_after(action: Action, depth: Int) -> Int {
  match action {
    :if_failed(_) => depth + 1
    :otherwise => if depth == 0 { 1 } else if depth == 1 { 0 } else { depth }
    :end => max(depth - 1, 0)
    :use(_, _) | :stop => depth
  }
}
