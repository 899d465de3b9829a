// A plan as the parser leaves it, with every name looked up.
import ./length { Length, PositiveLength }
import ./piece { Method }

// A position in `Plan.names`. No two cuts make the same piece.
pub type PieceId = Size

pub const bar: PieceId = 0

pub data Plan { saw: Length, bar_length: PositiveLength?, names: List<Text>, steps: List<Step> }

// A line that lists several pieces has a step for each.
pub data Step { line: Int, action: Action }

// The steps are flat, as the plan's lines are. Every `if_failed` has an `otherwise` and an `end`.
// `skip` counts the steps to pass over: `if_failed` does so if the test passed, and lands just
// after its `otherwise`, which in turn lands on the `end`.
pub type Action =
  | use(PieceId, Work)
  | if_failed(test_line: Int, skip: Size)
  | otherwise(skip: Size)
  | end
  | stop

pub type Work = cut(new_piece: PieceId, length: PositiveLength) | treat(Text) | run(Frozen<Method>)

// The result of the `run` on a line, which decides a branch.
pub data Outcome { test_line: Int, failed: Bool }
