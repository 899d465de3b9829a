// One piece of steel on one branch of a plan. Only this module can change a piece.
import ./length { Length, PositiveLength }

// The treatments that a piece has received, oldest first.
pub type History = List<Text>

// Why a piece can't be used any more, with the line of the plan that did it.
pub type Spent =
  | destroyed(line: Int)
  | used_up(line: Int)  // A cut took the last of it.
  | ran_out(line: Int)  // A cut asked for more than was left.

// Why a piece isn't fit for a step.
pub type Fault = spent(Spent) | too_short(has: Length, needs: Length)

pub type Piece {
  pub readonly length: Length,
  pub readonly history: History = [],
  pub readonly spent: Spent? = none,
}
  // Nothing brings a spent piece back, or changes it at all.
  claim every method {
    if old @spent is not none { self == old self }
  }

  // A piece never grows, and never loses a treatment.
  claim every method { @length <= old @length }
  claim every method {
    @history.size >= (old @history).size and @history[..(old @history).size] == old @history
  }

pub data Cut { piece: Piece, saw_loss: Length }

pub fn Piece.untreated(length: Length) -> Piece {
  claim result.length == length and result.history.is_empty() and result.spent is none

  Piece { length }
}

// Saws a piece off one end, and leaves the remainder in `self`. If less than the saw's width is
// left behind the piece, the saw takes just that.
pub fn Piece.cut(edit self, length: PositiveLength, saw: Length, line: Int) -> Cut fails Fault {
  claim succeeds == (old @spent is none and length <= old @length)

  // No steel appears or disappears.
  claim if succeeds {
    result.piece.length + @length + result.saw_loss == old @length
  }

  claim if fails { @length == old @length }

  claim if succeeds {
    result.piece.length == length
      and result.piece.spent is none
      and result.saw_loss == min(saw, old @length - length)
      and (@spent is none) == (@length > 0)
  }

  // Both parts have the treatments from before the cut.
  claim if succeeds { result.piece.history == old @history }
  claim @history == old @history

  if @spent is some(spent) { fail Fault.spent(spent) }
  if length > @length {
    @spent = :ran_out(line)
    fail Fault.too_short(@length, length)
  }

  saw_loss = min(saw, @length - length)
  @length = @length - length - saw_loss
  if @length == 0 { @spent = :used_up(line) }
  Cut { piece: Piece { length, history: @history }, saw_loss }
}

pub fn Piece.treat(edit self, treatment: Str) fails Fault {
  claim succeeds == (old @spent is none)
  claim if succeeds { @history == old @history + [treatment] }
  claim @length == old @length and @spent == old @spent

  if @spent is some(spent) { fail Fault.spent(spent) }
  @history.push(treatment)
}
