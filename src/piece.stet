// One piece of steel on one branch of a plan. Only this module can change a piece.
import ./length { Length, PositiveLength }

// The treatments that a piece has received, oldest first.
pub type History = List<Text>

// What a kind of test asks of its specimen, and what it does to it.
pub data Method {
  name: Text,
  shortest: PositiveLength,
  longest: PositiveLength?,
  conditions: Conditions,
  effect: Effect,
}

pub type Conditions = unrestricted | one_of(List<History>)

// A test that bends or heats its specimen leaves treatments on it. A harmless one leaves none.
pub type Effect = destroys | leaves(History)

// Why a piece can't be used any more, with the line of the plan that did it.
pub type Spent =
  | destroyed(line: Int)
  | used_up(line: Int)  // A cut took the last of it.
  | ran_out(line: Int)  // A cut asked for more than was left.

// Why a piece isn't fit for a step.
pub type Fault =
  | spent(Spent)
  | too_short(has: Length, needs: Length)
  | too_long(has: Length, limit: Length)
  | wrong_condition(has: History, needs: List<History>)

pub type Piece {
  pub readonly length: Length,
  pub readonly history: History = [],
  pub readonly spent: Spent? = none,
}
  // Nothing brings a spent piece back, or changes it at all.
  claim every method {
    if old @spent is not none { self == old self }
  }

  // A piece never grows, and never loses a treatment.
  claim every method { @length <= old @length }
  claim every method {
    @history.size >= (old @history).size and @history[..(old @history).size] == old @history
  }

pub data Cut { piece: Piece, saw_loss: Length }

pub fn Piece.untreated(length: Length) -> Piece {
  claim result.length == length and result.history.is_empty() and result.spent is none

  Piece { length }
}

// Saws a piece off one end, and leaves the remainder in `self`. If less than the saw's width is
// left behind the piece, the saw takes just that.
pub fn Piece.cut(edit self, length: PositiveLength, saw: Length, line: Int) -> Cut fails Fault {
  claim succeeds == (old @spent is none and length <= old @length)

  // No steel appears or disappears.
  claim if succeeds {
    result.piece.length + @length + result.saw_loss == old @length
  }

  claim if fails { @length == old @length }

  claim if succeeds {
    result.piece.length == length
      and result.piece.spent is none
      and result.saw_loss == min(saw, old @length - length)
      and (@spent is none) == (@length > 0)
  }

  // Both parts have the treatments from before the cut.
  claim if succeeds { result.piece.history == old @history }
  claim @history == old @history

  if @spent is some(spent) { fail Fault.spent(spent) }
  if length > @length {
    @spent = :ran_out(line)
    fail Fault.too_short(@length, length)
  }

  saw_loss = min(saw, @length - length)
  @length = @length - length - saw_loss
  if @length == 0 { @spent = :used_up(line) }
  Cut { piece: Piece { length, history: @history }, saw_loss }
}

pub fn Piece.treat(edit self, treatment: Str) fails Fault {
  claim succeeds == (old @spent is none)
  claim if succeeds { @history == old @history + [treatment] }
  claim @length == old @length and @spent == old @spent

  if @spent is some(spent) { fail Fault.spent(spent) }
  @history.push(treatment)
}

// Runs a test, and returns all that made the piece unfit for it. The test has its effect on an
// unsuitable piece too, as it would in the laboratory.
pub fn Piece.undergo(edit self, method: Method, line: Int) -> List<Fault> {
  claim result.is_empty() == suits(old self, method)
  claim @length == old @length

  // A destructive test never leaves a piece that can be used, whatever else was wrong.
  claim if method.effect is :destroys { @spent is not none }
  claim if old @spent is none and method.effect is :leaves(marks) {
    @history == old @history + marks and @spent is none
  }

  if @spent is some(spent) { return [:spent(spent)] }

  var faults = List<Fault>()
  if @length < method.shortest { faults.push(:too_short(@length, method.shortest)) }
  if method.longest is some(longest) and @length > longest {
    faults.push(:too_long(@length, longest))
  }

  if method.conditions is :one_of(accepted) and not accepted.has(@history) {
    faults.push(:wrong_condition(@history, accepted))
  }

  match method.effect {
    :destroys => @spent = :destroyed(line)
    :leaves(marks) => @history.extend(marks)
  }

  faults
}

spec fn suits(piece: Piece, method: Method) -> Bool {
  piece.spent is none
    and method.shortest <= piece.length <= (method.longest else piece.length)
    and match method.conditions {
      :unrestricted => true
      :one_of(accepted) => any history in accepted { history == piece.history }
    }
}
