// Gives each blank its length. After that it's a piece like any other.
part proofs/blanks

import ./branches { Reach }
import ./length { Mm, PositiveLength }
import ./plan { Outcome, PieceId, Plan }
import ./sizing { Stock }

// An `enough` blank that nothing gives a length.
pub data Unused { line: Int, name: Text }

// Returns the plan as if each blank's length had been written in it.
pub fn sized(written: Plan) -> Plan {
  claim if succeeds { differs_only_in_blanks(result, written) }
  claim if succeeds {
    every at in 0..result.steps.size { is_sized(result, at) }
  }

  refuse_unused(written)
  var sized = written

  // A blank's need includes the blanks that are cut from it, and those come later in the plan.
  for at in reverse 0..written.steps.size {
    invariant every later in at..sized.steps.size { is_sized(sized, later) }

    :use(_, :cut(piece, _)) = written.steps[at].action else continue
    blank = written.blanks.get(piece) else continue
    need = sizing.least_length(sized, Stock { piece, start: at + 1 })
    spec before = sized
    sized.set_cut_length(at, PositiveLength(max(Mm(need), blank.minimum())))
    proof keeps_later_sizes(before, sized, at)
  }

  sized
}

spec fn differs_only_in_blanks(of: Plan, written: Plan) -> Bool {
  of.saw == written.saw
    and of.bar_length == written.bar_length
    and of.names == written.names
    and identical(of.blanks, written.blanks)
    and of.steps.size == written.steps.size
    and every at, step in written.steps {
      if step.action is :use(parent, :cut(piece, _)) and written.blanks.has(piece) {
        of.steps[at].line == step.line
          and of.steps[at].action is :use(from, :cut(made, _))
          and from == parent
          and made == piece
      } else {
        identical(of.steps[at], step)
      }
    }
}

// If this step cuts a blank, its length is the least that's enough and that the plan allows.
pub spec fn is_sized(of: Plan, at: Int) -> Bool {
  if of.steps.get(at) is some(step)
      and step.action is :use(_, :cut(piece, length))
      and of.blanks.get(piece) is some(blank) {
    every other: PositiveLength {
      (other >= length)
        == (sizing.is_enough(of, piece, at + 1, 0, other)
          and if blank is :at_least(minimum) { other >= minimum })
    }
  }
}

fn refuse_unused(of: Plan) fails Unused {
  for at, step in of.steps {
    :use(_, :cut(piece, _)) = step.action else continue
    if of.blanks.get(piece) is some(:enough) and not is_used(of, Stock { piece, start: at + 1 }) {
      fail Unused { line: step.line, name: of.names[piece] }
    }
  }
}

// Whether some branch from the stock's start cuts from it or tests it.
fn is_used(of: Plan, stock: Stock) -> Bool {
  var reach = Reach.new()
  for step in of.steps[stock.start..] {
    match step.action {
      :use(piece, work) => if reach.is_reached and piece == stock.piece and work is not :treat(_) {
        return true
      }
      else => reach.advance(step.action, :both)
    }
  }

  false
}

pub data Explained { line: Int, piece: PieceId, length: PositiveLength, reason: Reason }

// `failures` are those on the blank's own worst branch.
pub type Reason = minimum | needed(failures: List<Outcome>)

// Says why each blank of a sized plan is as long as it is, in the order written.
pub fn explain(of: Plan) -> List<Explained> {
  var explained = List<Explained>()
  for at, step in of.steps {
    :use(_, :cut(piece, length)) = step.action else continue
    blank = of.blanks.get(piece) else continue
    reason: Reason = if blank == :at_least(length) {
      :minimum
    } else {
      :needed(sizing.worst_branch(of, Stock { piece, start: at + 1 }).failures())
    }

    explained.push(Explained { line: step.line, piece, length, reason })
  }

  explained
}
