// Gives each blank its length. After that it's a piece like any other.
import ./length { PositiveLength }
import ./plan { Plan }
import ./sizing { Stock }

// Returns the plan as if each blank's length had been written in it.
pub fn sized(written: Plan) -> Plan {
  var sized = written

  // A blank's need includes the blanks that are cut from it, and those come later in the plan.
  for at in reverse 0..written.steps.size {
    :use(_, :cut(piece, minimum)) = written.steps[at].action else continue
    if not written.blanks.has(piece) { continue }

    need = sizing.least_length(sized, Stock { piece, start: at + 1 })
    if need > minimum { sized.set_cut_length(at, PositiveLength(need)) }
  }

  sized
}
