// Carries out one branch of a plan, to list its cuts and account for all of the bar.
part proofs/cutting

import ./cases { State, Worked }
import ./checker { Problem, is_reported }
import ./length { Length, Mm }
import ./piece { Piece }
import ./plan { PieceId, Plan, Step, Work }
import ./rules { Issue, Made, cut_count, cuts_made, meets, steel_after }

// `left` is what remains of the parent after the cut.
pub data Row {
  line: Int,
  id: PieceId,
  parent: PieceId,
  piece: Piece,
  saw_loss: Length,
  left: Length,
}

pub spec fn Row.made(self) -> Made {
  Made { line: @line, piece: @id, parent: @parent, steel: :usable(@piece.length, @piece.history) }
}

pub type Bench {
  pub readonly bar_length: Length,
  pub readonly saw_loss: Length = 0,
  pub readonly rows: List<Row> = [],
  // These are in the order that they were met. They have no routes, since there's just one branch.
  pub readonly problems: List<Problem> = [],
  // The state of each of the plan's pieces, by its id.
  states: List<State>,
}
  // However the bar and its pieces are cut up, all of its length is accounted for.
  claim @states.sum(state => state.length()) + @saw_loss == @bar_length
  claim @rows.sum(row => Mm(row.saw_loss)) == @saw_loss
  claim @states.get(plan.bar) is some(:exists(_))

// What has become of the bar itself.
pub fn Bench.rest_of_bar(self) -> Piece {
  :exists(rest) = @states[plan.bar] else panic("the bar is always there")
  rest
}

// The steel that's now in all the other pieces, whether or not they're spent.
pub fn Bench.length_in_pieces(self) -> Mm {
  claim result + @saw_loss + @rest_of_bar().length == @bar_length

  @states[plan.bar + 1..].sum(state => state.length())
}

// The pieces that couldn't be cut, in the order written. They have no rows.
pub fn Bench.left_out(self) -> List<PieceId> {
  claim result.size == @lost_count()

  var lost = List<PieceId>()
  for id, state in @states {
    if state is :lost { lost.push(id) }
  }

  lost
}

// Goes on after a step that has a problem, as the checker does.
pub fn carry_out(of: Plan, steps: [Step], bar_length: Length) -> Bench {
  claim result.bar_length == bar_length
  claim result.rows.map(row => row.made()) == cuts_made(steps, of.saw, bar_length)

  // Every cut is either listed or counted as left out.
  claim result.rows.size + result.left_out().size == cut_count(steps)

  // A line has a problem with a piece, of any kind, if and only if these steps meet it.
  claim every issue: Issue {
    is_reported(result.problems, issue) == meets(steps, of.saw, bar_length, issue)
  }

  claim State.exists(result.rest_of_bar()).steel()
    == steel_after(steps, of.saw, bar_length, plan.bar)

  var bench = Bench.new(bar_length, of.names.size)
  for at, step in steps {
    invariant bench.bar_length == bar_length
    invariant bench.has_done(steps[..at], of.saw)
    invariant bench.rows.map(row => row.made()) == cuts_made(steps[..at], of.saw, bar_length)
    invariant bench.rows.size + bench.lost_count() == cut_count(steps[..at])
    invariant every issue: Issue {
      is_reported(bench.problems, issue) == meets(steps[..at], of.saw, bar_length, issue)
    }

    prove steps[..at + 1][..at] == steps[..at]
    spec before = bench
    if step.action is :use(id, work) { bench.perform(id, work, of.saw, step.line) }
    prove if step.action is :use(id, _) {
      every issue: Issue {
        is_reported(bench.problems, issue)
          == (is_reported(before.problems, issue)
            or rules.raises(step, steel_after(steps[..at], of.saw, bar_length, id), issue))
      }
    }
  }

  bench
}

fn Bench.new(bar_length: Length, piece_count: Size) -> Bench {
  var states = List<State>.filled(piece_count, :not_cut)
  states[plan.bar] = :exists(Piece.untreated(bar_length))
  Bench { bar_length, states }
}

fn Bench.perform(edit self, id: PieceId, work: Work, saw: Length, line: Int) {
  // The parser gives each cut a piece of its own.
  require if work is :cut(new_id, _) { new_id != id and @states[new_id] is :not_cut }

  claim every issue: Issue {
    is_reported(@problems, issue)
      == (is_reported(old @problems, issue)
        or (issue.line == line
          and issue.piece == id
          and rules.has_trouble((old @states)[id].steel(), work, issue.kind)))
  }

  Worked { troubles, new_piece, saw_loss } = @states[id].work(work, saw, line)
  @problems.append(troubles.map(trouble => Problem { line, piece: id, work, trouble, route: [] }))

  :cut(new_id, _) = work else return
  if new_piece is :exists(piece) {
    left = Length(@states[id].length())
    @rows.push(Row { line, id: new_id, parent: id, piece, saw_loss, left })
    @saw_loss += saw_loss
  }

  @states[new_id] = new_piece
}
