// Carries out one branch of a plan, to list its cuts and account for all of the bar.
part proofs/cutting

import ./cases { Kind, State, Trouble, kind_of }
import ./checker { Problem, is_reported }
import ./length { Length, Mm }
import ./piece { Piece }
import ./plan { PieceId, Step, Work, are_pieces_apart }
import ./rules { Issue, Made, cuts_made, meets, steel_after }

// `left` is what remains of the parent after the cut.
pub data Row {
  line: Int,
  id: PieceId,
  parent: PieceId,
  piece: Piece,
  saw_loss: Length,
  left: Length,
}

pub spec fn Row.made(self) -> Made {
  Made { line: @line, piece: @id, parent: @parent, steel: :usable(@piece.length, @piece.history) }
}

pub type Bench {
  pub readonly bar_length: Length,
  pub readonly saw_loss: Length = 0,
  pub readonly rows: List<Row> = [],
  // The pieces that couldn't be cut, in order, each with its line. They have no rows.
  pub readonly left_out: Map<PieceId, Int> = Map(),
  // These are in the order that they were met. They have no routes, since there's just one branch.
  pub readonly problems: List<Problem> = [],
  // The bar comes first, and then the pieces in the order of their cuts.
  pub readonly pieces: List<Piece>,
  positions: Map<PieceId, Size>,
}
  // However the bar and its pieces are cut up, all of its length is accounted for.
  claim @pieces.sum(piece => Mm(piece.length)) + @saw_loss == @bar_length
  claim @rows.sum(row => Mm(row.saw_loss)) == @saw_loss

// Goes on after a step that has a problem, as the checker does.
pub fn carry_out(steps: [Step], bar_length: Length, saw: Length) -> Bench {
  spec are_apart = any count: Int { are_pieces_apart(steps, count) }

  claim result.bar_length == bar_length
  claim if are_apart {
    result.rows.map(row => row.made()) == cuts_made(steps, saw, bar_length)
  }

  // Every cut is either listed or counted as left out.
  claim if are_apart { result.rows.size + result.left_out.size == cut_count(steps) }

  // A line has a problem with a piece, of any kind, if and only if these steps meet it.
  claim if are_apart {
    every issue: Issue {
      is_reported(result.problems, issue) == meets(steps, saw, bar_length, issue)
    }
  }

  // The first piece is what has become of the bar.
  claim if are_apart {
    result.pieces.first() is some(rest)
      and State.exists(rest).steel() == steel_after(steps, saw, bar_length, plan.bar)
  }

  var bench = Bench {
    bar_length,
    pieces: [Piece.untreated(bar_length)],
    positions: Map.of_pairs([(plan.bar, 0)]),
  }

  for at, step in steps {
    invariant bench.bar_length == bar_length
    invariant if are_apart { bench.has_done(steps[..at], saw) }
    invariant if are_apart {
      bench.rows.map(row => row.made()) == cuts_made(steps[..at], saw, bar_length)
    }

    invariant if are_apart {
      bench.rows.size + bench.left_out.size == cut_count(steps[..at])
    }

    invariant if are_apart {
      every issue: Issue {
        is_reported(bench.problems, issue) == meets(steps[..at], saw, bar_length, issue)
      }
    }

    invariant if are_apart { bench.positions.get(plan.bar) == 0 }
    invariant every id, _ in bench.positions {
      id == plan.bar or any earlier in 0..at { steps[earlier].mentions(id) }
    }

    invariant every id, _ in bench.left_out {
      any earlier in 0..at { steps[earlier].mentions(id) }
    }

    prove steps[..at + 1][..at] == steps[..at]
    prove if are_apart and step.action is :use(_, :cut(id, _)) {
      not bench.positions.has(id) and not bench.left_out.has(id)
    }

    spec before = bench
    if step.action is :use(id, work) { bench.perform(id, work, saw, step.line) }
    prove if are_apart and step.action is :use(id, _) {
      every issue: Issue {
        is_reported(bench.problems, issue)
          == (is_reported(before.problems, issue)
            or rules.raises(step, steel_after(steps[..at], saw, bar_length, id), issue))
      }
    }
  }

  bench
}

spec fn cut_count(steps: [Step]) -> Int { steps.count(step => step.action is :use(_, :cut(_, _))) }

fn Bench.perform(edit self, id: PieceId, work: Work, saw: Length, line: Int) {
  claim every issue: Issue {
    is_reported(@problems, issue)
      == (is_reported(old @problems, issue)
        or (issue.line == line
          and issue.piece == id
          and rules.has_trouble((old self).steel(id), work, issue.kind)))
  }

  troubles = @attempt(id, work, saw, line)
  @problems.append(troubles.map(trouble => Problem { line, piece: id, work, trouble, route: [] }))
  if work is :cut(new_id, _) and not @positions.has(new_id) { @left_out[new_id] = line }
}

// Returns all that's wrong with the piece. One that couldn't be cut isn't checked.
fn Bench.attempt(edit self, id: PieceId, work: Work, saw: Length, line: Int) -> List<Trouble> {
  claim every kind: Kind {
    (any trouble in result { kind_of(trouble) == kind })
      == rules.has_trouble((old self).steel(id), work, kind)
  }

  at = @positions.get(id) else return if @left_out.has(id) { [] } else { [:not_cut] }
  match work {
    :cut(new_id, length) => {
      cut = @pieces[at].cut(length, saw, line) catch fault { return [:unfit(fault)] }
      left = @pieces[at].length
      @rows.push(Row {
        line,
        id: new_id,
        parent: id,
        piece: cut.piece,
        saw_loss: cut.saw_loss,
        left,
      })

      @saw_loss += cut.saw_loss
      @positions[new_id] = @pieces.size
      @pieces.push(cut.piece)
    }
    :treat(treatment) => @pieces[at].treat(treatment) catch fault { return [:unfit(fault)] }
    :run(method) => return @pieces[at].undergo(method, line).map(fault => Trouble.unfit(fault))
  }

  []
}
