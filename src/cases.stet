// The states that one piece can be in at one point of a plan, over all the branches that get there.
import ./length { Length, Mm }
import ./piece { Fault, History, Piece, Spent }
import ./plan { Outcome, PieceId, Plan, Step, Work }
import ./proofs/pruning { Risk, has_risk }
import ./proofs/risk { is_unused_from }
import ./rules { Steel }

pub type State =
  | not_cut
  | lost  // Its cut couldn't be made. That was reported, so its later steps aren't checked.
  | exists(Piece)

pub spec fn State.steel(self) -> Steel {
  match self {
    :not_cut => :not_cut
    :lost => :lost
    :exists(piece) => match piece.spent {
      none => :usable(piece.length, piece.history)
      some(:destroyed(_)) => :destroyed
      some(:used_up(_) | :ran_out(_)) => :out_of_steel
    }
  }
}

// A piece that isn't there has no steel.
pub fn State.length(self) -> Mm {
  if self is :exists(piece) { piece.length } else { 0 }
}

// The piece is in this state on every branch that has these outcomes.
pub data Case { state: State, route: List<Outcome> = [] }

pub type Trouble = not_cut | unfit(Fault)

// A step is reported once for each kind of trouble, however many branches have it.
pub type Kind = not_cut | destroyed | shortage | too_long | wrong_condition

pub fn kind_of(trouble: Trouble) -> Kind {
  :unfit(fault) = trouble else return :not_cut
  match fault {
    :spent(:destroyed(_)) => :destroyed
    :spent(:used_up(_) | :ran_out(_)) | :too_short(_, _) => :shortage
    :too_long(_, _) => :too_long
    :wrong_condition(_, _) => :wrong_condition
  }
}

// What a step did with a piece. Only a cut makes a `new_piece`, or has a `saw_loss`.
pub data Worked { troubles: List<Trouble> = [], new_piece: State = :lost, saw_loss: Length = 0 }

pub fn State.work(edit self, work: Work, saw: Length, line: Int) -> Worked {
  // No step of any kind gets to use a spent piece, or to make a new one from it.
  claim if old self is :exists(piece) and piece.spent is some(spent) {
    result.troubles == [:unfit(:spent(spent))] and result.new_piece is :lost and self == old self
  }

  // It finds the troubles that the rules give, and leaves the pieces as they say.
  spec before = (old self).steel()
  claim every kind: Kind {
    (any trouble in result.troubles { kind_of(trouble) == kind })
      == rules.has_trouble(before, work, kind)
  }

  claim @steel() == rules.remains(before, work, saw)
  claim if work is :cut(_, wanted) { result.new_piece.steel() == rules.offcut(before, wanted) }

  if self is :not_cut { return Worked { troubles: [:not_cut] } }
  :exists(piece) = edit self else return Worked {}
  match work {
    :cut(_, length) => {
      cut = piece.cut(length, saw, line) catch fault { return Worked { troubles: [:unfit(fault)] } }
      Worked { new_piece: :exists(cut.piece), saw_loss: cut.saw_loss }
    }
    :treat(treatment) => {
      piece.treat(treatment) catch fault { return Worked { troubles: [:unfit(fault)] } }
      Worked {}
    }
    :run(method) => {
      Worked { troubles: piece.undergo(method, line).map(fault => Trouble.unfit(fault)) }
    }
  }
}

// Brings together a piece's cases from the two arms of a branch.
pub fn join(test_line: Int, on_failure: [Case], on_pass: [Case]) -> List<Case> {
  claim pruning.are_among(result, on_pass + on_failure)
  claim pruning.are_among(on_pass, result) and pruning.are_among(on_failure, result)

  if on_failure == on_pass { return copy on_pass }

  passed = on_pass.map(case => case.after(Outcome { test_line, failed: false }))
  failed = on_failure.map(case => case.after(Outcome { test_line, failed: true }))
  passed + failed
}

fn Case.after(self, outcome: Outcome) -> Case { Case { state: @state, route: @route + [outcome] } }

// Keeps a piece's cases few, however many branches there are. `hopeful` has each history that a
// test accepts, or may accept after more treatments. `cuts_on_line` counts each line's cuts.
// `last_use` has the position of the last step that's given each piece, or 0 if none is.
pub type Pruner {
  pub readonly of: ProofOnly<Plan>,
  hopeful: Set<History>,
  cuts_on_line: Map<Int, Int>,
  last_use: List<Size>,
}
  claim every step in @of.steps { has_hopes_of(@hopeful, step) }
  claim @last_use.size == @of.names.size and every at, step in @of.steps {
    if step.action is :use(piece, _) { at <= @last_use[piece] }
  }

spec fn has_hopes_of(hopeful: Set<History>, step: Step) -> Bool {
  if step.action is :use(_, :run(method)) and method.conditions is :one_of(accepted) {
    every history in accepted {
      every size in 0..=history.size { hopeful.has(history[..size]) }
    }
  }
}

// Cases in one group meet the same kinds of trouble from here on, but for their lengths.
type Group = not_cut | lost | destroyed | out_of_steel | hopeful(History) | hopeless

pub fn Pruner.new(of: Plan) -> Pruner {
  claim identical(result.of, of)

  var hopeful = Set<History>(), cuts_on_line = Map<Int, Int>()
  var last_use = List<Size>.filled(of.names.size, 0)
  for at, step in of.steps {
    if step.action is :use(piece, _) { last_use[piece] = at }
    if step.action is :use(_, :cut(_, _)) { cuts_on_line.increment(step.line) }
    :use(_, :run(method)) = step.action else continue
    :one_of(accepted) = method.conditions else continue
    for history in accepted {
      for size in 0..=history.size { hopeful.add(copy history[..size]) }
    }
  }

  Pruner { of: proof_only(of), hopeful, cuts_on_line, last_use }
}

// Whether no step from `at` on is given this piece, so that its cases no longer matter.
pub fn Pruner.is_done_with(self, piece: PieceId, at: Size) -> Bool {
  claim if result { is_unused_from(@of, at, piece) }

  @last_use[piece] < at
}

// Whether a piece that's spent like this in all the cases that were kept is so on every branch. At
// a line with several cuts, the shortest and the longest case can both run out while one that was
// dropped between them is exactly used up, or the other way round.
pub fn Pruner.speaks_for_all(self, spent: Spent) -> Bool {
  match spent {
    :destroyed(_) => true
    :used_up(line) | :ran_out(line) => @cuts_on_line.get(line) == 1
  }
}

// Drops the cases that can't show a kind of problem that the others don't.
pub fn Pruner.prune(self, take cases: List<Case>) -> List<Case> {
  claim every risk: Risk { has_risk(@of, result, risk) == has_risk(@of, cases, risk) }

  // If every branch leads to the same state, a report needn't name any of them.
  state = cases[0].state
  is_doubtful =
    state is :exists(piece) and piece.spent is some(spent) and not @speaks_for_all(spent)
  if not is_doubtful and cases.all(case => case.state == state) { return [Case { state }] }

  // Ties then go to the route that's quickest to read.
  cases.sort_by(case => case.route.size)
  kept = @extremes_of_groups(cases)
  proof pruning.keeps_risks(@of, kept, cases)
  kept
}

fn Pruner.extremes_of_groups(self, cases: [Case]) -> List<Case> {
  claim pruning.are_among(result, cases)
  claim every case in cases { pruning.surround(@of, result, case.state.steel()) }

  var kept = List<Case>()
  groups = cases.group_by(case => @group(case.state))
  for group, alike in groups {
    invariant pruning.are_among(kept, cases)
    invariant every case in cases {
      _rest.has(@group(case.state)) or pruning.surround(@of, kept, case.state.steel())
    }

    prove every case in alike { cases.has(case) and @group(case.state) == group }
    prove every case in cases {
      if @group(case.state) == group { alike.has(case) }
    }

    prove every a in alike {
      every b in alike { pruning.are_alike(@of, a.state.steel(), b.state.steel()) }
    } by {
      same_group(self, a.state, b.state)
    }

    ends = extremes(alike)
    prove every case in alike { pruning.surround(@of, ends, case.state.steel()) }
    kept.append(ends)
  }

  kept
}

proof fn same_group(pruner: Pruner, a: State, b: State) {
  claim if pruner.group(a) == pruner.group(b) { pruning.are_alike(pruner.of, a.steel(), b.steel()) }

  if a is :exists(piece) { no_hope(pruner, piece.history) }
  if b is :exists(piece) { no_hope(pruner, piece.history) }
}

proof fn no_hope(pruner: Pruner, history: History) {
  claim pruner.hopeful.has(history) or pruning.is_hopeless(pruner.of, history)

  prove every step in pruner.of.steps {
    if step.action is :use(_, :run(method)) and method.conditions is :one_of(accepted) {
      every condition in accepted {
        if history.is_prefix_of(condition) {
          condition[..history.size] == history and pruner.hopeful.has(condition[..history.size])
        }
      }
    }
  }
}

fn Pruner.group(self, state: State) -> Group {
  match state {
    :not_cut => :not_cut
    :lost => :lost
    :exists(piece) => match piece.spent {
      some(:destroyed(_)) => :destroyed
      some(:used_up(_) | :ran_out(_)) => :out_of_steel
      none if @hopeful.has(piece.history) => :hopeful(piece.history)
      none => :hopeless
    }
  }
}

// Returns the cases that stand for a group. If any case is too short or too long for a later step,
// the shortest or the longest is. One with a different past is kept as well, so that cases which
// all look the same really are the same on every branch.
fn extremes(alike: [Case]) -> List<Case> {
  claim pruning.are_among(result, alike)
  claim every case in alike {
    (any kept in result { kept.state.length() <= case.state.length() })
      and any kept in result { kept.state.length() >= case.state.length() }
  }

  shortest = alike.find_min_by(case => case.state.length()) else panic("no group is empty")
  longest = alike.find_min_by(case => -case.state.length()) else panic("no group is empty")
  different = alike.find_where(case => have_different_pasts(case.state, alike[shortest].state))
  var kept: List<Case> = [alike[shortest]]
  if longest != shortest { kept.push(alike[longest]) }
  if different is some(other) and other != longest { kept.push(alike[other]) }
  kept
}

fn have_different_pasts(a: State, b: State) -> Bool {
  a is :exists(one)
    and b is :exists(other)
    and if one.spent is none { one.history != other.history } else { one.spent != other.spent }
}
