// Finds the problems on every branch of a plan, in one pass over its steps.
//
// A plan with n retests has 2^n branches, so they aren't followed one by one. A step's effect
// depends on just the piece that it's given, and any test may pass or fail. So it's exact to keep
// each piece's cases apart from the others', and to join them at the end of each `if failed`.
part proofs/checker

import ./cases { Case, Kind, Pruner, Trouble, kind_of }
import ./length { Length }
import ./piece { Piece }
import ./plan { Outcome, PieceId, Plan, Step, Work }
import ./proofs/pruning { Risk, has_risk }
import ./proofs/risk { is_unused_from, one_piece_at_a_time, starts_at_risk, unused_leads_nowhere }
import ./rules { Issue }

// It happens on every branch that reaches the line with these outcomes.
pub data Problem { line: Int, piece: PieceId, work: Work, trouble: Trouble, route: List<Outcome> }

pub spec fn is_reported(problems: [Problem], issue: Issue) -> Bool {
  any problem in problems {
    problem.line == issue.line
      and problem.piece == issue.piece
      and kind_of(problem.trouble) == issue.kind
  }
}

type Pieces = Map<PieceId, List<Case>>

// The arm of an `if failed` that's being checked.
type Arm {
  outcome: Outcome,
  // How the pieces that this arm has changed were when it began.
  before: Pieces = Map(),
  // In the second arm, the first one's changes. It's none if that arm stopped.
  after_failure: Pieces? = none,
}

type Checker {
  saw: Length,
  pruner: Pruner,
  pieces: List<List<Case>>,
  arms: List<Arm> = [],
  has_stopped: Bool = false,
  problems: List<Problem> = [],
}

// Returns the problems in the order of their lines.
pub fn check(of: Plan, bar_length: Length) -> List<Problem> {
  claim result.is_empty() == rules.works_on_every_branch(of, bar_length)

  // A line is reported for a piece and a kind of trouble if, and only if, some branch has that.
  claim every issue: Issue {
    is_reported(result, issue) == rules.is_on_a_branch(of, bar_length, issue)
  }

  var checker = Checker {
    saw: of.saw,
    pruner: Pruner.new(of),
    pieces: of.names.map(_ => [Case { state: :not_cut }]),
  }

  checker.set(plan.bar, [Case { state: :exists(Piece.untreated(bar_length)) }])
  proof foresees_at_start(checker, of, bar_length)
  for at, step in of.steps {
    invariant every issue: Issue {
      checker.foresees(at, issue) == rules.is_on_a_branch(of, bar_length, issue)
    }

    spec before = checker
    match step.action {
      :use(piece, work) => checker.use(piece, work, step.line)
      :if_failed(test_line) => checker.enter_arm(test_line)
      :otherwise => checker.switch_arms()
      :end => checker.join_arms(at)
      :stop => checker.has_stopped = true
    }

    proof foresees_the_same(before, checker, of, at)
  }

  prove if checker.problems.first() is some(problem) {
    is_reported(checker.problems, Issue {
      line: problem.line,
      piece: problem.piece,
      kind: kind_of(problem.trouble),
    })
  }

  checker.problems
}

fn Checker.use(edit self, piece: PieceId, work: Work, line: Int) {
  require not @has_stopped  // The parser refuses a line that no branch reaches.
  claim @has_used(old self, piece, work, line)

  Tried { after, made, found } = try_work(@pieces[piece], work, @saw, line)
  @report(piece, work, line, found)
  @set(piece, after)
  if work is :cut(new_piece, _) { @set(new_piece, made) }
}

// What a step does in each of a piece's cases. Only a cut has anything in `made`.
type Tried { after: List<Case> = [], made: List<Case> = [], found: List<Finding> = [] }

fn try_work(before: [Case], work: Work, saw: Length, line: Int) -> Tried {
  claim result.after.size == before.size
  claim every at, case in before {
    result.after[at].state.steel() == rules.remains(case.state.steel(), work, saw)
  }

  claim if work is :cut(_, wanted) {
    result.made.size == before.size and every at, case in before {
      result.made[at].state.steel() == rules.offcut(case.state.steel(), wanted)
    }
  }

  claim every kind: Kind {
    has_kind(result.found, kind)
      == any case in before { rules.has_trouble(case.state.steel(), work, kind) }
  }

  var tried = Tried {}
  for at, case in before {
    invariant every kind: Kind {
      has_kind(tried.found, kind)
        == any done in 0..at { rules.has_trouble(before[done].state.steel(), work, kind) }
    }

    var state = copy case.state
    worked = state.work(work, saw, line)
    tried.after.push(Case { state, route: case.route })
    if work is :cut(_, _) {
      tried.made.push(Case { state: worked.new_piece, route: case.route })
    }

    tried.found.append(worked.troubles.map(trouble => Finding { trouble, route: case.route }))
  }

  tried
}

spec fn has_kind(found: [Finding], kind: Kind) -> Bool {
  any finding in found { kind_of(finding.trouble) == kind }
}

fn Checker.report(edit self, piece: PieceId, work: Work, line: Int, found: [Finding]) {
  claim identical(self, Checker { ..old self, problems: @problems })
  claim every issue: Issue {
    is_reported(@problems, issue)
      == (is_reported(old @problems, issue)
        or (issue.line == line and issue.piece == piece and has_kind(found, issue.kind)))
  }

  groups = found.group_by(finding => kind_of(finding.trouble))
  for _, alike in groups {
    invariant every issue: Issue {
      is_reported(@problems, issue)
        == (is_reported(old @problems, issue)
          or (issue.line == line
            and issue.piece == piece
            and has_kind(found, issue.kind)
            and not _rest.has(issue.kind)))
    }

    Finding { trouble, route: earlier } = simplest(alike, @pieces[piece].size, @pruner)
    route = (earlier + @arms.map(arm => arm.outcome)).sorted_by(outcome => outcome.test_line)
    @problems.push(Problem { line, piece, work, trouble, route })
  }
}

type Finding { trouble: Trouble, route: List<Outcome> }

// Chooses which of the findings of one kind to show. If every case has the very same trouble, no
// earlier branch is to blame.
fn simplest(alike: [Finding], case_count: Size, pruner: Pruner) -> Finding {
  claim any finding in alike { finding.trouble == result.trouble }

  best = alike.min_by(finding => finding.route.size) else panic("no group is empty")
  if best.trouble is :unfit(:spent(spent)) and not pruner.speaks_for_all(spent) { return best }
  is_certain = alike.count(finding => finding.trouble == best.trouble) == case_count
  if is_certain { Finding { trouble: best.trouble, route: [] } } else { best }
}

fn Checker.set(edit self, piece: PieceId, take now: List<Case>) {
  claim @has_only_set(old self)
  claim piece < @pieces.size
  claim every risk: Risk {
    has_risk(@pruner.of, @pieces[piece], risk) == has_risk(@pruner.of, now, risk)
  }

  claim every other in 0..@pieces.size { other == piece or @pieces[other] == (old @pieces)[other] }

  was = replace(edit @pieces[piece], @pruner.prune(now))
  if edit @arms.last() is some(arm) and not arm.before.has(piece) { arm.before[piece] = was }
}

fn Checker.enter_arm(edit self, test_line: Int) {
  require not @has_stopped
  claim @has_entered(old self)

  @arms.push(Arm { outcome: Outcome { test_line, failed: true } })
}

// Undoes the innermost arm, and returns it with its changes, which are none if it stopped.
fn Checker.leave_arm(edit self) -> (Arm, Pieces?) {
  claim @has_same_plan(old self) and @problems == old @problems and not @has_stopped
  claim identical(old @arms, @arms + [result.0])
  claim (result.1 is none) == old @has_stopped
  claim every piece in 0..@pieces.size {
    @pieces[piece] == changed(result.0.before, piece, (old @pieces)[piece])
      and if result.1 is some(changes) {
        changed(changes, piece, @pieces[piece]) == (old @pieces)[piece]
      }
  }

  arm = @arms.pop() else panic("the parser pairs each 'else' and 'end' with an 'if failed'")
  var changes = Pieces()
  undone = arm.before
  for piece, was in undone {
    invariant every other in 0..@pieces.size {
      changed(changes, other, @pieces[other]) == (old @pieces)[other]
        and if _rest.has(other) {
          @pieces[other] == (old @pieces)[other]
        } else {
          @pieces[other] == changed(undone, other, (old @pieces)[other])
        }
    }

    changes[piece] = replace(edit @pieces[piece], was)
  }

  if replace(edit @has_stopped, false) { (arm, none) } else { (arm, changes) }
}

fn Checker.switch_arms(edit self) {
  claim @has_switched(old self)

  (arm, after_failure) = @leave_arm()
  if not arm.outcome.failed { panic("the parser refuses a second 'else'") }
  @arms.push(Arm { outcome: Outcome { ..arm.outcome, failed: false }, after_failure })
}

// A piece that no later step uses is left as it was before the `if failed`. Otherwise every piece
// of a deeply nested retest would be joined again at each `end` around it.
fn Checker.join_arms(edit self, at: Size) {
  claim @has_joined(old self, at)

  (arm, after_pass) = @leave_arm()
  if arm.outcome.failed { panic("the parser gives each 'if failed' an 'else'") }
  match (arm.after_failure, after_pass) {
    (none, none) => @has_stopped = true
    (some(changes), none) | (none, some(changes)) => @adopt(at, changes)
    (some(failed), some(passed)) => @adopt_both(at, arm.outcome.test_line, failed, passed)
  }
}

// Goes on with the changes of the one arm that didn't stop.
fn Checker.adopt(edit self, at: Size, changes: Pieces) {
  claim @has_only_set(old self)
  claim every risk: Risk {
    is_unused_from(@pruner.of, at, risk.piece)
      or @holds_now(risk) == (old self).holds_with(changes, risk)
  }

  for piece, now in changes {
    invariant every risk: Risk {
      _rest.has(risk.piece)
        or is_unused_from(@pruner.of, at, risk.piece)
        or @holds_now(risk) == (old self).holds_with(changes, risk)
    }

    if not @pruner.is_done_with(piece, at) { @set(piece, now) }
  }
}

fn Checker.adopt_both(edit self, at: Size, test_line: Int, failed: Pieces, passed: Pieces) {
  claim @has_only_set(old self)
  claim every risk: Risk {
    is_unused_from(@pruner.of, at, risk.piece)
      or @holds_now(risk)
        == ((old self).holds_with(failed, risk) or (old self).holds_with(passed, risk))
  }

  pieces = Set.of(failed.keys() + passed.keys())
  for piece in pieces {
    invariant @has_only_set(old self)
    invariant every other in 0..@pieces.size {
      if _rest.has(other) or not pieces.has(other) { @pieces[other] == (old @pieces)[other] }
    }

    invariant every risk: Risk {
      _rest.has(risk.piece)
        or is_unused_from(@pruner.of, at, risk.piece)
        or @holds_now(risk)
          == ((old self).holds_with(failed, risk) or (old self).holds_with(passed, risk))
    }

    if @pruner.is_done_with(piece, at) { continue }
    on_failure = failed.get(piece) else @pieces[piece]
    on_pass = passed.get(piece) else @pieces[piece]
    both = cases.join(test_line, on_failure, on_pass)
    proof pruning.keeps_both(@pruner.of, both, on_failure, on_pass)
    @set(piece, both)
  }
}
