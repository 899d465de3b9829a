// Finds the problems on every branch of a plan, in one pass over its steps.
//
// A plan with n retests has 2^n branches, so they aren't followed one by one. A step's effect
// depends on just the piece that it's given, and any test may pass or fail. So it's exact to keep
// each piece's cases apart from the others', and to join them at the end of each `if failed`.
import ./cases { Case, Pruner, Trouble, kind_of }
import ./length { Length }
import ./piece { Piece }
import ./plan { Outcome, PieceId, Plan, Work }

// It happens on every branch that reaches the line with these outcomes.
pub data Problem { line: Int, piece: PieceId, work: Work, trouble: Trouble, route: List<Outcome> }

type Pieces = Map<PieceId, List<Case>>

// The arm of an `if failed` that's being checked.
type Arm {
  outcome: Outcome,
  // How the pieces that this arm has changed were when it began.
  before: Pieces = Map(),
  // In the second arm, the first one's changes. It's none if that arm stopped.
  after_failure: Pieces? = none,
}

type Checker {
  saw: Length,
  pruner: Pruner,
  pieces: List<List<Case>>,
  arms: List<Arm> = [],
  has_stopped: Bool = false,
  problems: List<Problem> = [],
}

// Returns the problems in the order of their lines.
pub fn check(of: Plan, bar_length: Length) -> List<Problem> {
  var checker = Checker {
    saw: of.saw,
    pruner: Pruner.new(of),
    pieces: of.names.map(_ => [Case { state: :not_cut }]),
  }

  checker.set(plan.bar, [Case { state: :exists(Piece.untreated(bar_length)) }])
  for step in of.steps {
    match step.action {
      :use(piece, work) => checker.use(piece, work, step.line)
      :if_failed(test_line) => {
        checker.arms.push(Arm { outcome: Outcome { test_line, failed: true } })
      }
      :otherwise => checker.switch_arms()
      :end => checker.join_arms()
      :stop => checker.has_stopped = true
    }
  }

  checker.problems
}

fn Checker.use(edit self, piece: PieceId, work: Work, line: Int) {
  var after = copy @pieces[piece], made = List<Case>(), found = List<Finding>()
  for edit case in after {
    worked = case.state.work(work, @saw, line)
    if work is :cut(_, _) {
      made.push(Case { state: worked.new_piece, route: case.route })
    }

    for trouble in worked.troubles { found.push(Finding { trouble, route: case.route }) }
  }

  for _, alike in found.group_by(finding => kind_of(finding.trouble)) {
    Finding { trouble, route: earlier } = simplest(alike, after.size, @pruner)
    route = (earlier + @arms.map(arm => arm.outcome)).sorted_by(outcome => outcome.test_line)
    @problems.push(Problem { line, piece, work, trouble, route })
  }

  @set(piece, after)
  if work is :cut(new_piece, _) { @set(new_piece, made) }
}

type Finding { trouble: Trouble, route: List<Outcome> }

// Chooses which of the findings of one kind to show. If every case has the very same trouble, no
// earlier branch is to blame.
fn simplest(alike: [Finding], case_count: Size, pruner: Pruner) -> Finding {
  best = alike.min_by(finding => finding.route.size) else panic("no group is empty")
  if best.trouble is :unfit(:spent(spent)) and not pruner.speaks_for_all(spent) { return best }
  is_certain = alike.count(finding => finding.trouble == best.trouble) == case_count
  if is_certain { Finding { trouble: best.trouble, route: [] } } else { best }
}

fn Checker.set(edit self, piece: PieceId, take now: List<Case>) {
  was = replace(edit @pieces[piece], @pruner.prune(now))
  if edit @arms.last() is some(arm) and not arm.before.has(piece) { arm.before[piece] = was }
}

// Undoes the innermost arm, and returns it with its changes, which are none if it stopped.
fn Checker.leave_arm(edit self) -> (Arm, Pieces?) {
  arm = @arms.pop() else panic("the parser pairs each 'else' and 'end' with an 'if failed'")
  var changes = Pieces()
  for piece, was in arm.before { changes[piece] = replace(edit @pieces[piece], was) }
  if replace(edit @has_stopped, false) { (arm, none) } else { (arm, changes) }
}

fn Checker.switch_arms(edit self) {
  (arm, after_failure) = @leave_arm()
  @arms.push(Arm { outcome: Outcome { ..arm.outcome, failed: false }, after_failure })
}

fn Checker.join_arms(edit self) {
  (arm, after_pass) = @leave_arm()
  match (arm.after_failure, after_pass) {
    (none, none) => @has_stopped = true
    (some(changes), none) | (none, some(changes)) => for piece, now in changes { @set(piece, now) }
    (some(failed), some(passed)) => for piece in Set.of(failed.keys() + passed.keys()) {
      on_failure = failed.get(piece) else @pieces[piece]
      on_pass = passed.get(piece) else @pieces[piece]
      @set(piece, cases.join(arm.outcome.test_line, on_failure, on_pass))
    }
  }
}
