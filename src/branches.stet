// Follows branches through a plan's steps, in the order written.
//
// Each `if failed` has two arms: the steps up to its `else`, and those from there to its `end`.
// A branch that reaches it takes one arm, and skips the other.
//
// The methods that run at each step are inline, since the plan is gone through for every blank.
part proofs/branches

import ./plan { Action, Outcome, Step, depth_after }

// The arms of an `if failed` that are to be followed.
pub type Arms = on_failure | on_pass | both

// Tells which steps are reached by the branches that are followed from some starting step.
pub type Reach {
  // Whether one of those branches reaches the next step.
  pub readonly is_reached: Bool = true,
  // For each arm that has begun since the start and hasn't ended, whether one of them skips it.
  is_skipped: List<Bool> = [],
}

pub fn Reach.new() -> Reach { Reach {} }

// Moves past one step. `arms` only matters at an `if failed`.
pub inline fn Reach.advance(edit self, action: Action, arms: Arms) {
  match action {
    :use(_, _) => {}
    :if_failed(_) => @begin_arm(
      is_taken: @is_reached and arms is :on_failure | :both,
      is_skipped: @is_reached and arms is :on_pass | :both,
    )
    :otherwise => {
      // A branch that skipped the first arm takes the second, and one that finished it doesn't.
      has_skipped_first = @end_arm()
      @begin_arm(is_taken: has_skipped_first, is_skipped: @is_reached)
    }
    :end => {
      has_skipped_second = @end_arm()
      @is_reached = @is_reached or has_skipped_second
    }
    :stop => @is_reached = false
  }
}

inline fn Reach.begin_arm(edit self, is_taken: Bool, is_skipped: Bool) {
  @is_reached = is_taken
  @is_skipped.push(is_skipped)
}

// Returns whether a branch skipped the arm.
inline fn Reach.end_arm(edit self) -> Bool {
  // An arm that isn't in the list holds the starting step, so every branch took it.
  @is_skipped.pop() else false
}

// One way through a plan.
pub data Branch {
  // The lines of the tests that fail. They may include tests with no `if failed`.
  failing: Set<Int> = Set(),
  // The cuts, treatments and tests that it takes.
  steps: List<Step> = [],
  // The outcome at each `if failed` that it reaches, which is how claims pick a branch.
  outcomes: ProofOnly<List<Outcome>> = proof_only([]),
}

pub fn Branch.failures(self) -> List<Outcome> {
  @failing.keys().sorted().map(test_line => Outcome { test_line, failed: true })
}

pub spec fn Branch.fails_as_its_outcomes_do(self) -> Bool {
  every line: Int {
    @failing.has(line) == any outcome in @outcomes { outcome.failed and outcome.test_line == line }
  }
}

// Follows a single branch, and writes it down.
pub type Walk {
  pub readonly reach: Reach = Reach {},
  pub readonly branch: Branch = Branch {},
  // Once this is true, no later step is on the branch.
  pub readonly has_stopped: Bool = false,
}
  claim @branch.fails_as_its_outcomes_do()

// Makes room for that many steps.
pub fn Walk.new(step_count: Size) -> Walk {
  var walk = Walk {}
  walk.branch.steps.reserve(step_count)
  walk
}

// Moves past one step. `failed` only matters at an `if failed`, where it's the result of the test.
pub inline fn Walk.advance(edit self, step: Step, failed: Bool) {
  spec depth = (old self).depth()

  // It skips the same steps as the rules do.
  claim if (old self).is_under_way() {
    match step.action {
      :stop if depth == 0 => @has_stopped
      :if_failed(_) if depth == 0 and failed => @is_under_way() and @depth() == 0
      else => @is_under_way() and @depth() == depth_after(step.action, depth)
    }
  }

  // Most steps use a piece, which makes no difference to what's reached.
  if step.action is :use(_, _) {
    if @reach.is_reached { @branch.steps.push(step) }
    return
  }

  if @reach.is_reached and step.action is :if_failed(test_line) {
    if failed { @branch.failing.add(test_line) }
    @branch.outcomes = proof_only(@branch.outcomes + [Outcome { test_line, failed }])
  }

  if @reach.is_reached and step.action is :stop { @has_stopped = true }
  @reach.advance(step.action, if failed { :on_failure } else { :on_pass })
}

pub fn Walk.finish(take self) -> Branch { @branch }
