// Follows branches through a plan's steps, in the order written.
//
// Each `if failed` has two arms: the steps up to its `else`, and those from there to its `end`.
// A branch that reaches it takes one arm, and skips the other.
import ./plan { Action }

// The arms of an `if failed` that are to be followed.
pub type Arms = on_failure | on_pass | both

// Tells which steps are reached by the branches that are followed from some starting step.
pub type Reach {
  // Whether one of those branches reaches the next step.
  pub readonly is_reached: Bool = true,
  // For each arm that has begun since the start and hasn't ended, whether one of them skips it.
  is_skipped: List<Bool> = [],
}

pub fn Reach.new() -> Reach { Reach {} }

// Moves past one step. `arms` only matters at an `if failed`.
pub fn Reach.advance(edit self, action: Action, arms: Arms) {
  match action {
    :use(_, _) => {}
    :if_failed(_) => @begin_arm(
      is_taken: @is_reached and arms is :on_failure | :both,
      is_skipped: @is_reached and arms is :on_pass | :both,
    )
    :otherwise => {
      // A branch that skipped the first arm takes the second, and one that finished it doesn't.
      has_skipped_first = @end_arm()
      @begin_arm(is_taken: has_skipped_first, is_skipped: @is_reached)
    }
    :end => {
      has_skipped_second = @end_arm()
      @is_reached = @is_reached or has_skipped_second
    }
    :stop => @is_reached = false
  }
}

fn Reach.begin_arm(edit self, is_taken: Bool, is_skipped: Bool) {
  @is_reached = is_taken
  @is_skipped.push(is_skipped)
}

// Returns whether a branch skipped the arm.
fn Reach.end_arm(edit self) -> Bool {
  // An arm that isn't in the list holds the starting step, so every branch took it.
  @is_skipped.pop() else false
}
