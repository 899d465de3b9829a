// Why no cut on a branch reuses a piece: the branch's steps are some of the plan's, in order.
import ../plan { Outcome, Plan, Step, are_pieces_apart, depth_after }
import ../rules { follow }

pub proof fn on_every_branch(of: Plan, outcomes: [Outcome]) {
  claim are_pieces_apart(rules.steps_taken(of, outcomes), of.names.size)

  stays_apart(of, 0, 0, outcomes, [])
}

proof fn stays_apart(of: Plan, at: Int, depth: Int, outcomes: [Outcome], done: [Step]) {
  require 0 <= at <= of.steps.size, are_pieces_apart(done, of.names.size)
  require every step in done {
    any earlier in 0..at { identical(of.steps[earlier], step) }
  }

  decreases of.steps.size - at
  claim are_pieces_apart(follow(of, at, depth, outcomes, done), of.names.size)

  if of.steps.get(at) is some(step) {
    if depth == 0 and step.action is :use(_, _) {
      stays_apart(of, at + 1, 0, outcomes, done + [step])
    } else if depth == 0 and step.action is :if_failed(_) and outcomes.size > 0 {
      stays_apart(of, at + 1, 0, outcomes[1..], done)
      stays_apart(of, at + 1, 1, outcomes[1..], done)
    } else {
      stays_apart(of, at + 1, depth_after(step.action, depth), outcomes, done)
    }
  }
}
