// What a plan means, for claims to use. It shares no code with the checker or the sizing.
import ./cases { Kind }
import ./length { Mm }
import ./piece { Method }
import ./plan { Outcome, Plan, Step, Work, depth_after }

// One piece, at one point of one branch. It's `lost` if its cut couldn't be made.
pub spec type Steel =
  | not_cut
  | lost
  | destroyed
  | out_of_steel
  | usable(length: Mm, history: List<Text>)

pub spec fn has_trouble(steel: Steel, work: Work, kind: Kind) -> Bool {
  match steel {
    :not_cut => kind is :not_cut
    :lost => false  // Its cut had the trouble.
    :destroyed => kind is :destroyed
    :out_of_steel => kind is :shortage
    :usable(length, history) => match (work, kind) {
      (:cut(_, wanted), :shortage) => length < wanted
      (:run(method), :shortage) => length < method.shortest
      (:run(method), :too_long) => method.longest is some(longest) and length > longest
      (:run(method), :wrong_condition) => not accepts(method, history)
      else => false
    }
  }
}

pub spec fn accepts(method: Method, history: List<Text>) -> Bool {
  match method.conditions {
    :unrestricted => true
    :one_of(accepted) => any condition in accepted { condition == history }
  }
}

// What the work leaves of the piece that it's given.
pub spec fn remains(steel: Steel, work: Work, saw: Mm) -> Steel {
  :usable(length, history) = steel else return steel
  match work {
    :cut(_, wanted) if length > wanted + saw => :usable(length - wanted - saw, history)
    :cut(_, _) => :out_of_steel
    :treat(treatment) => :usable(length, history + [treatment])
    :run(method) => match method.effect {
      :destroys => :destroyed
      :leaves(marks) => :usable(length, history + marks)
    }
  }
}

// The piece that a cut makes.
pub spec fn offcut(parent: Steel, wanted: Mm) -> Steel {
  :usable(length, history) = parent else return :lost
  if length >= wanted { :usable(wanted, history) } else { :lost }
}

// Picks a branch, with an outcome for each `if failed` that it reaches, in order. A test passes
// unless its outcome says that it fails, so any list picks a branch, and each branch has a list.
pub spec data Results { outcomes: List<Outcome> }

// The cuts, treatments and tests on a branch.
pub spec fn steps_taken(of: Plan, outcomes: [Outcome]) -> [Step] { follow(of, 0, 0, outcomes, []) }

// Adds the steps that a branch takes from `at` on to those that are `done`.
pub spec fn follow(of: Plan, at: Int, depth: Int, outcomes: [Outcome], done: [Step]) -> [Step] {
  decreases max(of.steps.size - at, 0)

  step = of.steps.get(at) else return done
  match step.action {
    :use(_, _) if depth == 0 => follow(of, at + 1, 0, outcomes, done + [step])
    :stop if depth == 0 => done
    :if_failed(test_line) if depth == 0 and outcomes.size > 0 => {
      has_failed = outcomes[0].failed and outcomes[0].test_line == test_line
      follow(of, at + 1, if has_failed { 0 } else { 1 }, outcomes[1..], done)
    }
    else => follow(of, at + 1, depth_after(step.action, depth), outcomes, done)
  }
}

// The outcomes from `at` on, if the tests on the `failing` lines fail and every other test passes.
pub spec fn outcomes_when(of: Plan, at: Int, depth: Int, failing: Set<Int>) -> [Outcome] {
  decreases max(of.steps.size - at, 0)

  step = of.steps.get(at) else return []
  match step.action {
    :stop if depth == 0 => []
    :if_failed(test_line) if depth == 0 => {
      failed = failing.has(test_line)
      [Outcome { test_line, failed }]
        + outcomes_when(of, at + 1, if failed { 0 } else { 1 }, failing)
    }
    else => outcomes_when(of, at + 1, depth_after(step.action, depth), failing)
  }
}

// How a piece is after these steps, if the bar began with this length.
pub spec fn steel_after(steps: [Step], saw: Mm, bar: Mm, piece: Int) -> Steel {
  last = steps.last() else return if piece == plan.bar { :usable(bar, []) } else { :not_cut }
  earlier = steps[..steps.size - 1]
  match last.action {
    :use(parent, :cut(new_piece, wanted)) if new_piece == piece => {
      offcut(steel_after(earlier, saw, bar, parent), wanted)
    }
    :use(used, work) if used == piece => remains(steel_after(earlier, saw, bar, piece), work, saw)
    else => steel_after(earlier, saw, bar, piece)
  }
}

// How many cuts these steps ask for, whether or not they can be made.
pub spec fn cut_count(steps: [Step]) -> Int {
  steps.count(step => step.action is :use(_, :cut(_, _)))
}

// A cut that was made, with the new piece as it was then.
pub spec data Made { line: Int, piece: Int, parent: Int, steel: Steel }

// The cuts among these steps that can be made, in order.
pub spec fn cuts_made(steps: [Step], saw: Mm, bar: Mm) -> [Made] {
  last = steps.last() else return []
  earlier = steps[..steps.size - 1]
  before = cuts_made(earlier, saw, bar)
  :use(parent, :cut(piece, wanted)) = last.action else return before
  steel = offcut(steel_after(earlier, saw, bar, parent), wanted)
  if steel is :lost { before } else { before + [Made { line: last.line, piece, parent, steel }] }
}

// A kind of trouble that a line has with the piece that it's given.
pub spec data Issue { line: Int, piece: Int, kind: Kind }

pub spec fn raises(step: Step, steel: Steel, issue: Issue) -> Bool {
  step.line == issue.line
    and step.action is :use(piece, work)
    and piece == issue.piece
    and has_trouble(steel, work, issue.kind)
}

// Whether the issue comes up as these steps are carried out.
pub spec fn meets(steps: [Step], saw: Mm, bar: Mm, issue: Issue) -> Bool {
  last = steps.last() else return false
  earlier = steps[..steps.size - 1]
  meets(earlier, saw, bar, issue)
    or raises(last, steel_after(earlier, saw, bar, issue.piece), issue)
}

pub spec fn is_on_a_branch(of: Plan, bar: Mm, issue: Issue) -> Bool {
  any results: Results { meets(steps_taken(of, results.outcomes), of.saw, bar, issue) }
}

pub spec fn works_on_every_branch(of: Plan, bar: Mm) -> Bool {
  every issue: Issue { not is_on_a_branch(of, bar, issue) }
}

// What these steps leave of one piece, if it came to them with this length.
pub spec fn steel_from(steps: [Step], saw: Mm, piece: Int, length: Mm) -> Steel {
  last = steps.last() else return :usable(length, [])
  before = steel_from(steps[..steps.size - 1], saw, piece, length)
  if last.action is :use(used, work) and used == piece {
    remains(before, work, saw)
  } else {
    before
  }
}

// Whether one of these steps finds too little of that piece.
pub spec fn runs_out(steps: [Step], saw: Mm, piece: Int, length: Mm) -> Bool {
  last = steps.last() else return false
  earlier = steps[..steps.size - 1]
  runs_out(earlier, saw, piece, length)
    or (last.action is :use(used, work)
      and used == piece
      and has_trouble(steel_from(earlier, saw, piece, length), work, :shortage))
}
