// Works out how long a piece has to be to cover every branch, in one pass from the last step back.
// Only steps that use the piece itself count, since it doesn't make what's cut from it any longer.
// Nor does length help once a test has destroyed the piece, so the steps after that don't count.
part proofs/sizing

import ./branches { Branch, Walk }
import ./length { Length, Mm, PositiveLength, hair }
import ./plan { Outcome, PieceId, Plan, Step, Work, depth_after }
import ./rules { Results, follow }

// The lengths add up to more than a Length can hold.
pub data TooLong { line: Int }

// A piece that's to be sized, and the position of the first step that can use it.
pub data Stock { piece: PieceId, start: Size }

pub const whole_bar = Stock { piece: plan.bar, start: 0 }

// Whether a piece with `left` remaining gets through the steps from `at` on, whichever tests fail.
pub spec fn is_enough(of: Plan, piece: Int, at: Int, depth: Int, left: Mm) -> Bool {
  decreases max(of.steps.size - at, 0)

  step = of.steps.get(at) else return true
  match step.action {
    _ if depth != 0 => is_enough(of, piece, at + 1, depth_after(step.action, depth), left)
    :use(used, work) if used == piece => match work {
      :cut(_, length) =>
        left >= length and is_enough(of, piece, at + 1, 0, max(left - length - of.saw, 0))
      :treat(_) => left > 0 and is_enough(of, piece, at + 1, 0, left)
      :run(method) if method.effect is :destroys => left >= method.shortest
      :run(method) => left >= method.shortest and is_enough(of, piece, at + 1, 0, left)
    }
    :use(_, _) | :end => is_enough(of, piece, at + 1, 0, left)
    :if_failed(_) => is_enough(of, piece, at + 1, 0, left) and is_enough(of, piece, at + 1, 1, left)
    :otherwise => is_enough(of, piece, at + 1, 1, left)
    :stop => true
  }
}

// Whether `need` is the least that's enough from `at` on.
pub spec fn is_need(of: Plan, piece: Int, at: Int, depth: Int, need: Mm) -> Bool {
  every left: Length { is_enough(of, piece, at, depth, left) == (left >= need) }
}

// Whether the stock runs out at this length, on the branch that these outcomes pick from its start.
pub spec fn runs_short(of: Plan, stock: Stock, length: Mm, outcomes: [Outcome]) -> Bool {
  rules.runs_out(follow(of, stock.start, 0, outcomes, []), of.saw, stock.piece, length)
}

pub fn shortest_bar(of: Plan) -> Length fails TooLong {
  claim if succeeds { is_need(of, plan.bar, 0, 0, result) }

  least_length(of, whole_bar)
}

pub fn least_length(of: Plan, stock: Stock) -> Length fails TooLong {
  // This length and every longer one is enough on every branch, and no shorter one is.
  claim if succeeds { is_need(of, stock.piece, stock.start, 0, result) }

  // The same, by the rules that the checker follows. `worst_branch` shows that no less will do.
  claim if succeeds {
    every length: Length {
      every results: Results {
        length < result or not runs_short(of, stock, length, results.outcomes)
      }
    }
  }

  least = needs(of, stock).at_start
  prove every length: Length {
    every results: Results {
      if length >= least { not runs_short(of, stock, length, results.outcomes) }
    }
  } by {
    stays_enough(of, stock.piece, length, stock.start, 0, results.outcomes, [])
    never_runs_short(of, stock, length, results.outcomes)
  }

  least
}

// How much of the stock has to be left. `on_pass` has an item for each step, which at an
// `if_failed` is the need from there on if the test passed.
type Needs { at_start: Length, on_pass: List<Length> }

fn needs(of: Plan, stock: Stock) -> Needs fails TooLong {
  claim if succeeds { is_need(of, stock.piece, stock.start, 0, result.at_start) }
  claim if succeeds { knows_passes(of, stock.piece, stock.start, result.on_pass) }

  var need: Length = 0, on_pass = List<Length>.filled(of.steps.size, 0)

  // For each arm that this step is in, the need of a branch that passes over it.
  var beyond = List<Length>()
  for at in reverse stock.start..of.steps.size {
    invariant is_need(of, stock.piece, at, 0, need) and knows_passes(of, stock.piece, at, on_pass)
    invariant every level, later in beyond {
      is_need(of, stock.piece, at, beyond.size - level, later)
    }

    // Most steps use other pieces, and it's quicker to pass over those before the match.
    step = of.steps[at]
    if step.action is :use(piece, _) and piece != stock.piece { continue }

    match step.action {
      :use(_, work) => {
        need = need_before(work, of.saw, need) else fail TooLong { line: step.line }
      }
      :if_failed(_) => {
        on_pass[at] = beyond.pop() else panic("the parser ends each 'if failed'")
        need = max(need, on_pass[at])
      }
      :otherwise => need = replace(edit beyond[beyond.size - 1], need)
      :end => beyond.push(need)
      :stop => need = 0
    }
  }

  Needs { at_start: need, on_pass }
}

// Returns none if the sum overflows.
fn need_before(work: Work, saw: Length, after: Length) -> Length? {
  match work {
    // The last piece needs nothing behind it for the saw.
    :cut(_, length) if after == 0 => length
    :cut(_, length) => try (try Mm(length).checked_add(saw)).checked_add(after)
    :treat(_) => max(after, hair)
    :run(method) if method.effect is :destroys => method.shortest
    :run(method) => max(after, method.shortest)
  }
}

// Returns a branch, from the stock's start on, that needs all of its least length.
pub fn worst_branch(of: Plan, stock: Stock) -> Branch fails TooLong {
  claim if succeeds {
    result.steps == follow(of, stock.start, 0, result.outcomes, [])
  }

  // The tests that it gives as failing are those that fail in its outcomes.
  claim if succeeds { result.fails_as_its_outcomes_do() }

  // Any shorter length runs out on it.
  claim if succeeds and least_length(of, stock) returns least {
    every length: PositiveLength {
      length >= least or runs_short(of, stock, length, result.outcomes)
    }
  }

  // A test fails on it only if every branch that passes there instead would do with less.
  claim if succeeds and least_length(of, stock) returns least {
    are_failures_needed(of, stock, least - hair, result.outcomes)
  }

  need = needs(of, stock)
  spec shorter = need.at_start - hair

  // This is what remains of a piece that's a hair too short, until it runs out.
  var left = Length.of(need.at_start - hair)
  var walk = Walk.new(of.steps.size)
  for at in stock.start..of.steps.size {
    invariant walk.is_under_way() and has_led_to(of, stock, walk.branch, at, walk.depth())

    // A test only fails where passing would get through with that length.
    invariant are_failures_needed(of, stock, shorter, walk.branch.outcomes)
    invariant match left {
      some(now) =>
        shorter >= 0 and left_by(walk.branch.steps, of.saw, stock.piece, shorter) == :remaining(now)
      none => shorter < 0 or left_by(walk.branch.steps, of.saw, stock.piece, shorter) is :ran_short
    }

    invariant if left is some(now) { not is_enough(of, stock.piece, at, walk.depth(), now) }

    step = of.steps[at]
    var failed = false
    if step.action is :use(piece, work) {
      if piece == stock.piece and walk.reach.is_reached and left is some(now) {
        left = left_after(work, of.saw, now)
      }
    } else if step.action is :if_failed(test_line) and walk.reach.is_reached {
      failed = left is some(now) and now >= need.on_pass[at]
      proof takes_outcome(of, stock, shorter, walk.branch, at, Outcome { test_line, failed })
    }

    walk.advance(step, failed)
    if walk.has_stopped { break }
  }

  proof no_less_will_do(of, stock, shorter, walk.branch.outcomes)
  walk.finish()
}

pub spec fn are_failures_needed(of: Plan, stock: Stock, shorter: Mm, outcomes: [Outcome]) -> Bool {
  every at, outcome in outcomes {
    if outcome.failed {
      every rest: Results {
        not runs_short(
          of,
          stock,
          shorter,
          outcomes[..at] + [Outcome { ..outcome, failed: false }] + rest.outcomes,
        )
      }
    }
  }
}

// Returns none if there isn't enough for the work.
fn left_after(work: Work, saw: Length, before: Length) -> Length? {
  match work {
    :cut(_, length) if before >= length => max(before - length - saw, 0)
    :treat(_) if before > 0 => before
    :run(method) if before >= method.shortest => before
    else => none
  }
}
