// The harm that can't happen on any branch of a plan that passes. What these promise is worded
// without the checker's kinds of trouble, so a slip in those would show here.
part of guarantees

// Nothing after a destructive test cuts, treats or tests its specimen, or makes another by its
// name.
pub proof fn destroyed_is_never_used(
  of: Plan,
  bar: Mm,
  outcomes: [Outcome],
  test: Int,
  later: Int,
) {
  spec steps = steps_taken(of, outcomes)

  require rules.works_on_every_branch(of, bar), 0 <= test < later < steps.size

  claim if steps[test].action is :use(piece, :run(method)) and method.effect is :destroys {
    not steps[later].mentions(piece)
  }

  if steps[test].action is :use(piece, :run(method)) and method.effect is :destroys {
    apart.on_every_branch(of, outcomes)
    has_no_trouble(of, bar, outcomes, test)
    has_no_trouble(of, bar, outcomes, later)
    stays_destroyed(steps, of.saw, bar, piece, test, later, of.names.size)
  }
}

// A piece comes to each of its steps with the treatments that its parent had at the cut, followed
// by just those that it has been given itself.
pub proof fn treatments_are_inherited(
  of: Plan,
  bar: Mm,
  outcomes: [Outcome],
  cut: Int,
  later: Int,
) {
  spec steps = steps_taken(of, outcomes)

  require rules.works_on_every_branch(of, bar), 0 <= cut < later < steps.size

  claim if steps[cut].action is :use(parent, :cut(piece, _))
      and steps[later].action is :use(used, _)
      and used == piece {
    steel_after(steps[..cut], of.saw, bar, parent) is :usable(_, inherited)
      and steel_after(steps[..later], of.saw, bar, piece) is :usable(_, history)
      and history
        == inherited + steps[cut + 1..later].flat_map(step => treatments_given(step, piece))
  }

  apart.on_every_branch(of, outcomes)
  has_no_trouble(of, bar, outcomes, later)
  keeps_treatments(steps, of.saw, bar, cut, later, of.names.size)
}

spec fn treatments_given(step: Step, piece: Int) -> List<Text> {
  match step.action {
    :use(used, :treat(treatment)) if used == piece => [treatment]
    :use(used, :run(method)) if used == piece and method.effect is :leaves(marks) => marks
    else => []
  }
}

// Every test gets a piece that's there, with a length and a history that it asks for.
pub proof fn tests_get_suitable_pieces(of: Plan, bar: Mm, outcomes: [Outcome], at: Int) {
  spec steps = steps_taken(of, outcomes)

  require rules.works_on_every_branch(of, bar), 0 <= at < steps.size

  claim if steps[at].action is :use(piece, :run(method)) {
    steel_after(steps[..at], of.saw, bar, piece) is :usable(length, history)
      and method.shortest <= length <= (method.longest else length)
      and if method.conditions is :one_of(accepted) {
        any condition in accepted { condition == history }
      }
  }

  has_no_trouble(of, bar, outcomes, at)
}
