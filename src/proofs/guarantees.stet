// The lemmas for the guarantees, most of which go along a branch one step at a time.
part of guarantees

proof fn has_no_trouble(of: Plan, bar: Mm, outcomes: [Outcome], at: Int) {
  spec steps = steps_taken(of, outcomes)

  require rules.works_on_every_branch(of, bar), 0 <= at < steps.size

  claim if steps[at].action is :use(piece, work) {
    steel = steel_after(steps[..at], of.saw, bar, piece)
    steel is :usable(_, _)
      and not rules.has_trouble(steel, work, :shortage)
      and not rules.has_trouble(steel, work, :too_long)
      and not rules.has_trouble(steel, work, :wrong_condition)
  }

  shorten(steps, of.saw, bar, at + 1)
  last_is_fine(steps[..at + 1], of.saw, bar)
  none_is_lost(steps[..at], of.saw, bar)
}

proof fn shorten(steps: [Step], saw: Mm, bar: Mm, size: Int) {
  require is_clear(steps, saw, bar), 0 <= size <= steps.size
  claim is_clear(steps[..size], saw, bar)

  if size < steps.size { shorten(steps[..steps.size - 1], saw, bar, size) }
}

proof fn last_is_fine(steps: [Step], saw: Mm, bar: Mm) {
  require is_clear(steps, saw, bar), steps.size > 0
  claim if steps[steps.size - 1].action is :use(piece, work) {
    every kind: Kind {
      not rules.has_trouble(steel_after(steps[..steps.size - 1], saw, bar, piece), work, kind)
    }
  }

  last = steps[steps.size - 1]
  if last.action is :use(piece, work) {
    prove every kind: Kind {
      not rules.has_trouble(steel_after(steps[..steps.size - 1], saw, bar, piece), work, kind)
    } by {
      prove not meets(steps, saw, bar, Issue { line: last.line, piece, kind })
    }
  }
}

proof fn none_is_lost(steps: [Step], saw: Mm, bar: Mm) {
  require is_clear(steps, saw, bar)
  claim every piece: PieceId { steel_after(steps, saw, bar, piece) is not :lost }

  if steps.size > 0 {
    none_is_lost(steps[..steps.size - 1], saw, bar)
    last_is_fine(steps, saw, bar)
  }
}

proof fn stays_destroyed(
  steps: [Step],
  saw: Mm,
  bar: Mm,
  piece: Int,
  test: Int,
  later: Int,
  count: Int,
) {
  require are_pieces_apart(steps, count), 0 <= test < later <= steps.size
  require steps[test].action is :use(used, :run(method))
    and used == piece
    and method.effect is :destroys
  require steel_after(steps[..test], saw, bar, piece) is :usable(_, _)
  claim steel_after(steps[..later], saw, bar, piece) is :destroyed

  if later > test + 1 {
    stays_destroyed(steps, saw, bar, piece, test, later - 1, count)
  }
}

proof fn keeps_treatments(steps: [Step], saw: Mm, bar: Mm, cut: Int, later: Int, count: Int) {
  require are_pieces_apart(steps, count), 0 <= cut < later <= steps.size
  claim if steps[cut].action is :use(parent, :cut(piece, _))
      and steel_after(steps[..later], saw, bar, piece) is :usable(_, history) {
    steel_after(steps[..cut], saw, bar, parent) is :usable(_, inherited)
      and history
        == inherited + steps[cut + 1..later].flat_map(step => treatments_given(step, piece))
  }

  if later > cut + 1 { keeps_treatments(steps, saw, bar, cut, later - 1, count) }
}

proof fn bar_runs_out(steps: [Step], saw: Mm, bar: Mm, count: Int) {
  require are_pieces_apart(steps, count)
  claim rules.steel_from(steps, saw, plan.bar, bar) == steel_after(steps, saw, bar, plan.bar)
  claim rules.runs_out(steps, saw, plan.bar, bar) == has_shortage(steps, saw, bar)

  if steps.size > 0 {
    bar_runs_out(steps[..steps.size - 1], saw, bar, count)
    meets_last(steps, saw, bar)
  }
}

proof fn meets_last(steps: [Step], saw: Mm, bar: Mm) {
  require steps.size > 0

  spec earlier = steps[..steps.size - 1]
  spec last = steps[steps.size - 1]
  spec issue = Issue { line: last.line, piece: plan.bar, kind: :shortage }
  claim has_shortage(steps, saw, bar)
    == (has_shortage(earlier, saw, bar)
      or rules.raises(last, steel_after(earlier, saw, bar, plan.bar), issue))
}

// Whether a piece in this state can't run short from `at` on.
spec fn will_last(of: Plan, at: Int, depth: Int, piece: Int, steel: rules.Steel) -> Bool {
  match steel {
    :usable(length, _) => sizing.is_enough(of, piece, at, depth, length)
    :out_of_steel => sizing.is_enough(of, piece, at, depth, 0)
    :not_cut | :lost | :destroyed => true
  }
}

proof fn blank_lasts(
  of: Plan,
  bar: Mm,
  at: Int,
  depth: Int,
  outcomes: [Outcome],
  done: [Step],
  issue: Issue,
) {
  require issue.kind is :shortage, any piece, _ in of.blanks { piece == issue.piece }
  require every cut in 0..of.steps.size { blanks.is_sized(of, cut) }
  require not meets(done, of.saw, bar, issue)
  require will_last(of, at, depth, issue.piece, steel_after(done, of.saw, bar, issue.piece))
  decreases max(of.steps.size - at, 0)
  claim not meets(follow(of, at, depth, outcomes, done), of.saw, bar, issue)

  if of.steps.get(at) is some(step) {
    if depth == 0 and step.action is :use(_, _) {
      blank_lasts(of, bar, at + 1, 0, outcomes, done + [step], issue)
    } else if depth == 0 and step.action is :if_failed(_) and outcomes.size > 0 {
      blank_lasts(of, bar, at + 1, 0, outcomes[1..], done, issue)
      blank_lasts(of, bar, at + 1, 1, outcomes[1..], done, issue)
    } else if depth != 0 or step.action is not :stop {
      blank_lasts(of, bar, at + 1, depth_after(step.action, depth), outcomes, done, issue)
    }
  }
}

proof fn cuts_made_are_safe(steps: [Step], saw: Mm, bar: Mm, count: Int) {
  require are_pieces_apart(steps, count)
  claim is_safe_list(rules.cuts_made(steps, saw, bar), steps)

  if steps.last() is some(last) {
    earlier = steps[..steps.size - 1]
    cuts_made_are_safe(earlier, saw, bar, count)
    if last.action is :use(parent, :cut(_, _)) {
      usable_was_never_destroyed(earlier, saw, bar, parent, count)
    }
  }
}

proof fn clear_steps_lose_no_cut(steps: [Step], saw: Mm, bar: Mm) {
  claim if is_clear(steps, saw, bar) {
    rules.cuts_made(steps, saw, bar).size == rules.cut_count(steps)
  }

  if steps.size > 0 and is_clear(steps, saw, bar) {
    clear_steps_lose_no_cut(steps[..steps.size - 1], saw, bar)
    none_is_lost(steps, saw, bar)
  }
}

proof fn usable_was_never_destroyed(steps: [Step], saw: Mm, bar: Mm, piece: Int, count: Int) {
  require are_pieces_apart(steps, count)
  claim if steel_after(steps, saw, bar, piece) is :usable(_, _) {
    every step in steps { not destroys(step, piece) }
  }

  if steps.size > 0 {
    usable_was_never_destroyed(steps[..steps.size - 1], saw, bar, piece, count)
  }
}

proof fn bar_ends_destroyed(steps: [Step], saw: Mm, bar: Mm, count: Int) {
  require are_pieces_apart(steps, count)
  claim (steel_after(steps, saw, bar, plan.bar) is :destroyed) == destroys_bar(steps, saw, bar)

  if steps.size > 0 { bar_ends_destroyed(steps[..steps.size - 1], saw, bar, count) }
}
