// Why the checker can look at one piece at a time: an issue is on a branch just when some piece can
// lead to it, whatever happens to the others.
import ../length { Mm }
import ../plan { Outcome, PieceId, Plan, Step, depth_after }
import ../rules { Issue, Results, Steel, follow, meets, offcut, raises, remains, steel_after }

// Whether some branch from `at` on has the issue with this piece, or with one that's cut from it.
pub spec fn leads_to(
  of: Plan,
  at: Int,
  depth: Int,
  piece: Int,
  steel: Steel,
  issue: Issue,
) -> Bool {
  decreases max(of.steps.size - at, 0)

  step = of.steps.get(at) else return false
  match step.action {
    :use(used, work) if depth == 0 => {
      if used == piece and raises(step, steel, issue) { return true }
      if work is :cut(new_piece, wanted) {
        if used == piece and leads_to(of, at + 1, 0, new_piece, offcut(steel, wanted), issue) {
          return true
        }

        if new_piece == piece { return false }
      }

      left = if used == piece { remains(steel, work, of.saw) } else { steel }
      leads_to(of, at + 1, 0, piece, left, issue)
    }
    :stop if depth == 0 => false
    :if_failed(_) if depth == 0 => {
      leads_to(of, at + 1, 0, piece, steel, issue) or leads_to(of, at + 1, 1, piece, steel, issue)
    }
    else => leads_to(of, at + 1, depth_after(step.action, depth), piece, steel, issue)
  }
}

pub spec fn starts_at_risk(of: Plan, bar: Mm, piece: Int, issue: Issue) -> Bool {
  leads_to(of, 0, 0, piece, steel_after([], of.saw, bar, piece), issue)
}

pub proof fn one_piece_at_a_time(of: Plan, bar: Mm, issue: Issue) {
  claim rules.is_on_a_branch(of, bar, issue)
    == any piece: PieceId { starts_at_risk(of, bar, piece, issue) }

  prove every piece: PieceId {
    if starts_at_risk(of, bar, piece, issue) { rules.is_on_a_branch(of, bar, issue) }
  } by {
    way_meets_issue(of, bar, 0, 0, [], piece, issue)
  }

  if every piece: PieceId { not starts_at_risk(of, bar, piece, issue) } {
    prove every results: Results {
      not meets(rules.steps_taken(of, results.outcomes), of.saw, bar, issue)
    } by {
      no_way_meets_issue(of, bar, 0, 0, results.outcomes, [], issue)
    }
  }
}

// The outcomes of a branch on which the piece leads to the issue.
spec fn way_to(of: Plan, at: Int, depth: Int, piece: Int, steel: Steel, issue: Issue) -> [Outcome] {
  decreases max(of.steps.size - at, 0)

  step = of.steps.get(at) else return []
  match step.action {
    :use(used, work) if depth == 0 and used == piece => {
      if work is :cut(new_piece, wanted)
          and leads_to(of, at + 1, 0, new_piece, offcut(steel, wanted), issue) {
        return way_to(of, at + 1, 0, new_piece, offcut(steel, wanted), issue)
      }

      way_to(of, at + 1, 0, piece, remains(steel, work, of.saw), issue)
    }
    :if_failed(test_line) if depth == 0 => {
      failed = leads_to(of, at + 1, 0, piece, steel, issue)
      [Outcome { test_line, failed }]
        + way_to(of, at + 1, if failed { 0 } else { 1 }, piece, steel, issue)
    }
    else => way_to(of, at + 1, depth_after(step.action, depth), piece, steel, issue)
  }
}

proof fn way_meets_issue(
  of: Plan,
  bar: Mm,
  at: Int,
  depth: Int,
  done: [Step],
  piece: Int,
  issue: Issue,
) {
  spec steel = steel_after(done, of.saw, bar, piece)
  spec way = way_to(of, at, depth, piece, steel, issue)

  require leads_to(of, at, depth, piece, steel, issue)
  decreases max(of.steps.size - at, 0)

  claim meets(follow(of, at, depth, way, done), of.saw, bar, issue)

  if of.steps.get(at) is some(step) {
    if depth == 0 and step.action is :use(used, work) {
      next = done + [step]
      if used == piece and raises(step, steel, issue) {
        stays_met(of, bar, at + 1, 0, way, next, issue)
      } else if used == piece
          and work is :cut(new_piece, wanted)
          and leads_to(of, at + 1, 0, new_piece, offcut(steel, wanted), issue) {
        way_meets_issue(of, bar, at + 1, 0, next, new_piece, issue)
      } else {
        way_meets_issue(of, bar, at + 1, 0, next, piece, issue)
      }
    } else if depth == 0 and step.action is :if_failed(_) {
      next_depth = if leads_to(of, at + 1, 0, piece, steel, issue) { 0 } else { 1 }
      way_meets_issue(of, bar, at + 1, next_depth, done, piece, issue)
    } else {
      way_meets_issue(of, bar, at + 1, depth_after(step.action, depth), done, piece, issue)
    }
  }
}

proof fn stays_met(
  of: Plan,
  bar: Mm,
  at: Int,
  depth: Int,
  outcomes: [Outcome],
  done: [Step],
  issue: Issue,
) {
  require meets(done, of.saw, bar, issue)
  claim meets(follow(of, at, depth, outcomes, done), of.saw, bar, issue)
}

proof fn no_way_meets_issue(
  of: Plan,
  bar: Mm,
  at: Int,
  depth: Int,
  outcomes: [Outcome],
  done: [Step],
  issue: Issue,
) {
  require not meets(done, of.saw, bar, issue)
  require every piece: PieceId {
    not leads_to(of, at, depth, piece, steel_after(done, of.saw, bar, piece), issue)
  }

  decreases max(of.steps.size - at, 0)
  claim not meets(follow(of, at, depth, outcomes, done), of.saw, bar, issue)

  if of.steps.get(at) is some(step) {
    if depth == 0 and step.action is :use(used, _) {
      next = done + [step]
      no_way_meets_issue(of, bar, at + 1, 0, outcomes, next, issue)
    } else if depth == 0 and step.action is :if_failed(_) and outcomes.size > 0 {
      no_way_meets_issue(of, bar, at + 1, 0, outcomes[1..], done, issue)
      no_way_meets_issue(of, bar, at + 1, 1, outcomes[1..], done, issue)
    } else if depth != 0 or step.action is not :stop {
      no_way_meets_issue(of, bar, at + 1, depth_after(step.action, depth), outcomes, done, issue)
    }
  }
}

pub spec fn is_unused_from(of: Plan, at: Int, piece: Int) -> Bool {
  every later, step in of.steps {
    if later >= at and step.action is :use(used, _) { used != piece }
  }
}

pub proof fn unused_leads_nowhere(
  of: Plan,
  at: Int,
  depth: Int,
  piece: Int,
  steel: Steel,
  issue: Issue,
) {
  require is_unused_from(of, at, piece)
  claim not leads_to(of, at, depth, piece, steel, issue)
}
