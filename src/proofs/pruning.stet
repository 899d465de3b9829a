// Why a case can be dropped: a piece that lies between two others can't lead to an issue unless one
// of them can.
import ../cases { Case }
import ../plan { Plan, depth_after }
import ../rules { Issue, Steel, offcut, remains }
import ./risk { leads_to }

// Asks whether a piece can lead to an issue, from some point of a plan on.
pub spec data Risk { at: Int, depth: Int, piece: Int, issue: Issue }

pub spec fn Risk.is_run_by(self, of: Plan, steel: Steel) -> Bool {
  leads_to(of, @at, @depth, @piece, steel, @issue)
}

pub spec fn has_risk(of: Plan, cases: [Case], risk: Risk) -> Bool {
  any case in cases { risk.is_run_by(of, case.state.steel()) }
}

// No test that lists its conditions accepts this history, whatever is added to it.
pub spec fn is_hopeless(of: Plan, history: List<Text>) -> Bool {
  every step in of.steps {
    if step.action is :use(_, :run(method)) and method.conditions is :one_of(accepted) {
      every condition in accepted { not history.is_prefix_of(condition) }
    }
  }
}

// Whether the two meet the same kinds of trouble from here on, but for their lengths.
pub spec fn are_alike(of: Plan, a: Steel, b: Steel) -> Bool {
  if a is :usable(_, one) and b is :usable(_, other) {
    one == other or (is_hopeless(of, one) and is_hopeless(of, other))
  } else {
    a == b
  }
}

// Whether `long` can stand for `steel` in everything but running short.
pub spec fn is_above(of: Plan, long: Steel, steel: Steel) -> Bool {
  match steel {
    :lost | :out_of_steel => true
    :not_cut | :destroyed => long == steel
    :usable(length, _) =>
      long is :usable(longer, _) and longer >= length and are_alike(of, long, steel)
  }
}

// Whether `short` runs short wherever `steel` does.
pub spec fn is_below(short: Steel, steel: Steel) -> Bool {
  match steel {
    :not_cut | :lost | :destroyed => true
    :out_of_steel => short is :out_of_steel
    :usable(length, _) =>
      short is :out_of_steel or (short is :usable(shorter, _) and shorter <= length)
  }
}

// Whether some of the cases lie on each side of the steel.
pub spec fn surround(of: Plan, kept: [Case], steel: Steel) -> Bool {
  (any short in kept { is_below(short.state.steel(), steel) })
    and any long in kept { is_above(of, long.state.steel(), steel) }
}

pub spec fn are_among(kept: [Case], all: [Case]) -> Bool {
  every case in kept {
    any original in all { original.state == case.state }
  }
}

pub proof fn keeps_both(of: Plan, both: [Case], one: [Case], other: [Case]) {
  require are_among(both, other + one), are_among(one, both), are_among(other, both)
  claim every risk: Risk {
    has_risk(of, both, risk) == (has_risk(of, one, risk) or has_risk(of, other, risk))
  }
}

pub proof fn keeps_risks(of: Plan, kept: [Case], all: [Case]) {
  require are_among(kept, all)
  require every case in all { surround(of, kept, case.state.steel()) }
  claim every risk: Risk { has_risk(of, kept, risk) == has_risk(of, all, risk) }

  prove every risk: Risk {
    every case in all {
      if risk.is_run_by(of, case.state.steel()) { has_risk(of, kept, risk) }
    }
  } by {
    steel = case.state.steel()
    if kept.first_where(short => is_below(short.state.steel(), steel)) is some(short)
        and kept.first_where(long => is_above(of, long.state.steel(), steel)) is some(long) {
      between(
        of,
        risk.at,
        risk.depth,
        risk.piece,
        short.state.steel(),
        steel,
        long.state.steel(),
        risk.issue,
      )
    }
  }
}

proof fn between(
  of: Plan,
  at: Int,
  depth: Int,
  piece: Int,
  short: Steel,
  steel: Steel,
  long: Steel,
  issue: Issue,
) {
  require is_below(short, steel), is_above(of, long, steel)
  decreases max(of.steps.size - at, 0)
  claim if leads_to(of, at, depth, piece, steel, issue) {
    leads_to(of, at, depth, piece, short, issue) or leads_to(of, at, depth, piece, long, issue)
  }

  if of.steps.get(at) is some(step) {
    if depth == 0 and step.action is :use(used, work) and used == piece {
      if work is :cut(new_piece, wanted) {
        from_long = offcut(long, wanted)
        between(of, at + 1, 0, new_piece, from_long, offcut(steel, wanted), from_long, issue)
      }

      between(
        of,
        at + 1,
        0,
        piece,
        remains(short, work, of.saw),
        remains(steel, work, of.saw),
        remains(long, work, of.saw),
        issue,
      )
    } else {
      between(of, at + 1, 0, piece, short, steel, long, issue)
      between(of, at + 1, depth_after(step.action, depth), piece, short, steel, long, issue)
    }
  }
}
