// What a plan means, for claims to use. It shares no code with the checker or the sizing.
import ./cases { Kind }
import ./length { Mm }
import ./piece { Method }
import ./plan { Work }

// One piece, at one point of one branch. It's `lost` if its cut couldn't be made.
pub spec type Steel =
  | not_cut
  | lost
  | destroyed
  | out_of_steel
  | usable(length: Mm, history: List<Text>)

pub spec fn has_trouble(steel: Steel, work: Work, kind: Kind) -> Bool {
  match steel {
    :not_cut => kind is :not_cut
    :lost => false  // Its cut had the trouble.
    :destroyed => kind is :destroyed
    :out_of_steel => kind is :shortage
    :usable(length, history) => match (work, kind) {
      (:cut(_, wanted), :shortage) => length < wanted
      (:run(method), :shortage) => length < method.shortest
      (:run(method), :too_long) => method.longest is some(longest) and length > longest
      (:run(method), :wrong_condition) => not accepts(method, history)
      else => false
    }
  }
}

pub spec fn accepts(method: Method, history: List<Text>) -> Bool {
  match method.conditions {
    :unrestricted => true
    :one_of(accepted) => any condition in accepted { condition == history }
  }
}

// What the work leaves of the piece that it's given.
pub spec fn remains(steel: Steel, work: Work, saw: Mm) -> Steel {
  :usable(length, history) = steel else return steel
  match work {
    :cut(_, wanted) if length > wanted + saw => :usable(length - wanted - saw, history)
    :cut(_, _) => :out_of_steel
    :treat(treatment) => :usable(length, history + [treatment])
    :run(method) => match method.effect {
      :destroys => :destroyed
      :leaves(marks) => :usable(length, history + marks)
    }
  }
}

// The piece that a cut makes.
pub spec fn offcut(parent: Steel, wanted: Mm) -> Steel {
  :usable(length, history) = parent else return :lost
  if length >= wanted { :usable(wanted, history) } else { :lost }
}
