// Ties the pieces on the bench to the rules.
part of cutting

spec fn Bench.has_done(self, steps: [Step], saw: Length) -> Bool {
  every id, state in @states { state.steel() == steel_after(steps, saw, @bar_length, id) }
}

spec fn Bench.lost_count(self) -> Int { @states.count(state => state is :lost) }
