// Ties the pieces on the bench to the rules.
part of cutting

// The bench doesn't tell a piece that wasn't cut from one whose cut couldn't be made.
spec fn Bench.holds(self, id: PieceId, steel: rules.Steel) -> Bool {
  at = @positions.get(id) else return steel is :not_cut | :lost
  @pieces.get(at) is some(piece) and State.exists(piece).steel() == steel
}

spec fn Bench.has_done(self, steps: [Step], saw: Length) -> Bool {
  @has_own_positions()
    and every id: PieceId { @holds(id, rules.steel_after(steps, saw, @bar_length, id)) }
}

spec fn Bench.has_own_positions(self) -> Bool {
  every id, at in @positions {
    at < @pieces.size and every other, other_at in @positions { other == id or other_at != at }
  }
}
