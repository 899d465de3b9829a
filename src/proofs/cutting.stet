// Ties the pieces on the bench to the rules.
part of cutting

spec fn Bench.steel(self, id: PieceId) -> rules.Steel {
  if @positions.get(id) is some(at) and @pieces.get(at) is some(piece) {
    State.exists(piece).steel()
  } else if @left_out.has(id) {
    :lost
  } else {
    :not_cut
  }
}

spec fn Bench.has_done(self, steps: [Step], saw: Length) -> Bool {
  @has_own_positions()
    and every id: PieceId { @steel(id) == steel_after(steps, saw, @bar_length, id) }
}

spec fn Bench.has_own_positions(self) -> Bool {
  every id, at in @positions {
    at < @pieces.size and every other, other_at in @positions { other == id or other_at != at }
  }
}
