// Why sizing one blank leaves the later ones right: a need depends only on the steps that follow.
part of blanks

spec fn agree_after(a: Plan, b: Plan, at: Int) -> Bool {
  a.saw == b.saw and a.steps.size == b.steps.size and every later in 0..a.steps.size {
    if later > at { identical(a.steps[later], b.steps[later]) }
  }
}

proof fn keeps_later_sizes(before: Plan, after: Plan, at: Int) {
  require agree_after(before, after, at), identical(before.blanks, after.blanks)
  claim every later in at + 1..before.steps.size {
    is_sized(after, later) == is_sized(before, later)
  }

  claim every piece: PieceId {
    every left: PositiveLength {
      sizing.is_enough(after, piece, at + 1, 0, left)
        == sizing.is_enough(before, piece, at + 1, 0, left)
    }
  }
}
