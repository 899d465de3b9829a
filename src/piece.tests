import ./length { Mm }

test "a cut takes the piece and the saw's width" {
  var bar = Piece.untreated(100)
  cut = bar.cut(55.5, 3.175, 1)
  expect cut.piece.length == 55.5 and cut.saw_loss == 3.175 and bar.length == 41.325
}

test "the saw takes only what is left behind the last piece" {
  spare = each(0, 1, 3)
  var bar = Piece.untreated(Mm(55 + spare))
  expect bar.cut(55, 3, 7).saw_loss == Mm(spare)
  expect bar.length == 0
  expect bar.treat("aged") fails Fault.spent(:used_up(7))
}

test "a piece that is too short for one cut isn't offered to the next" {
  var bar = Piece.untreated(54.999)
  expect bar.cut(55, 3, 7) fails Fault.too_short(54.999, 55)
  expect bar.cut(1, 3, 8) fails Fault.spent(:ran_out(7))
}

test "a piece inherits the treatments from before the cut only" {
  var bar = Piece.untreated(100)
  bar.treat("quenched")
  var piece = bar.cut(10, 3, 1).piece
  bar.treat("tempered")
  piece.treat("aged")
  expect bar.history == ["quenched", "tempered"] and piece.history == ["quenched", "aged"]
}

fn method(conditions: Conditions, effect: Effect) -> Method {
  Method { name: "bend", shortest: 100, longest: 120, conditions, effect }
}

test "both ends of a test's range of lengths are allowed" {
  harmless = method(:unrestricted, :leaves([]))
  var short = Piece.untreated(99.999), long = Piece.untreated(120.001)
  var fitting = Piece.untreated(Mm(each(100, 120)))
  expect short.undergo(harmless, 1) == [:too_short(99.999, 100)]
  expect long.undergo(harmless, 1) == [:too_long(120.001, 120)]
  expect fitting.undergo(harmless, 1) == []
}

test "a condition is the whole history, in order" {
  history: History = each(["b", "a"], ["a"], ["a", "b", "b"], ["c", "a", "b"])
  var piece = Piece.untreated(100)
  for treatment in history { piece.treat(treatment) }
  expect piece.undergo(method(:one_of([["a", "b"]]), :destroys), 1)
    == [:wrong_condition(history, [["a", "b"]])]
}

test "a bent piece is no longer untreated" {
  bend = method(:one_of([[]]), :leaves(["bent"]))
  var piece = Piece.untreated(100)
  expect piece.undergo(bend, 1) == []
  expect piece.undergo(bend, 2) == [:wrong_condition(["bent"], [[]])]
}

test "a destroyed piece can't be cut, treated or tested" {
  tensile = method(:unrestricted, :destroys)
  var piece = Piece.untreated(100)
  expect piece.undergo(tensile, 4) == []
  expect piece.cut(1, 0, 5) fails Fault.spent(:destroyed(4))
  expect piece.treat("aged") fails Fault.spent(:destroyed(4))
  expect piece.undergo(tensile, 7) == [:spent(:destroyed(4))]
}
