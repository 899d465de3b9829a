import ./length { Mm }

test "a cut takes the piece and the saw's width" {
  var bar = Piece.untreated(100)
  cut = bar.cut(55.5, 3.175, 1)
  expect cut.piece.length == 55.5 and cut.saw_loss == 3.175 and bar.length == 41.325
}

test "the saw takes only what is left behind the last piece" {
  spare = each(0, 1, 3)
  var bar = Piece.untreated(Mm(55 + spare))
  expect bar.cut(55, 3, 7).saw_loss == Mm(spare)
  expect bar.length == 0
  expect bar.treat("aged") fails Fault.spent(:used_up(7))
}

test "a piece that is too short for one cut isn't offered to the next" {
  var bar = Piece.untreated(54.999)
  expect bar.cut(55, 3, 7) fails Fault.too_short(54.999, 55)
  expect bar.cut(1, 3, 8) fails Fault.spent(:ran_out(7))
}

test "a piece inherits the treatments from before the cut only" {
  var bar = Piece.untreated(100)
  bar.treat("quenched")
  var piece = bar.cut(10, 3, 1).piece
  bar.treat("tempered")
  piece.treat("aged")
  expect bar.history == ["quenched", "tempered"] and piece.history == ["quenched", "aged"]
}
