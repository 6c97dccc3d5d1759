test "the short course catches up before each piece that's shared" {
  [a, b, c, d, e, f] = List.filled_by(6, k => Piece.along(k, 1)) else panic("there are six")
  expect number_in_order([a, c, d, f], [b, c, e, f])
    == Numbering { pieces: [a, b, c, d, e, f], long: [0, 2, 3, 5], short: [1, 2, 4, 5] }

  // One race can run through the other's start.
  expect number_in_order([a, b, f], [b, c, f])
    == Numbering { pieces: [a, b, c, f], long: [0, 1, 3], short: [1, 2, 3] }
}
