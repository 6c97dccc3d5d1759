part of pieces

// Routes that come to their shared junctions in the same order come to all their shared pieces in
// that order, and neither comes to a piece twice.
pub proof fn pieces_keep_step(
  long: [Piece],
  short: [Piece],
  long_route: [Junction],
  short_route: [Junction],
) {
  require runs_along(long, long_route) and runs_along(short, short_route)
  require are_in_step(long_route, short_route)
  claim long.all_distinct(piece => piece) and short.all_distinct(piece => piece)
  claim are_in_step(long, short)

  marks_rise(long, long_route)
  marks_rise(short, short_route)
  prove every a in long {
    every b in long {
      if lies_on(a, short_route) and lies_on(b, short_route) and is_before(a, b, long_route) {
        is_before(a, b, short_route)
      }
    }
  } by {
    order_carries_over(a, b, long_route, short_route)
  }
}

spec fn is_before(a: Piece, b: Piece, route: [Junction]) -> Bool {
  ((leg, step), (later_leg, later_step)) = (mark_of(a, route), mark_of(b, route))
  leg < later_leg or (leg == later_leg and step < later_step)
}

proof fn marks_rise(pieces: [Piece], route: [Junction]) {
  require is_unbroken(pieces, route)
  claim every later in 0..pieces.size {
    every earlier in 0..later { is_before(pieces[earlier], pieces[later], route) }
  }

  if pieces.size > 1 { marks_rise(pieces[..pieces.size - 1], route) }
}

proof fn order_carries_over(a: Piece, b: Piece, long: [Junction], short: [Junction]) {
  require are_in_step(long, short)
  require lies_on(a, long) and lies_on(b, long) and lies_on(a, short) and lies_on(b, short)
  require is_before(a, b, long)
  claim is_before(a, b, short)
}
