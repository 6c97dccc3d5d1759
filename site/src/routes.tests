import ./sample_routes { against_usual_long, against_usual_short, at, pull, pulled_apart, winding }

test "a short pull moves one side of a bend, and leaves the rest of both routes alone" {
  usual = Routes.usual()
  pulled = pull(usual, :long, at(6, 14), at(7, 13))
  expect pulled.long[..6] == through([(4, 12), (7, 12), (7, 14)])
  expect pulled.long[6..] == usual.long[6..] and pulled.short == usual.short
}

test "a pull doesn't go the long way round to get back" {
  pulled = pull(Routes.usual(), :long, at(6, 14), at(4, 15))
  expect pulled.long.has(at(4, 15)) and pulled.long.size <= Routes.usual().long.size + 2
}

test "a pull doesn't zigzag to keep the old streets" {
  pulled = pull(Routes.usual(), :short, at(10, 5), at(11, 2))
  expect pulled.short[..17] == through([(4, 3), (6, 3), (6, 1), (11, 1), (11, 5), (15, 5)])
}

test "the short race can be pulled onto a bridge of its own" {
  pulled = pull(Routes.usual(), :short, at(11, 5), at(13, 2))
  expect pulled.short.has(at(11, 2)) and pulled.short.has(at(13, 2))
  expect not pulled.short.has(at(11, 5))
}

test "a route is refused if it jumps, crosses itself, ends early or meets the other head on" {
  long = through([(4, 12), (6, 12), (6, 11), (16, 11), (16, 9), (20, 9)])
  short = through([(4, 3), (6, 3), (6, 5), (20, 5), (20, 9)])
  expect Routes.of(long, short) succeeds
  expect Routes.of(long[..3] + long[4..], short) fails :not_safe
  expect Routes.of(long[..long.size - 1], short) fails :not_safe
  expect Routes.of(short, long) fails :not_safe
  expect Routes.of(long, through([
    (4, 3), (7, 3), (7, 2), (6, 2), (6, 5), (20, 5), (20, 9),
  ])) fails :not_safe

  head_on = through([(4, 3), (11, 3), (11, 11), (9, 11), (9, 14), (23, 14), (23, 9), (20, 9)])
  expect Routes.of(long, head_on) fails :not_safe
}

test "a route is too long at 131 junctions, unless it has another fault too" {
  short = Routes.usual().short
  (longest, cornered) = (winding((6, 10)), winding((5, 10)))
  expect (longest.size, cornered.size) == (130, 131)
  expect Routes.of(longest, short) succeeds
  expect Routes.of(cornered, short) fails :too_long
  expect Routes.of(cornered[..3] + cornered[1..], short) fails :not_safe
}

test "nearly every pull of a few blocks finds a route, which goes through the target" {
  usual = Routes.usual()
  var tried = 0, found = 0
  for course in Course.all {
    for held, junction in usual.junctions(course) {
      for turn in 0..4 {
        offset = city.on_map(junction.on_grid() + shading.direction(F32(turn) * 1.57 + 0.3) * 2)
        target = city.nearest_junction(offset)
        tried += 1
        pulled = usual.pulled(course, held, target) catch _ { continue }
        expect pulled.junctions(course).has(target)
        found += 1
      }
    }
  }

  expect found * 10 >= tried * 9
}

test "either course goes back to its usual route alone, and then the other can" {
  (pulled, course) = (pulled_apart(), each(Course.all))
  restored = pulled.with_usual(course)
  expect not pulled.is_usual(course) and restored.is_usual(course)
  expect restored.junctions(course.other()) == pulled.junctions(course.other())
  expect not restored.is_usual(course.other())
  expect restored.with_usual(course.other()) == Routes.usual()
}

test "a course can't go back while the other runs against its usual route" {
  (pulled, course) =
    each((against_usual_short(), Course.short), (against_usual_long(), Course.long))
  expect pulled.with_usual(course) fails :not_safe
  expect pulled.with_usual(course.other()).with_usual(course) == Routes.usual()
}
