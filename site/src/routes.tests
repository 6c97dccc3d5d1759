fn at(column: Int, row: Int) -> Junction { Junction { column, row } }

fn pull(routes: Routes, course: Course, from: Junction, to: Junction) -> Routes? {
  routes.pulled(course, routes.junctions(course).find(from) else panic("it's on the route"), to)
}

test "a short pull moves one side of a bend, and leaves the rest of both routes alone" {
  usual = Routes.usual()
  pulled = pull(usual, :long, at(6, 14), at(7, 13)) else panic("the way is clear")
  expect pulled.long[..6] == through([(4, 12), (7, 12), (7, 14)])
  expect pulled.long[6..] == usual.long[6..] and pulled.short == usual.short
}

test "a pull doesn't go the long way round to get back" {
  pulled = pull(Routes.usual(), :long, at(6, 14), at(4, 15)) else panic("the way is clear")
  expect pulled.long.has(at(4, 15)) and pulled.long.size <= Routes.usual().long.size + 2
}

test "a pull doesn't zigzag to keep the old streets" {
  pulled = pull(Routes.usual(), :short, at(10, 5), at(11, 2)) else panic("the way is clear")
  expect pulled.short[..17] == through([(4, 3), (6, 3), (6, 1), (11, 1), (11, 5), (15, 5)])
}

test "the short race can be pulled onto a bridge of its own" {
  pulled = pull(Routes.usual(), :short, at(11, 5), at(13, 2)) else panic("the way is clear")
  expect pulled.short.has(at(11, 2)) and pulled.short.has(at(13, 2))
  expect not pulled.short.has(at(11, 5))
}

test "a route is refused if it jumps, crosses itself, ends early or meets the other head on" {
  long = through([(4, 12), (6, 12), (6, 11), (16, 11), (16, 9), (20, 9)])
  short = through([(4, 3), (6, 3), (6, 5), (20, 5), (20, 9)])
  expect Routes.of(long, short) is not none
  expect Routes.of(long[..3] + long[4..], short) is none
  expect Routes.of(long[..long.size - 1], short) is none
  expect Routes.of(short, long) is none
  expect Routes.of(long, through([(4, 3), (7, 3), (7, 2), (6, 2), (6, 5), (20, 5), (20, 9)]))
    is none

  head_on = through([(4, 3), (11, 3), (11, 11), (9, 11), (9, 14), (23, 14), (23, 9), (20, 9)])
  expect Routes.of(long, head_on) is none
}

test "nearly every pull of a few blocks finds a route, which goes through the target" {
  usual = Routes.usual()
  var tried = 0, found = 0
  for course in Course.all {
    for held, junction in usual.junctions(course) {
      for turn in 0..4 {
        offset = city.on_map(junction.on_grid() + shading.direction(F32(turn) * 1.57 + 0.3) * 2)
        target = city.nearest_junction(offset)
        tried += 1
        pulled = usual.pulled(course, held, target) else continue
        expect pulled.junctions(course).has(target)
        found += 1
      }
    }
  }

  expect found * 10 >= tried * 9
}
