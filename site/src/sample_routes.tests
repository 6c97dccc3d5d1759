// Routes that the tests of several modules share.
import ./city { Junction }
import ./routes { Routes, through }
import ./track { Course }

pub fn at(column: Int, row: Int) -> Junction { Junction { column, row } }

pub fn pull(routes: Routes, course: Course, from: Junction, to: Junction) -> Routes {
  routes.pulled(course, routes.junctions(course).find(from) else panic("it's on the route"), to)
}

// The short race is pulled to Mill Bridge, and the long one to Abbey Lane.
pub fn pulled_apart() -> Routes {
  pull(pull(Routes.usual(), :short, at(9, 1), at(13, 2)), :long, at(16, 14), at(17, 15))
}

// The long race goes up College Avenue, which the short race has left, but usually comes down.
pub fn against_usual_short() -> Routes {
  pull(pull(Routes.usual(), :short, at(9, 1), at(13, 2)), :long, at(9, 5), at(9, 3))
}

// The short race goes up Coronation Drive, which the long race has left, but usually comes down.
pub fn against_usual_long() -> Routes {
  pull(pull(Routes.usual(), :long, at(16, 1), at(20, 5)), :short, at(19, 6), at(22, 3))
}

// The long race turns sharply off Regent Parade, and off Coronation Drive onto Bell Street.
pub fn doubling_back() -> Routes {
  long = through([
    (4, 12), (4, 10), (6, 10), (5, 9), (5, 5), (16, 5), (16, 1), (22, 1), (22, 3), (21, 4),
    (22, 4), (22, 6), (20, 6), (20, 9),
  ])
  Routes.of(long, Routes.usual().short) catch _ { panic("they meet in order") }
}

// A long route that winds to and fro, by way of `corner` where it comes to Regent Parade.
pub fn winding(corner: (Int, Int)) -> List<Junction> {
  through([
    (4, 12), (4, 15), (0, 15), (0, 6), (11, 6), (11, 7), (1, 7), (1, 8), (7, 8), (7, 9), (5, 9),
    corner, (6, 10), (6, 14), (13, 14), (13, 15), (24, 15), (24, 0), (13, 0), (13, 1), (23, 1),
    (23, 14), (22, 14), (22, 9), (20, 9),
  ])
}

pub fn block_between(from: (Int, Int), to: (Int, Int)) -> city.BlockId {
  [a, b] = through([from, to]) else panic("they're a block apart")
  city.block_between(a, b) else panic("a block joins them")
}
