// The two routes through the city, and how dragging changes them.
import shading { Vec2 }
import ./city { Junction }
import ./pathfinder { Limits }
import ./track { Course }

// That's about a half marathon.
pub const most_junctions = 130

// Only this module can make Routes, so no drag can break these.
pub type Routes { long: List<Junction>, short: List<Junction> }
  claim are_safe(@long, @short)
  claim @long.size <= most_junctions and @short.size <= most_junctions

// Routes that are read from storage go through Routes.of, as those that are dragged do.
pub Routes is StandIn {
  is_lossless = true

  fn stand_in(self) -> Unchecked { Unchecked { long: @long, short: @short } }

  fn from_stand_in(take value: Unchecked) -> Routes? {
    Routes.of(value.long, value.short) catch _ { return none }
  }
}

pub data Unchecked { long: List<Junction>, short: List<Junction> }

// Routes are only called too long if that's their one fault.
pub type Refusal = not_safe | too_long

// Both routes can be run, and can't lock each other in.
pub spec fn are_safe(long: [Junction], short: [Junction]) -> Bool {
  can_be_run(long, :long) and can_be_run(short, :short) and are_in_step(long, short)
}

// A route follows streets from its own start to the finish, and never comes to a junction twice.
pub spec fn can_be_run(route: [Junction], course: Course) -> Bool {
  route.size >= 2
    and route[0] == city.start(course)
    and route[route.size - 1] == city.finish
    and route.all_distinct(junction => junction)
    and every k in 1..route.size {
      any id in 0..city.blocks.size { city.joins(id, route[k - 1], route[k]) }
    }
}

// Of any two things that both lists have, the same one comes first in each.
pub spec fn are_in_step<T: Equal>(a: [T], b: [T]) -> Bool {
  every later in 0..a.size {
    every earlier in 0..later {
      every k in 0..b.size {
        every m in 0..b.size {
          if a[earlier] == b[k] and a[later] == b[m] { k < m }
        }
      }
    }
  }
}

pub fn Routes.of(long: List<Junction>, short: List<Junction>) -> Routes {
  claim (fails :not_safe) == not are_safe(long, short)
  claim (fails :too_long) == (are_safe(long, short) and max(long.size, short.size) > 130)
  claim if succeeds {
    result.junctions(:long) == long and result.junctions(:short) == short
  }

  if not is_route(long, :long) or not is_route(short, :short) { fail Refusal.not_safe }
  if not meet_in_order(long, short) { fail Refusal.not_safe }
  if long.size > most_junctions or short.size > most_junctions { fail Refusal.too_long }
  Routes { long, short }
}

fn is_route(route: [Junction], course: Course) -> Bool {
  claim result == can_be_run(route, course)

  route.first() == city.start(course)
    and route.last() == city.finish
    and Set.of(route).size == route.size
    and every i in 1..route.size { city.block_between(route[i - 1], route[i]) is not none }
}

// If the races came to their shared junctions in different orders, as they would by meeting head
// on, each could end up queueing behind the other for ever.
fn meet_in_order(long: [Junction], short: [Junction]) -> Bool {
  proved require short.all_distinct(junction => junction)
  claim result == are_in_step(long, short)

  var reached = -1
  for done, junction in long {
    // `reached` is the farthest position in the short route that the long one has shared so far.
    invariant every i in 0..done {
      every k in 0..short.size {
        if long[i] == short[k] { k <= reached }
      }
    }

    invariant reached == -1 or (0 <= reached < short.size and long[..done].has(short[reached]))

    position = short.find(junction) else continue
    if position <= reached { return false }
    reached = position
  }

  true
}

pub fn Routes.junctions(self, course: Course) -> [Junction] {
  if course == :long { @long } else { @short }
}

// The position in the course's route of the junction that's nearest to a place on the map.
pub fn Routes.nearest(self, course: Course, place: Vec2) -> Size {
  distances = @junctions(course).map(junction => (city.on_map(junction.on_grid()) - place).length())
  List.filled_by(distances.size, k => k).min_by(k => distances[k]) else panic("a route has a start")
}

// Pulls a route like a string, so that the junction at position `held` goes to `target`. It fails
// if it finds no route through the target that's both safe and short enough.
pub fn Routes.pulled(self, course: Course, held: Size, target: Junction) -> Routes {
  claim if succeeds {
    result.junctions(course.other()) == @junctions(course.other())
  }

  (route, other) = (@junctions(course), @junctions(course.other()))
  if route[held] == target { return self }

  // A longer pull takes more of the route with it, which makes a bend and not a spike.
  blocks = (route[held].on_grid() - target.on_grid()).length().round().to_int_clamped(1, 99)
  var found = List<List<Junction>>()
  for reach in blocks..blocks + 6 {
    (before, after) =
      (route[..max(held - reach, 0) + 1], route[min(held + reach, route.size - 1)..])

    // The first half of a detour can wall off the second, so it's also tried from the other end.
    backward = detour(after.reversed(), target, before.reversed(), other.reversed())
    for proposed in [detour(before, target, after, other), backward?.reversed()] {
      if proposed is some(changed) { found.push(changed) }
    }
  }

  @with_best(course, found)
}

// Gives the course the least awkward of these routes that it may take.
fn Routes.with_best(self, course: Course, found: [List<Junction>]) -> Routes {
  claim succeeds == any route in found { @is_safe_for(course, route) and route.size <= 130 }
  claim (fails :not_safe) == not any route in found { @is_safe_for(course, route) }

  var allowed = List<Routes>(), refusal = Refusal.not_safe
  for done, route in found {
    invariant (refusal == :too_long)
      == any tried in found[..done] { @is_safe_for(course, tried) and tried.size > 130 }

    changed = @with_route(course, route) catch fault {
      if fault == :too_long { refusal = fault }
      continue
    }

    allowed.push(changed)
  }

  allowed.min_by(it => awkwardness(it.junctions(course), @junctions(course))) else fail refusal
}

spec fn Routes.is_safe_for(self, course: Course, route: [Junction]) -> Bool {
  if course == :long { are_safe(route, @short) } else { are_safe(@long, route) }
}

// A good detour has few new junctions, and few turns.
fn awkwardness(changed: [Junction], route: [Junction]) -> Int {
  var turns = 0
  for k in 2..changed.size {
    (a, b, c) = (changed[k - 2].on_grid(), changed[k - 1].on_grid(), changed[k].on_grid())
    if (b - a).cross(c - b) != 0 { turns += 1 }
  }

  turns + changed.count(junction => not route.has(junction))
}

fn Routes.with_route(self, course: Course, route: List<Junction>) -> Routes {
  if course == :long { Routes.of(route, @short) } else { Routes.of(@long, route) }
}

// Proposes a route that joins `before` to `after` by way of `target`. Routes.of has the last word.
fn detour(
  before: [Junction],
  target: Junction,
  after: [Junction],
  other: [Junction],
) -> List<Junction>? {
  rejoin = after.filter_map(junction => other.find(junction)).first() else other.size
  outward = try pathfinder.extend(before, target, Limits {
    closed: Set.of(before + after),
    other,
    last_shared: other.find(target) else rejoin - 1,
  })

  back = try pathfinder.extend(outward, after[0], Limits {
    closed: Set.of(outward + after[1..]),
    other,
    last_shared: rejoin,
  })

  back + after[1..]
}

// The junctions along straight lines between these corners, each given as a column and a row.
pub fn through(corners: [(Int, Int)]) -> List<Junction> {
  var (column, row) = corners[0]
  var route: List<Junction> = [Junction { column, row }]
  for corner in corners[1..] {
    while (column, row) != corner {
      column += (corner.0 - column).clamp(-1, 1)
      row += (corner.1 - row).clamp(-1, 1)
      if column != city.river_column { route.push(Junction { column, row }) }
    }
  }

  route
}

// The long race catches up with the short one on the way to the Old Bridge, and again at the end.
pub fn Routes.usual() -> Routes {
  long = through([
    (4, 12), (6, 12), (6, 14), (16, 14), (16, 11), (7, 11), (5, 9), (5, 5), (16, 5), (16, 1),
    (22, 1), (22, 3), (20, 5), (20, 9),
  ])
  short = through([
    (4, 3), (6, 3), (6, 1), (9, 1), (9, 5), (15, 5), (15, 10), (17, 10), (17, 8), (19, 6), (20, 6),
    (20, 9),
  ])
  Routes.of(long, short) catch _ { panic("the usual routes are safe") }
}

pub fn Routes.is_usual(self, course: Course) -> Bool {
  @junctions(course) == Routes.usual().junctions(course)
}

// Puts one course back on its usual route. The other may since have been pulled across those
// streets the wrong way, and then it fails.
pub fn Routes.with_usual(self, course: Course) -> Routes {
  spec usual = Routes.usual()
  claim succeeds == are_in_step(usual.junctions(course), @junctions(course.other()))
  claim if succeeds {
    result.junctions(course) == usual.junctions(course)
      and result.junctions(course.other()) == @junctions(course.other())
  }

  @with_route(course, Routes.usual().junctions(course))
}
