// Finds a short way through the streets, with few turns.
import ./city { Junction }

// A turn counts as this many meters, or the shortest way would be a staircase.
const turn_cost: F32 = 60

// The way can't use a junction that's `closed`. It can touch the `other` route only in that route's
// own order, and no farther along it than the position `last_shared`.
pub data Limits { closed: Set<Junction>, other: List<Junction>, last_shared: Int }

// `shared` is the position in the other route of the last junction that this way has shared.
data Step { to: Junction, from: Junction, cost: F32, shared: Int }

fn is_cheaper(a: Step, b: Step) -> Bool { a.cost < b.cost }

// Carries a route on to `goal`, by Dijkstra's algorithm. It keeps only the cheapest way to each
// junction, so it can miss a way that the limits allow.
pub fn extend(route: [Junction], goal: Junction, limits: Limits) -> List<Junction>? {
  end = try route.last()
  shared = route.filter_map(junction => limits.other.find(junction)).last() else -1
  first = Step { to: end, from: route[max(route.size - 2, 0)], cost: 0, shared }

  var came_from = Map<Junction, Junction>(), frontier = Heap.of([first], is_cheaper)
  while frontier.pop(is_cheaper) is some(step) {
    if came_from.has(step.to) { continue }
    came_from[step.to] = step.from
    if step.to == goal { return route + retrace(came_from, end, goal) }
    for id in step.to.exits() {
      if step.along(city.blocks[id], limits) is some(next) { frontier.push(next, is_cheaper) }
    }
  }

  none
}

// The step after this one, unless the limits forbid it.
fn Step.along(self, block: city.Block, limits: Limits) -> Step? {
  to = block.other_end(@to)
  shared = limits.other.find(to) else @shared
  if limits.closed.has(to) or not (@shared <= shared <= limits.last_shared) { return none }

  (came, goes) = (@to.on_grid() - @from.on_grid(), to.on_grid() - @to.on_grid())
  turning = if came.cross(goes) == 0 { 0 } else { turn_cost }
  Step { to, from: @to, cost: @cost + block.length() + turning, shared }
}

// The junctions after `start`, up to and including `goal`.
fn retrace(came_from: Map<Junction, Junction>, start: Junction, goal: Junction) -> List<Junction> {
  var way = List<Junction>(), junction = goal
  while junction != start {
    way.push(junction)
    junction = came_from.get(junction) else panic("every step came from somewhere")
  }

  way.reversed()
}
