// What dragging on a course does to the plan.
import shading { Vec2 }
import ./city
import ./layout { Spot }
import ./plan { Plan }
import ./planner
import ./routes { Routes }
import ./track { Course }

// `held` is a position in the course's route, as it was in `routes` when the drag began.
data Grip { course: Course, held: Size, routes: Routes }

var grip: Grip? = none

// A ring on the map that shows what a drag would move, or is moving.
pub data Handle { at: Vec2, course: Course, is_refused: Bool = false }

pub var handle: Handle? = none

pub live is_dragging = @grip is not none

pub fn hover(spot: Spot?) {
  @handle = spot.map(it => Handle { at: it.at, course: it.course })
}

pub fn begin(spot: Spot) {
  routes = planner.draft.routes
  @grip = Grip { course: spot.course, held: routes.nearest(spot.course, spot.at), routes }
  hover(spot)
}

// Where there's no safe route, the last one that was found stays.
pub fn drag_to(place: Vec2) {
  Grip { course, held, routes } = @grip else return
  target = city.nearest_junction(place)
  at = city.on_map(target.on_grid())
  if @handle?.at == at { return }

  pulled = routes.pulled(course, held, target)
  @handle = Handle { at, course, is_refused: pulled is none }
  if pulled is some(safe) { planner.sketch(Plan { ..planner.draft, routes: safe }) }
}

pub fn finish() {
  planner.settle()
  (@grip, @handle) = (none, none)
}

pub fn cancel() {
  planner.abandon_draft()
  finish()
}
