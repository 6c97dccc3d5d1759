// What a pointer that has taken hold of a course does to its route.
import shading { Vec2 }
import ./city { Junction }
import ./layout { Layout, Spot }
import ./routes { Refusal, Routes }
import ./stroke { Stroke }
import ./track { Course }

// A junction that the route was pulled to, and why that was refused, if it was.
pub data Attempt { target: Junction, refusal: Refusal? = none }

// All but `latest` is as it was when the pull began. `held` is a position in the course's route.
// `ends` are those of the block where it took hold, and `pavement` covers that block and the next
// each way.
pub type Pull {
  pub readonly course: Course,
  routes: Routes,
  held: Size,
  ends: List<Junction>,
  pavement: List<Stroke>,
  latest: Attempt? = none,
}

// `layout` is of a plan that has these routes.
pub fn Pull.begin(routes: Routes, layout: Layout, spot: Spot) -> Pull {
  (route, stretches) = (routes.junctions(spot.course), layout.track.stretches(spot.course))
  (markers, positions) = (layout.markers(spot.course), List.filled_by(stretches.size, k => k))

  // The spot is found again by its place, as it may be from a drag that this one has cancelled.
  taken =
    positions.min_by(k => (markers[k].at - spot.at).length()) else panic("a course has stretches")

  // The position among those stretches of each of the route's junctions.
  crossings = positions.filter(k => layout.sites[stretches[k]].piece is :junction(_))

  // A junction is part of the blocks on both sides of it.
  first = max(crossings.count(k => k < taken) - 1, 0)
  last = min(crossings.count(k => k <= taken), route.size - 1)
  (from, to) = (crossings[max(first - 1, 0)], crossings[min(last + 1, route.size - 1)])
  Pull {
    course: spot.course,
    held: routes.nearest(spot.course, spot.at),
    ends: route[first..last + 1],
    pavement: pavement_of(layout, spot.course, from, to),
    routes,
  }
}

// The course as it's drawn between two of its stretches, and the corners that the drawing cuts off.
fn pavement_of(layout: Layout, course: Course, from: Size, to: Size) -> List<Stroke> {
  markers = layout.markers(course)
  middles = layout.track.stretches(course).map(stretch => layout.sites[stretch].at)
  var strokes = List<Stroke>()
  for k in from..to {
    radius = markers[k].side.length()
    strokes.push(Stroke { from: markers[k].at, to: markers[k + 1].at, radius })
    strokes.push(Stroke { from: middles[k], to: middles[k + 1], radius })
  }

  strokes
}

// Follows the pointer, and searches for a route only when the target changes. Where the pull is
// refused, `sketched` keeps the last routes that were allowed.
pub fn Pull.move_to(edit self, place: Vec2, edit sketched: Routes) -> Attempt {
  var attempt = Attempt { target: @target(place) }
  if @latest is some(latest) and latest.target == attempt.target { return latest }
  { sketched = @routes_through(attempt.target) } catch why { attempt.refusal = why }
  @latest = attempt
  attempt
}

// The junction that the route is pulled to while the pointer is at this place. A pointer that has
// only slipped along the course leaves the held one where it is.
fn Pull.target(self, place: Vec2) -> Junction {
  nearest = city.nearest_junction(place)
  is_slip = @ends.has(nearest) or @pavement.any(stroke => stroke.depth(place) >= 0)
  if is_slip { @routes.junctions(@course)[@held] } else { nearest }
}

fn Pull.routes_through(self, target: Junction) -> Routes { @routes.pulled(@course, @held, target) }
