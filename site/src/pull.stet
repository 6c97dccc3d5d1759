// What a pointer that has taken hold of a course does to its route.
import shading { Vec2 }
import ./city { Junction }
import ./layout { Layout, Spot }
import ./routes { Routes }
import ./track { Course }

// `routes` are as they were when it began, and `held` is a position in the course's route.
pub type Pull { pub readonly course: Course, routes: Routes, held: Size }

// `layout` is of a plan that has these routes.
pub fn Pull.begin(routes: Routes, layout: Layout, spot: Spot) -> Pull {
  Pull { course: spot.course, routes, held: routes.nearest(spot.course, spot.at) }
}

// The junction that the route is pulled to while the pointer is at this place.
pub fn Pull.target(self, place: Vec2) -> Junction { city.nearest_junction(place) }

pub fn Pull.routes_through(self, target: Junction) -> Routes {
  @routes.pulled(@course, @held, target)
}
