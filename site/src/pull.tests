import math { tau }
import shading { direction, vec2 }
import ./plan { Plan, Preset }
import ./ribbon
import ./sample_plans { tangled_plan }
import ./sample_routes { winding }

// A pull of the course, by a stretch between the junctions at `leg` and `leg + 1` of its route.
data Taken { plan: Plan, layout: Layout, leg: Int, spot: Spot, pull: Pull }

fn take_hold(seed: Int, course: Course, pick: Int) -> Taken {
  plan = tangled_plan(seed)
  layout = Layout.of(plan)
  stretches = layout.track.stretches(course)
  along = List
    .filled_by(stretches.size, k => k)
    .filter(k => layout.sites[stretches[k]].piece is :along(_, _))

  k = along[pick * 37 % along.size]
  spot = Spot { course, stretch: stretches[k], at: layout.markers(course)[k].at }
  leg = plan.streets(course).find(layout.sites[spot.stretch].street) else panic("it goes there")
  Taken { leg, spot, pull: Pull.begin(plan.routes, layout, spot), plan, layout }
}

// The block where it took hold, and the next each way.
fn Taken.blocks(self) -> List<city.StreetId> {
  streets = @plan.streets(@spot.course)
  streets[max(@leg - 1, 0)..min(@leg + 2, streets.size)]
}

fn Taken.ends(self) -> [Junction] { @plan.routes.junctions(@spot.course)[@leg..@leg + 2] }

fn Taken.expect_no_change(self, place: Vec2) {
  expect @pull.routes_through(@pull.target(place)) == @plan.routes
}

// From the left curb to the right, in hundredths.
type Across = Int where -99 <= it <= 99

test "a pull changes nothing anywhere over its own block or the next either way" (
  seed: u16,
  course: Course,
  pick: u16,
  across: Across,
) {
  set_time_limit(2m)
  taken = take_hold(seed, course, pick)
  blocks = taken.blocks()
  for k, marker in taken.layout.markers(course) {
    site = taken.layout.sites[taken.layout.track.stretches(course)[k]]
    if site.piece is :along(street, _) and blocks.has(street) {
      taken.expect_no_change(marker.at + marker.side * (F32(across) / 100))
    }
  }

  // The course that's drawn cuts its corners, but they're still part of those blocks.
  for block in blocks {
    for tenth in 0..=10 {
      taken.expect_no_change(city.streets[block].point(F32(tenth) / 10))
    }
  }
}

test "off those blocks it goes to the nearest junction, unless that's an end of its own block" (
  seed: u16,
  course: Course,
  pick: u16,
) {
  set_time_limit(2m)
  taken = take_hold(seed, course, pick)
  middles = taken.blocks()
    .flat_map(block => List.filled_by(21, k => city.streets[block].point(F32(k) / 20)))

  // That's the widest street's curb, and a little for its rounded corners.
  clear = 24 * ribbon.widening / 2 + 20
  for turn in 1..=60 {
    place = taken.spot.at + direction(F32(turn) * tau * 0.382) * (F32(turn) * 7)
    nearest = city.nearest_junction(place)
    if taken.ends().has(nearest) {
      taken.expect_no_change(place)
    } else if middles.all(middle => (middle - place).length() > clear) {
      expect taken.pull.target(place) == nearest
    }
  }
}

test "a pull from a junction has hold of the blocks on both sides, even at a course's ends" {
  plan = Preset.first_draft.plan()
  (layout, course) = (Layout.of(plan), each(Course.all))
  route = plan.routes.junctions(course)
  for k, stretch in layout.track.stretches(course) {
    :junction(junction) = layout.sites[stretch].piece else continue
    pull =
      Pull.begin(plan.routes, layout, Spot { course, stretch, at: layout.markers(course)[k].at })
    held = route.find(junction) else panic("it goes there")
    for position, other in route {
      expect pull.target(city.on_map(other.on_grid()))
        == if (position - held).abs() <= 2 { junction } else { other }
    }
  }
}

test "a pull can begin from a spot of a route that has since been taken back" {
  plan = Preset.first_draft.plan()
  longest = Routes.of(winding((6, 10)), plan.routes.junctions(:short))
  spot = Layout.of(Plan { ..plan, routes: longest }).spot_at(city.on_map(vec2(24, 7.5)), 0)
    else panic("it winds along East Wall")

  pull = Pull.begin(plan.routes, Layout.of(plan), spot)
  expect pull.routes_through(pull.target(city.on_map(vec2(20, 8)))) == plan.routes
}
