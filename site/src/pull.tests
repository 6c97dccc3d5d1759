import math { tau }
import shading { direction, vec2 }
import test_tabs { BrowserTab, css, role, wait }
import ./driver {
  average_delay, colors_along, drag, draw, is_warm, kept_plan, lengths, open_world, play_until,
  point_of,
}
import ./plan { Plan, Preset }
import ./ribbon
import ./sample_plans { tangled_plan }
import ./sample_routes { at, winding }

// A pull of the course, by a stretch between the junctions at `leg` and `leg + 1` of its route.
data Taken { plan: Plan, layout: Layout, leg: Int, spot: Spot, pull: Pull }

fn take_hold(seed: Int, course: Course, pick: Int) -> Taken {
  plan = tangled_plan(seed)
  layout = Layout.of(plan)
  stretches = layout.track.stretches(course)
  along = List
    .filled_by(stretches.size, k => k)
    .filter(k => layout.sites[stretches[k]].piece is :along(_, _))

  k = along[pick * 37 % along.size]
  spot = Spot { course, stretch: stretches[k], at: layout.markers(course)[k].at }
  leg = plan.blocks(course).find(layout.sites[spot.stretch].block) else panic("it goes there")
  Taken { leg, spot, pull: Pull.begin(plan.routes, layout, spot), plan, layout }
}

// The block where it took hold, and the next each way.
fn Taken.blocks(self) -> List<city.BlockId> {
  blocks = @plan.blocks(@spot.course)
  blocks[max(@leg - 1, 0)..min(@leg + 2, blocks.size)]
}

fn Taken.ends(self) -> [Junction] { @plan.routes.junctions(@spot.course)[@leg..@leg + 2] }

fn Taken.expect_no_change(self, place: Vec2) {
  expect @pull.routes_through(@pull.target(place)) == @plan.routes
}

// From the left curb to the right, in hundredths.
type Across = Int where -99 <= it <= 99

test "a pull changes nothing anywhere over its own block or the next either way" (
  seed: u16,
  course: Course,
  pick: u16,
  across: Across,
) {
  set_time_limit(2m)
  taken = take_hold(seed, course, pick)
  blocks = taken.blocks()
  for k, marker in taken.layout.markers(course) {
    site = taken.layout.sites[taken.layout.track.stretches(course)[k]]
    if site.piece is :along(block, _) and blocks.has(block) {
      taken.expect_no_change(marker.at + marker.side * (F32(across) / 100))
    }
  }

  // The course that's drawn cuts its corners, but they're still part of those blocks.
  for block in blocks {
    for tenth in 0..=10 {
      taken.expect_no_change(city.blocks[block].point(F32(tenth) / 10))
    }
  }
}

test "off those blocks it goes to the nearest junction, unless that's an end of its own block" (
  seed: u16,
  course: Course,
  pick: u16,
) {
  set_time_limit(2m)
  taken = take_hold(seed, course, pick)
  middles =
    taken.blocks().flat_map(block => List.filled_by(21, k => city.blocks[block].point(F32(k) / 20)))

  // That's the widest street's curb, and a little for its rounded corners.
  clear = 24 * ribbon.widening / 2 + 20
  for turn in 1..=60 {
    place = taken.spot.at + direction(F32(turn) * tau * 0.382) * (F32(turn) * 7)
    nearest = city.nearest_junction(place)
    if taken.ends().has(nearest) {
      taken.expect_no_change(place)
    } else if middles.all(middle => (middle - place).length() > clear) {
      expect taken.pull.target(place) == nearest
    }
  }
}

test "a pull from a junction has hold of the blocks on both sides, even at a course's ends" {
  plan = Preset.first_draft.plan()
  (layout, course) = (Layout.of(plan), each(Course.all))
  route = plan.routes.junctions(course)
  for k, stretch in layout.track.stretches(course) {
    :junction(junction) = layout.sites[stretch].piece else continue
    pull =
      Pull.begin(plan.routes, layout, Spot { course, stretch, at: layout.markers(course)[k].at })
    held = route.find(junction) else panic("it goes there")
    for position, other in route {
      expect pull.target(city.on_map(other.on_grid()))
        == if (position - held).abs() <= 2 { junction } else { other }
    }
  }
}

test "a pull can begin from a spot of a route that has since been taken back" {
  plan = Preset.first_draft.plan()
  longest = Routes.of(winding((6, 10)), plan.routes.junctions(:short))
  spot = Layout.of(Plan { ..plan, routes: longest }).spot_at(city.on_map(vec2(24, 7.5)), 0)
    else panic("it winds along East Wall")

  pull = Pull.begin(plan.routes, Layout.of(plan), spot)
  expect pull.routes_through(pull.target(city.on_map(vec2(20, 8)))) == plan.routes
}

test "a refused pull keeps the last routes that were allowed, and a search isn't made twice" {
  plan = Preset.first_draft.plan()
  layout = Layout.of(plan)
  (held, allowed, refused) = (at(16, 11), at(17, 11), at(16, 10))
  spot = layout.spot_at(city.on_map(held.on_grid()), 0) else panic("the long race goes there")
  var pull = Pull.begin(plan.routes, layout, spot), sketched = copy plan.routes
  expect pull.move_to(city.on_map(allowed.on_grid()), edit sketched) == Attempt { target: allowed }
  found = sketched
  expect found.junctions(:long).has(allowed) and found != plan.routes

  // The routes that it's given would be replaced, if it searched again.
  var untouched = copy plan.routes
  _ = pull.move_to(city.on_map(allowed.on_grid()), edit untouched)
  expect untouched == plan.routes

  for _ in 0..2 {
    attempt = pull.move_to(city.on_map(refused.on_grid()), edit sketched)
    expect attempt == Attempt { target: refused, refusal: :not_safe } and sketched == found
  }
}

// ## On the page

test "dragging a route moves its pavement and its runners, and Undo brings it back" with test_tabs {
  set_time_limit(6m)
  tab = open_world()
  play_until(tab, "8:06")
  drag(tab, (6, 14), (4, 15))
  tab.pointer_up()
  wait(3s)
  draw(tab)
  expect tab.texts(css(".place")) == ["Long race, 9.8 km", "Short race, 5.0 km", "Finish"]
  expect tab.texts(role(:timer)) == ["8:06"] and colors_along(tab, 4.4, 15, 4.7, 15).any(is_warm)

  tab.click("Undo")
  wait(3s)
  draw(tab)
  expect tab.is_visible("Long race, 9.5 km") and tab.value("Plan") == "first_draft"
  expect not colors_along(tab, 4.4, 15, 4.7, 15).any(is_warm)
}

test "a pull off the course still reroutes it, even by one block" with test_tabs {
  set_time_limit(6m)
  tab = open_world()
  drag(tab, (15, 8), (14, 8))
  tab.pointer_up()
  expect lengths(tab)[1] == "Short race, 4.4 km" and average_delay(tab) == "8:06"

  tab.click("Undo")
  drag(tab, (16, 1), (20, 5))
  tab.pointer_up()
  expect lengths(tab) == ["Long race, 7.8 km", "Short race, 5.0 km"]
}

fn expect_first_draft(tab: BrowserTab) {
  expect lengths(tab) == ["Long race, 9.5 km", "Short race, 5.0 km"]
  expect tab.value("Plan") == "first_draft" and tab.is_disabled("Undo")
}

test "a slip along Abbey Lane or Coronation Drive changes nothing" with test_tabs {
  set_time_limit(6m)
  tab = open_world()
  frame = tab.bounding_box(css("#map"))
  tab.point_at(css("#map"), 953.0 - frame.x, 320.0 - frame.y)
  tab.pointer_down()
  tab.point_at(css("#map"), 953.0 - frame.x, 325.0 - frame.y)
  expect tab.count(css(".handle.short")) == 1
  tab.pointer_up()
  expect_first_draft(tab)

  slips: List<((F32, F32), (F32, F32))> = [((17, 8), (17, 9)), ((20.7, 4.3), (20.5, 4.5))]
  for (from, to) in slips {
    drag(tab, from, to)
    expect tab.count(css(".handle")) == 1
    tab.pointer_up()
    expect_first_draft(tab)
  }
}

test "a pull that comes back to its course gives back the route, and can go out again"
    with test_tabs {
  set_time_limit(6m)
  tab = open_world()
  drag(tab, (20.7, 4.3), (20.5, 4.5))

  // The first three have the same nearest junction, but only the second is over Coronation Drive.
  places: List<(F32, F32, Bool)> = [
    (20, 4, false), (20.42, 4.42, true), (20, 4, false), (24, 6, false), (20.5, 4.5, true),
  ]
  for (column, row, is_back) in places {
    (x, y) = point_of(tab, column, row)
    tab.point_at(css("#map"), x, y)
    expect (lengths(tab)[0] == "Long race, 9.5 km") == is_back
  }

  tab.pointer_up()
  expect_first_draft(tab)
}

test "a route can't be dragged to where the races could lock each other in" with test_tabs {
  set_time_limit(6m)
  tab = open_world()
  drag(tab, (16, 10), (15, 12))
  expect tab.is_visible("No safe way found. Try pulling from elsewhere.")
  tab.pointer_up()
  expect tab.is_disabled("Undo")
    and not tab.is_visible("No safe way found. Try pulling from elsewhere.")
}

test "a refused pull says why, and leaves the plan alone" with test_tabs {
  set_time_limit(6m)
  tab = open_world()
  drag(tab, (16, 11), (16, 10))
  expect tab.texts(css(".refused")) == ["No safe way found. Try pulling from elsewhere."]
  tab.pointer_up()
  expect tab.value("Plan") == "first_draft" and tab.is_disabled("Undo")

  // These give the long race 113 junctions.
  drag(tab, (5, 12), (13, 1))
  tab.pointer_up()
  drag(tab, (10, 2), (4, 15))
  tab.pointer_up()
  places = tab.texts(css(".place"))
  drag(tab, (17, 0), (16, 14))
  expect tab.texts(css(".refused")) == ["That would make the course too long"]
  tab.pointer_up()
  expect tab.texts(css(".place")) == places

  for _ in 0..2 { tab.click("Undo") }
  expect tab.value("Plan") == "first_draft"
}

test "a pull is still a pull if the brush is chosen in the middle of it" with test_tabs {
  set_time_limit(6m)
  tab = open_world()
  drag(tab, (9, 1), (11, 2))
  tab.press_in("Paint widths", "enter")
  (x, y) = point_of(tab, 13, 2)
  tab.point_at(css("#map"), x, y)
  tab.pointer_up()
  expect lengths(tab)[1] == "Short race, 4.7 km" and average_delay(tab) == "4:53"
  expect tab.is_visible("Width") and kept_plan(tab).widths == Preset.first_draft.plan().widths

  tab.click("Undo")
  expect_first_draft(tab)
}
