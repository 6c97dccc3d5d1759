import test_tabs { BrowserTab, css, open_tab, role, wait }
import ./driver {
  choose_brush, color_at, colors_along, distance_from, drag, draw, follow_runner_at, is_asphalt,
  is_warm, is_water, landmark, open_world, paint, play_until, point_of, street_at,
}

with test_tabs

test "dragging a route moves its pavement and its runners, and Undo brings it back" {
  set_time_limit(6m)
  tab = open_world()
  play_until(tab, "8:06")
  drag(tab, (6, 14), (4, 15))
  tab.pointer_up()
  wait(3s)
  draw(tab)
  expect tab.texts(css(".place")) == ["Long race, 9.8 km", "Short race, 5.0 km", "Finish"]
  expect tab.texts(role(:timer)) == ["8:06"] and colors_along(tab, 4.4, 15, 4.7, 15).any(is_warm)

  tab.click("Undo")
  wait(3s)
  draw(tab)
  expect tab.is_visible("Long race, 9.5 km") and tab.value("Plan") == "first_draft"
  expect not colors_along(tab, 4.4, 15, 4.7, 15).any(is_warm)
}

test "a route can't be dragged to where the races could lock each other in" {
  set_time_limit(6m)
  tab = open_world()
  drag(tab, (16, 10), (15, 12))
  expect tab.is_visible("No safe way found. Try pulling from elsewhere.")
  tab.pointer_up()
  expect tab.is_disabled("Undo")
    and not tab.is_visible("No safe way found. Try pulling from elsewhere.")
}

test "painting changes the width of every street that the brush passes" {
  set_time_limit(6m)
  tab = open_world()
  paint(tab, 4, (7.5, 14), (9.5, 14))
  draw(tab)
  paved = [6.5, 7.5, 8.5, 9.5, 10.5].map(column => {
    colors_along(tab, F32(column), 13.7, F32(column), 14.3).count(is_asphalt)
  })

  expect paved[1..4].all(pixels => 1 <= pixels <= 4) and paved[0] > 12 and paved[4] > 12
  expect tab.is_visible("Long race, 9.5 km") and tab.is_enabled("Undo")
}

test "a stroke that's a little off the middle of a course leaves the other race's street alone" {
  set_time_limit(6m)
  tab = open_world()
  choose_brush(tab, 4)
  drag(tab, (8.5, 4.9), (9, 4.9))
  (x, y) = point_of(tab, 10.5, 4.9)
  tab.point_at(css("#map"), x, y)
  tab.pointer_up()
  expect street_at(tab, 9.5, 5) == "High Street, 4 m wide"
  expect street_at(tab, 9, 4.5) == "College Avenue, 18 m wide"
}

test "a finger that's near enough to begin a stroke is near enough to go on with it" {
  set_time_limit(6m)
  tab = open_world()
  tab.resize(390, 800)
  wait(200ms)
  choose_brush(tab, 4)
  ((x, y), (to_x, to_y)) = (point_of(tab, 17.5, 1), point_of(tab, 19.5, 1))
  tab.finger_down(css("#map"), x, y - 10.0)
  tab.finger_move(css("#map"), to_x, to_y - 10.0)
  tab.finger_up()

  tab.resize(1280, 800)
  wait(200ms)
  expect [16.5, 17.5, 18.5, 19.5, 20.5].map(column => street_at(tab, F32(column), 1))
    == [18, 4, 4, 4, 18].map(width => "Orchard Road, {width} m wide")
}

// Plays the race, zoomed in on a runner who is on Foundry Street and about to take Harbor Road.
fn open_following() -> BrowserTab {
  tab = open_world()
  play_until(tab, "8:04")
  follow_runner_at(tab, 6, 13)
  for _ in 0..4 { tab.click("Zoom in") }
  tab.click("Play")
  wait(200ms)
  tab
}

fn point_right_of_middle(tab: BrowserTab, pixels: F64) {
  box = tab.bounding_box(css("#map"))
  tab.point_at(css("#map"), box.width / 2.0 + pixels, box.height / 2.0)
}

test "a short stroke beside a runner who is followed doesn't paint the streets that they go on to" {
  set_time_limit(6m)
  tab = open_following()
  choose_brush(tab, 4)
  point_right_of_middle(tab, 0.0)
  tab.pointer_down()
  point_right_of_middle(tab, 12.0)
  wait(3s)
  point_right_of_middle(tab, 13.0)
  tab.pointer_up()

  tab.click("Show all")
  expect tab.is_enabled("Undo") and street_at(tab, 9.5, 14) == "Harbor Road, 18 m wide"
}

test "the map holds still under any drag, and then goes back to the runner who is followed" {
  set_time_limit(6m)
  tab = open_following()
  tab.click(each("Drag routes", "Paint widths"))
  point_right_of_middle(tab, 0.0)
  tab.pointer_down()
  pressed = landmark(tab)
  for pixels in [0.0, 12.0] {
    point_right_of_middle(tab, pixels)
    wait(500ms)
    expect landmark(tab) == pressed
  }

  tab.pointer_up()
  wait(500ms)
  expect landmark(tab) != pressed and tab.count(css(".followed")) == 1
}

test "the race is drawn again after the GPU is lost" {
  set_time_limit(6m)
  tab = open_world()
  play_until(tab, "8:02")
  tab.lose_gpu(1s)
  wait(4s)
  draw(tab)
  expect tab.texts(role(:timer)) == ["8:02"] and colors_along(tab, 4.5, 12, 4.7, 12).any(is_warm)
}

test "the map zooms in and out" {
  set_time_limit(6m)
  tab = open_world()
  tab.click("Zoom in")
  tab.click("Zoom in")
  draw(tab)
  expect is_water(color_at(tab, 10, 7.5))

  tab.click("Show all")
  draw(tab)
  expect not is_water(color_at(tab, 10, 7.5))
}

test "the signposts stand by their kilometers, and move with the map" {
  set_time_limit(6m)
  tab = open_world()
  (signpost, (x, y)) = (css(".kilometer.short", text: "2"), point_of(tab, 10.9, 4.4))
  expect distance_from(tab, signpost, (x, y)) < 12.0

  tab.point_at(css("#map"), x, y)
  tab.scroll_by(css("#map"), 0.0, -400.0)
  zoomed = tab.bounding_box(signpost)
  tab.point_at(css("#map"), 20.0, 300.0)
  tab.pointer_down()
  tab.point_at(css("#map"), 50.0, 320.0)
  tab.pointer_up()
  moved = tab.bounding_box(signpost)
  expect ((moved.x - zoomed.x).round(), (moved.y - zoomed.y).round()) == (30.0, 20.0)
  expect tab.is_disabled("Undo")
}

test "a second finger turns a pull into a pinch" {
  set_time_limit(6m)
  tab = open_world()
  ((x, y), (to_x, to_y)) = (point_of(tab, 6, 14), point_of(tab, 4, 15))
  tab.finger_down(css("#map"), x, y)
  tab.finger_move(css("#map"), to_x, to_y)
  expect tab.is_visible("Long race, 9.8 km")

  tab.finger_down(css("#map"), to_x + 50.0, to_y, finger: 2)
  tab.finger_move(css("#map"), to_x + 150.0, to_y, finger: 2)
  tab.finger_up(2)
  tab.finger_up()
  expect tab.is_disabled("Undo") and tab.is_enabled("Zoom out")
}

test "a pull that a key has cancelled doesn't turn into a pan" {
  set_time_limit(6m)
  tab = open_world()
  tab.click("Zoom in")
  map = css("#map")
  before = landmark(tab)

  // The course runs just under its signpost.
  (signpost, frame) = (tab.bounding_box(css(".kilometer.short", text: "2")), tab.bounding_box(map))
  (x, y) = (signpost.x - frame.x, signpost.y - frame.y + 30.0)
  for key in ["escape", "ctrl+z", "ctrl+shift+z"] {
    tab.point_at(map, x, y)
    tab.pointer_down()
    tab.point_at(map, x, y - 60.0)
    expect tab.count(css(".handle")) == 1
    tab.press(key)
    tab.point_at(map, x + 150.0, y - 60.0)
    tab.pointer_up()
    wait(200ms)
    expect landmark(tab) == before and tab.count(css(".followed")) == 0
    expect tab.value("Plan") == "first_draft" and tab.is_disabled("Undo")
  }

  tab.point_at(map, 20.0, 300.0)
  tab.pointer_down()
  tab.point_at(map, 50.0, 320.0)
  tab.pointer_up()
  moved = landmark(tab)
  expect ((moved.x - before.x).round(), (moved.y - before.y).round()) == (30.0, 20.0)
}

test "the page fits a phone" {
  set_time_limit(6m)
  tab = open_world()
  tab.resize(390, 800)
  draw(tab)
  expect not tab.overflows_horizontally(css("html")) and is_warm(color_at(tab, 3.2, 12))
}

test "random use of the controls breaks nothing" {
  set_time_limit(10m)
  open_world().run_random_steps(25)
}

test "a browser without a GPU is told so" {
  expect open_tab("/").is_visible("This page needs WebGPU.")
}
