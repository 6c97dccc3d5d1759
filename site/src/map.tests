import test_tabs { BoundingBox, BrowserTab, css, wait }
import ./driver {
  await_clock, click_at, follow_runner_at, landmark, middle_of, open_world, play_until, point_of,
  store_plan,
}
import ./plan { Preset }

with test_tabs

test "a second finger turns a pull into a pinch" {
  set_time_limit(6m)
  tab = open_world()
  ((x, y), (to_x, to_y)) = (point_of(tab, 6, 14), point_of(tab, 4, 15))
  tab.finger_down(css("#map"), x, y)
  tab.finger_move(css("#map"), to_x, to_y)
  expect tab.is_visible("Long race, 9.8 km")

  tab.finger_down(css("#map"), to_x + 50.0, to_y, finger: 2)
  tab.finger_move(css("#map"), to_x + 150.0, to_y, finger: 2)
  tab.finger_up(2)
  tab.finger_up()
  expect tab.is_disabled("Undo") and tab.is_enabled("Zoom out")
}

test "a finger that's left from a pinch moves the map, even if it came down on a course" {
  set_time_limit(6m)
  tab = open_world()
  (x, y) = point_of(tab, 12, 5)
  tab.finger_down(css("#map"), x, y)
  tab.finger_down(css("#map"), x + 50.0, y, finger: 2)
  tab.finger_move(css("#map"), x + 150.0, y, finger: 2)
  tab.finger_up(2)

  pinched = landmark(tab)
  tab.finger_move(css("#map"), x + 40.0, y)
  expect (landmark(tab).x - pinched.x).round() == 40.0
}

test "the map keeps its size as the counts of runners grow" {
  set_time_limit(10m)
  tab = open_world(has_touch_screen: each(false, true))

  // At about these widths, the counts may or may not fit beside the clock.
  var frames = List<List<BoundingBox>>()
  for (minute, time) in [("0", "8:00"), ("35", "8:35")] {
    tab.type("Time", minute)
    await_clock(tab, time)
    frames.push(List.filled_by(4, k => {
      tab.resize(880 + 40 * k, 700)
      tab.bounding_box(css("#map"))
    }))
  }

  expect frames[0] == frames[1]
}

// ## A cancelled drag's pointer

// Everything that cancels a drag and leaves its pointer down, alone on the map.
type Interruption = escape | undo_key | redo_key | change | other_drag | other_tab

fn interrupt(tab: BrowserTab, interruption: Interruption) {
  match interruption {
    :escape => tab.press("escape")
    :undo_key => tab.press("ctrl+z")
    :redo_key => tab.press("ctrl+shift+z")
    :change => for _ in 0..2 { tab.press_in("Fill the waves by pace", "space") }
    :other_drag => tab.tap(css(".start-line.long .wave", text: "A"))
    :other_tab => for preset in [Preset.well_spaced, Preset.first_draft] {
      store_plan(tab, preset.plan())
    }
  }
}

// Returns the point of the map where they stand, which is on their course.
fn zoom_in_on_runner(tab: BrowserTab) -> (F64, F64) {
  play_until(tab, "8:02")
  follow_runner_at(tab, 5, 12)
  tab.click("Zoom in")
  wait(200ms)
  point = middle_of(tab, tab.bounding_box(css(".followed")))
  tab.click("Stop following")
  point
}

// A drag from off the courses takes the map with it, there and back.
fn expect_pans(tab: BrowserTab) {
  before = landmark(tab)
  tab.point_at(css("#map"), 50.0, 300.0)
  tab.pointer_down()
  tab.point_at(css("#map"), 20.0, 320.0)
  moved = landmark(tab)
  expect ((moved.x - before.x).round(), (moved.y - before.y).round()) == (-30.0, 20.0)
  tab.point_at(css("#map"), 50.0, 300.0)
  tab.pointer_up()
}

test "however a drag is cancelled, its pointer neither moves the map nor picks a runner" {
  set_time_limit(10m)
  tab = open_world()
  (x, y) = zoom_in_on_runner(tab)
  tab.click(each("Drag routes", "Paint widths"))
  for interruption in Interruption.all {
    before = landmark(tab)
    for (right, up) in [(0.0, 0.0), (150.0, 60.0)] {
      tab.point_at(css("#map"), x, y)
      tab.pointer_down()
      tab.point_at(css("#map"), x, y - up)
      expect tab.count(css(".handle, .brush")) == 1
      interrupt(tab, interruption)
      expect tab.count(css(".handle, .brush")) == 0
      tab.point_at(css("#map"), x + right, y - up)
      tab.pointer_up()
      wait(200ms)
      expect landmark(tab) == before and tab.count(css(".followed")) == 0
      expect tab.value("Plan") == "first_draft"
      if interruption is :escape | :undo_key | :redo_key { expect tab.is_disabled("Undo") }
    }

    expect_pans(tab)
  }

  // A tap there does pick one.
  tab.click("Drag routes")
  click_at(tab, (x, y))
  expect tab.count(css(".followed")) == 1
}

test "a finger whose drag was cancelled can join in a pinch, but does nothing alone" {
  set_time_limit(6m)
  tab = open_world()
  (x, y) = point_of(tab, 12, 5)
  tab.finger_down(css("#map"), x, y)
  tab.press_in(css("#map"), "escape")
  tab.finger_down(css("#map"), x + 50.0, y, finger: 2)
  tab.finger_move(css("#map"), x + 150.0, y, finger: 2)
  tab.finger_up(2)
  expect tab.is_enabled("Zoom out")

  pinched = landmark(tab)
  tab.finger_move(css("#map"), x + 40.0, y)
  tab.finger_up()
  expect landmark(tab) == pinched and tab.is_disabled("Undo")
}
