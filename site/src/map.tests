import test_tabs { BoundingBox, BrowserTab, becomes_true, css, role, wait }
import ./driver {
  average_delay, await_forecast, choose_brush, click_at, drag, follow_runner_at, kept_plan,
  landmark, lengths, middle_of, open_world, play_until, point_of, store_plan,
}
import ./plan { Preset }

with test_tabs

// Everything that cancels a drag and leaves its pointer down, alone on the map.
type Interruption = escape | undo_key | redo_key | change | other_drag | other_tab

fn interrupt(tab: BrowserTab, interruption: Interruption) {
  match interruption {
    :escape => tab.press("escape")
    :undo_key => tab.press("ctrl+z")
    :redo_key => tab.press("ctrl+shift+z")
    :change => for _ in 0..2 { tab.press_in("Fill the waves by pace", "space") }
    :other_drag => tab.tap(css(".start-line.long .wave", text: "A"))
    :other_tab => for preset in [Preset.well_spaced, Preset.first_draft] {
      store_plan(tab, preset.plan())
    }
  }
}

// Returns the point of the map where they stand, which is on their course.
fn zoom_in_on_runner(tab: BrowserTab) -> (F64, F64) {
  play_until(tab, "8:02")
  follow_runner_at(tab, 5, 12)
  tab.click("Zoom in")
  wait(200ms)
  point = middle_of(tab, tab.bounding_box(css(".followed")))
  tab.click("Stop following")
  point
}

test "however a drag is cancelled, its pointer neither moves the map nor picks a runner" {
  set_time_limit(10m)
  tab = open_world()
  (x, y) = zoom_in_on_runner(tab)
  tab.click(each("Drag routes", "Paint widths"))
  before = landmark(tab)
  for interruption in Interruption.all {
    for pixels in [0.0, 60.0] {
      tab.point_at(css("#map"), x, y)
      tab.pointer_down()
      tab.point_at(css("#map"), x, y - pixels)
      expect tab.count(css(".handle, .brush")) == 1
      interrupt(tab, interruption)
      expect tab.count(css(".handle, .brush")) == 0
      tab.point_at(css("#map"), x + pixels, y - pixels)
      tab.pointer_up()
      wait(200ms)
      expect landmark(tab) == before and tab.count(css(".followed")) == 0
      expect tab.value("Plan") == "first_draft"
    }
  }

  // A tap there does pick one.
  tab.click("Drag routes")
  click_at(tab, (x, y))
  expect tab.count(css(".followed")) == 1
}

test "a finger whose drag was cancelled can join in a pinch, but does nothing alone" {
  set_time_limit(6m)
  tab = open_world()
  (x, y) = point_of(tab, 12, 5)
  tab.finger_down(css("#map"), x, y)
  tab.press_in(css("#map"), "escape")
  tab.finger_down(css("#map"), x + 50.0, y, finger: 2)
  tab.finger_move(css("#map"), x + 150.0, y, finger: 2)
  tab.finger_up(2)
  expect tab.is_enabled("Zoom out")

  pinched = landmark(tab)
  tab.finger_move(css("#map"), x + 40.0, y)
  tab.finger_up()
  expect landmark(tab) == pinched and tab.is_disabled("Undo")
}

test "a finger that's left from a pinch moves the map, even if it came down on a course" {
  set_time_limit(6m)
  tab = open_world()
  (x, y) = point_of(tab, 12, 5)
  tab.finger_down(css("#map"), x, y)
  tab.finger_down(css("#map"), x + 50.0, y, finger: 2)
  tab.finger_move(css("#map"), x + 150.0, y, finger: 2)
  tab.finger_up(2)

  pinched = landmark(tab)
  tab.finger_move(css("#map"), x + 40.0, y)
  expect (landmark(tab).x - pinched.x).round() == 40.0
}

test "a refused pull says why, and leaves the plan alone" {
  set_time_limit(6m)
  tab = open_world()
  drag(tab, (16, 11), (16, 10))
  expect tab.texts(css(".refused")) == ["No safe way found. Try pulling from elsewhere."]
  tab.pointer_up()
  expect tab.value("Plan") == "first_draft" and tab.is_disabled("Undo")

  // These give the long race 113 junctions.
  drag(tab, (5, 12), (13, 1))
  tab.pointer_up()
  drag(tab, (10, 2), (4, 15))
  tab.pointer_up()
  places = tab.texts(css(".place"))
  drag(tab, (17, 0), (16, 14))
  expect tab.texts(css(".refused")) == ["That would make the course too long"]
  tab.pointer_up()
  expect tab.texts(css(".place")) == places

  for _ in 0..2 { tab.click("Undo") }
  expect tab.value("Plan") == "first_draft"
}

test "a refusal's words fit on a phone's map, even at its edges" {
  set_time_limit(6m)
  tab = open_world()
  tab.resize(390, 800)
  wait(200ms)

  // Each pulls the long race onto its own far end.
  pulls: List<((F32, F32), (F32, F32))> = [((19, 1), (4, 12)), ((5, 12), (20, 9))]
  for (from, to) in pulls {
    drag(tab, from, to)
    words = tab.bounding_box(css(".refused span"))
    expect 0.0 <= words.x and words.x + words.width <= tab.bounding_box(css("#map")).width
    tab.pointer_up()
  }
}

fn expect_first_draft(tab: BrowserTab) {
  expect lengths(tab) == ["Long race, 9.5 km", "Short race, 5.0 km"]
  expect tab.value("Plan") == "first_draft" and tab.is_disabled("Undo")
}

test "a slip along Abbey Lane or Coronation Drive changes nothing" {
  set_time_limit(6m)
  tab = open_world()
  frame = tab.bounding_box(css("#map"))
  tab.point_at(css("#map"), 953.0 - frame.x, 320.0 - frame.y)
  tab.pointer_down()
  tab.point_at(css("#map"), 953.0 - frame.x, 325.0 - frame.y)
  expect tab.count(css(".handle.short")) == 1
  tab.pointer_up()
  expect_first_draft(tab)

  slips: List<((F32, F32), (F32, F32))> = [((17, 8), (17, 9)), ((20.7, 4.3), (20.5, 4.5))]
  for (from, to) in slips {
    drag(tab, from, to)
    expect tab.count(css(".handle")) == 1
    tab.pointer_up()
    expect_first_draft(tab)
  }
}

test "a pull off the course still reroutes it, even by one block" {
  set_time_limit(6m)
  tab = open_world()
  drag(tab, (15, 8), (14, 8))
  tab.pointer_up()
  expect lengths(tab)[1] == "Short race, 4.4 km" and average_delay(tab) == "8:06"

  tab.click("Undo")
  drag(tab, (16, 1), (20, 5))
  tab.pointer_up()
  expect lengths(tab) == ["Long race, 7.8 km", "Short race, 5.0 km"]
}

test "a pull that comes back to its course gives back the route, and can go out again" {
  set_time_limit(6m)
  tab = open_world()
  drag(tab, (20.7, 4.3), (20.5, 4.5))

  // The first three have the same nearest junction, but only the second is over Coronation Drive.
  places: List<(F32, F32, Bool)> = [
    (20, 4, false), (20.42, 4.42, true), (20, 4, false), (24, 6, false), (20.5, 4.5, true),
  ]
  for (column, row, is_back) in places {
    (x, y) = point_of(tab, column, row)
    tab.point_at(css("#map"), x, y)
    expect (lengths(tab)[0] == "Long race, 9.5 km") == is_back
  }

  tab.pointer_up()
  expect_first_draft(tab)
}

test "a key, the wheel and a row leave the map under a stroke, which paints just its own block" {
  set_time_limit(6m)
  tab = open_world()
  await_forecast(tab)
  tab.click("Queues")
  choose_brush(tab, 4)
  (before, (x, y)) = (landmark(tab), point_of(tab, 8.3, 14))
  tab.point_at(css("#map"), x, y)
  tab.pointer_down()
  tab.point_at(css("#map"), x + 12.0, y)
  tab.press("+")
  expect landmark(tab) == before
  tab.scroll_by(css("#map"), 0.0, -400.0)
  tab.press_in("Show College Avenue", "enter")
  expect landmark(tab) == before

  tab.point_at(css("#map"), x + 13.0, y)
  tab.pointer_up()
  expect kept_plan(tab).widths.count(width => width == 4) == 1 and average_delay(tab) == "16:11"
  tab.press_in(css("#map"), "+")
  expect landmark(tab) != before and tab.is_enabled("Zoom out")
}

// All that moves the map without a pointer on it.
type Nudge = key(Text) | button(Text) | wheel_over(Text)

fn nudges() -> List<Nudge> {
  ["+", "-", "0", "left", "right", "up", "down"].map(key => Nudge.key(key))
    + ["Zoom in", "Zoom out", "Show all", "Show College Avenue"].map(label => Nudge.button(label))
    + [css("#map"), "Zoom in", "Time"].map(target => Nudge.wheel_over(target))
}

fn Nudge.make(self, tab: BrowserTab) {
  match self {
    :key(key) => tab.press_in(css("#map"), key)
    :button(label) => tab.press_in(label, "enter")
    :wheel_over(target) => tab.scroll_by(target, 0.0, 100.0)
  }
}

test "nothing moves the map under either tool's drag, and the drag goes on" {
  set_time_limit(10m)
  (tool, width) = each(("Drag routes", 1280), ("Paint widths", 1280), ("Paint widths", 800))
  tab = open_world()
  await_forecast(tab)
  for button in ["Queues", "Show College Avenue", tool] { tab.click(button) }

  // The narrow page can scroll. Focusing its rows would do that, so they are left out there.
  tab.resize(width, 800)
  wait(200ms)
  tab.hover(css("#map"))
  before = landmark(tab)
  tab.pointer_down()
  for nudge in nudges().filter(it => width == 1280 or it is not :button("Show College Avenue")) {
    nudge.make(tab)
    wait(200ms)
    expect landmark(tab) == before and tab.count(css(".handle, .brush")) == 1
  }
}

test "the map keeps its size as the counts of runners grow" {
  set_time_limit(10m)
  tab = open_world(has_touch_screen: each(false, true))

  // At about these widths, the counts may or may not fit beside the clock.
  var frames = List<List<BoundingBox>>()
  for (minute, time) in [("0", "8:00"), ("35", "8:35")] {
    tab.type("Time", minute)
    expect becomes_true(30s, () => tab.texts(role(:timer)) == [time])
    frames.push(List.filled_by(4, k => {
      tab.resize(880 + 40 * k, 700)
      tab.bounding_box(css("#map"))
    }))
  }

  expect frames[0] == frames[1]
}
