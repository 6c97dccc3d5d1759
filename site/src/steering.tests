import test_tabs { BrowserTab, css, wait }
import ./driver {
  average_delay, await_forecast, choose_brush, color_at, draw, follow_runner_at, is_water,
  kept_plan, landmark, open_world, play_until, point_of, street_at,
}

with test_tabs

test "the map zooms in and out" {
  set_time_limit(6m)
  tab = open_world()
  tab.click("Zoom in")
  tab.click("Zoom in")
  draw(tab)
  expect is_water(color_at(tab, 10, 7.5))

  tab.click("Show all")
  draw(tab)
  expect not is_water(color_at(tab, 10, 7.5))
}

// ## Holding still

// Plays the race, zoomed in on a runner who is on Foundry Street and about to take Harbor Road.
fn open_following() -> BrowserTab {
  tab = open_world()
  play_until(tab, "8:04")
  follow_runner_at(tab, 6, 13)
  for _ in 0..4 { tab.click("Zoom in") }
  tab.click("Play")
  wait(200ms)
  tab
}

fn point_right_of_middle(tab: BrowserTab, pixels: F64) {
  box = tab.bounding_box(css("#map"))
  tab.point_at(css("#map"), box.width / 2.0 + pixels, box.height / 2.0)
}

test "a short stroke beside a runner who is followed doesn't paint the streets that they go on to" {
  set_time_limit(6m)
  tab = open_following()
  choose_brush(tab, 4)
  point_right_of_middle(tab, 0.0)
  tab.pointer_down()
  point_right_of_middle(tab, 12.0)
  wait(3s)
  point_right_of_middle(tab, 13.0)
  tab.pointer_up()

  tab.click("Show all")
  expect tab.is_enabled("Undo") and street_at(tab, 9.5, 14) == "Harbor Road, 18 m wide"
}

test "the map holds still under any drag, and then goes back to the runner who is followed" {
  set_time_limit(6m)
  tab = open_following()
  tab.click(each("Drag routes", "Paint widths"))
  point_right_of_middle(tab, 0.0)
  tab.pointer_down()
  pressed = landmark(tab)
  for pixels in [0.0, 12.0] {
    point_right_of_middle(tab, pixels)
    wait(500ms)
    expect landmark(tab) == pressed
  }

  tab.pointer_up()
  wait(500ms)
  expect landmark(tab) != pressed and tab.count(css(".followed")) == 1
}

test "a key, the wheel and a row leave the map under a stroke, which paints just its own block" {
  set_time_limit(6m)
  tab = open_world()
  await_forecast(tab)
  tab.click("Queues")
  choose_brush(tab, 4)
  (before, (x, y)) = (landmark(tab), point_of(tab, 8.3, 14))
  tab.point_at(css("#map"), x, y)
  tab.pointer_down()
  tab.point_at(css("#map"), x + 12.0, y)
  tab.press("+")
  expect landmark(tab) == before
  tab.scroll_by(css("#map"), 0.0, -400.0)
  tab.press_in("Show College Avenue", "enter")
  expect landmark(tab) == before

  tab.point_at(css("#map"), x + 13.0, y)
  tab.pointer_up()
  expect kept_plan(tab).widths.count(width => width == 4) == 1 and average_delay(tab) == "16:11"
  tab.press_in(css("#map"), "+")
  expect landmark(tab) != before and tab.is_enabled("Zoom out")
}

// All that moves the map without a pointer on it.
type Nudge = key(Text) | button(Text) | wheel_over(Text)

fn nudges() -> List<Nudge> {
  ["+", "-", "0", "left", "right", "up", "down"].map(key => Nudge.key(key))
    + ["Zoom in", "Zoom out", "Show all", "Show College Avenue"].map(label => Nudge.button(label))
    + [css("#map"), "Zoom in", "Time"].map(target => Nudge.wheel_over(target))
}

fn Nudge.make(self, tab: BrowserTab) {
  match self {
    :key(key) => tab.press_in(css("#map"), key)
    :button(label) => tab.press_in(label, "enter")
    :wheel_over(target) => tab.scroll_by(target, 0.0, 100.0)
  }
}

test "nothing moves the map under either tool's drag, and the drag goes on" {
  set_time_limit(10m)
  (tool, width) = each(("Drag routes", 1280), ("Paint widths", 1280), ("Paint widths", 800))
  tab = open_world()
  await_forecast(tab)
  for button in ["Queues", "Show College Avenue", tool] { tab.click(button) }

  // The narrow page can scroll. Focusing its rows would do that, so they are left out there.
  tab.resize(width, 800)
  wait(200ms)
  tab.hover(css("#map"))
  before = landmark(tab)
  tab.pointer_down()
  for nudge in nudges().filter(it => width == 1280 or it is not :button("Show College Avenue")) {
    nudge.make(tab)
    wait(200ms)
    expect landmark(tab) == before and tab.count(css(".handle, .brush")) == 1
  }
}
