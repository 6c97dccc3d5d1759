import test_tabs { BrowserTab, TestColor, css, open_blank_tab, open_tab, role, wait }
import ./driver { await_clock, await_forecast, draw, is_cool, is_warm, landmark, open_world, paint }

with test_tabs

// ## The waves

test "a wave is timed by dragging it along its start line" {
  set_time_limit(6m)
  tab = open_tab("/")
  line = css(".start-line.short")
  minute = tab.bounding_box(line).width / 180.0
  tab.point_at(line, 18.0 * minute, 9.0)
  tab.pointer_down()
  tab.point_at(line, 72.0 * minute, 9.0)
  expect tab.is_disabled("Undo")
  tab.pointer_up()

  expect tab.texts(css(".start-line.short .wave")) == ["C", "A", "B", "D"]
  expect tab.texts(css("output")) == ["9:10", "7,000"] and tab.is_enabled("Undo")
  box = tab.bounding_box(css(".start-line.short .wave", text: "D"))
  expect (box.x - tab.bounding_box(line).x - 70.0 * minute).abs() < 1.0
}

// Points a little way into a wave of the long race that goes this many minutes after 8:00.
fn point_at_wave(tab: BrowserTab, minutes: F64) {
  line = css(".start-line.long")
  hour = tab.bounding_box(css(".hour", text: "9:00")).x - tab.bounding_box(line).x
  tab.point_at(line, (minutes + 2.0) * hour / 60.0, 9.0)
}

fn drag_wave(tab: BrowserTab, from: F64, to: F64) {
  point_at_wave(tab, from)
  tab.pointer_down()
  point_at_wave(tab, to)
}

fn gun(tab: BrowserTab) -> Text { tab.texts(css("output"))[0] }

test "Escape cancels a wave's drag, and the next press begins another" {
  set_time_limit(6m)
  tab = open_tab("/")
  drag_wave(tab, 22.0, 82.0)
  expect gun(tab) == "9:22"
  tab.press("escape")
  point_at_wave(tab, 100.0)
  tab.pointer_up()
  expect gun(tab) == "8:22" and tab.value("Plan") == "first_draft" and tab.is_disabled("Undo")

  drag_wave(tab, 22.0, 60.0)
  tab.pointer_up()
  expect gun(tab) == "9:00" and tab.is_enabled("Undo")
}

test "Ctrl+Z cancels a wave's drag, and only undoes once that's over" {
  set_time_limit(6m)
  tab = open_tab("/")
  tab.type("Plan", "Well spaced")
  drag_wave(tab, 26.0, 100.0)
  expect gun(tab) == "9:40"
  tab.press("ctrl+z")
  point_at_wave(tab, 110.0)
  tab.pointer_up()
  expect tab.value("Plan") == "well_spaced" and gun(tab) == "8:26" and tab.is_disabled("Redo")

  tab.press("ctrl+z")
  expect tab.value("Plan") == "first_draft"
}

test "Ctrl+Shift+Z cancels a wave's drag, and only redoes once that's over" {
  set_time_limit(6m)
  tab = open_tab("/")
  tab.type("Plan", "Well spaced")
  tab.click("Undo")
  drag_wave(tab, 22.0, 82.0)
  expect gun(tab) == "9:22"
  tab.press("ctrl+shift+z")
  tab.pointer_up()
  expect tab.value("Plan") == "first_draft" and gun(tab) == "8:22" and tab.is_enabled("Redo")

  tab.press("ctrl+shift+z")
  expect tab.value("Plan") == "well_spaced"
}

test "the timeline holds still under a drag, and then makes room for a longer forecast" {
  set_time_limit(6m)
  tab = open_tab("/")
  tab.type("Plan", "Well spaced")
  drag_wave(tab, 26.0, 100.0)
  landmark = css(".hour", text: "9:00")
  pressed = tab.bounding_box(landmark)
  expect tab.attribute(css(".results"), "aria-busy") == "true"
  await_forecast(tab)
  expect tab.bounding_box(landmark) == pressed

  tab.pointer_up()
  expect gun(tab) == "9:40" and tab.bounding_box(landmark).x < pressed.x
}

test "a wave that waits for the line keeps its gun if it's pressed, or dragged a little earlier" {
  set_time_limit(6m)
  tab = open_tab("/")
  tab.click("Wave D")
  tab.type("Gun", "3")
  tab.click("Wave A")
  tab.type("Gun", "2")
  expect tab.texts(css(".waves small")) == ["It waits for the wave in front until 8:06."]

  for to in [7.1, 6.0] {
    drag_wave(tab, 7.0, to)
    tab.pointer_up()
    expect gun(tab) == "8:02"
    expect tab.texts(css(".start-line.long .wave")) == ["B", "A", "D", "C", "E"]
  }
}

test "a press that slips by two pixels only chooses its wave, even where that's a minute" {
  set_time_limit(6m)
  tab = open_tab("/")
  tab.resize(390, 800)
  drag_wave(tab, 11.0, each(10.1, 11.9))
  tab.pointer_up()
  expect gun(tab) == "8:11" and tab.is_disabled("Undo")
}

test "the timeline and the sidebar show the wait behind a narrowed start line" {
  set_time_limit(6m)
  tab = open_world()
  paint(tab, 5, (4.4, 12), (4.6, 12))
  tab.click("Wave D")
  expect tab.texts(css(".waves small")) == ["It waits for the wave in front until 8:32."]

  await_forecast(tab)
  left = tab.bounding_box(css(".start-line.long")).x
  minute = (tab.bounding_box(css(".hour", text: "9:00")).x - left) / 60.0
  wave = tab.bounding_box(css(".start-line.long .wave", text: "D"))
  expect ((wave.x - left) / minute).round() == 32.0 and (wave.width / minute).round() == 32.0
}

// ## The chart

// The chart's color at a minute of the morning, and a share of the way along a course.
fn chart_color(tab: BrowserTab, course: Course, minute: F64, share: F64) -> TestColor {
  box = tab.bounding_box(css("#chart"))
  bands = (if course == :long { 1.0 } else { 0.0 }) + 0.27 + share * 0.73
  tab.color_at(css("#chart"), box.width * minute / 180.0, box.height * (1.0 - bands / 2.0))
}

test "the chart shows each race's waves and jams before they've been watched" {
  set_time_limit(6m)
  tab = open_world()
  await_forecast(tab)
  draw(tab)
  expect is_warm(chart_color(tab, :long, 15.0, 0.03))
    and is_cool(chart_color(tab, :short, 8.0, 0.03))
  expect chart_color(tab, :long, 9.5, 0.01).r < 60 and chart_color(tab, :long, 15.0, 0.9).r < 20

  jam = chart_color(tab, :short, 52.0, 0.32)
  expect jam.r > jam.g + 40 and jam.b > jam.g + 20
}

test "the timeline moves the race forward and back" {
  set_time_limit(6m)
  tab = open_world()
  tab.type("Time", "12")
  await_clock(tab, "8:12", within: 10s)
  tab.type("Time", "5")
  wait(3s)
  expect tab.texts(role(:timer)) == ["8:05"]
}

// Clicks the chart this many minutes after 8:00, going by the hours that are marked on it.
fn click_chart(tab: BrowserTab, minutes: Int) {
  hour = tab.bounding_box(css(".hour", text: "9:00")).x - tab.bounding_box("Time").x
  tab.point_at("Time", F64(minutes) * hour / 60.0, 20.0)
  tab.pointer_down()
  tab.pointer_up()
}

test "on a phone, a click on the chart at 8:10 goes to 8:10" {
  set_time_limit(6m)
  tab = open_tab("/")
  tab.resize(390, 800)
  click_chart(tab, 10)
  expect tab.value("Time") == "10"
}

test "a click anywhere on the chart goes to that minute, even just beside the playhead" {
  set_time_limit(6m)
  tab = open_tab("/")
  tab.resize(each(390, 860, 1280), 800)
  for minutes in [1, 2, 30, 31, 29, 90, 150, 179] {
    click_chart(tab, minutes)
    expect tab.value("Time") == "{minutes}"
  }
}

test "a finger slides the playhead along the chart" {
  set_time_limit(6m)
  tab = open_tab("/")
  tab.resize(390, 800)
  minute = tab.bounding_box("Time").width / 180.0
  tab.finger_down("Time", 10.0 * minute, 20.0)
  tab.finger_move("Time", 60.0 * minute, 20.0)
  tab.finger_up()
  expect tab.value("Time") == "60"
}

// How far the page has been scrolled.
fn scrolled(tab: BrowserTab) -> F64 { -tab.bounding_box(css("#map")).y }

test "on a phone, a swipe up from the chart only scrolls, and a tap there goes to that time" {
  set_time_limit(10m)
  tab = open_world(has_touch_screen: true)
  tab.resize(360, 740)
  tab.type("Time", "31")
  await_forecast(tab)
  await_clock(tab, "8:31")

  x = tab.bounding_box("Time").width * 0.8
  tab.finger_down("Time", x, 20.0)
  tab.finger_move("Time", x, -180.0)
  tab.finger_up()
  wait(1s)
  expect scrolled(tab) > 100.0 and tab.texts(role(:timer)) == ["8:31"] and tab.is_visible("Play")

  tab.hover(css("#map"))
  tab.finger_down("Time", x, 20.0)
  tab.finger_up()
  await_clock(tab, "10:24", within: 60s)
  expect tab.is_visible("Play")
}

test "at any slant, a finger on the chart scrolls the page or sets the time, and never both" {
  set_time_limit(6m)
  tab = open_blank_tab()
  tab.add_touch_screen()
  tab.resize(360, 740)
  tab.visit("/")
  await_forecast(tab)
  if each(false, true) { tab.click("Pause") }
  (was_playing, minute) = (tab.count("Pause") == 1, tab.bounding_box("Time").width / 180.0)

  // A thumb may also roll sideways before it sets off. At 45 degrees, it's the browser's choice.
  for roll in [0.0, 6.0] {
    for (across, up) in [(0, 90), (40, 90), (-75, 90), (60, 60), (-60, 60), (75, 50), (-90, 0)] {
      tab.type("Time", "31")
      (x, before) = (100.0 * minute, scrolled(tab))
      tab.finger_down("Time", x, 20.0)
      tab.finger_move("Time", x + roll, 20.0)
      tab.finger_move("Time", x + F64(across), 20.0 - F64(up))
      tab.finger_up()

      has_scrolled = scrolled(tab) != before
      if up != across.abs() { expect has_scrolled == (up > across.abs()) }
      wanted = if has_scrolled { 31.0 } else { (100.0 + F64(across) / minute).round() }
      expect tab.value("Time").to_float() == wanted and (tab.count("Pause") == 1) == was_playing
      tab.scroll_by(css("footer"), 0.0, -500.0)
    }
  }
}

test "the mouse and the keys still slide the playhead, even after a swipe" {
  set_time_limit(6m)
  tab = open_tab("/")
  tab.resize(390, 800)
  minute = tab.bounding_box("Time").width / 180.0
  tab.finger_down("Time", 100.0 * minute, 20.0)
  tab.finger_move("Time", 100.0 * minute, -40.0)
  tab.finger_up()
  tab.press_in("Time", "right")
  expect tab.value("Time") == "32"

  tab.point_at("Time", 10.0 * minute, 20.0)
  tab.pointer_down()
  tab.point_at("Time", 60.0 * minute, 20.0)
  expect tab.value("Time") == "60"
}
