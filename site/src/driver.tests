// Drives the page and reads it, for the tests that open it.
import json
import shading { vec2 }
import test_tabs {
  BoundingBox, BrowserTab, TestColor, becomes_true, css, open_blank_tab, role, wait,
}
import ./city
import ./keeper
import ./plan { Plan }
import ./track { Course }
import ./viewport { Viewport }

// Drawing is slow on a test's GPU, so it's left off until `draw` is called.
pub fn open_playing(has_touch_screen: Bool = false) -> BrowserTab {
  tab = open_blank_tab()
  tab.add_gpu()
  if has_touch_screen { tab.add_touch_screen() }
  tab.resize(1280, 800)
  tab.set_frame_rate(10)
  tab.set_gpu_drawing(false)
  tab.visit("/")
  tab
}

// Opens the page with its clock stopped at 8:00.
pub fn open_world(has_touch_screen: Bool = false) -> BrowserTab {
  tab = open_playing(has_touch_screen: has_touch_screen)
  tab.click("Back to the start")
  tab.click("Pause")
  wait(200ms)
  tab
}

// Opens the page on a plan that the browser has kept. It has no GPU, which makes it much quicker.
pub fn open_on(plan: Plan) -> BrowserTab {
  tab = open_blank_tab()
  store_plan(tab, plan)
  tab.visit("/")
  tab
}

// An open page takes this for a change in another tab.
pub fn store_plan(tab: BrowserTab, plan: Plan) { tab.store(:local, keeper.key, json.encode(plan)) }

pub fn kept_plan(tab: BrowserTab) -> Plan {
  json.decode<Plan>(tab.stored(:local, keeper.key) else panic("a plan is kept"))
}

// ## The forecast

pub fn await_forecast(tab: BrowserTab) {
  expect becomes_true(10s, () => tab.count(css(".results[aria-busy=false] dd")) == 5)
}

// Waits for the forecast, and gives its five figures without the change since the last.
pub fn figures(tab: BrowserTab) -> List<Text> {
  await_forecast(tab)
  tab.texts(css(".results dd")).map(text => Text(text.cut(' ').0))
}

pub fn average_delay(tab: BrowserTab) -> Text { figures(tab)[0] }

pub fn bottlenecks(tab: BrowserTab) -> List<Text> { tab.texts(css(".bottlenecks button")) }

// The names of the streets that are marked on the map.
pub fn marked(tab: BrowserTab) -> List<Text> {
  names = tab.texts(css(".mark-name"))
  expect tab.count(css(".mark")) == names.size
  names
}

// Chooses a wave, and reads how it fares.
pub fn fare_of(tab: BrowserTab, course: Course, letter: Str) -> List<Text> {
  tab.click(course.title)
  tab.click("Wave {letter}")
  tab.texts(css(".fare"))
}

// Switches to the list of queues, and reads it.
pub fn queues(tab: BrowserTab) -> List<Text> {
  tab.click("Queues")
  tab.texts(css(".queues button"))
}

// ## The clock

pub fn await_clock(tab: BrowserTab, time: Str, within: Duration = 30s) {
  expect becomes_true(within, () => tab.texts(role(:timer)) == [time])
}

// Plays the race until the clock shows this time, which has to be a later one.
pub fn play_until(tab: BrowserTab, time: Str) {
  tab.click("120×")
  tab.click("Play")
  await_clock(tab, time, within: 2m)
  tab.click("Pause")
}

// ## The map

pub fn draw(tab: BrowserTab) {
  tab.set_gpu_drawing(true)
  wait(100ms)
  tab.set_gpu_drawing(false)
}

// The point of the map's canvas that shows a place on the city's grid, while it isn't zoomed in.
pub fn point_of(tab: BrowserTab, column: F32, row: F32) -> (F64, F64) {
  box = tab.bounding_box(css("#map"))
  Viewport { width: box.width, height: box.height }.point_of(city.on_map(vec2(column, row)))
}

// The point of the map's canvas that's under the middle of an element's box.
pub fn middle_of(tab: BrowserTab, box: BoundingBox) -> (F64, F64) {
  frame = tab.bounding_box(css("#map"))
  (box.x + box.width / 2.0 - frame.x, box.y + box.height / 2.0 - frame.y)
}

// How far the middle of an element is from a point of the canvas, in pixels.
pub fn distance_from(tab: BrowserTab, target: Str, point: (F64, F64)) -> F64 {
  (x, y) = middle_of(tab, tab.bounding_box(target))
  (x - point.0).hypot(y - point.1)
}

// The point of the canvas that's at the middle of a street's mark.
pub fn mark_of(tab: BrowserTab, street: Str) -> (F64, F64) {
  index = marked(tab).find_where(name => name == street) else panic("it's marked")
  middle_of(tab, tab.bounding_boxes(css(".mark"))[index])
}

// It moves whenever the map does.
pub fn landmark(tab: BrowserTab) -> BoundingBox { tab.bounding_box(css(".place", text: "Finish")) }

pub fn lengths(tab: BrowserTab) -> List<Text> { tab.texts(css(".place.start")) }

// Presses at one place on the grid, and drags to another without letting go.
pub fn drag(tab: BrowserTab, from: (F32, F32), to: (F32, F32)) {
  ((x, y), (to_x, to_y)) = (point_of(tab, from.0, from.1), point_of(tab, to.0, to.1))
  tab.point_at(css("#map"), x, y)
  tab.pointer_down()
  tab.point_at(css("#map"), to_x, to_y)
}

pub fn choose_brush(tab: BrowserTab, width: Int) {
  tab.click("Paint widths")
  tab.type("Width", "{width}")
}

// Makes a whole stroke from one place on the grid to another.
pub fn paint(tab: BrowserTab, width: Int, from: (F32, F32), to: (F32, F32)) {
  choose_brush(tab, width)
  drag(tab, from, to)
  tab.pointer_up()
}

// Clicks a point of the canvas, and gives the page a frame or two to answer.
pub fn click_at(tab: BrowserTab, point: (F64, F64)) {
  tab.point_at(css("#map"), point.0, point.1)
  tab.pointer_down()
  tab.pointer_up()
  wait(200ms)
}

pub fn follow_runner_at(tab: BrowserTab, column: F32, row: F32) {
  click_at(tab, point_of(tab, column, row))
}

// What the page says of the street at a place on the grid, such as "Old Bridge, 14 m wide".
pub fn street_at(tab: BrowserTab, column: F32, row: F32) -> Text {
  (x, y) = point_of(tab, column, row)
  tab.point_at(css("#map"), x, y)
  wait(200ms)
  tab.texts(css(".note.stretch b")).join("")
}

// What the card for a place on the grid says of its queue.
pub fn queue_at(tab: BrowserTab, column: F32, row: F32) -> List<Text> {
  expect street_at(tab, column, row) != ""
  tab.texts(css(".note.stretch .cause"))
}

pub fn color_at(tab: BrowserTab, column: F32, row: F32) -> TestColor {
  (x, y) = point_of(tab, column, row)
  tab.color_at(css("#map"), x, y)
}

// The colors of the pixels on a line between two places on the grid.
pub fn colors_along(
  tab: BrowserTab,
  column: F32,
  row: F32,
  to_column: F32,
  to_row: F32,
) -> List<TestColor> {
  ((x, y), (to_x, to_y)) = (point_of(tab, column, row), point_of(tab, to_column, to_row))
  steps = max((to_x - x).abs(), (to_y - y).abs()).to_int_clamped(1, 99) + 1
  List.filled_by(steps + 1, k => {
    share = F64(k) / F64(steps)
    tab.color_at(css("#map"), x + (to_x - x) * share, y + (to_y - y) * share)
  })
}

// ## What a pixel shows

pub fn is_water(color: TestColor) -> Bool { color.b > color.g + 10 and color.g > color.r + 15 }

pub fn is_grass(color: TestColor) -> Bool { color.g > color.r + 10 and color.g > color.b }

pub fn is_asphalt(color: TestColor) -> Bool { (color.r, color.g, color.b) == (0x22, 0x28, 0x38) }

pub fn is_warm(color: TestColor) -> Bool { color.r > 110 and color.r > color.b + 40 }

pub fn is_cool(color: TestColor) -> Bool {
  max(color.g, color.b) > max(color.r + 50, 100) and color.g > color.r
}

pub fn is_held(color: TestColor) -> Bool { min(color.r, min(color.g, color.b)) > 160 }

pub fn is_stain(color: TestColor) -> Bool { color.r > 2 * color.g and color.b > 2 * color.g }
