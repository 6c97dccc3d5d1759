import test_tabs { BrowserTab, TestColor, becomes_true, css, open_tab, role, wait }
import ./driver {
  await_forecast, bottlenecks, choose_brush, color_at, colors_along, distance_from, drag, draw,
  figures, follow_runner_at, is_asphalt, is_cool, is_grass, is_held, is_stain, is_warm, is_water,
  landmark, open_world, paint, play_until, point_of, queues, street_at,
}
import ./model { model }
import ./plan { Preset }
import ./track { Course }

with test_tabs

test "the city has a river, bridges and parks" {
  set_time_limit(6m)
  tab = open_world()
  draw(tab)
  expect is_water(color_at(tab, 12, 7.5)) and not is_water(color_at(tab, 12, 8))
  expect is_grass(color_at(tab, 8.5, 8)) and not is_grass(color_at(tab, 8.5, 9.5))
}

test "each race's streets are paved, with curbs in its color" {
  set_time_limit(6m)
  tab = open_world()
  draw(tab)
  expect is_asphalt(color_at(tab, 19, 1)) and not is_asphalt(color_at(tab, 12, 2.1))
  expect colors_along(tab, 19, 0.7, 19, 1).any(is_warm)
  expect colors_along(tab, 16, 9.7, 16, 10).any(is_cool)

  finish_line = colors_along(tab, 19.8, 9.03, 20.2, 9.03)
  expect finish_line.any(color => color.r > 200 and color.b > 200)
    and finish_line.any(color => color.b < 35)

  // They share the last street.
  across = colors_along(tab, 19.6, 7.5, 20.4, 7.5)
  expect across.any(is_warm) and across.any(is_cool)
}

test "runners leave their pens, follow their own courses and gather at the finish" {
  set_time_limit(6m)
  tab = open_world()
  draw(tab)
  expect is_warm(color_at(tab, 3.2, 12)) and is_cool(color_at(tab, 3.2, 3))
  expect is_grass(color_at(tab, 19.9, 11.1)) and is_warm(color_at(tab, 1.4, 12))
  expect colors_along(tab, 7.5, 11, 7.8, 11).all(is_asphalt)

  play_until(tab, "8:36")
  draw(tab)
  (union_avenue, foundry_street) =
    (colors_along(tab, 7.5, 11, 7.8, 11), colors_along(tab, 6, 2, 6, 2.3))
  expect union_avenue.any(is_warm) and not union_avenue.any(is_cool)
  expect foundry_street.any(is_cool) and not foundry_street.any(is_warm)
  expect colors_along(tab, 9, 2.5, 9, 3).any(is_held)
  expect not union_avenue.any(is_held)
  expect is_grass(color_at(tab, 1.4, 12)) and is_cool(color_at(tab, 19.9, 11.1))
}

test "the pavement keeps a stain where runners were held up, and only there" {
  set_time_limit(6m)
  tab = open_world()
  play_until(tab, "9:00")
  draw(tab)
  expect colors_along(tab, 10.5, 4.6, 10.5, 4.7).any(is_stain) and is_stain(color_at(tab, 8, 1))
  expect not colors_along(tab, 9, 13.6, 9, 14.4).any(is_stain)

  // Nobody is held up on Common Road, and just a few where it narrows into Foundry Street.
  expect colors_along(tab, 4.6, 12, 5, 12).all(is_asphalt) and not is_asphalt(color_at(tab, 6, 13))

  tab.click("Back to the start")
  draw(tab)
  expect is_asphalt(color_at(tab, 10.5, 5))
}

test "dragging a route moves its pavement and its runners, and Undo brings it back" {
  set_time_limit(6m)
  tab = open_world()
  play_until(tab, "8:06")
  drag(tab, (6, 14), (4, 15))
  tab.pointer_up()
  wait(3s)
  draw(tab)
  expect tab.texts(css(".place")) == ["Long race, 9.8 km", "Short race, 5.0 km", "Finish"]
  expect tab.texts(role(:timer)) == ["8:06"] and colors_along(tab, 4.4, 15, 4.7, 15).any(is_warm)

  tab.click("Undo")
  wait(3s)
  draw(tab)
  expect tab.is_visible("Long race, 9.5 km") and tab.value("Plan") == "first_draft"
  expect not colors_along(tab, 4.4, 15, 4.7, 15).any(is_warm)
}

test "a route can't be dragged to where the races could lock each other in" {
  set_time_limit(6m)
  tab = open_world()
  drag(tab, (16, 10), (15, 12))
  expect tab.is_visible("No safe way found. Try pulling from elsewhere.")
  tab.pointer_up()
  expect tab.is_disabled("Undo")
    and not tab.is_visible("No safe way found. Try pulling from elsewhere.")
}

test "painting changes the width of every street that the brush passes" {
  set_time_limit(6m)
  tab = open_world()
  paint(tab, 4, (7.5, 14), (9.5, 14))
  draw(tab)
  paved = [6.5, 7.5, 8.5, 9.5, 10.5].map(column => {
    colors_along(tab, F32(column), 13.7, F32(column), 14.3).count(is_asphalt)
  })

  expect paved[1..4].all(pixels => 1 <= pixels <= 4) and paved[0] > 12 and paved[4] > 12
  expect tab.is_visible("Long race, 9.5 km") and tab.is_enabled("Undo")
}

test "a stroke that's a little off the middle of a course leaves the other race's street alone" {
  set_time_limit(6m)
  tab = open_world()
  choose_brush(tab, 4)
  drag(tab, (8.5, 4.9), (9, 4.9))
  (x, y) = point_of(tab, 10.5, 4.9)
  tab.point_at(css("#map"), x, y)
  tab.pointer_up()
  expect street_at(tab, 9.5, 5) == "High Street, 4 m wide"
  expect street_at(tab, 9, 4.5) == "College Avenue, 18 m wide"
}

test "a finger that's near enough to begin a stroke is near enough to go on with it" {
  set_time_limit(6m)
  tab = open_world()
  tab.resize(390, 800)
  wait(200ms)
  choose_brush(tab, 4)
  ((x, y), (to_x, to_y)) = (point_of(tab, 17.5, 1), point_of(tab, 19.5, 1))
  tab.finger_down(css("#map"), x, y - 10.0)
  tab.finger_move(css("#map"), to_x, to_y - 10.0)
  tab.finger_up()

  tab.resize(1280, 800)
  wait(200ms)
  expect [16.5, 17.5, 18.5, 19.5, 20.5].map(column => street_at(tab, F32(column), 1))
    == [18, 4, 4, 4, 18].map(width => "Orchard Road, {width} m wide")
}

// Plays the race, zoomed in on a runner who is on Foundry Street and about to take Harbor Road.
fn open_following() -> BrowserTab {
  tab = open_world()
  play_until(tab, "8:04")
  follow_runner_at(tab, 6, 13)
  for _ in 0..4 { tab.click("Zoom in") }
  tab.click("Play")
  wait(200ms)
  tab
}

fn point_right_of_middle(tab: BrowserTab, pixels: F64) {
  box = tab.bounding_box(css("#map"))
  tab.point_at(css("#map"), box.width / 2.0 + pixels, box.height / 2.0)
}

test "a short stroke beside a runner who is followed doesn't paint the streets that they go on to" {
  set_time_limit(6m)
  tab = open_following()
  choose_brush(tab, 4)
  point_right_of_middle(tab, 0.0)
  tab.pointer_down()
  point_right_of_middle(tab, 12.0)
  wait(3s)
  point_right_of_middle(tab, 13.0)
  tab.pointer_up()

  tab.click("Show all")
  expect tab.is_enabled("Undo") and street_at(tab, 9.5, 14) == "Harbor Road, 18 m wide"
}

test "the map holds still under any drag, and then goes back to the runner who is followed" {
  set_time_limit(6m)
  tab = open_following()
  tab.click(each("Drag routes", "Paint widths"))
  point_right_of_middle(tab, 0.0)
  tab.pointer_down()
  pressed = landmark(tab)
  for pixels in [0.0, 12.0] {
    point_right_of_middle(tab, pixels)
    wait(500ms)
    expect landmark(tab) == pressed
  }

  tab.pointer_up()
  wait(500ms)
  expect landmark(tab) != pressed and tab.count(css(".followed")) == 1
}

// The chart's color at a minute of the morning, and a share of the way along a course.
fn chart_color(tab: BrowserTab, course: Course, minute: F64, share: F64) -> TestColor {
  box = tab.bounding_box(css("#chart"))
  bands = (if course == :long { 1.0 } else { 0.0 }) + 0.27 + share * 0.73
  tab.color_at(css("#chart"), box.width * minute / 180.0, box.height * (1.0 - bands / 2.0))
}

test "the chart shows each race's waves and jams before they've been watched" {
  set_time_limit(6m)
  tab = open_world()
  await_forecast(tab)
  draw(tab)
  expect is_warm(chart_color(tab, :long, 15.0, 0.03))
    and is_cool(chart_color(tab, :short, 8.0, 0.03))
  expect chart_color(tab, :long, 9.5, 0.01).r < 60 and chart_color(tab, :long, 15.0, 0.9).r < 20

  jam = chart_color(tab, :short, 52.0, 0.32)
  expect jam.r > jam.g + 40 and jam.b > jam.g + 20
}

test "the tally and the stretch under the pointer are read from the race" {
  set_time_limit(6m)
  tab = open_world()
  expect tab.texts(css(".tally li")) == ["60,000 to start", "0 running", "0 held up", "0 finished"]

  // Only the short race's first wave has gone by 8:09, and it has 7,000 runners.
  tab.type("Plan", "Well spaced")
  tab.type("Time", "9")
  wait(3s)
  expect tab.texts(css(".tally li"))[0] == "53,000 to start"

  (x, y) = point_of(tab, 12, 5)
  tab.point_at(css("#map"), x, y)
  wait(200ms)
  expect tab.texts(css(".note.stretch > *"))[0] == "Old Bridge, 14 m wide"
  expect tab.has_text(css(".note.stretch"), "of a possible 70.")
    and not tab.has_text(css(".note.stretch"), "hold 0 ")
}

test "the tally falls by 40 a minute for each meter of a narrowed start line" {
  set_time_limit(6m)

  // The long race starts in row 12, and the short one in row 3.
  (row, width, waiting) = each((F32(12), 5, "48,400"), (F32(3), 8, "47,200"))
  tab = open_world()
  tab.type("Plan", "Everyone at once")
  paint(tab, width, (4.4, row), (4.6, row))
  tab.type("Time", "10")
  wait(3s)
  expect tab.texts(role(:timer)) == ["8:10"]
  expect tab.texts(css(".tally li"))[0] == "{waiting} to start"
}

test "runners whom a jam keeps from the start line are held up, and flash white in their pen" {
  set_time_limit(6m)
  tab = open_world()
  paint(tab, 4, (5.4, 12), (5.6, 12))
  tab.type("Time", "10")
  wait(3s)

  // A long wave of 6,400 has been due by 8:10, and six minutes of a short one at 960 a minute.
  expect tab.texts(role(:timer)) == ["8:10"]
  expect tab.texts(css(".tally li"))[0] == "47,840 to start"
  draw(tab)
  expect colors_along(tab, 3.3, 12, 3.7, 12).any(is_held) and is_warm(color_at(tab, 2, 12))
}

test "the timeline and the sidebar show the wait behind a narrowed start line" {
  set_time_limit(6m)
  tab = open_world()
  paint(tab, 5, (4.4, 12), (4.6, 12))
  tab.click("Wave D")
  expect tab.texts(css(".waves small")) == ["It waits for the wave in front until 8:32."]

  await_forecast(tab)
  left = tab.bounding_box(css(".start-line.long")).x
  minute = (tab.bounding_box(css(".hour", text: "9:00")).x - left) / 60.0
  wave = tab.bounding_box(css(".start-line.long .wave", text: "D"))
  expect ((wave.x - left) / minute).round() == 32.0 and (wave.width / minute).round() == 32.0
}

fn seconds_in(stopwatch: Str) -> Int {
  var seconds = 0
  for part in stopwatch.split(':') {
    seconds = seconds * 60 + (part.to_int() else panic("digits"))
  }

  seconds
}

test "a runner who is followed out of a jam finishes in their free time plus their delay" {
  set_time_limit(10m)
  tab = open_world()
  play_until(tab, "8:36")
  follow_runner_at(tab, 9, 3)
  expect distance_from(tab, css(".followed"), point_of(tab, 9, 3)) < 3.0
  expect tab.count(css(".note.runner.short")) == 1 and tab.is_visible("At best")

  // The race that's watched ends when the forecast said that it would.
  tab.type("Time", "180")
  wait(30s)
  expect tab.texts(role(:timer)) == ["10:36"] and tab.texts(css(".results dd"))[2] == "10:36"
  expect tab.texts(css(".tally li")) == ["0 to start", "0 running", "0 held up", "60,000 finished"]
  expect tab.is_visible("Finished in") and tab.has_text(css(".note.runner"), "gone 5.0 km")
  times = tab.texts(css(".note.runner dd")).map(text => seconds_in(text.replace("+ ", "")))
  expect times[1] > 60 and times[0] + times[1] == times[2]

  tab.click("Stop following")
  expect tab.count(css(".followed")) == 0
}

test "after a change, the forecast's worst place is where the map's race loses that much time" {
  set_time_limit(10m)
  tab = open_world()
  tab.type("Plan", "Everyone at once")
  paint(tab, 15, (4.4, 12), (4.6, 12))
  var plan = Preset.mass_start.plan()
  plan.widths[plan.streets(:long)[0]] = 15
  modeled = model(plan)

  tab.type("Time", "180")
  wait(40s)
  expect figures(tab) == modeled.figures()
  expect bottlenecks(tab) == modeled.bottlenecks() and queues(tab) == modeled.troubles()
  expect tab.texts(role(:timer)) == [modeled.figures()[2]]

  worst = modeled.streets[0]
  tab.click("Show {worst.street}")
  tab.hover(css("#map"))
  wait(200ms)
  expect tab.texts(css(".note.stretch span"))[1]
    == "{worst.on_worst_stretch / 3600} h lost here so far."
}

test "the clock runs at the chosen speed, and stops when it's paused" {
  set_time_limit(6m)
  tab = open_world()
  wait(3s)
  expect tab.texts(role(:timer)) == ["8:00"]

  tab.click("Play")
  wait(5s)
  expect tab.texts(role(:timer)) == ["8:02"]

  tab.click("120×")
  wait(2s)
  expect tab.texts(role(:timer)) == ["8:06"]
}

test "the timeline moves the race forward and back" {
  set_time_limit(6m)
  tab = open_world()
  tab.type("Time", "12")
  expect becomes_true(10s, () => tab.texts(role(:timer)) == ["8:12"])
  tab.type("Time", "5")
  wait(3s)
  expect tab.texts(role(:timer)) == ["8:05"]
}

test "the race is drawn again after the GPU is lost" {
  set_time_limit(6m)
  tab = open_world()
  play_until(tab, "8:02")
  tab.lose_gpu(1s)
  wait(4s)
  draw(tab)
  expect tab.texts(role(:timer)) == ["8:02"] and colors_along(tab, 4.5, 12, 4.7, 12).any(is_warm)
}

test "the map zooms in and out" {
  set_time_limit(6m)
  tab = open_world()
  tab.click("Zoom in")
  tab.click("Zoom in")
  draw(tab)
  expect is_water(color_at(tab, 10, 7.5))

  tab.click("Show all")
  draw(tab)
  expect not is_water(color_at(tab, 10, 7.5))
}

test "the signposts stand by their kilometers, and move with the map" {
  set_time_limit(6m)
  tab = open_world()
  (signpost, (x, y)) = (css(".kilometer.short", text: "2"), point_of(tab, 10.9, 4.4))
  expect distance_from(tab, signpost, (x, y)) < 12.0

  tab.point_at(css("#map"), x, y)
  tab.scroll_by(css("#map"), 0.0, -400.0)
  zoomed = tab.bounding_box(signpost)
  tab.point_at(css("#map"), 20.0, 300.0)
  tab.pointer_down()
  tab.point_at(css("#map"), 50.0, 320.0)
  tab.pointer_up()
  moved = tab.bounding_box(signpost)
  expect ((moved.x - zoomed.x).round(), (moved.y - zoomed.y).round()) == (30.0, 20.0)
  expect tab.is_disabled("Undo")
}

test "choosing a troubled street shows it" {
  set_time_limit(6m)
  tab = open_world()
  await_forecast(tab)
  expect queues(tab).size == 3
  tab.click("Show Castle Street")
  tab.hover(css("#map"))
  wait(200ms)
  expect tab.texts(css(".note.stretch b")) == ["Castle Street, 16 m wide"]
}

test "a second finger turns a pull into a pinch" {
  set_time_limit(6m)
  tab = open_world()
  ((x, y), (to_x, to_y)) = (point_of(tab, 6, 14), point_of(tab, 4, 15))
  tab.finger_down(css("#map"), x, y)
  tab.finger_move(css("#map"), to_x, to_y)
  expect tab.is_visible("Long race, 9.8 km")

  tab.finger_down(css("#map"), to_x + 50.0, to_y, finger: 2)
  tab.finger_move(css("#map"), to_x + 150.0, to_y, finger: 2)
  tab.finger_up(2)
  tab.finger_up()
  expect tab.is_disabled("Undo") and tab.is_enabled("Zoom out")
}

test "the keys play, undo and cancel a drag" {
  set_time_limit(6m)
  tab = open_world()
  tab.press("p")
  expect tab.is_visible("Pause")

  drag(tab, (6, 14), (4, 15))
  expect tab.is_visible("Long race, 9.8 km")
  tab.press("escape")
  tab.pointer_up()
  expect tab.is_visible("Long race, 9.5 km") and tab.is_disabled("Undo")

  tab.type("Plan", "Well spaced")
  tab.press_in(css("#map"), "ctrl+z")
  expect tab.value("Plan") == "first_draft"
}

test "a pull that a key has cancelled doesn't turn into a pan" {
  set_time_limit(6m)
  tab = open_world()
  tab.click("Zoom in")
  map = css("#map")
  before = landmark(tab)

  // The course runs just under its signpost.
  (signpost, frame) = (tab.bounding_box(css(".kilometer.short", text: "2")), tab.bounding_box(map))
  (x, y) = (signpost.x - frame.x, signpost.y - frame.y + 30.0)
  for key in ["escape", "ctrl+z", "ctrl+shift+z"] {
    tab.point_at(map, x, y)
    tab.pointer_down()
    tab.point_at(map, x, y - 60.0)
    expect tab.count(css(".handle")) == 1
    tab.press(key)
    tab.point_at(map, x + 150.0, y - 60.0)
    tab.pointer_up()
    wait(200ms)
    expect landmark(tab) == before and tab.count(css(".followed")) == 0
    expect tab.value("Plan") == "first_draft" and tab.is_disabled("Undo")
  }

  tab.point_at(map, 20.0, 300.0)
  tab.pointer_down()
  tab.point_at(map, 50.0, 320.0)
  tab.pointer_up()
  moved = landmark(tab)
  expect ((moved.x - before.x).round(), (moved.y - before.y).round()) == (30.0, 20.0)
}

test "Escape cancels a wave's drag without losing the runner who is followed" {
  set_time_limit(6m)
  tab = open_world()
  follow_runner_at(tab, 3.2, 12)
  tab.hover(css(".start-line.long .wave", text: "A"))
  tab.pointer_down()
  tab.press("escape")
  tab.pointer_up()
  expect tab.count(css(".followed")) == 1

  tab.press("escape")
  expect tab.count(css(".followed")) == 0
}

test "the page fits a phone" {
  set_time_limit(6m)
  tab = open_world()
  tab.resize(390, 800)
  draw(tab)
  expect not tab.overflows_horizontally(css("html")) and is_warm(color_at(tab, 3.2, 12))
}

test "random use of the controls breaks nothing" {
  set_time_limit(10m)
  open_world().run_random_steps(25)
}

test "a browser without a GPU is told so" {
  expect open_tab("/").is_visible("This page needs WebGPU.")
}
