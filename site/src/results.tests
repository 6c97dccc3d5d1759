import test_tabs { BrowserTab, becomes_true, css, open_tab, role, wait }
import ./driver {
  average_delay, await_clock, await_forecast, bottlenecks, fare_of, figures, follow_runner_at,
  marked, middle_of, open_on, open_world, paint, queue_at, queues,
}
import ./keeper
import ./model { model }
import ./plan { Preset }
import ./sample_plans { first_bottlenecks, unhindered_plan }
import ./track { Course, Width }
import ./waves

with test_tabs

test "the forecast gives the plan's figures, and says how a change compares" {
  set_time_limit(6m)
  tab = open_tab("/")
  await_forecast(tab)
  expect tab.texts(css(".results dd")) == ["5:40", "18%", "10:36", "3:27", "7:16"]
  expect tab.texts(css(".results dt"))[3..] == ["Average wait to start", "Longest wait"]
  expect queues(tab)
    == ["College Avenue 1,678 h lost", "High Street 1,484 h lost", "Castle Street 1,213 h lost"]

  tab.type("Plan", "Well spaced")
  await_forecast(tab)
  expect tab.count(css(".results small")) == 1
  expect tab.texts(css(".results dd")) == ["0:50 4:50 less", "51%", "11:08", "3:27", "7:16"]
}

test "each preset's figures are a plain model's, even if it's chosen in the middle of a forecast" {
  set_time_limit(10m)
  preset = each(Preset.all)
  tab = open_tab("/")
  tab.type("Plan", if preset == :mass_start { "Well spaced" } else { "Everyone at once" })
  wait(100ms)
  expect tab.attribute(css(".results"), "aria-busy") == "true"
  tab.type("Plan", preset.title)

  modeled = model(preset.plan())
  expect figures(tab) == modeled.figures()
  expect bottlenecks(tab) == modeled.bottlenecks()
  expect queues(tab) == modeled.queues()
  for course in Course.all {
    for index, wave in preset.plan().waves(course).list {
      expect fare_of(tab, course, waves.letter(index)) == [modeled.fare(course, index, wave.size)]
    }
  }
}

test "after a change, the forecast's worst place is where the map's race loses that much time" {
  set_time_limit(10m)
  tab = open_world()
  tab.type("Plan", "Everyone at once")
  paint(tab, 15, (4.4, 12), (4.6, 12))
  var plan = Preset.mass_start.plan()
  plan.widths[plan.blocks(:long)[0]] = 15
  modeled = model(plan)

  tab.type("Time", "180")
  wait(40s)
  expect figures(tab) == modeled.figures()
  expect bottlenecks(tab) == modeled.bottlenecks() and queues(tab) == modeled.queues()
  expect tab.texts(role(:timer)) == [modeled.figures()[2]]

  worst = modeled.streets[0]
  tab.click("Show {worst.street}")
  tab.hover(css("#map"))
  wait(200ms)
  expect tab.texts(css(".note.stretch span"))[1]
    == "{worst.on_worst_stretch / 3600} h lost here so far."
}

test "the waits dim and change with the other figures" {
  set_time_limit(6m)
  tab = open_with_first_streets(:first_draft, 24, 24)
  before = tab.texts(css(".results dd"))
  tab.type("Plan", "Everyone at once")
  expect tab.texts(css(".results[aria-busy=true] dd")) == before
  expect becomes_true(10s, () => tab.texts(css(".results[aria-busy=true] dd")) != before)
  expect tab.texts(css(".results[aria-busy=false] dd"))[3..] == ["15:40", "33:18"]
}

// Opens a preset with its first streets this wide, and waits for its forecast.
fn open_with_first_streets(preset: Preset, long: Width, short: Width) -> BrowserTab {
  var plan = preset.plan()
  plan.widths[plan.blocks(:long)[0]] = long
  plan.widths[plan.blocks(:short)[0]] = short
  tab = open_on(plan)
  await_forecast(tab)
  tab
}

test "waiting for the wave in front is part of the wait" {
  set_time_limit(6m)
  tab = open_with_first_streets(:first_draft, 12, 24)
  expect tab.texts(css(".results dd")) is ["5:19", _, _, "7:24", "20:38"]
}

test "hours in the pen aren't delay, but show as waits that fit a phone" {
  set_time_limit(6m)
  tab = open_with_first_streets(:mass_start, 4, 4)
  expect tab.texts(css(".results dd")) is ["0:00", _, _, "1:34:08", "3:19:58"]

  tab.resize(320, 640)
  expect not tab.overflows_horizontally(css("aside"))
  expect not tab.overflows_horizontally(css(".results"))
}

test "small losses are listed to the minute" {
  set_time_limit(6m)
  tab = open_with_first_streets(:mass_start, 7, 11)
  expect tab.texts(css(".results dd"))[3..] == ["45:18", "1:54:16"]
  expect queues(tab)
    == ["Abbey Lane 2 h 47 min lost", "Glovers Row 1 h 18 min lost", "Coronation Drive 12 min lost"]
}

test "the page opens on the bottlenecks, and switching lists doesn't change the plan" {
  set_time_limit(6m)
  tab = open_tab("/")
  await_forecast(tab)
  expect bottlenecks(tab) == first_bottlenecks and tab.count(css(".queues")) == 0
  expect queues(tab)[0] == "College Avenue 1,678 h lost" and bottlenecks(tab).is_empty()
  expect tab.is_disabled("Undo") and tab.stored(:local, keeper.key) is none

  tab.click("Bottlenecks")
  tab.type("Plan", "Well spaced")
  expect bottlenecks(tab) == first_bottlenecks and tab.is_disabled("Show Old Bridge")
  await_forecast(tab)
  expect tab.is_enabled("Show Old Bridge")
    and bottlenecks(tab) == [
      "Old Bridge 432 h caused 8:39 to 9:03",
      "Abbey Lane 355 h caused 8:22 to 9:13",
      "High Street 20 h caused 8:50 to 9:04",
    ]
}

// Clicks a bottleneck's row, and gives the number held up once the race has stopped.
fn go_to_worst(tab: BrowserTab, street: Str, time: Str) -> Text {
  tab.click("Show {street}")
  await_clock(tab, time)
  wait(1s)
  expect tab.texts(role(:timer)) == [time] and tab.is_visible("Play")
  tab.texts(css(".tally .held b"))[0]
}

test "clicking a bottleneck zooms to it, and pauses the race at its worst" {
  set_time_limit(10m)
  tab = open_world()
  await_forecast(tab)
  follow_runner_at(tab, 3.2, 12)
  tab.click("Play")
  expect tab.count(css(".followed")) == 1
  expect go_to_worst(tab, "Old Bridge", "8:51") == "11,390" and tab.count(css(".followed")) == 0
  tab.hover(css("#map"))
  wait(200ms)
  expect tab.texts(css(".note.stretch b")) == ["Old Bridge, 14 m wide"]

  tab.click("Show all")
  for row in [1.5, 2.5, 3.5, 4.5] {
    expect queue_at(tab, 9, F32(row)) == ["This queue is for Old Bridge."]
  }

  expect queue_at(tab, 9.5, 14) == []
  expect go_to_worst(tab, "Abbey Lane", "9:12") == "5,004"
  tab.click("Show all")
  expect queue_at(tab, 15, 8.5) == ["This queue is for Abbey Lane."]
  expect go_to_worst(tab, "Old Bridge", "8:51") == "11,390"
}

test "choosing a street from the queues shows it" {
  set_time_limit(6m)
  tab = open_world()
  await_forecast(tab)
  expect queues(tab).size == 3
  tab.click("Show Castle Street")
  tab.hover(css("#map"))
  wait(200ms)
  expect tab.texts(css(".note.stretch b")) == ["Castle Street, 16 m wide"]
}

// Scrolls a narrow window to its end, where the lists are in sight and the map isn't.
fn scroll_past_map(tab: BrowserTab) {
  tab.hover(css(".legend p"))
  box = tab.bounding_box(css("#map"))
  expect box.y + box.height <= 0.0
}

fn shows_whole_map(tab: BrowserTab, window_height: F64) -> Bool {
  box = tab.bounding_box(css("#map"))
  box.y >= 0.0 and box.y + box.height <= window_height
}

test "on a phone, tapping a row in either list brings the whole map into view" {
  set_time_limit(10m)
  tab = open_world()
  tab.resize(360, 740)
  await_forecast(tab)
  scroll_past_map(tab)
  tab.tap("Show Abbey Lane")
  expect shows_whole_map(tab, 740.0) and tab.is_enabled("Zoom out")
  await_clock(tab, "9:12")
  wait(1s)
  expect tab.texts(role(:timer)) == ["9:12"] and tab.is_visible("Play")

  // Abbey Lane's mark is the second, and is in the middle of the map.
  (x, y) = middle_of(tab, tab.bounding_boxes(css(".mark"))[1])
  frame = tab.bounding_box(css("#map"))
  expect (x - frame.width / 2.0).abs() < 1.0 and (y - frame.height / 2.0).abs() < 1.0

  scroll_past_map(tab)
  tab.tap("Queues")
  expect not shows_whole_map(tab, 740.0)
  tab.tap("Show College Avenue")
  expect shows_whole_map(tab, 740.0)
}

test "a map that's partly in view comes all the way, each time, but not during a drag" {
  set_time_limit(6m)
  tab = open_tab("/")
  tab.resize(360, 740)
  await_forecast(tab)
  tab.click("Queues")
  for _ in 0..2 {
    tab.hover("Show College Avenue")
    box = tab.bounding_box(css("#map"))
    expect -box.height < box.y < 0.0
    tab.press_in("Show College Avenue", "enter")
    expect shows_whole_map(tab, 740.0)
  }

  tab.hover(css(".start-line.long .wave", text: "A"))
  tab.pointer_down()
  tab.focus("Show College Avenue")
  timeline = tab.bounding_box(css(".timeline"))
  tab.press("enter")
  expect tab.bounding_box(css(".timeline")) == timeline and not shows_whole_map(tab, 740.0)
}

test "where the map is in view, choosing a row scrolls neither the page nor the sidebar" {
  set_time_limit(6m)
  tab = open_tab("/")
  tab.resize(1280, 800)
  await_forecast(tab)
  for is_scrolled in [false, true] {
    if is_scrolled { tab.hover(css(".legend p")) }
    (frame, heading) = (tab.bounding_box(css("#map")), tab.bounding_box(css("h1")))
    expect (heading.y < 0.0) == is_scrolled
    for (list, street) in [("Bottlenecks", "Abbey Lane"), ("Queues", "College Avenue")] {
      tab.click(list)
      tab.click("Show {street}")
      expect tab.bounding_box(css("#map")) == frame and tab.bounding_box(css("h1")) == heading
    }
  }
}

test "widening a bottleneck can just move its jam further on" {
  set_time_limit(6m)
  tab = open_world()
  paint(tab, 24, (11.8, 5), (12.2, 5))
  expect average_delay(tab) == "5:52"
  expect bottlenecks(tab) == [
    "Abbey Lane 4,306 h caused 8:33 to 9:20",
    "High Street 971 h caused 8:32 to 9:14",
    "Castle Street 348 h caused 8:45 to 8:49",
  ]

  // Abbey Lane is only on the short course.
  expect fare_of(tab, :long, "A") == ["Average delay 9:59. Biggest cause: Abbey Lane."]
}

test "a pinched street heads the list, with the time that's lost in the pen" {
  set_time_limit(10m)
  tab = open_world()
  paint(tab, 4, (11.8, 5), (12.2, 5))
  await_forecast(tab)
  expect bottlenecks(tab)[0] == "Old Bridge 76,535 h caused 8:29 to 11:28"
  expect bottlenecks(tab)[1].starts_with("Orchard Road 5 h 37 min caused ")

  tab.click("Undo")
  paint(tab, 4, (6, 12.4), (6, 12.6))
  await_forecast(tab)
  expect bottlenecks(tab)[0] == "Foundry Street 12,168 h caused 8:05 to 9:35"
}

test "a plan that holds nobody up says so" {
  set_time_limit(6m)
  tab = open_on(unhindered_plan())
  await_forecast(tab)
  expect tab.is_visible("Nobody is held up.") and bottlenecks(tab).is_empty()
  expect marked(tab).is_empty()
  for course in Course.all { expect fare_of(tab, course, "A") == ["Never held up."] }
  expect queues(tab).is_empty() and not tab.is_visible("Nobody is held up.")
}
