import test_tabs { BrowserTab, css, role, wait }
import ./driver { distance_from, follow_runner_at, open_world, play_until, point_of }

with test_tabs

fn seconds_in(stopwatch: Str) -> Int {
  var seconds = 0
  for part in stopwatch.split(':') {
    seconds = seconds * 60 + (part.to_int() else panic("digits"))
  }

  seconds
}

test "a runner who is followed out of a jam finishes in their free time plus their delay" {
  set_time_limit(10m)
  tab = open_world()
  play_until(tab, "8:36")
  follow_runner_at(tab, 9, 3)
  expect distance_from(tab, css(".followed"), point_of(tab, 9, 3)) < 3.0
  expect tab.count(css(".note.runner.short")) == 1 and tab.is_visible("At best")

  // The race that's watched ends when the forecast said that it would.
  tab.type("Time", "180")
  wait(30s)
  expect tab.texts(role(:timer)) == ["10:36"] and tab.texts(css(".results dd"))[2] == "10:36"
  expect tab.texts(css(".tally li")) == ["0 to start", "0 running", "0 held up", "60,000 finished"]
  expect tab.is_visible("Finished in") and tab.has_text(css(".note.runner"), "gone 5.0 km")
  times = tab.texts(css(".note.runner dd")).map(text => seconds_in(text.replace("+ ", "")))
  expect times[1] > 60 and times[0] + times[1] == times[2]

  tab.click("Stop following")
  expect tab.count(css(".followed")) == 0
}

// The card's number and wave, the runner's pace, and their free-running time.
fn card(tab: BrowserTab) -> List<Text> {
  wait(200ms)
  tab.texts(css(".note.runner :is(b, span, dd:first-of-type)"))
}

test "the brush picks a runner in a pen, who is still the same person in another plan" {
  set_time_limit(6m)
  tab = open_world()
  tab.click("Paint widths")
  follow_runner_at(tab, 3.2, 12)
  before = card(tab)
  expect tab.is_disabled("Undo") and before.size == 3 and before[0].ends_with(", wave B")

  tab.type("Plan", "Everyone at once")
  expect card(tab) == before.map(line => line.replace("wave B", "wave A"))
  tab.click("Undo")
  expect card(tab) == before
}

test "a runner is still followed after a zoom, but not once the map is dragged" {
  set_time_limit(6m)
  tab = open_world()
  follow_runner_at(tab, 3.2, 12)
  tab.click("Zoom in")
  tab.scroll_by(css("#map"), 0.0, -100.0)
  wait(200ms)
  expect tab.count(css(".followed")) == 1

  tab.point_at(css("#map"), 50.0, 300.0)
  tab.pointer_down()
  tab.point_at(css("#map"), 20.0, 320.0)
  tab.pointer_up()
  wait(200ms)
  expect tab.count(css(".followed")) == 0
  expect tab.value("Plan") == "first_draft" and tab.is_disabled("Undo")
}
