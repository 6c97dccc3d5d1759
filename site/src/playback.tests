import test_tabs { becomes_true, css, role, wait }
import ./driver { await_clock, open_playing, open_world }

with test_tabs

test "the page opens by running ahead to 8:31, and plays on from there at 30×" {
  set_time_limit(6m)
  tab = open_playing()
  expect tab.is_visible("Pause") and tab.attribute("30×", "aria-pressed") == "true"
  await_clock(tab, "8:31", within: 10s)
  wait(5s)
  expect tab.texts(role(:timer)) == ["8:33"]
}

test "the clock stops at a plan's last finish, stays there after Undo, and then plays from 8:00" {
  set_time_limit(15m)
  tab = open_world()
  tab.type("Plan", "Well spaced")
  tab.type("Time", "147")
  await_clock(tab, "10:27", within: 60s)

  tab.type("Plan", "Everyone at once")
  expect becomes_true(60s, () => tab.texts(css(".tally li"))[3] == "60,000 finished")
  expect tab.texts(role(:timer)) == ["10:14"]

  tab.click("Undo")
  wait(1s)
  await_clock(tab, "10:14", within: 60s)
  wait(1s)
  expect tab.texts(role(:timer)) == ["10:14"]

  tab.click("Redo")
  expect becomes_true(60s, () => tab.texts(css(".tally li"))[3] == "60,000 finished")
  tab.click("Play")
  wait(200ms)
  expect tab.texts(role(:timer)) == ["8:00"] and tab.is_visible("Pause")
  await_clock(tab, "8:01")
}

test "the clock runs at the chosen speed, and stops when it's paused" {
  set_time_limit(6m)
  tab = open_world()
  wait(3s)
  expect tab.texts(role(:timer)) == ["8:00"]

  tab.click("Play")
  wait(5s)
  expect tab.texts(role(:timer)) == ["8:02"]

  tab.click("120×")
  wait(2s)
  expect tab.texts(role(:timer)) == ["8:06"]
}
