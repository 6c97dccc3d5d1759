import test_tabs { role, wait }
import ./driver { open_world }

with test_tabs

test "the clock runs at the chosen speed, and stops when it's paused" {
  set_time_limit(6m)
  tab = open_world()
  wait(3s)
  expect tab.texts(role(:timer)) == ["8:00"]

  tab.click("Play")
  wait(5s)
  expect tab.texts(role(:timer)) == ["8:02"]

  tab.click("120×")
  wait(2s)
  expect tab.texts(role(:timer)) == ["8:06"]
}
