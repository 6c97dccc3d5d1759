import test_tabs { css }
import ./driver { drag, follow_runner_at, open_world }

with test_tabs

test "the keys play, undo and cancel a drag" {
  set_time_limit(6m)
  tab = open_world()
  tab.press("p")
  expect tab.is_visible("Pause")

  drag(tab, (6, 14), (4, 15))
  expect tab.is_visible("Long race, 9.8 km")
  tab.press("escape")
  tab.pointer_up()
  expect tab.is_visible("Long race, 9.5 km") and tab.is_disabled("Undo")

  tab.type("Plan", "Well spaced")
  tab.press_in(css("#map"), "ctrl+z")
  expect tab.value("Plan") == "first_draft"
}

test "Escape cancels a wave's drag without losing the runner who is followed" {
  set_time_limit(6m)
  tab = open_world()
  follow_runner_at(tab, 3.2, 12)
  tab.hover(css(".start-line.long .wave", text: "A"))
  tab.pointer_down()
  tab.press("escape")
  tab.pointer_up()
  expect tab.count(css(".followed")) == 1

  tab.press("escape")
  expect tab.count(css(".followed")) == 0
}
