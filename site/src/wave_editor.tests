import test_tabs { css, open_tab }
import ./driver { await_forecast, fare_of, figures }

with test_tabs

test "a wave can be timed, resized, split and joined, and each is one step to undo" {
  tab = open_tab("/")
  tab.click("Short race")
  tab.click("Wave B")
  expect tab.texts(css("output")) == ["8:40", "7,000"]

  tab.type("Gun", "65")
  tab.type("Runners", "9000")
  expect tab.texts(css("output")) == ["9:05", "9,000"]
  tab.click("Wave C")
  expect tab.texts(css("output")) == ["8:04", "5,000"]

  tab.click("Split in two")
  expect tab.texts(css(".field-bar button")) == ["A", "B", "C", "D", "E"]
  tab.click("Wave E")
  tab.click("Join its neighbor")
  expect tab.texts(css("output")) == ["8:14", "9,000"]

  for _ in 0..4 { tab.click("Undo") }
  expect tab.value("Plan") == "first_draft" and tab.is_disabled("Undo")
  tab.click("Redo")
  tab.click("Wave B")
  expect tab.texts(css("output")) == ["9:05", "7,000"]
}

test "a split keeps its wave chosen, and makes no gun after 10:00 and no seventh wave" {
  set_time_limit(6m)
  tab = open_tab("/")
  tab.click("Wave E")
  tab.type("Gun", "115")
  tab.click("Split in two")
  expect tab.texts(css(".field-bar [aria-pressed=true]")) == ["E"]
  expect tab.texts(css("output")) == ["9:55", "3,400"] and tab.is_disabled("Split in two")

  tab.click("Wave F")
  expect tab.texts(css("output")) == ["10:00", "3,000"]
  expect figures(tab) == ["5:40", "18%", "11:47", "3:17", "7:16"]
}

test "a wave says when it has to wait for the one in front" {
  tab = open_tab("/")
  expect tab.count(css(".waves small")) == 0
  tab.type("Gun", "2")
  expect tab.texts(css(".waves small")) == ["It waits for the wave in front until 8:06."]
}

test "a mass start has one wave, which can't be joined or resized" {
  tab = open_tab("/")
  tab.click("Wave E")
  tab.type("Plan", "Everyone at once")
  expect tab.texts(css("output")) == ["8:00", "32,000"]
    and not tab.is_checked("Fill the waves by pace")
  expect tab.is_disabled("Join its neighbor") and tab.is_disabled("Runners")
}

test "a slider is moved by the keyboard or a finger, and each move is one step to undo" {
  set_time_limit(6m)
  tab = open_tab("/")
  for _ in 0..2 { tab.press_in("Gun", "right") }
  box = tab.bounding_box("Gun")
  tab.finger_down("Gun", box.width / 4.0, box.height / 2.0)
  tab.finger_move("Gun", box.width, box.height / 2.0)
  tab.finger_up()

  for gun in ["10:00", "8:24", "8:23"] {
    expect tab.texts(css("output"))[0] == gun
    tab.press("ctrl+z")
  }

  expect tab.value("Plan") == "first_draft" and tab.is_disabled("Undo")
}

test "a slider's drag ends when it's let go, even off the slider or back where it began" {
  set_time_limit(6m)
  tab = open_tab("/")
  tab.type("Plan", "Everyone at once")
  for x in [-40.0, 400.0] {
    tab.point_at("Gun", 4.0, 12.0)
    tab.pointer_down()
    tab.point_at("Gun", 60.0, 12.0)
    tab.point_at("Gun", x, -100.0)
    tab.pointer_up()
    tab.press("ctrl+z")
    expect tab.value("Plan") == if x < 0.0 { "first_draft" } else { "mass_start" }
    tab.press("ctrl+shift+z")
  }

  expect tab.texts(css("output"))[0] == "10:00"
}

test "pressing a disabled slider doesn't begin a drag" {
  set_time_limit(6m)
  tab = open_tab("/")
  tab.type("Plan", "Everyone at once")
  (slider, aside) = (tab.bounding_box("Runners"), tab.bounding_box(css("aside")))
  tab.point_at(css("aside"), slider.x - aside.x + 40.0, slider.y - aside.y + 12.0)
  tab.pointer_down()
  tab.point_at(css("aside"), 20.0, 20.0)
  tab.pointer_up()
  tab.press("ctrl+z")
  expect tab.value("Plan") == "first_draft"
}

test "beginning a drag of one slider cancels the drag of the other for good" {
  set_time_limit(6m)
  tab = open_tab("/")
  box = tab.bounding_box("Gun")
  tab.finger_down("Gun", box.width * 0.2, box.height / 2.0)
  tab.finger_move("Gun", box.width * 0.5, box.height / 2.0)
  tab.point_at("Runners", box.width * 0.5, box.height / 2.0)
  tab.pointer_down()
  tab.finger_move("Gun", box.width, box.height / 2.0)
  tab.finger_up()
  tab.point_at("Runners", box.width, box.height / 2.0)
  tab.pointer_up()
  expect tab.texts(css("output")) == ["8:22", "11,800"]

  tab.click("Undo")
  expect tab.value("Plan") == "first_draft"
}

test "a slider's drag doesn't go on to a wave that's chosen in the middle of it" {
  set_time_limit(6m)
  tab = open_tab("/")
  box = tab.bounding_box("Gun")
  tab.point_at("Gun", box.width * 0.2, box.height / 2.0)
  tab.pointer_down()
  tab.point_at("Gun", box.width * 0.5, box.height / 2.0)
  tab.tap(each("Wave B", "Short race"))
  tab.point_at("Gun", box.width * 0.8, box.height / 2.0)
  tab.pointer_up()
  expect tab.value("Plan") == "first_draft" and tab.is_disabled("Undo")
}

test "the chosen wave has its average delay and its biggest cause" {
  set_time_limit(6m)
  tab = open_tab("/")
  await_forecast(tab)
  expect fare_of(tab, :long, "A") == ["Average delay 7:12. Biggest cause: Old Bridge."]
  expect fare_of(tab, :long, "E") == ["Average delay 0:00. Biggest cause: Harbor Road."]
  expect fare_of(tab, :short, "A") == ["Average delay 16:06. Biggest cause: Old Bridge."]
  expect fare_of(tab, :short, "C") == ["Average delay 1:20. Biggest cause: Abbey Lane."]

  tab.type("Plan", "Well spaced")
  await_forecast(tab)
  expect fare_of(tab, :long, "C") == ["Never held up."]
}
