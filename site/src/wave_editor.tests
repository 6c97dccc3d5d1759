import test_tabs { css, open_tab }

with test_tabs

test "a wave can be timed, resized, split and joined, and each is one step to undo" {
  tab = open_tab("/")
  tab.click("Short race")
  tab.click("Wave B")
  expect tab.texts(css("output")) == ["8:40", "7,000"]

  tab.type("Gun", "65")
  tab.type("Runners", "9000")
  expect tab.texts(css("output")) == ["9:05", "9,000"]
  tab.click("Wave C")
  expect tab.texts(css("output")) == ["8:04", "5,000"]

  tab.click("Split in two")
  expect tab.texts(css(".field-bar button")) == ["A", "B", "C", "D", "E"]
  tab.click("Wave E")
  tab.click("Join its neighbor")
  expect tab.texts(css("output")) == ["8:14", "9,000"]

  for _ in 0..4 { tab.click("Undo") }
  expect tab.value("Plan") == "first_draft" and tab.is_disabled("Undo")
  tab.click("Redo")
  tab.click("Wave B")
  expect tab.texts(css("output")) == ["9:05", "7,000"]
}

test "a wave says when it has to wait for the one in front" {
  tab = open_tab("/")
  expect tab.count(css(".waves small")) == 0
  tab.type("Gun", "2")
  expect tab.texts(css(".waves small")) == ["It waits for the wave in front until 8:06."]
}

test "a mass start has one wave, which can't be joined or resized" {
  tab = open_tab("/")
  tab.click("Wave E")
  tab.type("Plan", "Everyone at once")
  expect tab.texts(css("output")) == ["8:00", "32,000"]
    and not tab.is_checked("Fill the waves by pace")
  expect tab.is_disabled("Join its neighbor") and tab.is_disabled("Runners")
}
