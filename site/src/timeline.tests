import test_tabs { css, open_tab }

with test_tabs

test "a wave is timed by dragging it along its start line" {
  set_time_limit(6m)
  tab = open_tab("/")
  line = css(".start-line.short")
  minute = tab.bounding_box(line).width / 180.0
  tab.point_at(line, 18.0 * minute, 9.0)
  tab.pointer_down()
  tab.point_at(line, 72.0 * minute, 9.0)
  expect tab.is_disabled("Undo")
  tab.pointer_up()

  expect tab.texts(css(".start-line.short .wave")) == ["C", "A", "B", "D"]
  expect tab.texts(css("output")) == ["9:10", "7,000"] and tab.is_enabled("Undo")
  box = tab.bounding_box(css(".start-line.short .wave", text: "D"))
  expect (box.x - tab.bounding_box(line).x - 70.0 * minute).abs() < 1.0
}
