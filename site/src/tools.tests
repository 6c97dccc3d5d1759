import test_tabs { BrowserTab, css, open_blank_tab }
import ./driver { follow_runner_at, open_world }

with test_tabs

// Both tools, the slider and its figure lie inside the map, and nothing covers any of them.
fn expect_in_full_view(tab: BrowserTab) {
  frame = tab.bounding_box(css("#map"))
  parts = tab.bounding_boxes(css(".toolbar :is(button, input, output)"))
  others = tab.bounding_boxes(css(".note.runner, .map button:not(.toolbar *)"))
  expect parts.size == 4 and not tab.overflows_horizontally(css(".toolbar :is(button, output)"))
  for k, part in parts {
    expect frame.x <= part.x and part.x + part.width <= frame.x + frame.width
    expect frame.y <= part.y and part.y + part.height <= frame.y + frame.height
    for other in parts[..k] + others { expect not part.overlaps(other) }
  }
}

test "on a phone, the brush's width can be read and changed" {
  set_time_limit(6m)
  (width, height) = each((320, 640), (360, 740), (390, 844))
  tab = open_blank_tab()
  tab.add_touch_screen()
  tab.resize(width, height)
  tab.visit("/")
  tab.tap("Paint widths")
  expect tab.texts(css(".toolbar output")) == ["24 m"]
  expect_in_full_view(tab)

  slider = tab.bounding_box("Width")
  tab.finger_down("Width", slider.width - 8.0, slider.height / 2.0)
  tab.finger_move("Width", 1.0, slider.height / 2.0)
  tab.finger_up()
  expect tab.texts(css(".toolbar output")) == ["4 m"]
  expect_in_full_view(tab)
}

test "the tools are in full view in any window from 320 wide, even beside a runner's card" {
  set_time_limit(10m)
  tab = open_world(has_touch_screen: each(false, true))
  follow_runner_at(tab, 3.2, 12)
  tab.click("Paint widths")
  expect tab.count(css(".note.runner")) == 1

  // The sidebar comes in at 861, and takes the map's room. The last are phones on their sides.
  upright = [1920, 1280, 1120, 1024, 960, 900, 861, 860, 700, 560, 480, 440, 412, 375, 340, 320]
  for (width, height) in upright.map(it => (it, 640)) + [(932, 430), (740, 360), (640, 360)] {
    tab.resize(width, height)
    expect_in_full_view(tab)
  }
}
