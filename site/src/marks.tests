import test_tabs { BrowserTab, css, wait }
import ./tabs { await_forecast, marked, open_world, point_of }

type Across = Int where 0 <= it <= 320
type Down = Int where 0 <= it <= 80

test "names never cover each other, or go over a phone's edges" (points: [(Across, Down); 3]) {
  names = place_names(points.map(it => (F64(it.0), F64(it.1))), 320.0)
  for k, name in names {
    expect 0.0 <= name.left() <= 320.0 - name_width and name.y >= name_height / 2.0
    for other in names[..k] {
      expect (name.left() - other.left()).abs() >= name_width
        or (name.y - other.y).abs() >= name_height
    }
  }
}

// The point of the map that's at the middle of the first mark.
fn first_mark(tab: BrowserTab) -> (F64, F64) {
  (mark, frame) = (tab.bounding_boxes(css(".mark"))[0], tab.bounding_box(css("#map")))
  (mark.x + mark.width / 2.0 - frame.x, mark.y + mark.height / 2.0 - frame.y)
}

test "the listed bottlenecks are marked where they are, but not while the queues are showing"
    with test_tabs {
  set_time_limit(6m)
  tab = open_world()
  await_forecast(tab)
  expect marked(tab) == ["Old Bridge", "Abbey Lane", "Glovers Row"]
  ((x, y), (west, east)) = (first_mark(tab), (point_of(tab, 11, 5), point_of(tab, 13, 5)))
  expect west.0 < x < east.0 and (y - west.1).abs() < 8.0

  tab.click("Queues")
  expect marked(tab).is_empty()
  tab.click("Bottlenecks")
  tab.resize(320, 640)
  wait(200ms)
  names = tab.bounding_boxes(css(".mark-name"))
  expect names.size == 3 and names.all(name => 0.0 <= name.x <= 320.0 - name.width)
}

test "a course can be dragged or painted, and a runner picked, through a mark" with test_tabs {
  set_time_limit(10m)
  tab = open_world()
  tab.type("Time", "30")
  wait(8s)
  await_forecast(tab)
  (x, y) = first_mark(tab)
  for tool in ["Paint widths", "Drag routes"] {
    tab.click(tool)
    tab.point_at(css("#map"), x, y)
    tab.pointer_down()
    expect tab.count(css(".handle, .brush")) == 1 and marked(tab).is_empty()
    if tool == "Paint widths" { tab.press("escape") }
    tab.pointer_up()
    wait(200ms)
    expect marked(tab).size == 3
  }

  expect tab.count(css(".followed")) == 1
}
