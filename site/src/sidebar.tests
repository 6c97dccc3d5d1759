// The sidebar's layout, and that its advice is never of another plan.
import test_tabs { BrowserTab, becomes_true, css, open_blank_tab, role, wait }
import ./driver { await_forecast, bottlenecks, drag, marked, open_world, store_plan }
import ./sample_plans { first_bottlenecks, unhindered_plan }

with test_tabs

fn has_first_advice(tab: BrowserTab) -> Bool {
  marked(tab) == ["Old Bridge", "Abbey Lane", "Glovers Row"]
    and tab.texts(css(".fare")) == ["Average delay 7:12. Biggest cause: Old Bridge."]
    and bottlenecks(tab) == first_bottlenecks
    and tab.count(css(".bottlenecks button:enabled")) == 3
}

fn has_no_advice(tab: BrowserTab) -> Bool {
  tab.count(css(".mark, .mark-name, .fare, .bottlenecks button:enabled")) == 0
}

test "advice goes while a slider is dragged, and until a change's forecast is done" {
  set_time_limit(10m)
  tab = open_world()
  await_forecast(tab)
  slider = tab.bounding_box("Gun")
  tab.point_at("Gun", slider.width * 0.2, slider.height / 2.0)
  tab.pointer_down()
  tab.point_at("Gun", slider.width * 0.6, slider.height / 2.0)
  expect has_no_advice(tab) and tab.bounding_box("Gun") == slider

  (row, aside) = (tab.bounding_box("Show Old Bridge"), tab.bounding_box(css("aside")))
  tab.finger_down(css("aside"), row.x - aside.x + 20.0, row.y - aside.y + 10.0)
  tab.finger_up()
  wait(1s)
  expect tab.texts(role(:timer)) == ["8:00"] and tab.is_disabled("Zoom out") and has_no_advice(tab)

  tab.press("escape")
  expect has_first_advice(tab)
  tab.pointer_up()

  // There's no moment at which the new waves have the old ones' figures.
  always(
    () => tab.count(css(".field-bar button")) == 5
      or has_no_advice(tab)
      or bottlenecks(tab) != first_bottlenecks,
    () => {
      tab.click("Split in two")
      for letter in ["A", "B", "F"] { tab.click("Wave {letter}") }
      expect has_no_advice(tab)
        and tab.count(css(".results[aria-busy=true] .bottlenecks button")) == 3
      await_forecast(tab)
    },
  )

  expect tab.count(css(".fare")) == 1 and marked(tab).size == 3
}

test "advice goes while a course or a wave is dragged, but not while the map is" {
  set_time_limit(10m)
  tab = open_world()
  await_forecast(tab)
  drag(tab, (6, 14), (4, 15))
  expect has_no_advice(tab)
  tab.press("escape")
  tab.pointer_up()
  expect has_first_advice(tab)

  tab.hover(css(".start-line.long .wave", text: "A"))
  tab.pointer_down()
  expect has_no_advice(tab)
  tab.pointer_up()

  drag(tab, (2, 8), (3, 8))
  expect has_first_advice(tab)
}

test "the keys still undo after the bottleneck that has the focus goes stale" {
  set_time_limit(6m)
  tab = open_world()
  for plan in ["Well spaced", "Slowest first"] { tab.type("Plan", plan) }
  await_forecast(tab)
  tab.click("Show Old Bridge")
  for _ in 0..2 { tab.press("ctrl+z") }
  expect tab.value("Plan") == "first_draft"
}

test "no slider moves as the forecast and its notes come and go, even at the end of the page" {
  set_time_limit(10m)
  (width, is_touched) = each((1280, false), (320, true))
  tab = open_blank_tab()
  if is_touched { tab.add_touch_screen() }
  tab.resize(width, 640)
  tab.visit("/")
  tab.hover(css(".legend p"))
  slider = tab.bounding_box("Gun")
  always(
    () => tab.bounding_box("Gun") == slider,
    () => {
      await_forecast(tab)

      // This wave has to wait for the one in front, and then it doesn't.
      for gun in ["2", "60"] {
        tab.type("Gun", gun)
        expect tab.count(css(".fare")) == 0
        await_forecast(tab)
        expect tab.count(css(".wave-notes > *")) == if gun == "2" { 2 } else { 1 }
      }

      // Three rows become none.
      store_plan(tab, unhindered_plan())
      expect becomes_true(30s, () => tab.is_visible("Nobody is held up."))
    },
  )
}

test "the figures are spaced out, and the lists fit the sidebar and a phone" {
  set_time_limit(6m)
  tab = open_blank_tab()
  if each(false, true) { tab.add_touch_screen() }
  tab.visit("/")
  await_forecast(tab)
  for width in [1280, 320] {
    tab.resize(width, 640)
    (finisher, wait_title) = (
      tab.bounding_box(css("dd", text: "10:36")),
      tab.bounding_box(css("dt", text: "Longest wait")),
    )
    expect wait_title.y - (finisher.y + finisher.height) >= 8.0
    row = tab.bounding_box("Show Glovers Row")
    expect row.y + row.height < tab.bounding_box(css(".waves")).y
    expect not tab.overflows_horizontally(css("aside"))
      and not tab.overflows_horizontally(css("html"))
  }
}
