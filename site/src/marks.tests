import test_tabs { BrowserTab, css, wait }
import ./driver {
  average_delay, await_forecast, bottlenecks, figures, kept_plan, mark_of, marked, open_world,
  point_of, store_plan, street_at,
}
import ./plan { Plan, Preset }
import ./sample_routes { block_between, doubling_back }

type Across = Int where 0 <= it <= 320
type Down = Int where 0 <= it <= 80

test "names never cover each other, or go over a phone's edges" (points: [(Across, Down); 3]) {
  names = place_names(points.map(it => (F64(it.0), F64(it.1))), 320.0)
  for k, name in names {
    expect 0.0 <= name.left() <= 320.0 - name_width and name.y >= name_height / 2.0
    for other in names[..k] {
      expect (name.left() - other.left()).abs() >= name_width
        or (name.y - other.y).abs() >= name_height
    }
  }
}

test "the listed bottlenecks are marked where they are, but not while the queues are showing"
    with test_tabs {
  set_time_limit(6m)
  tab = open_world()
  await_forecast(tab)
  expect marked(tab) == ["Old Bridge", "Abbey Lane", "Glovers Row"]
  ((x, y), (west, east)) =
    (mark_of(tab, "Old Bridge"), (point_of(tab, 11, 5), point_of(tab, 13, 5)))
  expect west.0 < x < east.0 and (y - west.1).abs() < 8.0

  tab.click("Queues")
  expect marked(tab).is_empty()
  tab.click("Bottlenecks")
  tab.resize(320, 640)
  wait(200ms)
  names = tab.bounding_boxes(css(".mark-name"))
  expect names.size == 3 and names.all(name => 0.0 <= name.x <= 320.0 - name.width)
}

test "a course can be dragged or painted, and a runner picked, through a mark" with test_tabs {
  set_time_limit(10m)
  tab = open_world()
  tab.type("Time", "30")
  wait(8s)
  await_forecast(tab)
  (x, y) = mark_of(tab, "Old Bridge")
  for tool in ["Paint widths", "Drag routes"] {
    tab.click(tool)
    tab.point_at(css("#map"), x, y)
    tab.pointer_down()
    expect tab.count(css(".handle, .brush")) == 1 and marked(tab).is_empty()
    if tool == "Paint widths" { tab.press("escape") }
    tab.pointer_up()
    wait(200ms)
    expect marked(tab).size == 3
  }

  expect tab.count(css(".followed")) == 1
}

// A preset, with the block between these two junctions 24 m wide.
fn widened(preset: Preset, from: (Int, Int), to: (Int, Int)) -> Plan {
  var plan = preset.plan()
  plan.widths[block_between(from, to)] = 24
  plan
}

// Clicks a street's mark with the brush, and gives what the card said there beforehand.
fn paint_mark(tab: BrowserTab, street: Str) -> List<Text> {
  await_forecast(tab)
  tab.click("Paint widths")
  (x, y) = mark_of(tab, street)
  tab.point_at(css("#map"), x, y)
  wait(200ms)
  card = tab.texts(css(".note.stretch b"))
  tab.pointer_down()
  tab.pointer_up()
  card
}

test "the brush on Abbey Lane's mark widens Abbey Lane, and the card there names it"
    with test_tabs {
  set_time_limit(10m)
  (preset, delay) =
    each((Preset.first_draft, "5:31"), (Preset.mass_start, "7:46"), (Preset.well_spaced, "0:46"))
  tab = open_world()
  tab.type("Plan", preset.title)
  expect paint_mark(tab, "Abbey Lane") == ["Abbey Lane, 8 m wide"]
  expect kept_plan(tab) == widened(preset, (17, 10), (17, 9)) and average_delay(tab) == delay
}

test "three clicks on the first bottleneck's mark follow the jam from street to street"
    with test_tabs {
  set_time_limit(10m)
  tab = open_world()
  expect average_delay(tab) == "5:40"

  var plan = Preset.first_draft.plan()
  for (from, to, delay) in [
    ((11, 5), (13, 5), "5:52"),
    ((17, 10), (17, 9), "4:41"),
    ((17, 9), (17, 8), "4:17"),
  ] {
    _ = paint_mark(tab, marked(tab)[0])
    plan.widths[block_between(from, to)] = 24
    expect kept_plan(tab) == plan and average_delay(tab) == delay
  }

  expect figures(tab)[1] == "28%"
  expect bottlenecks(tab)[0] == "Glovers Row 1,937 h caused 8:38 to 9:26"
}

test "the brush finds a mark's street after its row has zoomed there" with test_tabs {
  set_time_limit(10m)
  tab = open_world()
  await_forecast(tab)
  tab.click("Show Abbey Lane")
  expect paint_mark(tab, "Abbey Lane") == ["Abbey Lane, 8 m wide"]
  expect kept_plan(tab) == widened(:first_draft, (17, 10), (17, 9))
}

test "on a phone, a tap of the brush on a mark widens its street" with test_tabs {
  set_time_limit(10m)
  tab = open_world(has_touch_screen: true)
  tab.resize(360, 740)
  await_forecast(tab)
  tab.tap("Paint widths")
  (x, y) = mark_of(tab, "Abbey Lane")
  tab.finger_down(css("#map"), x, y)
  tab.finger_up()
  expect kept_plan(tab) == widened(:first_draft, (17, 10), (17, 9)) and average_delay(tab) == "5:31"
}

test "the brush on a mark widens one block, even where the races merge or part" with test_tabs {
  set_time_limit(10m)
  (preset, street, from, to, delay) = each(
    (Preset.well_spaced, "High Street", (9, 5), (10, 5), "0:51"),
    (Preset.first_draft, "Old Bridge", (11, 5), (13, 5), "5:52"),
    (Preset.first_draft, "Glovers Row", (19, 6), (20, 6), "5:35"),
  )
  tab = open_world()
  tab.type("Plan", preset.title)
  expect paint_mark(tab, street).map(card => Text(card.cut(',').0)) == [street]
  expect kept_plan(tab) == widened(preset, from, to) and average_delay(tab) == delay
}

test "the brush on a mark widens a narrow street that a wide boulevard is drawn over"
    with test_tabs {
  set_time_limit(10m)
  var plan = Plan { ..Preset.well_spaced.plan(), routes: doubling_back() }
  plan.widths.fill(24)
  plan.widths[block_between((21, 4), (22, 4))] = 4
  tab = open_world()
  store_plan(tab, plan)
  expect street_at(tab, 21.5, 4) == "Bell Street, 4 m wide"
  expect paint_mark(tab, "Bell Street") == ["Bell Street, 4 m wide"]
  expect kept_plan(tab).widths.all(width => width == 24)
}
