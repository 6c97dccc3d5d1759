import test_tabs { BrowserTab, css, open_blank_tab, open_tab, role, wait }
import ./driver {
  average_delay, await_forecast, drag, follow_runner_at, kept_plan, landmark, lengths, open_on,
  open_world, paint, store_plan, street_at,
}
import ./plan { Plan, Preset }
import ./routes { Routes }
import ./sample_plans { plan_on, tangled_plan }
import ./sample_routes { against_usual_long, against_usual_short, pulled_apart }
import ./track { Course }

with test_tabs

// Pulls the short race to the east end of Mill Bridge, or the long one to the end of Abbey Lane.
fn pull(tab: BrowserTab, course: Course) {
  tab.click("Drag routes")
  if course == :short { drag(tab, (9, 1), (13, 2)) } else { drag(tab, (16, 14), (17, 15)) }
  tab.pointer_up()
}

fn restore(tab: BrowserTab, course: Course) {
  tab.click(course.title)
  tab.click("Usual route")
}

// The races whose tabs have the button enabled.
fn restorable(tab: BrowserTab) -> List<Course> {
  Course.all.filter(course => {
    tab.click(course.title)
    tab.is_enabled("Usual route")
  })
}

fn expect_figures(tab: BrowserTab, long: Str, short: Str, delay: Str) {
  expect lengths(tab) == ["Long race, {long} km", "Short race, {short} km"]
  expect average_delay(tab) == delay
}

test "it's disabled in every preset, even after a width is painted or a gun is moved" {
  set_time_limit(6m)
  tab = open_world()
  for preset in Preset.all {
    tab.type("Plan", preset.title)
    expect restorable(tab) == []
  }

  paint(tab, 24, (11.8, 5), (12.2, 5))
  expect tab.value("Plan") == "" and restorable(tab) == []
  tab.type("Gun", "65")
  expect restorable(tab) == []
}

test "it takes back a pull, as one step to undo and redo" {
  set_time_limit(6m)
  tab = open_world()
  pull(tab, :short)
  expect_figures(tab, "9.5", "4.7", "4:53")
  expect restorable(tab) == [:short]

  tab.click("Usual route")
  expect_figures(tab, "9.5", "5.0", "5:40")
  expect tab.value("Plan") == "first_draft" and tab.is_disabled("Usual route")
  tab.click("Undo")
  expect_figures(tab, "9.5", "4.7", "4:53")
  tab.click("Redo")
  expect_figures(tab, "9.5", "5.0", "5:40")
}

test "the other race keeps its route, and the browser keeps the change" {
  set_time_limit(6m)
  tab = open_world()
  for course in [Course.short, Course.long] { pull(tab, course) }
  expect_figures(tab, "10.4", "4.7", "6:22")
  restore(tab, :long)
  expect_figures(tab, "9.5", "4.7", "4:53")

  tab.click("Undo")
  restore(tab, :short)
  expect_figures(tab, "10.4", "5.0", "6:35")
  tab.reload()
  expect_figures(tab, "10.4", "5.0", "6:35")
}

test "the streets that a race leaves and comes back to keep their widths" {
  set_time_limit(6m)
  tab = open_world()
  paint(tab, 24, (11.8, 5), (12.2, 5))
  pull(tab, :short)
  paint(tab, 20, (11.8, 2), (12.2, 2))
  restore(tab, :short)
  expect average_delay(tab) == "5:52" and street_at(tab, 12, 5) == "Old Bridge, 24 m wide"
  expect tab.value("Plan") == "" and tab.has_text("Plan", "Your own plan")

  pull(tab, :short)
  expect street_at(tab, 12, 2) == "Mill Bridge, 20 m wide"
}

test "it works after a reload, keeps the chosen wave, and shows in another tab" {
  set_time_limit(6m)
  tab = open_world()
  tab.type("Plan", "Well spaced")
  pull(tab, :long)
  tab.reload()
  other = open_tab("/")
  expect tab.is_disabled("Undo") and other.is_visible("Long race, 10.4 km")

  tab.click("Wave C")
  tab.click("Usual route")
  expect tab.value("Plan") == "well_spaced" and average_delay(tab) == "0:50"
  expect tab.texts(css(".field-bar [aria-pressed=true]")) == ["C"]
  expect tab.texts(css(".fare")) == ["Never held up."]
  expect other.value("Plan") == "well_spaced" and other.is_disabled("Usual route")
}

test "it cancels a wave's drag for good" {
  set_time_limit(6m)
  tab = open_world()
  pull(tab, :long)
  tab.hover(css(".start-line.long .wave", text: "A"))
  tab.pointer_down()
  tab.hover(css(".start-line.long"))
  expect tab.texts(css(".slider output"))[0] != "8:22"

  tab.press_in("Usual route", "enter")
  expect tab.value("Plan") == "first_draft" and tab.texts(css(".slider output"))[0] == "8:22"
  tab.point_at(css(".start-line.long"), 700.0, 9.0)
  tab.pointer_up()
  expect tab.value("Plan") == "first_draft" and tab.texts(css(".slider output"))[0] == "8:22"
  tab.click("Undo")
  expect_figures(tab, "10.4", "5.0", "6:35")
}

test "it cancels a pull of either race, and keeps none of it" {
  set_time_limit(6m)
  tab = open_world()
  pull(tab, :long)
  before = kept_plan(tab)
  for (from, to) in [((F32(9), F32(1)), (F32(13), F32(2))), ((6, 14), (4, 15))] {
    drag(tab, from, to)
    expect lengths(tab) != ["Long race, 10.4 km", "Short race, 5.0 km"]
    tab.press_in("Usual route", "space")
    tab.hover(css("#map"))
    tab.pointer_up()
    expect tab.value("Plan") == "first_draft"
    tab.click("Undo")
    expect kept_plan(tab) == before
  }
}

test "only that race's route changes, and the keys alone do it and take it back exactly" {
  set_time_limit(6m)
  (before, course) = (plan_on(pulled_apart()), each(Course.all))
  tab = open_on(before)
  tab.click(course.title)
  tab.focus("Join its neighbor")
  tab.press("tab")
  expect tab.is_focused("Usual route")

  tab.press("enter")
  after = kept_plan(tab)
  expect after.routes.junctions(course) == Preset.first_draft.plan().routes.junctions(course)
  expect after.routes.junctions(course.other()) == before.routes.junctions(course.other())
  expect Plan { ..after, routes: before.routes } == before

  // The button has the focus, and is now disabled.
  tab.press("ctrl+z")
  expect kept_plan(tab) == before and tab.is_disabled("Undo")
}

test "the map stays where it is, and a runner who is followed still is" {
  set_time_limit(6m)
  tab = open_world()
  pull(tab, :long)
  for _ in 0..2 { tab.click("Zoom in") }
  before = landmark(tab)
  tab.click("Usual route")
  await_forecast(tab)
  expect tab.value("Plan") == "first_draft" and landmark(tab) == before

  for button in ["Undo", "Show all"] { tab.click(button) }
  follow_runner_at(tab, 3.2, 12)
  runner = tab.texts(css(".note.runner b"))
  tab.click("Usual route")
  wait(500ms)
  expect runner.size == 1 and tab.texts(css(".note.runner b")) == runner
}

fn expect_refusal(tab: BrowserTab) {
  expect tab.texts(role(:alert)) == ["On that route, the races could lock each other in."]
  expect tab.is_visible("Put both races back")
}

fn expect_no_refusal(tab: BrowserTab) {
  expect tab.count(role(:alert)) == 0 and tab.count("Put both races back") == 0
}

test "it's refused, and says why, while the other race runs against the usual route" {
  set_time_limit(6m)
  (routes, course) =
    each((against_usual_short(), Course.short), (against_usual_long(), Course.long))
  tab = open_on(plan_on(routes))
  tab.click("Fill the waves by pace")
  tab.click("Undo")
  tab.click(course.title)
  expect_no_refusal(tab)

  tab.click("Usual route")
  expect_refusal(tab)
  expect kept_plan(tab) == plan_on(routes) and tab.is_disabled("Undo") and tab.is_enabled("Redo")
  tab.click("Redo")
  expect_refusal(tab)

  tab.click(course.other().title)
  expect_no_refusal(tab)
  tab.click("Usual route")
  restore(tab, course)
  expect kept_plan(tab).routes == Routes.usual() and tab.count(role(:alert)) == 0
}

test "a refusal cancels a drag, and is forgotten once a route changes" {
  set_time_limit(6m)
  tab = open_world()
  pull(tab, :short)
  drag(tab, (9, 5), (9, 3))
  tab.pointer_up()
  before = kept_plan(tab)
  tab.hover(css(".start-line.short .wave", text: "A"))
  tab.pointer_down()
  tab.hover(css(".start-line.short"))
  expect tab.value("Gun") != "28"
  tab.press_in("Usual route", "enter")
  tab.pointer_up()
  expect_refusal(tab)
  expect tab.value("Gun") == "28" and kept_plan(tab) == before

  tab.click("Undo")
  expect_no_refusal(tab)
  tab.click("Usual route")
  expect tab.value("Plan") == "first_draft"
}

test "the button fits a phone, and its refusal comes into sight" {
  set_time_limit(6m)
  tab = open_blank_tab()
  tab.add_touch_screen()
  tab.resize(320, 640)
  store_plan(tab, plan_on(against_usual_long()))
  tab.visit("/")
  tab.hover("Usual route")
  button = tab.bounding_box("Usual route")
  expect button.y + button.height > 630.0

  tab.tap("Usual route")
  expect_refusal(tab)
  for part in [role(:alert), "Put both races back"].map(target => tab.bounding_box(target)) {
    expect part.y > 0.0 and (part.y + part.height).round() <= 640.0
  }

  expect not tab.overflows_horizontally(css("aside"))
    and not tab.overflows_horizontally(css("html"))
}

test "when both races are refused, either tab puts both back, as one step" {
  set_time_limit(10m)
  tab = open_world()
  paint(tab, 24, (11.8, 5), (12.2, 5))
  painted = kept_plan(tab)
  pull(tab, :short)
  pulls: List<((F32, F32), (F32, F32))> = [((9, 5), (9, 3)), ((16, 1), (20, 5)), ((19, 6), (22, 3))]
  for (from, to) in pulls {
    drag(tab, from, to)
    tab.pointer_up()
  }

  tangled = kept_plan(tab)
  for course in Course.all {
    expect_figures(tab, "8.5", "6.0", "5:11")
    tab.click(course.title)
    expect_no_refusal(tab)
    tab.click("Usual route")
    expect_refusal(tab)
    tab.click("Put both races back")
    expect_figures(tab, "9.5", "5.0", "5:52")
    expect kept_plan(tab) == painted and street_at(tab, 12, 5) == "Old Bridge, 24 m wide"
    expect_no_refusal(tab)
    tab.click("Undo")
    expect kept_plan(tab) == tangled
  }

  tab.click("Redo")
  tab.reload()
  expect_figures(tab, "9.5", "5.0", "5:52")
}

test "however the routes are tangled, a race's own tab puts it back, and one Undo takes that back" {
  set_time_limit(10m)
  tab = open_tab("/")
  var refusals = 0
  for routes in [against_usual_short(), against_usual_long()]
      + List.filled_by(12, seed => tangled_plan(seed).routes) {
    for course in Course.all.filter(it => not routes.is_usual(it)) {
      before = plan_on(routes)
      store_plan(tab, before)
      restore(tab, course)
      is_refused = tab.count(role(:alert)) == 1
      if is_refused {
        expect kept_plan(tab) == before
        tab.press("tab")
        tab.press("enter")
        refusals += 1
      }

      after = kept_plan(tab)
      other = if is_refused { Routes.usual() } else { routes }
      expect after.routes.is_usual(course) and Plan { ..after, routes } == before
      expect after.routes.junctions(course.other()) == other.junctions(course.other())
      expect_no_refusal(tab)
      tab.press("ctrl+z")
      expect kept_plan(tab) == before and tab.is_disabled("Undo")
    }
  }

  expect refusals > 2
}

test "putting both back cancels a drag, keeps the chosen wave, and shows in another tab" {
  set_time_limit(6m)
  before = plan_on(against_usual_long())
  (tab, other) = (open_on(before), open_tab("/"))
  tab.click("Usual route")
  tab.hover(css(".start-line.long .wave", text: "C"))
  tab.pointer_down()
  tab.hover(css(".start-line.long"))
  expect tab.value("Gun") != "33"

  tab.press_in("Put both races back", "enter")
  tab.pointer_up()
  expect kept_plan(tab) == Plan { ..before, routes: Routes.usual() } and tab.value("Gun") == "33"
  expect tab.texts(css(".field-bar [aria-pressed=true]")) == ["C"] and restorable(other) == []
}
