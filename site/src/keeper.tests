import test_tabs { BrowserTab, css, open_blank_tab, open_tab, role }
import ./driver { bottlenecks, drag, figures, lengths, open_world, paint, queues, street_at }
import ./sample_plans { bad_plans }

with test_tabs

const unreadable = "Your saved plan couldn't be read."
const refused = "Your plan couldn't be saved in this browser."

// Waits for the forecast, and gives its figures and its streets without the change since the last.
fn forecast_in(tab: BrowserTab) -> List<Text> {
  shown = figures(tab)
  tab.click("Bottlenecks")
  shown + bottlenecks(tab) + queues(tab)
}

fn has_no_history(tab: BrowserTab) -> Bool { tab.is_disabled("Undo") and tab.is_disabled("Redo") }

test "a reload gives back both routes, the widths, the waves and the seeding" {
  set_time_limit(10m)
  tab = open_world()
  expect tab.value("Plan") == "first_draft" and tab.count(role(:alert)) == 0
  tab.type("Plan", "Well spaced")
  drag(tab, (6, 14), (4, 15))
  tab.pointer_up()
  drag(tab, (7, 1), (7, 0))
  tab.pointer_up()
  paint(tab, 20, (11.8, 5), (12.2, 5))
  tab.click("Split in two")
  tab.click("Fill the waves by pace")
  (forecast, courses) = (forecast_in(tab), lengths(tab))
  expect courses[0] != "Long race, 9.5 km" and courses[1] != "Short race, 5.0 km"

  tab.reload()
  tab.click("Back to the start")
  tab.click("Pause")
  expect forecast_in(tab) == forecast and lengths(tab) == courses
  expect street_at(tab, 12, 5) == "Old Bridge, 20 m wide"
  expect tab.count(css(".field-bar .wave")) == 6 and not tab.is_checked("Fill the waves by pace")
  expect tab.value("Plan") == "" and tab.has_text("Plan", "Your own plan") and has_no_history(tab)
}

// An earlier version of the page wrote this, so never bring it up to date.
const kept_earlier: Str = embed "kept_plan.json"

test "a plan that an earlier version kept still opens, with each width on its own block" {
  set_time_limit(6m)
  tab = open_blank_tab()
  tab.store(:local, key, kept_earlier)
  tab.visit("/")
  expect tab.count(role(:alert)) == 0
  expect lengths(tab) == ["Long race, 10.4 km", "Short race, 4.7 km"]
  expect figures(tab) == ["0:00", "90%", "10:52", "3:31", "8:18"]
  expect bottlenecks(tab)[0] == "Festival Avenue 3 h 29 min caused 8:52 to 9:16"

  // It's still written in the same way.
  for _ in 0..2 { tab.click("Fill the waves by pace") }
  expect tab.stored(:local, key) == kept_earlier.trim()
}

test "Undo and Redo are kept, and a drag that's under way isn't" {
  set_time_limit(6m)
  tab = open_tab("/")
  tab.type("Plan", "Slowest first")
  tab.type("Plan", "Well spaced")
  tab.click("Undo")
  tab.hover(css(".start-line.long .wave", text: "A"))
  tab.pointer_down()
  tab.hover(css(".start-line.long"))
  expect tab.value("Gun") != "44"
  tab.reload()
  tab.pointer_up()
  expect tab.value("Plan") == "slowest_first" and tab.value("Gun") == "44" and has_no_history(tab)

  tab.type("Plan", "Everyone at once")
  tab.click("Undo")
  tab.click("Redo")
  tab.reload()
  expect tab.value("Plan") == "mass_start"
}

test "whatever is wrong with what was kept, the first draft opens and says so until a change" {
  set_time_limit(40m)
  tab = open_tab("/")
  for text in bad_plans() {
    tab.store(:local, key, text, is_heard: false)
    tab.reload()
    expect tab.value("Plan") == "first_draft" and tab.texts(role(:alert)) == [unreadable]
    expect forecast_in(tab)[0] == "5:40"

    tab.type("Plan", "Well spaced")
    expect tab.count(role(:alert)) == 0
    tab.reload()
    expect tab.value("Plan") == "well_spaced" and tab.count(role(:alert)) == 0
  }
}

test "while the browser won't keep the plan, the page says so and works as ever" {
  set_time_limit(6m)
  tab = open_tab("/")
  tab.store(:local, key, each(none, some("not a plan")))
  tab.reload()
  tab.set_storage_full(true)
  tab.type("Plan", "Well spaced")
  expect tab.texts(role(:alert)) == [refused] and forecast_in(tab)[0] == "0:50"
  tab.click("Undo")
  expect tab.texts(role(:alert)) == [refused] and tab.value("Plan") == "first_draft"

  tab.set_storage_full(false)
  tab.click("Redo")
  expect tab.count(role(:alert)) == 0
  tab.reload()
  expect tab.value("Plan") == "well_spaced"
}

test "a change in either tab shows in the other" {
  set_time_limit(6m)
  (first, second) = (open_world(), open_tab("/"))
  paint(first, 24, (11.8, 5), (12.2, 5))
  expect second.value("Plan") == "" and first.is_enabled("Undo")

  second.type("Plan", "Well spaced")
  expect first.value("Plan") == "well_spaced" and forecast_in(first)[0] == "0:50"
  expect has_no_history(first) and street_at(first, 12, 5) == "Old Bridge, 14 m wide"

  second.click("Undo")
  expect street_at(first, 12, 5) == "Old Bridge, 24 m wide"
}

test "a tab that was asleep catches up, and keeps its Undo if it missed nothing" {
  set_time_limit(6m)
  tab = open_tab("/")
  tab.type("Plan", "Well spaced")
  tab.hide()
  tab.show()
  expect tab.is_enabled("Undo")

  tab.hide()
  tab.store(:local, key, json.encode(Preset.mass_start.plan()), is_heard: false)
  tab.show()
  expect tab.value("Plan") == "mass_start" and has_no_history(tab)
}

test "a tab that couldn't read or keep its plan still follows another" {
  set_time_limit(6m)
  (tab, other) = (open_tab("/"), open_tab("/"))
  tab.store(:local, key, "not a plan")
  expect tab.texts(role(:alert)) == [unreadable]
  other.type("Plan", "Slowest first")
  expect tab.value("Plan") == "slowest_first" and tab.count(role(:alert)) == 0

  tab.set_storage_full(true)
  tab.type("Plan", "Well spaced")
  expect tab.texts(role(:alert)) == [refused]
  tab.set_storage_full(false)
  other.type("Plan", "Everyone at once")
  expect tab.value("Plan") == "mass_start" and tab.count(role(:alert)) == 0
}
