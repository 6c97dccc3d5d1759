import shading { Vec2, vec2 }
import test_tabs { BrowserTab, css, open_tab }
import ./city
import ./viewport { Viewport }

with test_tabs

// Everything that changes the plan when it's dragged.
type Handle = route | brush | long_wave | short_wave | gun | runners

// Three points of an element: where a drag takes hold, and two to drag to.
data Sweep { target: Text, points: List<(F64, F64)> }

// Opens the page on "Well spaced", with one step to undo and one to redo.
fn open_midway(handle: Handle) -> (BrowserTab, Sweep) {
  tab = open_tab("/")
  tab.type("Plan", "Well spaced")
  tab.type("Plan", "Slowest first")
  tab.click("Undo")
  if handle == :brush { tab.click("Paint widths") }
  (tab, sweep_of(tab, handle))
}

fn sweep_of(tab: BrowserTab, handle: Handle) -> Sweep {
  match handle {
    :route | :brush => Sweep {
      target: css("#map"),
      points: [vec2(6, 14), vec2(4, 15), vec2(9.5, 14)].map(unmeasured_point),
    }
    :long_wave => across(tab, css(".start-line.long"), [0.15, 0.4, 0.5])
    :short_wave => across(tab, css(".start-line.short"), [0.015, 0.4, 0.5])
    :gun => across(tab, "Gun", [0.25, 0.7, 0.9])
    :runners => across(tab, "Runners", [0.5, 0.7, 0.9])
  }
}

// These tests have no GPU, which makes them much quicker, so the map never measures its canvas.
fn unmeasured_point(on_grid: Vec2) -> (F64, F64) { Viewport {}.point_of(city.on_map(on_grid)) }

fn across(tab: BrowserTab, target: Str, shares: [F64]) -> Sweep {
  box = tab.bounding_box(target)
  Sweep { target, points: shares.map(share => (share * box.width, box.height / 2.0)) }
}

fn Sweep.point(self, tab: BrowserTab, index: Size) {
  tab.point_at(@target, @points[index].0, @points[index].1)
}

fn Sweep.begin(self, tab: BrowserTab) {
  @point(tab, 0)
  tab.pointer_down()
  @point(tab, 1)
}

fn Sweep.end(self, tab: BrowserTab) {
  @point(tab, 2)
  tab.pointer_up()
}

// The plan is shown as `open_midway` left it, and Undo and Redo each have their one step.
fn expect_untouched(tab: BrowserTab) {
  expect tab.value("Plan") == "well_spaced" and tab.is_visible("Long race, 9.5 km")
  expect (tab.value("Gun"), tab.value("Runners")) is ("26", "6400") | ("0", "7000")
  expect tab.texts(css(".start-line .wave")).join("") == "ABCDEABCD"

  tab.click("Undo")
  expect tab.value("Plan") == "first_draft" and tab.is_disabled("Undo")
  tab.click("Redo")
  tab.click("Redo")
  expect tab.value("Plan") == "slowest_first" and tab.is_disabled("Redo")
  tab.click("Undo")
  expect tab.value("Plan") == "well_spaced"
}

test "any drag that a key cancels leaves the plan, Undo and Redo as they were" {
  set_time_limit(6m)
  handle = each(Handle.all)
  (tab, sweep) = open_midway(handle)
  for key in ["escape", "ctrl+z", "ctrl+shift+z"] {
    sweep.begin(tab)
    tab.press(key)
    sweep.end(tab)
    expect_untouched(tab)
  }

  // The same drag is one step if it's left to finish.
  sweep.begin(tab)
  sweep.end(tab)
  expect tab.value("Plan") == "" and tab.is_disabled("Redo")
  tab.press("ctrl+z")
  expect tab.value("Plan") == "well_spaced"
}

test "any drag that the browser interrupts leaves the plan, Undo and Redo as they were" {
  set_time_limit(6m)
  (tab, Sweep { target, points }) = open_midway(each(Handle.all))
  tab.finger_down(target, points[0].0, points[0].1)
  tab.finger_move(target, points[2].0, points[2].1)
  tab.cancel_touch()
  expect_untouched(tab)
}

test "a stray touch during a drag doesn't keep any of it" {
  set_time_limit(6m)
  (tab, sweep) = open_midway(each(Handle.all))
  for stray in [css("#map"), css(".start-line.long"), css(".start-line.short")] {
    sweep.begin(tab)
    tab.finger_down(stray, tab.bounding_box(stray).width - 5.0, 9.0)
    tab.finger_up()
    tab.press("escape")
    sweep.end(tab)
    expect_untouched(tab)
  }
}

test "a drag that another has replaced can't change the plan, or end the new one" {
  set_time_limit(10m)
  (tab, first) = open_midway(each(Handle.all))
  for handle in [Handle.route, Handle.long_wave, Handle.short_wave, Handle.gun, Handle.runners] {
    Sweep { target, points } = sweep_of(tab, handle)
    first.begin(tab)
    tab.finger_down(target, points[0].0, points[0].1)
    tab.finger_move(target, points[2].0, points[2].1)
    first.end(tab)
    tab.cancel_touch()
    expect_untouched(tab)
    if tab.is_enabled("Show all") { tab.click("Show all") }
  }
}

test "another button of the mouse neither begins a drag nor ends one" {
  set_time_limit(6m)
  handle = each(Handle.all)
  (tab, sweep) = open_midway(handle)
  (from, to) = (sweep.points[0], sweep.points[2])
  for is_kept in [false, true] {
    tab.finger_down(sweep.target, from.0, from.1)
    tab.finger_move(sweep.target, to.0, to.1)
    sweep.point(tab, 0)
    tab.right_click(sweep.target)
    if is_kept { tab.finger_up() } else { tab.cancel_touch() }
    if is_kept { expect tab.value("Plan") == "" } else { expect_untouched(tab) }
  }
}

test "a change that's made during a drag takes the drag's place" {
  set_time_limit(6m)
  (tab, sweep) = open_midway(each(Handle.all))
  sweep.begin(tab)
  tab.press_in("Undo", "enter")
  sweep.end(tab)
  expect tab.value("Plan") == "first_draft"
  tab.click("Redo")
  expect_untouched(tab)

  sweep.begin(tab)
  for _ in 0..2 { tab.press_in("Fill the waves by pace", "space") }
  sweep.end(tab)
  expect tab.value("Plan") == "well_spaced"
}

test "any drag is kept once it's finished, and not while it's under way or if it's cancelled" {
  set_time_limit(6m)
  (tab, sweep) = open_midway(each(Handle.all))
  before = tab.stored(:local, keeper.key)
  sweep.begin(tab)
  expect tab.stored(:local, keeper.key) == before
  tab.press("escape")
  sweep.end(tab)
  expect tab.stored(:local, keeper.key) == before

  sweep.begin(tab)
  tab.reload()
  tab.pointer_up()
  expect tab.value("Plan") == "well_spaced"

  sweep.begin(tab)
  sweep.end(tab)
  tab.reload()
  expect tab.value("Plan") == ""
}

test "a change in another tab cancels any drag, and empties Undo and Redo" {
  set_time_limit(6m)
  (tab, sweep) = open_midway(each(Handle.all))
  other = open_tab("/")
  sweep.begin(tab)
  other.type("Plan", "Slowest first")
  sweep.end(tab)
  expect tab.value("Plan") == "slowest_first" and other.value("Plan") == "slowest_first"
  expect tab.is_disabled("Undo") and tab.is_disabled("Redo") and other.is_enabled("Undo")
}
