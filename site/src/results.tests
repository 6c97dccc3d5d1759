import json
import test_tabs { BrowserTab, becomes_true, css, open_blank_tab, open_tab, wait }
import ./keeper
import ./model { model }
import ./plan { Preset }
import ./track { Width }

with test_tabs

test "the forecast gives the plan's figures, and says how a change compares" {
  set_time_limit(6m)
  tab = open_tab("/")
  expect becomes_true(10s, () => tab.count(css(".results dd")) == 5)
  expect tab.texts(css(".results dd")) == ["5:40", "18%", "10:36", "3:27", "7:16"]
  expect tab.texts(css(".results dt"))[3..] == ["Average wait to start", "Longest wait"]
  expect tab.texts(css(".troubles button"))
    == ["College Avenue 1,678 h lost", "High Street 1,484 h lost", "Castle Street 1,213 h lost"]

  tab.type("Plan", "Well spaced")
  expect becomes_true(10s, () => tab.count(css(".results small")) == 1)
  expect tab.texts(css(".results dd")) == ["0:50 4:50 less", "51%", "11:08", "3:27", "7:16"]
}

test "each preset's figures are a plain model's, even if it's chosen in the middle of a forecast" {
  set_time_limit(10m)
  preset = each(Preset.all)
  tab = open_tab("/")
  tab.type("Plan", if preset == :mass_start { "Well spaced" } else { "Everyone at once" })
  wait(100ms)
  expect tab.attribute(css(".results"), "aria-busy") == "true"
  tab.type("Plan", preset.title)
  expect becomes_true(10s, () => tab.attribute(css(".results"), "aria-busy") == "false")

  modeled = model(preset.plan())
  expect tab.texts(css(".results dd")).map(text => Text(text.cut(' ').0)) == modeled.figures()
  expect tab.texts(css(".troubles button")) == modeled.troubles()
}

test "the waits dim and change with the other figures" {
  set_time_limit(6m)
  tab = open_with_first_streets(:first_draft, 24, 24)
  before = tab.texts(css(".results dd"))
  tab.type("Plan", "Everyone at once")
  expect tab.texts(css(".results[aria-busy=true] dd")) == before
  expect becomes_true(10s, () => tab.texts(css(".results[aria-busy=true] dd")) != before)
  expect tab.texts(css(".results[aria-busy=false] dd"))[3..] == ["15:40", "33:18"]
}

// Opens a preset with its first streets this wide, and waits for its forecast.
fn open_with_first_streets(preset: Preset, long: Width, short: Width) -> BrowserTab {
  var plan = preset.plan()
  plan.widths[plan.streets(:long)[0]] = long
  plan.widths[plan.streets(:short)[0]] = short
  tab = open_blank_tab()
  tab.store(:local, keeper.key, json.encode(plan))
  tab.visit("/")
  expect becomes_true(20s, () => tab.count(css(".results dd")) == 5)
  tab
}

test "waiting for the wave in front is part of the wait" {
  set_time_limit(6m)
  tab = open_with_first_streets(:first_draft, 12, 24)
  expect tab.texts(css(".results dd")) is ["5:19", _, _, "7:24", "20:38"]
}

test "hours in the pen aren't delay, but show as waits that fit a phone" {
  set_time_limit(6m)
  tab = open_with_first_streets(:mass_start, 4, 4)
  expect tab.texts(css(".results dd")) is ["0:00", _, _, "1:34:08", "3:19:58"]

  tab.resize(320, 640)
  expect not tab.overflows_horizontally(css("aside"))
  expect not tab.overflows_horizontally(css(".results"))
}

test "small losses are listed to the minute" {
  set_time_limit(6m)
  tab = open_with_first_streets(:mass_start, 7, 11)
  expect tab.texts(css(".results dd"))[3..] == ["45:18", "1:54:16"]
  expect tab.texts(css(".troubles button"))
    == ["Abbey Lane 2 h 47 min lost", "Glovers Row 1 h 18 min lost", "Coronation Drive 12 min lost"]
}
