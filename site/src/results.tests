import test_tabs { becomes_true, css, open_tab, wait }
import ./model { model }
import ./plan { Preset }

with test_tabs

test "the forecast gives the plan's figures, and says how a change compares" {
  set_time_limit(6m)
  tab = open_tab("/")
  expect becomes_true(10s, () => tab.count(css(".results dd")) == 3)
  expect tab.texts(css(".results dd")) == ["5:40", "18%", "10:36"]
  expect tab.texts(css(".troubles button"))
    == ["College Avenue 1,678 h lost", "High Street 1,484 h lost", "Castle Street 1,213 h lost"]

  tab.type("Plan", "Well spaced")
  expect becomes_true(10s, () => tab.count(css(".results small")) == 1)
  expect tab.texts(css(".results dd")) == ["0:50 4:50 less", "51%", "11:08"]
}

test "each preset's figures are a plain model's, even if it's chosen in the middle of a forecast" {
  set_time_limit(10m)
  preset = each(Preset.all)
  tab = open_tab("/")
  tab.type("Plan", if preset == :mass_start { "Well spaced" } else { "Everyone at once" })
  wait(100ms)
  expect tab.attribute(css(".results"), "aria-busy") == "true"
  tab.type("Plan", preset.title)
  expect becomes_true(10s, () => tab.attribute(css(".results"), "aria-busy") == "false")

  modeled = model(preset.plan())
  expect tab.texts(css(".results dd")).map(text => Text(text.cut(' ').0)) == modeled.figures()
  expect tab.texts(css(".troubles button")) == modeled.troubles()
}
