import test_tabs { becomes_true, css, open_tab }

with test_tabs

test "the forecast gives the plan's figures, and says how a change compares" {
  set_time_limit(6m)
  tab = open_tab("/")
  expect becomes_true(10s, () => tab.count(css(".results dd")) == 3)
  expect tab.texts(css(".results dd")) == ["5:40", "18%", "10:36"]
  expect tab.texts(css(".troubles button"))
    == ["College Avenue 1,678 h lost", "High Street 1,484 h lost", "Castle Street 1,213 h lost"]

  tab.type("Plan", "Well spaced")
  expect becomes_true(10s, () => tab.count(css(".results small")) == 1)
  expect tab.texts(css(".results dd")) == ["0:50 4:50 less", "51%", "11:08"]
}
