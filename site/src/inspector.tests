import test_tabs { css, role, wait }
import ./driver { open_world, paint, point_of, queue_at }

with test_tabs

test "a stretch's card names the head of its queue, in the race that's being watched" {
  set_time_limit(6m)
  tab = open_world()
  expect queue_at(tab, 9, 3.5) == []

  tab.type("Time", "51")
  wait(15s)
  expect queue_at(tab, 9, 3.5) == ["This queue is for Old Bridge."]
  expect queue_at(tab, 9.5, 14) == []
}

test "the tally and the stretch under the pointer are read from the race" {
  set_time_limit(6m)
  tab = open_world()
  expect tab.texts(css(".tally li")) == ["60,000 to start", "0 running", "0 held up", "0 finished"]

  // Only the short race's first wave has gone by 8:09, and it has 7,000 runners.
  tab.type("Plan", "Well spaced")
  tab.type("Time", "9")
  wait(3s)
  expect tab.texts(css(".tally li"))[0] == "53,000 to start"

  (x, y) = point_of(tab, 12, 5)
  tab.point_at(css("#map"), x, y)
  wait(200ms)
  expect tab.texts(css(".note.stretch > *"))[0] == "Old Bridge, 14 m wide"
  expect tab.has_text(css(".note.stretch"), "of a possible 70.")
    and not tab.has_text(css(".note.stretch"), "hold 0 ")
}

test "the tally falls by 40 a minute for each meter of a narrowed start line" {
  set_time_limit(6m)

  // The long race starts in row 12, and the short one in row 3.
  (row, width, waiting) = each((F32(12), 5, "48,400"), (F32(3), 8, "47,200"))
  tab = open_world()
  tab.type("Plan", "Everyone at once")
  paint(tab, width, (4.4, row), (4.6, row))
  tab.type("Time", "10")
  wait(3s)
  expect tab.texts(role(:timer)) == ["8:10"]
  expect tab.texts(css(".tally li"))[0] == "{waiting} to start"
}
