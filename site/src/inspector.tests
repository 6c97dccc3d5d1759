import test_tabs { wait }
import ./driver { open_world, queue_at }

with test_tabs

test "a stretch's card names the head of its queue, in the race that's being watched" {
  set_time_limit(6m)
  tab = open_world()
  expect queue_at(tab, 9, 3.5) == []

  tab.type("Time", "51")
  wait(15s)
  expect queue_at(tab, 9, 3.5) == ["This queue is for Old Bridge."]
  expect queue_at(tab, 9.5, 14) == []
}
