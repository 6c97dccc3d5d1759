import test_tabs { css, wait }
import ./driver { distance_from, drag, open_world, point_of }

with test_tabs

test "the signposts stand by their kilometers, and move with the map" {
  set_time_limit(6m)
  tab = open_world()
  (signpost, (x, y)) = (css(".kilometer.short", text: "2"), point_of(tab, 10.9, 4.4))
  expect distance_from(tab, signpost, (x, y)) < 12.0

  tab.point_at(css("#map"), x, y)
  tab.scroll_by(css("#map"), 0.0, -400.0)
  zoomed = tab.bounding_box(signpost)
  tab.point_at(css("#map"), 20.0, 300.0)
  tab.pointer_down()
  tab.point_at(css("#map"), 50.0, 320.0)
  tab.pointer_up()
  moved = tab.bounding_box(signpost)
  expect ((moved.x - zoomed.x).round(), (moved.y - zoomed.y).round()) == (30.0, 20.0)
  expect tab.is_disabled("Undo")
}

test "a refusal's words fit on a phone's map, even at its edges" {
  set_time_limit(6m)
  tab = open_world()
  tab.resize(390, 800)
  wait(200ms)

  // Each pulls the long race onto its own far end.
  pulls: List<((F32, F32), (F32, F32))> = [((19, 1), (4, 12)), ((5, 12), (20, 9))]
  for (from, to) in pulls {
    drag(tab, from, to)
    words = tab.bounding_box(css(".refused span"))
    expect 0.0 <= words.x and words.x + words.width <= tab.bounding_box(css("#map")).width
    tab.pointer_up()
  }
}
