test "a point of the canvas and its place on the map lead to each other" {
  var viewport = Viewport { width: 700.0, height: 900.0 }
  viewport.follow(Motion { x: 100.0, y: 500.0, dx: 30.0, scale: each(1.0, 5.0) })
  (x, y) = viewport.point_of(viewport.place_at(250.0, 610.0))
  expect (x - 250.0).abs() < 0.01 and (y - 610.0).abs() < 0.01
}

test "looking at a place puts it in the middle" {
  var viewport = Viewport {}
  viewport.look_at(vec2(1500, 800), 4.0)
  expect (viewport.place_at(480.0, 300.0) - vec2(1500, 800)).length() < 0.01
}
