test "every street has a step for each ten meters of its length" {
  for id, street in city.streets {
    points = List.filled_by(101, k => street.point(F32(k) / 100))
    meters = List.filled_by(100, k => (points[k + 1] - points[k]).length()).sum()
    expect (F32(steps_in(id)) * 10 - meters).abs() < 5.5
  }
}

test "a street has the same pieces whichever way it's run" {
  [west, east] = routes.through([(4, 12), (5, 12)]) else panic("they're a block apart")
  street = city.street_between(west, east) else panic("Common Road joins them")
  eastward = cut([west, east], [street])
  expect eastward.size == 16 and eastward[..2] == [:junction(west), :along(street, 1)]
  expect cut([east, west], [street]) == eastward.reversed()
}
