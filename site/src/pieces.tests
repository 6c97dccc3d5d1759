test "every street has a step for each ten meters of its length" {
  for id, block in city.blocks {
    points = List.filled_by(101, k => block.point(F32(k) / 100))
    meters = List.filled_by(100, k => (points[k + 1] - points[k]).length()).sum()
    expect (F32(steps_in(id)) * 10 - meters).abs() < 5.5
  }
}

test "a street has the same pieces whichever way it's run" {
  [west, east] = routes.through([(4, 12), (5, 12)]) else panic("they're a block apart")
  block = city.block_between(west, east) else panic("Common Road joins them")
  eastward = cut([west, east], [block])
  expect eastward.size == 16 and eastward[..2] == [:junction(west), :along(block, 1)]
  expect cut([east, west], [block]) == eastward.reversed()
}
