import ./sample_routes { at }

test "a place on the map leads back to its place on the grid" {
  grid = vec2(F32(each(0..25)), F32(each(0..16))) + 0.3
  expect (on_grid(on_map(grid)) - grid).length() < 0.001
}

test "every street can be reached from the finish" {
  var reached = Set.of([finish]), waiting: List<Junction> = [finish]
  while waiting.pop() is some(junction) {
    for id in junction.exits() {
      next = blocks[id].other_end(junction)
      if not reached.has(next) { waiting.push(next) }
      reached.add(next)
    }
  }

  expect blocks.all(block => reached.has(block.from) and reached.has(block.to))
  expect reached.has(start(:long)) and reached.has(start(:short))
}

test "only the five bridges cross the river" {
  crossings = blocks.filter(block => block.from.column <= river_column <= block.to.column)
  expect crossings.map(block => block.from.row) == [2, 5, 8, 11, 14]
  expect blocks[block_between(at(13, 5), at(11, 5)) else panic("a bridge")].street == "Old Bridge"
  expect block_between(at(11, 6), at(13, 6)) is none
}

test "the nearest junction is never in a park, in the river or out of town" {
  expect nearest_junction(on_map(vec2(6.2, 3.9))) == at(6, 4)
  expect nearest_junction(on_map(vec2(12.2, 6))) == at(13, 6)
  expect nearest_junction(on_map(vec2(21.2, 11))) == at(22, 11)
  expect nearest_junction(on_map(vec2(40, -9))) == at(24, 0)
}
