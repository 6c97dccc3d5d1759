fn sizes(waves: Waves) -> List<Int> { waves.list.map(wave => Int(wave.size)) }

fn three_waves() -> Waves {
  var waves = Waves.mass_start(9000)
  waves.split(0)
  waves.split(0)
  waves
}

test "a split sends the slower half ten minutes later" {
  expect three_waves().list
    == [Wave { size: 3000, gun: 0 }, Wave { size: 2000, gun: 10 }, Wave { size: 4000, gun: 10 }]
}

test "a wave grows at its neighbor's expense, but can't empty it" {
  var waves = three_waves()
  waves.resize(0, 9000)
  expect sizes(waves) == [4000, 1000, 4000]
  waves.resize(2, 2000)
  expect sizes(waves) == [4000, 3000, 2000]
}

test "a removed wave's runners join its neighbor, and the last wave stays" {
  var waves = three_waves()
  waves.remove(2)
  expect sizes(waves) == [3000, 6000]
  waves.remove(0)
  waves.remove(0)
  expect sizes(waves) == [9000]
}

test "waves go in the order of their guns, and wait for the line to clear" {
  var waves = three_waves()
  waves.set_gun(0, 12)
  waves.set_gun(1, 60)
  expect waves.slots(900) == [
    Slot { wave: 2, from: 300, to: 434 },
    Slot { wave: 0, from: 434, to: 534 },
    Slot { wave: 1, from: 1800, to: 1867 },
  ]
}

test "waves with the same gun go fastest first, each the moment that the line is clear" {
  var waves = three_waves()
  waves.set_gun(0, 10)
  expect waves.slots(600) == [
    Slot { wave: 0, from: 300, to: 450 },
    Slot { wave: 1, from: 450, to: 550 },
    Slot { wave: 2, from: 550, to: 750 },
  ]
}

expect letter(0) == "A" and letter(5) == "F"
expect three_waves().percentile(1) == 44 and three_waves().largest(0) == 4000
