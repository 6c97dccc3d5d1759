test "every preset starts all sixty thousand, and neither race has the first turns" {
  starters = each(Preset.all).plan().line_up(Field.invent())
  expect starters.size == 60_000
  expect 400 < starters[..1000].count(starter => starter.entrant.course == :long) < 600
}

test "narrowing the first street slows the start of that race alone" {
  var plan = Preset.mass_start.plan()
  expect plan.slots(:long) == [Slot { wave: 0, from: 0, to: 1000 }]

  plan.widths[plan.streets(:long)[0]] = 10
  expect plan.slots(:long) == [Slot { wave: 0, from: 0, to: 2462 }]
  expect plan.slots(:short) == [Slot { wave: 0, from: 0, to: 875 }]
}
