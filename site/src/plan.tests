test "every preset starts all sixty thousand, in order of time" {
  starters = each(Preset.all).plan().line_up(Field.invent())
  expect starters.size == 60_000
  for k in 1..starters.size {
    expect starters[k - 1].entrant.start <= starters[k].entrant.start
  }
}

test "narrowing the first street slows the start of that race alone" {
  var plan = Preset.mass_start.plan()
  expect plan.slots(:long) == [Slot { wave: 0, from: 0, to: 1334 }]

  plan.widths[plan.streets(:long)[0]] = 10
  expect plan.slots(:long) == [Slot { wave: 0, from: 0, to: 2667 }]
  expect plan.slots(:short) == [Slot { wave: 0, from: 0, to: 1167 }]
}
