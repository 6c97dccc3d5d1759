test "every preset starts all sixty thousand, and neither race has the first turns" {
  starters = each(Preset.all).plan().line_up(Field.invent())
  expect starters.size == 60_000
  expect 400 < starters[..1000].count(starter => starter.entrant.course == :long) < 600
}

test "narrowing the first street slows the start of that race alone" {
  var plan = Preset.mass_start.plan()
  expect plan.slots(:long) == [Slot { wave: 0, from: 0, to: 1000 }]

  plan.widths[plan.streets(:long)[0]] = 10
  expect plan.slots(:long) == [Slot { wave: 0, from: 0, to: 2400 }]
  expect plan.slots(:short) == [Slot { wave: 0, from: 0, to: 875 }]
}

fn narrowed(preset: Preset, course: Course, width: Width) -> Plan {
  var plan = preset.plan()
  plan.widths[plan.streets(course)[0]] = width
  plan
}

// The ticks at which a race's runners are due, from the earliest to the latest.
fn due_ticks(plan: Plan, course: Course) -> List<Int> {
  starters = plan.line_up(Field.invent()).filter(starter => starter.entrant.course == course)
  starters.map(starter => Int(starter.entrant.start)).sorted()
}

test "a start line 5 m wide takes 160 minutes over the long race" {
  plan = narrowed(:mass_start, :long, 5)

  // These are 10:39:58 and 10:40:00.
  expect due_ticks(plan, :long).last() == 4799
  expect plan.slots(:long) == [Slot { wave: 0, from: 0, to: 4800 }]
}

test "a start line 10 m wide spreads 40 runners over each three ticks" {
  due = due_ticks(narrowed(:mass_start, :long, 10), :long)
  expect due[..41] == List.filled(14, 0) + List.filled(13, 1) + List.filled(13, 2) + [3]
}
