import ./sample_plans { bad_plans, tampered, waves_of }
import ./sample_routes { pulled_apart, winding }

test "every preset starts all sixty thousand, and neither race has the first turns" {
  starters = each(Preset.all).plan().line_up(Field.invent())
  expect starters.size == 60_000
  expect 400 < starters[..1000].count(starter => starter.entrant.course == :long) < 600
}

test "narrowing the first street slows the start of that race alone" {
  var plan = Preset.mass_start.plan()
  expect plan.slots(:long) == [Slot { wave: 0, from: 0, to: 1000 }]

  plan.widths[plan.blocks(:long)[0]] = 10
  expect plan.slots(:long) == [Slot { wave: 0, from: 0, to: 2400 }]
  expect plan.slots(:short) == [Slot { wave: 0, from: 0, to: 875 }]
}

fn narrowed(preset: Preset, course: Course, width: Width) -> Plan {
  var plan = preset.plan()
  plan.widths[plan.blocks(course)[0]] = width
  plan
}

// The ticks at which a race's runners are due, from the earliest to the latest.
fn due_ticks(plan: Plan, course: Course) -> List<Int> {
  starters = plan.line_up(Field.invent()).filter(starter => starter.entrant.course == course)
  starters.map(starter => Int(starter.entrant.start)).sorted()
}

test "a start line 5 m wide takes 160 minutes over the long race" {
  plan = narrowed(:mass_start, :long, 5)

  // These are 10:39:58 and 10:40:00.
  expect due_ticks(plan, :long).last() == 4799
  expect plan.slots(:long) == [Slot { wave: 0, from: 0, to: 4800 }]
}

test "a start line 10 m wide spreads 40 runners over each three ticks" {
  due = due_ticks(narrowed(:mass_start, :long, 10), :long)
  expect due[..41] == List.filled(14, 0) + List.filled(13, 1) + List.filled(13, 2) + [3]
}

test "at every width, each wave goes at 40 a minute for each meter, spread evenly" {
  set_time_limit(2m)
  (field, width) = (Field.invent(), each(4..=24))

  // The two races get different widths, so that neither can go at the other's rate.
  var plan = narrowed(:first_draft, :long, width)
  plan.widths[plan.blocks(:short)[0]] = 28 - width
  starters = plan.line_up(field)
  for (course, rate) in [(Course.long, 40 * width), (Course.short, 40 * (28 - width))] {
    for slot in plan.slots(course) {
      wave = starters.filter(it => it.entrant.course == course and it.wave == slot.wave)
      ticks = wave.sorted_by(it => it.place).map(it => Int(it.entrant.start) - slot.from)
      size = plan.waves(course).list[slot.wave].size
      for minute in 0..=size / rate {
        expect ticks.count(tick => tick / 30 == minute) == min(rate, size - minute * rate)
      }

      expect ticks == List.filled_by(size, place => place * 30 / rate)
      expect slot.to - slot.from == (size * 30).ceil_div(rate)
    }
  }
}

test "a race goes back to the route that it has in every preset, and nothing else changes" {
  (preset, course) = (each(Preset.all).plan(), each(Course.all))
  var plan = Plan { ..preset, routes: pulled_apart().with_usual(course.other()) }
  plan.widths.fill(7)
  plan.restore_route(course)
  expect plan == Plan { ..preset, widths: List.filled(city.blocks.size, 7) }
}

// ## As text

test "a plan that breaks any rule can't be read" {
  for text in bad_plans() { expect json.try_decode<Plan>(text) is none }
}

test "a plan that's at every limit can be read" {
  text = tampered((edit it) => {
    it.routes.long = winding((6, 10))
    (it.widths[40], it.widths[41]) = (4, 24)
    it.long_waves.list = waves_of([1000, 1000, 1000, 1000, 1000, 27_000])
    it.long_waves.list[0].gun = 120
    it.is_seeded = false
  })

  expect json.encode(json.decode<Plan>(text)) == text
}
