test "every preset starts all sixty thousand, and neither race has the first turns" {
  starters = each(Preset.all).plan().line_up(Field.invent())
  expect starters.size == 60_000
  expect 400 < starters[..1000].count(starter => starter.entrant.course == :long) < 600
}

test "narrowing the first street slows the start of that race alone" {
  var plan = Preset.mass_start.plan()
  expect plan.slots(:long) == [Slot { wave: 0, from: 0, to: 1000 }]

  plan.widths[plan.streets(:long)[0]] = 10
  expect plan.slots(:long) == [Slot { wave: 0, from: 0, to: 2400 }]
  expect plan.slots(:short) == [Slot { wave: 0, from: 0, to: 875 }]
}

fn narrowed(preset: Preset, course: Course, width: Width) -> Plan {
  var plan = preset.plan()
  plan.widths[plan.streets(course)[0]] = width
  plan
}

// The ticks at which a race's runners are due, from the earliest to the latest.
fn due_ticks(plan: Plan, course: Course) -> List<Int> {
  starters = plan.line_up(Field.invent()).filter(starter => starter.entrant.course == course)
  starters.map(starter => Int(starter.entrant.start)).sorted()
}

test "a start line 5 m wide takes 160 minutes over the long race" {
  plan = narrowed(:mass_start, :long, 5)

  // These are 10:39:58 and 10:40:00.
  expect due_ticks(plan, :long).last() == 4799
  expect plan.slots(:long) == [Slot { wave: 0, from: 0, to: 4800 }]
}

test "a start line 10 m wide spreads 40 runners over each three ticks" {
  due = due_ticks(narrowed(:mass_start, :long, 10), :long)
  expect due[..41] == List.filled(14, 0) + List.filled(13, 1) + List.filled(13, 2) + [3]
}

test "at every width, each wave goes at 40 a minute for each meter, spread evenly" {
  set_time_limit(2m)
  (field, width) = (Field.invent(), each(4..=24))

  // The two races get different widths, so that neither can go at the other's rate.
  var plan = narrowed(:first_draft, :long, width)
  plan.widths[plan.streets(:short)[0]] = 28 - width
  starters = plan.line_up(field)
  for (course, rate) in [(Course.long, 40 * width), (Course.short, 40 * (28 - width))] {
    for slot in plan.slots(course) {
      wave = starters.filter(it => it.entrant.course == course and it.wave == slot.wave)
      ticks = wave.sorted_by(it => it.place).map(it => Int(it.entrant.start) - slot.from)
      size = plan.waves(course).list[slot.wave].size
      for minute in 0..=size / rate {
        expect ticks.count(tick => tick / 30 == minute) == min(rate, size - minute * rate)
      }

      expect ticks == List.filled_by(size, place => place * 30 / rate)
      expect slot.to - slot.from == (size * 30).ceil_div(rate)
    }
  }
}

test "a race goes back to the route that it has in every preset, and nothing else changes" {
  (preset, course) = (each(Preset.all).plan(), each(Course.all))
  var plan = Plan { ..preset, routes: routes.pulled_apart().with_usual(course.other()) }
  plan.widths.fill(7)
  plan.restore_route(course)
  expect plan == Plan { ..preset, widths: List.filled(city.streets.size, 7) }
}

// ## As text

// It has a plan's shape, and none of its rules.
data Written is Json {
  routes: routes.Unchecked,
  widths: List<Int>,
  long_waves: WrittenWaves,
  short_waves: WrittenWaves,
  is_seeded: Bool,
}

data WrittenWaves { entrants: Int, list: List<WrittenWave> }
data WrittenWave { size: Int, gun: Int = 0 }

fn waves_of(sizes: [Int]) -> List<WrittenWave> { sizes.map(size => WrittenWave { size }) }

// "Well spaced" as text, after a change by hand.
fn tampered(change: fn(edit Written)) -> Text {
  var written =
    json.try_decode<Written>(json.encode(Preset.well_spaced.plan())) else panic("it has that shape")
  change(edit written)
  json.encode(written)
}

// Texts that aren't plans, and then at least one that breaks each of a plan's rules.
pub fn bad_plans() -> List<Text> {
  head_on =
    routes.through([(4, 3), (11, 3), (11, 11), (9, 11), (9, 14), (23, 14), (23, 9), (20, 9)])
  [
    "not a plan",
    "",
    "null",
    `{}`,
    "[".repeat(100_000),
    tampered((edit it) => it.is_seeded = false).first_bytes(3000),
    tampered((edit it) => it.widths[40] = 3),
    tampered((edit it) => it.widths[40] = 25),
    tampered((edit it) => it.widths.truncate(it.widths.size - 1)),
    tampered((edit it) => it.widths.push(12)),
    tampered((edit it) => it.long_waves.list[0].size -= 1),
    tampered((edit it) => it.short_waves.list[0].size += 1),
    tampered((edit it) => it.long_waves = WrittenWaves {
      entrants: 31_999,
      list: waves_of([31_999]),
    }),
    tampered((edit it) => it.short_waves = it.long_waves),
    tampered((edit it) => it.long_waves.list = []),
    tampered((edit it) => it.long_waves.list = waves_of([999, 31_001])),
    tampered((edit it) => it.short_waves.list = waves_of([4000; 7])),
    tampered((edit it) => it.long_waves.list[0].gun = -1),
    tampered((edit it) => it.long_waves.list[0].gun = 121),
    tampered((edit it) => { _ = it.routes.long.remove(7) }),
    tampered((edit it) => { _ = it.routes.short.remove(0) }),
    tampered((edit it) => { _ = it.routes.short.pop() }),
    tampered((edit it) => it.routes.long = []),
    tampered((edit it) => it.routes.long[7].row = Int.max_value()),
    tampered((edit it) => it.routes.long = it.routes.long[..3] + it.routes.long[1..]),
    tampered((edit it) => it.routes.short = head_on),
    tampered((edit it) => it.routes.long = routes.winding((5, 10))),
  ]
}

test "a plan that breaks any rule can't be read" {
  for text in bad_plans() { expect json.try_decode<Plan>(text) is none }
}

test "a plan that's at every limit can be read" {
  text = tampered((edit it) => {
    it.routes.long = routes.winding((6, 10))
    (it.widths[40], it.widths[41]) = (4, 24)
    it.long_waves.list = waves_of([1000, 1000, 1000, 1000, 1000, 27_000])
    it.long_waves.list[0].gun = 120
    it.is_seeded = false
  })

  expect json.encode(json.decode<Plan>(text)) == text
}
