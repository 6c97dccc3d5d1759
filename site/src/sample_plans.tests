// Plans that the tests of several modules share.
import json { Json }
import random
import shading { vec2 }
import ./city
import ./plan { Plan, Preset }
import ./routes { Routes }
import ./sample_routes { at, pull, winding }
import ./track { Course, Width }

// The first draft's, as the page lists them.
pub const first_bottlenecks: List<Text> = [
  "Old Bridge 3,700 h caused 8:34 to 9:10",
  "Abbey Lane 1,820 h caused 8:32 to 9:23",
  "Glovers Row 88 h caused 8:39 to 9:29",
]

// Its routes have been pulled about, so that they merge, part and cross in many ways.
pub fn tangled_plan(seed: Int) -> Plan {
  var rng = random.new(seed), plan = Preset.first_draft.plan()
  for _ in 0..8 {
    course = Course.all[rng.below(2)]
    held = rng.below(plan.routes.junctions(course).size)
    pull = vec2(F32(rng.below(7) - 3), F32(rng.below(7) - 3))
    target = city.on_map(plan.routes.junctions(course)[held].on_grid() + pull)
    plan.routes = plan.routes.pulled(course, held, city.nearest_junction(target)) catch _ {
      continue
    }
  }

  for edit width in plan.widths { width = Width(4 + rng.below(21)) }
  plan
}

// Its starts are too narrow to fill any other street.
pub fn unhindered_plan() -> Plan {
  var plan = Preset.mass_start.plan()
  plan.widths.fill(24)
  for course in Course.all { plan.widths[plan.blocks(course)[0]] = 12 }
  plan
}

// It differs from every preset in a route, a width, a wave's size, a gun and its seeding.
pub fn reworked_plan() -> Plan {
  var plan = Preset.slowest_first.plan()
  plan.routes = pull(plan.routes, :short, at(10, 5), at(11, 2))
  plan.widths[plan.blocks(:long)[0]] = 17
  plan.widths[plan.blocks(:long)[6]] = 9
  plan.waves(:long).resize(0, 9100)
  plan.waves(:short).set_gun(0, 3)
  plan.is_seeded = false
  plan
}

// A plan with these routes, whose widths, waves and seeding are no preset's.
pub fn plan_on(routes: Routes) -> Plan {
  var plan = Plan { ..Preset.slowest_first.plan(), routes, is_seeded: false }
  for id in 0..plan.widths.size { plan.widths[id] = 14 + id % 11 }
  for course in Course.all { plan.waves(course).split(0) }
  plan
}

// ## As text

// It has a plan's shape, and none of its rules.
pub data Written is Json {
  routes: routes.Unchecked,
  widths: List<Int>,
  long_waves: WrittenWaves,
  short_waves: WrittenWaves,
  is_seeded: Bool,
}

pub data WrittenWaves { entrants: Int, list: List<WrittenWave> }
pub data WrittenWave { size: Int, gun: Int = 0 }

pub fn waves_of(sizes: [Int]) -> List<WrittenWave> { sizes.map(size => WrittenWave { size }) }

// "Well spaced" as text, after a change by hand.
pub fn tampered(change: fn(edit Written)) -> Text {
  var written =
    json.try_decode<Written>(json.encode(Preset.well_spaced.plan())) else panic("it has that shape")
  change(edit written)
  json.encode(written)
}

// Texts that aren't plans, and then at least one that breaks each of a plan's rules.
pub fn bad_plans() -> List<Text> {
  head_on =
    routes.through([(4, 3), (11, 3), (11, 11), (9, 11), (9, 14), (23, 14), (23, 9), (20, 9)])
  [
    "not a plan",
    "",
    "null",
    `{}`,
    "[".repeat(100_000),
    tampered((edit it) => it.is_seeded = false).first_bytes(3000),
    tampered((edit it) => it.widths[40] = 3),
    tampered((edit it) => it.widths[40] = 25),
    tampered((edit it) => it.widths.truncate(it.widths.size - 1)),
    tampered((edit it) => it.widths.push(12)),
    tampered((edit it) => it.long_waves.list[0].size -= 1),
    tampered((edit it) => it.short_waves.list[0].size += 1),
    tampered((edit it) => it.long_waves = WrittenWaves {
      entrants: 31_999,
      list: waves_of([31_999]),
    }),
    tampered((edit it) => it.short_waves = it.long_waves),
    tampered((edit it) => it.long_waves.list = []),
    tampered((edit it) => it.long_waves.list = waves_of([999, 31_001])),
    tampered((edit it) => it.short_waves.list = waves_of([4000; 7])),
    tampered((edit it) => it.long_waves.list[0].gun = -1),
    tampered((edit it) => it.long_waves.list[0].gun = 121),
    tampered((edit it) => { _ = it.routes.long.remove(7) }),
    tampered((edit it) => { _ = it.routes.short.remove(0) }),
    tampered((edit it) => { _ = it.routes.short.pop() }),
    tampered((edit it) => it.routes.long = []),
    tampered((edit it) => it.routes.long[7].row = Int.max_value()),
    tampered((edit it) => it.routes.long = it.routes.long[..3] + it.routes.long[1..]),
    tampered((edit it) => it.routes.short = head_on),
    tampered((edit it) => it.routes.long = winding((5, 10))),
  ]
}
