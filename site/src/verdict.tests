import shading
import ./forecast_setup
import ./forecaster
import ./layout { Layout }
import ./plan { Plan, Preset }
import ./sample_races { outcome_from, pack }
import ./track { Course }
import ./waves

fn verdict_on(plan: Plan) -> Verdict {
  Verdict.of(outcome_from(forecast_setup.begin(plan)), Layout.of(plan).sites)
}

// A stretch of the first block of this street. `x` tells it from the street's other stretches.
fn site_on(name: Str, x: F32) -> Site {
  block = city.blocks.find_where(it => it.street == name) else panic("the city has it")
  Site { piece: :along(block, 1), at: shading.vec2(x, 0), block }
}

test "the figures of a small race are those that were worked out by hand" {
  // The 30 runners come to a street with 20 places in the same tick. The short race's last 10 wait
  // on Mill Lane for the two ticks that the others take to cross it, which is 40 seconds in all.
  runners = pack(15, :long, 500, 0) + pack(15, :short, 500, 0)

  // The walker has the course alone for 30 ticks, and finishes about when a piece of work ends.
  finish = each(149, 150, 151)
  entrants = runners + pack(1, :long, 100, u32(finish - 30))
  sites = ["Ropewalk", "Mill Lane", "Old Bridge", "High Street"].map(name => site_on(name, 0))

  // That's 180 seconds between 31, or 5.8 each.
  waits: List<u32> = [0, 61] + List.filled(29, u32(1))
  begun = forecaster.begin(
    [24, 24, 4, 4],
    [0, 2, 3],
    [1, 2, 3],
    entrants,
    sites.map(site => city.street_of(site.block)),
    entrants.map(entrant => waves.id_of(entrant.course, 0)),
    waits,
  )

  var fares: List<Fare?> = List.filled(12, none)
  fares[0] = Fare { mean_delay_seconds: 0, cause: none }
  fares[6] = Fare { mean_delay_seconds: 2, cause: "Old Bridge" }
  expect Verdict.of(outcome_from(begun), sites) == Verdict {
    mean_delay_seconds: 1,
    never_held_percent: 67,
    last_finish: finish,
    mean_wait_seconds: 5,
    longest_wait_seconds: 122,
    queues: [Queue { street: "Mill Lane", lost_seconds: 40, at: shading.vec2(0, 0) }],
    bottlenecks: [
      Bottleneck {
        street: "Old Bridge",
        charged_seconds: 40,
        from: 1,
        to: 2,
        peak: 1,
        block: sites[2].block,
      },
    ],
    fares,
  }
}

test "streets are ranked by all that was lost on them, and shown at their worst stretch" {
  names = ["Ropewalk", "Mill Lane", "Old Bridge", "Mill Lane", "High Street", "Mill Lane"]
  sites = List.filled_by(names.size, k => site_on(names[k], F32(k)))
  queues = queues_in([9, 3, 7, 5, 8, 4], sites)
  expect queues.map(it => (it.street, it.lost_seconds, it.at.x))
    == [("Mill Lane", 24, 3), ("Ropewalk", 18, 0), ("High Street", 16, 4)]
  expect queues_in([0, 0, 0, 0, 0, 0], sites).is_empty()
}

test "everyone finishes, and spacing the waves out trades delay for a longer morning" {
  set_time_limit(10m)
  (draft, spaced) = (verdict_on(Preset.first_draft.plan()), verdict_on(Preset.well_spaced.plan()))
  expect spaced.mean_delay_seconds * 4 < draft.mean_delay_seconds
  expect spaced.never_held_percent > draft.never_held_percent
  expect spaced.last_finish > draft.last_finish
}

test "a pinched street loses most time in the queue that leads up to it" {
  set_time_limit(10m)
  var plan = Preset.well_spaced.plan()

  // This is Harbor Road, from column 8 to column 9.
  plan.widths[plan.blocks(:long)[6]] = 4
  verdict = verdict_on(plan)
  worst = verdict.queues[0]
  expect worst.street == "Harbor Road"
  expect city.on_grid(worst.at).x < 8.1 and city.on_grid(worst.at).y > 11.9

  // Its bottleneck is the pinch itself.
  pinch = city.on_grid(verdict.bottlenecks[0].place())
  expect 8 < pinch.x < 9 and (pinch.y - 14).abs() < 0.01
}

test "everyone finishes even if every street is as narrow as it can be" {
  set_time_limit(10m)
  var plan = Preset.mass_start.plan()
  plan.widths.fill(4)

  // The starters are let loose on wide first streets, so that the queues reach back into the pens.
  for course in Course.all { plan.widths[plan.blocks(course)[0]] = 24 }
  verdict = verdict_on(plan)
  expect verdict.mean_delay_seconds > 3600 and verdict.last_finish < 8 * 1800
}
