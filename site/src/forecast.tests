import ./city { Junction }
import ./forecaster { Outcome }
import ./model { model }
import ./plan { Preset }

// It differs from every preset in a route, a width, a wave's size, a gun and its seeding.
fn own_plan() -> Plan {
  var plan = Preset.slowest_first.plan()
  held =
    plan.routes.junctions(:short).find(Junction { column: 10, row: 5 }) else panic("it's there")
  plan.routes = plan.routes.pulled(:short, held, Junction { column: 11, row: 2 })
  plan.widths[plan.streets(:long)[0]] = 17
  plan.widths[plan.streets(:long)[6]] = 9
  plan.waves(:long).resize(0, 9100)
  plan.waves(:short).set_gun(0, 3)
  plan.is_seeded = false
  plan
}

fn outcome_for(plan: Plan) -> Outcome {
  var ahead = begin(plan)
  loop {
    if ahead.forecaster.run_on().outcome is some(outcome) { return outcome }
  }
}

fn seconds(ticks: [u32]) -> List<Int> { ticks.map(it => Int(it) * 2) }

test "the forecast, the map's race and a plain model agree on every runner and every stretch" {
  set_time_limit(10m)
  plan = own_plan()
  (outcome, modeled) = (outcome_for(plan), model(plan))
  expect modeled.delays.count(delay => delay > 0) > 10_000
  expect seconds(outcome.delays) == modeled.delays and seconds(outcome.stains) == modeled.stains
  expect outcome.last_finish * 2 == modeled.end
  expect begin(plan).waits.map(ticks => ticks * 2) == modeled.waits

  // The viewer goes back once, and then asks for a time that's long after the end.
  var morning = Morning.of(plan, Field.invent())
  morning.seek(200, 200)
  morning.seek(100, 14)
  morning.seek(99_999, 99_999)
  expect morning.race.runners.map(runner => runner.delay) == outcome.delays
  expect morning.race.stains == outcome.stains and morning.race.clock == outcome.last_finish
}
