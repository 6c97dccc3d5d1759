import ./ledger { Ledger }
import ./model { Modeled, model }
import ./plan { Preset }
import ./sample_plans { reworked_plan }
import ./sample_races { outcome_from }

fn seconds(ticks: [u32]) -> List<Int> { ticks.map(it => Int(it) * 2) }

// The ledger has the model's charges and no others, by stretch, by tick and by wave.
fn expect_charged(ledger: Ledger, modeled: Modeled) {
  var by_stretch = List.filled(modeled.stains.size, 0)
  var by_tick = List.filled(city.street_names.size, List.filled(modeled.end / 2, 0))
  var by_wave = List.filled(12, List.filled(city.street_names.size, 0))
  for charge in modeled.charges {
    street = city.street_names.find(charge.street) else panic("it's listed")
    by_stretch[charge.stretch] += charge.seconds
    by_tick[street][charge.time / 2] += charge.seconds
    by_wave[charge.way * 6 + charge.wave][street] += charge.seconds
  }

  expect seconds(ledger.by_stretch) == by_stretch
  expect ledger.by_tick.map(charges => seconds(charges)) == by_tick
  expect ledger.by_wave.map(charges => seconds(charges)) == by_wave
}

test "the first draft's streets are charged everyone's delay, to the second" {
  set_time_limit(10m)
  outcome = outcome_from(begin(Preset.first_draft.plan()))
  charges = outcome.ledger.by_tick.map(ticks => seconds(ticks).sum())
  named =
    ["Old Bridge", "Abbey Lane", "Glovers Row"].filter_map(name => city.street_names.find(name))
  expect named.map(street => charges[street]) == [13_321_072, 6_552_862, 316_862]
  expect charges.sum() == 20_447_986 and seconds(outcome.delays).sum() == 20_447_986

  // Old Bridge's worst tick ends within 8:51, and 11,390 lose it.
  bridge = outcome.ledger.by_tick[named[0]]
  peak = bridge.find(10_941) else panic("some tick has that charge")
  expect bridge.max() == 10_941 and (peak + 1) / 30 == 51
  expect outcome.ledger.by_tick.sum(ticks => ticks[peak]) == 11_390
}

test "the forecast, the map's race and a plain model agree on every runner and every stretch" {
  set_time_limit(10m)
  plan = reworked_plan()
  (outcome, modeled) = (outcome_from(begin(plan)), model(plan))
  expect modeled.delays.count(delay => delay > 0) > 10_000
  expect seconds(outcome.delays) == modeled.delays and seconds(outcome.stains) == modeled.stains
  expect outcome.last_finish * 2 == modeled.end
  expect seconds(outcome.waits) == modeled.waits
  expect_charged(outcome.ledger, modeled)

  // The viewer goes back once, and then asks for a time that's long after the end.
  var morning = Morning.of(plan, Field.invent())
  morning.seek(200, 200)
  morning.seek(100, 14)
  morning.seek(99_999, 99_999)
  expect morning.race.runners.map(runner => runner.delay) == outcome.delays
  expect morning.race.stains == outcome.stains and morning.race.clock == outcome.last_finish
}
