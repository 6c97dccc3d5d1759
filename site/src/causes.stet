// What a finished race's charges come to: which streets caused its jams, when, and for whom.
import shading { Vec2 }
import ./city { StreetId, BlockId }
import ./layout { Site }
import ./ledger { Ledger }
import ./runner { seconds_per_tick }
import ./waves { wave_ids }

// The street's running total first reaches 1% of its charge in the tick `from`, and 99% in `to`. It
// was charged most in the tick `peak`, and on a stretch of this `block` or a junction at its end.
pub data Bottleneck {
  key street: Text,
  charged_seconds: Int,
  from: Int,
  to: Int,
  peak: Int,
  block: BlockId,
}

// Where it's marked. Near an end of the block, the brush could paint another street, or none.
pub fn Bottleneck.place(self) -> Vec2 { city.blocks[@block].point(0.5) }

const most_bottlenecks = 3

pub fn bottlenecks_in(ledger: Ledger, sites: [Site]) -> List<Bottleneck> {
  require ledger.streets.size == sites.size
  claim are_the_bottlenecks(result, ledger, sites)

  worst = most_charged(ledger.by_tick.map(charges => charges.sum()), most_bottlenecks)
  List.filled_by(worst.size, k => Bottleneck.of(worst[k], ledger, sites))
}

fn Bottleneck.of(street: StreetId, ledger: Ledger, sites: [Site]) -> Bottleneck {
  proved require ledger.streets.size == sites.size
  claim describes(result, street, ledger, sites)

  ticks = ledger.by_tick[street]
  own = List.filled_by(sites.size, k => k).filter(k => ledger.streets[k] == street)
  stretch = own.max_by(k => ledger.by_stretch[k]) else panic("a charged street has a stretch")
  Bottleneck {
    street: city.street_names[street],
    charged_seconds: ticks.sum() * seconds_per_tick,
    from: tick_reaching(1, ticks),
    to: tick_reaching(99, ticks),
    peak: List.filled_by(ticks.size, k => k).max_by(k => ticks[k]) else panic("it was charged"),
    block: sites[stretch].block,
  }
}

// How one wave fares. `cause` is the street that's charged most for it, unless it lost no time.
pub data Fare { mean_delay_seconds: Int, cause: Text? }

// There's one for each WaveId, which is none if the race has no such wave.
pub fn fares_in(ledger: Ledger) -> List<Fare?> {
  claim are_the_fares(result, ledger)

  List.filled_by(wave_ids, wave => Fare.of(wave, ledger))
}

fn Fare.of(wave: Int, ledger: Ledger) -> Fare? {
  claim is_fare_of(wave, result, ledger)

  runners = ledger.waves.count(it => it == wave)
  if runners == 0 { return none }
  charges = ledger.by_wave[wave].map(charge => Int(charge))
  Fare {
    mean_delay_seconds: charges.sum() * seconds_per_tick / runners,
    cause: most_charged(charges, 1).first().map(street => city.street_names[street]),
  }
}

// `charges` has one for each street. Their numbers are in alphabetical order, which settles ties.
fn most_charged(charges: [Int], most: Size) -> List<StreetId> {
  proved require charges.size == city.street_names.size
  claim are_most_charged(result, charges, most)

  var streets = List.filled_by(charges.size, k => StreetId(k)).filter(k => charges[k] > 0)
  streets.sort_by(k => (-charges[k], k))
  prove streets.all_distinct(street => street)
  prove every street, charge in charges { charge <= 0 or streets.any(it => it == street) }
  prove every later in 0..streets.size {
    every earlier in 0..later { goes_before(streets[earlier], streets[later], charges) }
  }

  streets.truncate(most)
  streets
}

fn tick_reaching(percent: Int, charges: [u32]) -> Int {
  claim first_reaches(result, percent, charges)

  whole = charges.sum()
  var so_far = 0
  for tick, charge in charges {
    so_far += charge
    if so_far * 100 >= whole * percent { return tick }
  }

  panic("the last tick reaches the whole charge")
}

// ## The words for its claims

pub spec fn are_the_bottlenecks(listed: [Bottleneck], ledger: Ledger, sites: [Site]) -> Bool {
  any streets: List<StreetId> {
    are_most_charged(streets, ledger.by_tick.map(charges => charges.sum()), 3)
      and listed.size == streets.size
      and every k, street in streets { describes(listed[k], street, ledger, sites) }
  }
}

// These streets were all charged something, and are in order. Another that was is left out only if
// the list is full of those that go before it.
spec fn are_most_charged(streets: [StreetId], charges: [Int], most: Int) -> Bool {
  streets.size <= most
    and (every street in streets { street < charges.size and charges[street] > 0 })
    and (every k in 1..streets.size { goes_before(streets[k - 1], streets[k], charges) })
    and every other, charge in charges {
      charge <= 0
        or streets.any(street => street == other)
        or (streets.size == most and streets.all(street => goes_before(street, other, charges)))
    }
}

spec fn goes_before(a: Int, b: Int, charges: [Int]) -> Bool {
  charges[a] > charges[b]
    or (charges[a] == charges[b] and city.street_names[a] < city.street_names[b])
}

spec fn describes(row: Bottleneck, street: Int, ledger: Ledger, sites: [Site]) -> Bool {
  ticks = ledger.by_tick.get(street) else return false
  row.street == city.street_names[street]
    and row.charged_seconds == ticks.sum() * 2
    and first_reaches(row.from, 1, ticks)
    and first_reaches(row.to, 99, ticks)
    and 0 <= row.peak < ticks.size
    and (every tick, charge in ticks {
      charge < ticks[row.peak] or (charge == ticks[row.peak] and tick >= row.peak)
    })
    and any stretch, site in sites {
      site.block == row.block and is_most_charged_on(street, stretch, ledger)
    }
}

spec fn first_reaches(tick: Int, percent: Int, charges: [u32]) -> Bool {
  0 <= tick < charges.size
    and charges[..tick + 1].sum() * 100 >= charges.sum() * percent
    and (tick == 0 or charges[..tick].sum() * 100 < charges.sum() * percent)
}

spec fn is_most_charged_on(street: Int, stretch: Int, ledger: Ledger) -> Bool {
  ledger.streets.get(stretch) == street and every other, charge in ledger.by_stretch {
    ledger.streets[other] != street or charge <= ledger.by_stretch[stretch]
  }
}

pub spec fn are_the_fares(fares: [Fare?], ledger: Ledger) -> Bool {
  fares.size == 12 and every wave, fare in fares { is_fare_of(wave, fare, ledger) }
}

// A wave's charges add up to its runners' delays (Ledger.adds_up), so this is their average,
// rounded down. There's a cause exactly when one of them lost a tick, and it goes before every
// other street.
spec fn is_fare_of(wave: Int, found: Fare?, ledger: Ledger) -> Bool {
  runners = ledger.waves.count(it => it == wave)
  fare = found else return runners == 0
  lost = ledger.by_wave[wave].sum() * 2
  charges = ledger.by_wave[wave].map(charge => Int(charge))
  fare.mean_delay_seconds * runners <= lost < (fare.mean_delay_seconds + 1) * runners
    and match fare.cause {
      none => lost == 0
      some(name) => lost > 0 and any street in 0..charges.size {
        city.street_names[street] == name and every other in 0..charges.size {
          other == street or goes_before(street, other, charges)
        }
      }
    }
}
