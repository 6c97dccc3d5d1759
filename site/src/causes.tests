import shading { vec2 }

fn id_of(name: Str) -> StreetId { city.street_names.find(name) else panic("the city has it") }

// Each stretch has a street's name and its charge in each tick, and is on the block with its own
// number.
fn bottlenecks_of(stretches: [(Str, List<u32>)]) -> List<Bottleneck> {
  var ledger = Ledger(stretches.map(it => id_of(it.0)), [])
  for edit charges in ledger.by_tick { charges = List.filled(stretches[0].1.size, u32(0)) }
  for stretch, (name, charges) in stretches {
    ledger.by_stretch[stretch] = u32(charges.sum())
    for tick, charge in charges { ledger.by_tick[id_of(name)][tick] += charge }
  }

  sites =
    List.filled_by(stretches.size, k => Site { piece: :along(0, 1), at: vec2(0, 0), block: k })

  bottlenecks_in(ledger, sites)
}

test "up to three streets are listed by all that they were charged, and ties go alphabetically" {
  listed = bottlenecks_of([
    ("Ropewalk", [7]),
    ("Mill Lane", [3]),
    ("Old Bridge", [7]),
    ("Mill Lane", [5]),
    ("High Street", [7]),
  ])
  expect listed.map(it => (it.street, it.charged_seconds, it.block))
    == [("Mill Lane", 16, 3), ("High Street", 14, 4), ("Old Bridge", 14, 2)]
  expect bottlenecks_of([("Ropewalk", [0, 1]), ("Mill Lane", [0, 0])]).size == 1
  expect bottlenecks_of([("Ropewalk", [0, 0])]).is_empty()
}

test "a street's times are the ticks in which it first reaches 1% and 99%, even exactly" {
  (charges, from, to): (List<u32>, Int, Int) =
    each(([0, 1, 1, 196, 0, 2], 2, 3), ([0, 1, 1, 196, 0, 3], 3, 5), ([1, 0, 0, 0, 0, 0], 0, 0))
  expect bottlenecks_of([("Ropewalk", charges)]).map(it => (it.from, it.to)) == [(from, to)]
}

test "the earliest of tied ticks is a street's peak, and the first of tied stretches its place" {
  listed = bottlenecks_of([
    ("Ropewalk", [1, 0, 0]),
    ("Ropewalk", [0, 1, 3]),
    ("Ropewalk", [1, 3, 1]),
    ("Ropewalk", [0, 2, 2]),
  ])
  expect listed.map(it => (it.peak, it.block)) == [(1, 2)]
  expect bottlenecks_of([("Ropewalk", [2, 0]), ("Ropewalk", [0, 2])]).map(it => (it.peak, it.block))
    == [(0, 0)]
}

test "a wave's cause is the street that's charged most for it, or the first of those that tie" {
  var ledger = Ledger([], [1, 1, 1, 7, 8, 8, 8])
  for name in ["Ropewalk", "Mill Lane"] { ledger.by_wave[1][id_of(name)] = 5 }
  ledger.by_wave[1][id_of("Abbey Lane")] = 3
  ledger.by_wave[8][id_of("Ropewalk")] = 1
  fares = fares_in(ledger)
  expect fares[1] == Fare { mean_delay_seconds: 8, cause: "Mill Lane" }
  expect fares[7] == Fare { mean_delay_seconds: 0, cause: none }
  expect fares[8] == Fare { mean_delay_seconds: 0, cause: "Ropewalk" }
  expect fares.count(fare => fare is none) == 9
}
