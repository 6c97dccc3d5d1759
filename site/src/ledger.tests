import ./sample_races { jam_at_fork, pack }
import ./track { Track }

test "a queue behind a fork is charged to the way that more are held for, or the long race's" {
  (long, short, charges) = each((3, 5, [0, 0, 3, 25, 0]), (4, 4, [0, 0, 24, 4, 0]))
  race = jam_at_fork(long, short)
  waves = race.runners.map(runner => waves.id_of(runner.course, 0))
  var ledger = Ledger([0, 1, 2, 3, 4], waves)
  ledger.charge(race)
  expect ledger.by_stretch.map(it => Int(it)) == charges[..]
  expect ledger.by_tick[..5].map(ticks => Int(ticks[0])) == charges[..]

  // The short race's runners only ever waited for their own next stretch.
  expect ledger.by_wave[0].sum() == 20 + long
  expect ledger.by_wave[6].sum() == short and ledger.by_wave[6][3] == short
}

test "time that's lost in a pen is charged to the first stretch, or to the head of its queue" {
  // Walkers fill the second stretch from the 10th tick to the 20th.
  track = Track.of([4, 4], [0, 1], [0, 1]) else panic("the numbers rise")
  (walkers, runners) = (pack(20, :long, 100, 0), pack(21, :long, 500, 12))
  var race = Race.new(track, walkers + runners), ledger = Ledger([7, 9], List.filled(41, 0))
  for _ in 0..14 {
    race.tick()
    ledger.charge(race)
  }

  expect ledger.by_tick[7][12..] == [1, 0] and ledger.by_tick[9][12..] == [0, 21]
  expect ledger.by_stretch == [1, 21]
}
