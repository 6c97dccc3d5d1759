// Runs a whole race, a piece at a time. It's built as Wasm for speed, so it takes and gives only
// plain data.
import ./chart { Chart }
import ./city { StreetId }
import ./ledger { Ledger, held_lost_a_tick }
import ./race { Race }
import ./runner { Entrant, Runner }
import ./track { Stretch, Track, Width }
import ./waves { WaveId }

// Five minutes of the race.
const columns_at_a_time = 15

// `waits` has the ticks that each runner waits to start, which are known before the race is run.
pub unique type Forecaster {
  pub readonly race: Race,
  pub readonly ledger: Ledger,
  pub readonly waits: List<u32>,
}
  // It's never run past its end.
  claim @race.clock == 0
    or any runner in @race.runners { (runner.finish else @race.clock) == @race.clock }
  // Every tick has been charged, once.
  claim @ledger.by_tick.all(charges => charges.size == @race.clock)
  claim @ledger.adds_up(@race.runners.map(runner => runner.delay))

// `streets` has each stretch's street, and `waves` and `waits` have each entrant's.
export fn begin(
  widths: List<Width>,
  long: List<Stretch>,
  short: List<Stretch>,
  entrants: List<Entrant>,
  streets: List<StreetId>,
  waves: List<WaveId>,
  waits: List<u32>,
) -> Forecaster {
  require streets.size == widths.size and waves.size == entrants.size
  claim result.race.track.widths == widths
  claim result.race.track.stretches(:long) == long and result.race.track.stretches(:short) == short
  claim result.race.runners
    == entrants.map(it => Runner { course: it.course, stride: it.stride, start: it.start })
  claim result.race.clock == 0
  claim result.ledger.streets == streets and result.ledger.waves == waves
  claim result.waits == waits

  track = Track.of(widths, long, short) else panic("these came from a track")
  Forecaster { race: Race.new(track, entrants), ledger: Ledger(streets, waves), waits }
}

// The ticks that were lost on each stretch, those that each runner lost and waited, the tick of the
// last finish, and what the lost ticks were charged to.
pub data Outcome {
  stains: List<u32>,
  delays: List<u32>,
  waits: List<u32>,
  last_finish: u32,
  ledger: Ledger,
}

// The next piece of the chart, and the outcome if that's the last.
pub data Progress { piece: Chart, outcome: Outcome? }

export fn Forecaster.run_on(edit self) -> Progress {
  // An outcome is of a race that everyone has finished.
  claim if result.outcome is some(outcome) {
    outcome.stains == @race.stains
      and outcome.delays == @race.runners.map(runner => runner.delay)
      and (every runner in @race.runners {
        runner.finish is some(tick) and tick <= outcome.last_finish
      })
      and (@race.runners.is_empty()
        or any runner in @race.runners { runner.finish == outcome.last_finish })
  }

  claim if result.outcome is some(outcome) {
    outcome.ledger == @ledger and outcome.ledger.adds_up(outcome.delays)
  }

  claim if result.outcome is some(outcome) { outcome.waits == @waits }

  // It's still the race that was begun.
  claim identical(@race.track, old @race.track) and @race.runners.size == old @race.runners.size
  claim @ledger.streets == old @ledger.streets and @ledger.waves == old @ledger.waves
  claim @waits == old @waits
  claim every i, was in old @race.runners {
    runner = @race.runners[i]
    (runner.course, runner.stride, runner.start) == (was.course, was.stride, was.start)
  }

  // Until it's over, each call gets on with it.
  claim if result.outcome is none { @race.clock == old @race.clock + 150 }

  var piece = Chart()
  for column in 0..columns_at_a_time {
    invariant @race.clock == old @race.clock + 10 * column

    piece.add_column(@race)
    for step in 0..chart.ticks_per_column {
      invariant @race.clock == old @race.clock + 10 * column + step

      if @race.is_over() {
        return Progress { piece, outcome: outcome_of(@race, @ledger, @waits) }
      }

      tick_and_charge(edit @race, edit @ledger)
    }
  }

  Progress { piece, outcome: none }
}

fn tick_and_charge(edit race: Race, edit ledger: Ledger) {
  proved require ledger.adds_up(race.runners.map(runner => runner.delay))
  claim ledger.adds_up(race.runners.map(runner => runner.delay))
  claim ledger.streets == old ledger.streets and ledger.waves == old ledger.waves
  claim every street, charges in ledger.by_tick {
    charges.size == (old ledger.by_tick)[street].size + 1
  }

  claim race.clock == old race.clock + 1 and identical(race.track, old race.track)
  claim race.runners.size == old race.runners.size
  claim every i, was in old race.runners {
    runner = race.runners[i]
    (runner.course, runner.stride, runner.start) == (was.course, was.stride, was.start)
      and if was.finish is none { (runner.finish else race.clock) == race.clock }
  }

  spec before = race.runners
  race.tick()
  ledger.charge(race)
  proof held_lost_a_tick(before, race, ledger.waves)
}

fn outcome_of(race: Race, ledger: Ledger, waits: [u32]) -> Outcome {
  Outcome {
    stains: race.stains,
    delays: race.runners.map(runner => runner.delay),
    waits,
    last_finish: race.clock,
    ledger,
  }
}
