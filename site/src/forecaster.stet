// Runs a whole race, a piece at a time. It's built as Wasm for speed, so it takes and gives only
// plain data.
import ./chart { Chart }
import ./race { Race }
import ./runner { Entrant }
import ./track { Stretch, Track, Width }

// Five minutes of the race.
const columns_at_a_time = 15

pub unique type Forecaster { race: Race }

export fn begin(
  widths: List<Width>,
  long: List<Stretch>,
  short: List<Stretch>,
  entrants: List<Entrant>,
) -> Forecaster {
  track = Track.of(widths, long, short) else panic("these came from a track")
  Forecaster { race: Race.new(track, entrants) }
}

// The ticks that were lost on each stretch and by each runner, and the tick of the last finish.
pub data Outcome { stains: List<u32>, delays: List<u32>, last_finish: u32 }

// The next piece of the chart, and the outcome if that's the last.
pub data Progress { piece: Chart, outcome: Outcome? }

export fn Forecaster.run_on(edit self) -> Progress {
  var piece = Chart()
  for _ in 0..columns_at_a_time {
    piece.add_column(@race)
    for _ in 0..chart.ticks_per_column {
      if @race.is_over() { return Progress { piece, outcome: outcome_of(@race) } }
      @race.tick()
    }
  }

  Progress { piece, outcome: none }
}

fn outcome_of(race: Race) -> Outcome {
  Outcome {
    stains: race.stains,
    delays: race.runners.map(runner => runner.delay),
    last_finish: race.clock,
  }
}
