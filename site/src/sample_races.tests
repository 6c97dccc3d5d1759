// Small races that the tests of several modules share, and a way to run a forecast.
import ./forecaster { Forecaster, Outcome }
import ./race { Race }
import ./runner { Entrant, Stride }
import ./track { Course, Track }

pub fn pack(size: Size, course: Course, stride: Stride, start: u32) -> List<Entrant> {
  List.filled(size, Entrant { course, stride, start })
}

// The races part after stretch 1, for stretches 2 and 3, and walkers fill all three. Nobody is held
// up before the last tick, in which these runners are on stretch 1 and 20 long ones on stretch 0.
pub fn jam_at_fork(long: Int, short: Int) -> Race {
  track = Track.of([24, 4, 4, 4, 24], [0, 1, 2, 4], [0, 1, 3, 4]) else panic("the numbers rise")
  walkers = pack(20, :long, 10, 0) + pack(20, :short, 50, 190) + pack(12, :long, 100, 222)
  held = pack(long, :long, 500, 232) + pack(short, :short, 500, 232) + pack(20, :long, 500, 234)
  var race = Race.new(track, walkers + held)
  for _ in 0..236 { race.tick() }
  expect race.stains == [20, 8, 0, 0, 0]
  race
}

// Runs a forecast to its end, as the page's worker does.
pub fn outcome_from(take begun: Forecaster) -> Outcome {
  var running = begun
  loop {
    if running.run_on().outcome is some(outcome) { return outcome }
  }
}
