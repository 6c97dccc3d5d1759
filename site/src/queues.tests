import ./runner { Entrant, Stride }
import ./track { Track }

fn pack(size: Int, course: Course, stride: Stride, start: u32) -> List<Entrant> {
  List.filled(size, Entrant { course, stride, start })
}

// The races part after stretch 1, for stretches 2 and 3, and walkers fill all three. Nobody is held
// up before the last tick, in which these runners are on stretch 1 and 20 long ones on stretch 0.
pub fn jam_at_fork(long: Int, short: Int) -> Race {
  track = Track.of([24, 4, 4, 4, 24], [0, 1, 2, 4], [0, 1, 3, 4]) else panic("the numbers rise")
  walkers = pack(20, :long, 10, 0) + pack(20, :short, 50, 190) + pack(12, :long, 100, 222)
  held = pack(long, :long, 500, 232) + pack(short, :short, 500, 232) + pack(20, :long, 500, 234)
  var race = Race.new(track, walkers + held)
  for _ in 0..236 { race.tick() }
  expect race.stains == [20, 8, 0, 0, 0]
  race
}

test "where the races part, a queue follows the one with more held there, or the long one" {
  expect heads(jam_at_fork(3, 5)) == [3, 3, 2, 3, 4]
  expect heads(jam_at_fork(4, 4)) == [2, 2, 2, 3, 4]
  expect heads(jam_at_fork(5, 3)) == [2, 2, 2, 3, 4]
}

test "someone who is held in a pen stands on no stretch" {
  track = Track.of([4, 4], [0, 1], [0, 1]) else panic("the numbers rise")
  var race = Race.new(track, pack(22, :long, 500, 0))
  race.tick()
  expect race.held.map(it => it.runner) == [20, 21] and heads(race) == [0, 1]
}
