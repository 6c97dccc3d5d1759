import ./sample_races { jam_at_fork, pack }
import ./track { Track }

test "where the races part, a queue follows the one with more held there, or the long one" {
  expect heads(jam_at_fork(3, 5)) == [3, 3, 2, 3, 4]
  expect heads(jam_at_fork(4, 4)) == [2, 2, 2, 3, 4]
  expect heads(jam_at_fork(5, 3)) == [2, 2, 2, 3, 4]
}

test "someone who is held in a pen stands on no stretch" {
  track = Track.of([4, 4], [0, 1], [0, 1]) else panic("the numbers rise")
  var race = Race.new(track, pack(22, :long, 500, 0))
  race.tick()
  expect race.held.map(it => it.runner) == [20, 21] and heads(race) == [0, 1]
}
