import ./field { Field }
import ./plan { Preset }

test "those who will start sooner stand nearer the gate, and finishers rest in order" {
  set_time_limit(2m)
  var morning = Morning.of(Preset.first_draft.plan(), Field.invent())
  morning.seek(900, 900)
  var last_waiting: F32 = 0, resting = List<(u32, F32)>()
  for i, pose in of(morning) {
    runner = morning.race.runners[i]
    expect (pose.doing == :waiting) == (runner.distance == 0)
    if runner.finish is some(tick) { resting.push((tick, pose.distance)) }
    if pose.doing == :waiting and runner.course == :long {
      expect pose.distance > last_waiting
      last_waiting = pose.distance
    }
  }

  resting.sort_by(it => it.0)
  expect resting.size > 10 and last_waiting > 1
  for k in 1..resting.size { expect resting[k - 1].1 < resting[k].1 }
}
