import ./field { Field }
import ./plan { Preset }

test "those who will start sooner stand nearer the gate, and finishers rest in order" {
  set_time_limit(2m)
  var morning = Morning.of(Preset.first_draft.plan(), Field.invent())
  morning.seek(1080, 1080)
  var waiting = List<(u32, F32)>(), resting = List<(u32, F32)>()
  for i, pose in of(morning) {
    runner = morning.race.runners[i]
    expect (pose.doing == :waiting) == (runner.distance == 0)
    if runner.finish is some(tick) and runner.course == :short {
      resting.push((tick, pose.distance))
    }

    if pose.doing == :waiting and runner.course == :long {
      waiting.push((runner.start, pose.distance))
    }
  }

  for group in [waiting.sorted(), resting.sorted()] {
    expect group.size > 10 and group[0].1 == 0
    for k in 1..group.size { expect group[k - 1].1 < group[k].1 }
  }
}

test "wherever a jam is, those who are held up are those who have just lost a tick" {
  set_time_limit(4m)
  var plan = Preset.mass_start.plan()
  plan.widths[plan.blocks(each(Course.all))[each(1, 4)]] = 4
  var morning = Morning.of(plan, Field.invent())
  for tick in [1, 60, 200] {
    morning.seek(tick - 1, tick)
    delays = morning.race.runners.map(runner => runner.delay)
    morning.seek(tick, 1)
    for i, pose in of(morning) {
      runner = morning.race.runners[i]
      expect (pose.doing == :held) == (runner.delay > delays[i])
      expect (pose.doing == :waiting) == (runner.start >= tick)
    }
  }

  expect tally(of(morning))[Int(Doing.held)] > 500
}
