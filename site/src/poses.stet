// What each runner is doing at one tick, in the form that's sent to the GPU.
import shading { sqrt }
import ./morning { Morning }
import ./race { Race }
import ./track { Course, stretch_length }

pub table Doing | label: Str {
  waiting       | "to start"
  running       | "running"
  held          | "held up"
  resting       | "finished"
}

// `distance` is in stretches along the course. For someone who is in the start pen or resting, it's
// in blocks from the front of the pen or the middle of the finish park. A full street can hold a
// runner up in the pen.
pub data Pose { doing: Doing, distance: F32, is_in_pen: Bool = false }

pub fn of(morning: Morning) -> List<Pose> {
  pens = Course.all.map(course => corrals(morning, course))
  var poses = List<Pose>()
  var next_places = Course.all.map(course => first_places(morning.race, course))
  for i, runner in morning.race.runners {
    if runner.finish is some(tick) {
      edit place = next_places[Int(runner.course)][tick]
      poses.push(Pose { doing: :resting, distance: sqrt(F32(place) / 32_000) * 1.5 })
      place += 1
    } else if runner.distance == 0 {
      starter = morning.starters[i]
      distance = pens[Int(runner.course)][starter.wave].distance(starter.place)
      doing = if runner.is_held { Doing.held } else { Doing.waiting }
      poses.push(Pose { doing, distance, is_in_pen: true })
    } else {
      doing = if runner.is_held { Doing.held } else { Doing.running }
      poses.push(Pose { doing, distance: F32(runner.distance) / F32(stretch_length) })
    }
  }

  poses
}

// For each tick, how many of a race's runners finished before it.
fn first_places(race: Race, course: Course) -> List<u32> {
  var places = List.filled(Int(race.clock) + 2, u32(0))
  for runner in race.runners {
    if runner.finish is some(tick) and runner.course == course { places[tick + 1] += 1 }
  }

  for tick in 1..places.size { places[tick] += places[tick - 1] }
  places
}

// Where a wave stands in its start pen. `gone` of its runners have left, `ahead` others are still
// in front of it, and `gaps` is the room between the waves in front.
data Corral { gone: Int = 0, ahead: Int = 0, gaps: F32 = 0 }

fn Corral.distance(self, place: Int) -> F32 {
  sqrt(F32(@ahead + max(place - @gone, 0)) / 32_000) * 2.9 + @gaps
}

// One for each of a race's waves.
fn corrals(morning: Morning, course: Course) -> List<Corral> {
  waves = morning.plan.waves(course).list
  var found = List.filled(waves.size, Corral {})
  for i, runner in morning.race.runners {
    if runner.distance > 0 and runner.course == course { found[morning.starters[i].wave].gone += 1 }
  }

  var ahead = 0, gaps: F32 = 0
  for slot in morning.plan.slots(course) {
    edit corral = found[slot.wave]
    (corral.ahead, corral.gaps) = (ahead, gaps)

    // The gap behind a wave closes as its last runners leave, so that nobody jumps forward.
    waiting = waves[slot.wave].size - corral.gone
    ahead += waiting
    gaps += min(F32(waiting) / 1000, 1) * 0.1
  }

  found
}

// How many runners are doing each thing, in the order of `Doing.all`.
pub fn tally(poses: [Pose]) -> List<Int> {
  var counts = List.filled(Doing.all.size, 0)
  for pose in poses { counts[Int(pose.doing)] += 1 }
  counts
}
