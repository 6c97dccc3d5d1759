// What each runner is doing at one tick, in the form that's sent to the GPU.
import shading { sqrt }
import ./morning { Morning }
import ./race { Race }
import ./track { Course, stretch_length }

pub type Doing = waiting | running | held | resting

// `distance` is in stretches along the course. For someone who is waiting or resting, it's in
// blocks from the front of the start pen or the middle of the finish park.
pub data Pose { doing: Doing, distance: F32 }

pub fn of(morning: Morning) -> List<Pose> {
  var pens = Course.all.map(_ => Pen {}), next_places = first_places(morning.race)
  var poses = List<Pose>()
  for i, runner in morning.race.runners {
    if runner.finish is some(tick) {
      poses.push(Pose { doing: :resting, distance: sqrt(F32(next_places[tick]) / 60_000) * 1.62 })
      next_places[tick] += 1
    } else if runner.distance == 0 {
      distance = pens[Int(runner.course)].admit(morning.starters[i].wave)
      poses.push(Pose { doing: :waiting, distance })
    } else {
      doing = if runner.is_held { Doing.held } else { Doing.running }
      poses.push(Pose { doing, distance: F32(runner.distance) / F32(stretch_length) })
    }
  }

  poses
}

// For each tick, how many runners finished before it.
fn first_places(race: Race) -> List<u32> {
  var places = List.filled(Int(race.clock) + 2, u32(0))
  for runner in race.runners {
    if runner.finish is some(tick) { places[tick + 1] += 1 }
  }

  for tick in 1..places.size { places[tick] += places[tick - 1] }
  places
}

// A start pen, as it's filled from the front. `gaps` is the room that's been left between waves.
type Pen { count: F32 = 0, wave: Size = 0, count_in_wave: F32 = 0, gaps: F32 = 0 }

// Returns how far back the next runner stands. The gap behind a wave closes as its last runners
// leave, so that nobody jumps forward.
fn Pen.admit(edit self, wave: Size) -> F32 {
  if wave != @wave {
    @gaps += min(@count_in_wave / 1500, 1) * 0.1
    (@wave, @count_in_wave) = (wave, 0)
  }

  @count += 1
  @count_in_wave += 1
  sqrt(@count / 32_000) * 2.9 + @gaps
}
