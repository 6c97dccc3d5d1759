// The words that race.stet's claims are written in. Nothing here ever runs, and it counts heads
// where the race keeps tallies.
import ./runner { Runner }
import ./track { Track, most_stretches, places_per_meter }

// How many of these runners are on a stretch.
pub spec fn crowd(runners: [Runner], track: Track, stretch: Int) -> Int {
  runners.count(runner => runner.stretch(track) == stretch)
}

// Whether a stride would take the runner into a stretch that this field has filled.
pub spec fn is_blocked(runner: Runner, field: [Runner], track: Track) -> Bool {
  next = runner.stretch_ahead(track) else return false
  runner.stretch(track) != next
    and crowd(field, track, next) == track.widths[next] * places_per_meter
}

// A runner who is racing takes one full stride, unless they're blocked, which costs them a tick.
pub spec fn is_fair_turn(
  before: Runner,
  after: Runner,
  field: [Runner],
  track: Track,
  clock: u32,
) -> Bool {
  if not before.is_racing(clock) { return after == before }
  is_same_entrant =
    (after.course, after.stride, after.start) == (before.course, before.stride, before.start)
  is_same_entrant
    and if is_blocked(before, field, track) {
      after.distance == before.distance and after.delay == before.delay + 1 and after.is_held
    } else {
      after.distance == before.distance + before.stride
        and after.delay == before.delay
        and not after.is_held
    }
}

// The field as runner `i` finds it, when those before them in the list have had their turns.
pub spec fn field_at_turn(before: [Runner], after: [Runner], i: Int) -> [Runner] {
  after[..i] + before[i..]
}

pub spec fn is_free(runner: Runner, field: [Runner], track: Track, clock: u32) -> Bool {
  runner.is_racing(clock) and not is_blocked(runner, field, track)
}

pub spec fn has_free_runner(field: [Runner], track: Track, clock: u32) -> Bool {
  field.any(runner => is_free(runner, field, track, clock))
}

// Whoever blocks a runner is on a stretch with a higher number, so every queue has a head.
pub proof fn queue_has_a_head(field: [Runner], track: Track, clock: u32, i: Int) {
  require 0 <= i < field.size and field[i].is_racing(clock)
  require every runner in field { runner.is_accounted_for(track, clock) }
  claim has_free_runner(field, track, clock)
  decreases most_stretches - (field[i].stretch(track) else -1)

  if not is_blocked(field[i], field, track) { return }
  next = field[i].stretch_ahead(track) else return
  blocker = field.find_where(runner => runner.stretch(track) == next) else return
  queue_has_a_head(field, track, clock, blocker)
}
