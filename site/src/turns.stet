// The words that race.stet's claims are written in. Nothing here ever runs. It counts heads where
// the race keeps tallies, and has its own measures, so that one slip can't hide in both.
import ./runner { Holdup, Runner }
import ./track { Course, Stretch, Track, most_stretches }

// ## The course

// A stretch is ten meters long, and holds five runners for each meter of its width.
pub spec fn course_length(track: Track, course: Course) -> Int {
  track.stretches(course).size * 1000
}

pub spec fn room(track: Track, stretch: Int) -> Int { track.widths[stretch] * 5 }

// The stretch that someone is on when they've gone this far.
pub spec fn stretch_under(track: Track, course: Course, distance: Int) -> Stretch? {
  opaque

  claim (result is not none) == (0 < distance < course_length(track, course))
  claim if 0 < distance < course_length(track, course) {
    result == track.stretches(course)[distance / 1000]
  }

  if distance > 0 { track.stretches(course).get(distance / 1000) } else { none }
}

pub spec fn standing(runner: Runner, track: Track) -> Stretch? {
  stretch_under(track, runner.course, runner.distance)
}

// Where one more stride would put the runner.
pub spec fn heading(runner: Runner, track: Track) -> Stretch? {
  stretch_under(track, runner.course, runner.distance + runner.stride)
}

// The runner has stayed where they were, or gone on to the very next part of their own course: from
// the pen to its first stretch, from a stretch to the one after it, or from its last to the finish.
pub spec fn keeps_to_course(before: Runner, after: Runner, track: Track) -> Bool {
  own = track.stretches(before.course)
  (from, to) = (standing(before, track), standing(after, track))
  if before.finish is not none { return after == before }
  if after.finish is not none { return from == own[own.size - 1] and to is none }
  to == from
    or (from is none and to == own[0])
    or any k in 1..own.size { from == own[k - 1] and to == own[k] }
}

// ## Time

// Every tick since the runner's start was either one full stride or one tick of delay, and they
// finished with the first stride that reached the line.
pub spec fn is_accounted_for(runner: Runner, track: Track, clock: Int) -> Bool {
  ticks = max((runner.finish else clock) - runner.start, 0)
  length = course_length(track, runner.course)
  runner.distance == (ticks - runner.delay) * runner.stride
    and runner.distance < length + runner.stride
    and (runner.finish is not none) == (runner.distance >= length)
}

// Without its delay, a finishing time is the fewest ticks in which the runner's strides would cover
// the course.
pub spec fn has_exact_time(runner: Runner, track: Track) -> Bool {
  finish = runner.finish else return true
  free = finish - runner.start - runner.delay
  (free - 1) * runner.stride < course_length(track, runner.course) <= free * runner.stride
}

// ## Turns

pub spec fn has_a_turn(runner: Runner, clock: Int) -> Bool {
  runner.start <= clock and runner.finish is none
}

// How many of these runners are on a stretch.
pub spec fn crowd(runners: [Runner], track: Track, stretch: Int) -> Int {
  runners.count(runner => standing(runner, track) == stretch)
}

// Whether a stride would take the runner into a stretch that this field has filled.
pub spec fn is_blocked(runner: Runner, field: [Runner], track: Track) -> Bool {
  next = heading(runner, track) else return false
  standing(runner, track) != next and crowd(field, track, next) == room(track, next)
}

// The runner is racing, and their next stride would take them into another stretch.
pub spec fn is_queueing(runner: Runner, track: Track, clock: Int) -> Bool {
  next = heading(runner, track) else return false
  has_a_turn(runner, clock) and next > (standing(runner, track) else -1)
}

// A runner who is racing takes one full stride, unless they're blocked, which costs them a tick.
pub spec fn is_fair_turn(
  before: Runner,
  after: Runner,
  field: [Runner],
  track: Track,
  clock: u32,
) -> Bool {
  if not has_a_turn(before, clock) { return after == before }
  is_same_entrant =
    (after.course, after.stride, after.start) == (before.course, before.stride, before.start)
  is_same_entrant
    and if is_blocked(before, field, track) {
      after.distance == before.distance and after.delay == before.delay + 1 and after.is_held
    } else {
      after.distance == before.distance + before.stride
        and after.delay == before.delay
        and not after.is_held
    }
}

// The field as runner `i` finds it, when those before them in the list have had their turns.
pub spec fn field_at_turn(before: [Runner], after: [Runner], i: Int) -> [Runner] {
  after[..i] + before[i..]
}

// Time is lost on the stretch where the runner stands. Someone who can't get over the start line
// loses it on the first stretch of their course.
pub spec fn is_waiting_on(runner: Runner, track: Track, stretch: Int) -> Bool {
  if runner.distance == 0 { return track.stretches(runner.course)[0] == stretch }
  standing(runner, track) == stretch
}

// How many of the first `turns` runners lost this tick on a stretch.
pub spec fn held_on(
  before: [Runner],
  after: [Runner],
  turns: Int,
  track: Track,
  stretch: Int,
) -> Int {
  range_list(0, turns)
    .count(i => after[i].delay > before[i].delay and is_waiting_on(before[i], track, stretch))
}

// Those of the first `turns` runners who are held, with where they stand and what's in their way.
pub spec fn holdups(runners: [Runner], turns: Int, track: Track) -> [Holdup] {
  range_list(0, turns).filter(i => runners[i].is_held).map(i => holdup_of(i, runners[i], track))
}

spec fn holdup_of(index: Int, runner: Runner, track: Track) -> Holdup {
  Holdup {
    runner: Size(index),
    course: runner.course,
    here: standing(runner, track),
    ahead: heading(runner, track) else 0,
  }
}

// A runner's turn leaves the earlier runners' holdups alone, and may add their own.
pub proof fn holdups_so_far(before: [Runner], after: [Runner], i: Size, track: Track) {
  require i < before.size and before.size == after.size
  require every k in 0..i { before[k] == after[k] }
  claim holdups(after, i + 1, track)
    == holdups(before, i, track)
      + if after[i].is_held { [holdup_of(i, after[i], track)] } else { [] }

  prove range_list(0, i).filter(k => after[k].is_held)
    == range_list(0, i).filter(k => before[k].is_held)
  prove holdups(after, i, track) == holdups(before, i, track)
  prove range_list(0, i + 1) == range_list(0, i) + [i]
}

pub spec fn is_free(runner: Runner, field: [Runner], track: Track, clock: u32) -> Bool {
  has_a_turn(runner, clock) and not is_blocked(runner, field, track)
}

pub spec fn has_free_runner(field: [Runner], track: Track, clock: u32) -> Bool {
  field.any(runner => is_free(runner, field, track, clock))
}

// Whoever blocks a runner is on a stretch with a higher number, so every queue has a head.
pub proof fn queue_has_a_head(field: [Runner], track: Track, clock: u32, i: Int) {
  require 0 <= i < field.size and has_a_turn(field[i], clock)
  require every runner in field { is_accounted_for(runner, track, clock) }
  claim has_free_runner(field, track, clock)
  decreases most_stretches - (standing(field[i], track) else -1)

  if not is_blocked(field[i], field, track) { return }
  next = heading(field[i], track) else return
  blocker = field.find_where(runner => standing(runner, track) == next) else return
  queue_has_a_head(field, track, clock, blocker)
}
