// The rules of the race. Other modules can only start a Race and tick it, so these rules hold
// whatever the rest of the page does.
import ./runner { Entrant, Holdup, Runner }
import ./track { Track }
import ./turns {
  crowd, field_at_turn, has_a_turn, has_exact_time, has_free_runner, held_on, holdups,
  holdups_so_far, is_accounted_for, is_fair_turn, is_free, is_queueing, keeps_to_course,
  queue_has_a_head, room,
}

// `loads` has the number of runners on each stretch, and `stains` the ticks that were lost there.
// `held` has those who lost the latest tick, so that tracing them needn't go through the field.
pub type Race {
  pub readonly track: Track,
  pub readonly runners: List<Runner>,
  pub readonly loads: List<u32>,
  pub readonly stains: List<u32>,
  pub readonly held: List<Holdup> = [],
  pub readonly clock: u32 = 0,
}
  claim @loads.size == @track.widths.size and @stains.size == @track.widths.size
  // No stretch holds more runners than its width allows.
  claim every stretch in 0..@loads.size {
    crowd(@runners, @track, stretch) <= room(@track, stretch)
  }
  claim every stretch in 0..@loads.size { @loads[stretch] == crowd(@runners, @track, stretch) }
  claim every runner in @runners { is_accounted_for(runner, @track, @clock) }
  // A finishing time is the free-running time plus the recorded delay, exactly.
  claim every runner in @runners { has_exact_time(runner, @track) }
  claim every runner in @runners {
    if runner.finish is some(tick) { 0 < tick <= @clock }
  }
  // The pavement has one unit of stain for each tick that anyone has lost.
  claim @stains.sum() == @runners.sum(runner => runner.delay)
  claim @held == holdups(@runners, @runners.size, @track)
  claim every it in @held {
    it.runner < @runners.size and (it.here else -1) < it.ahead < @track.widths.size
  }
  claim every runner in @runners {
    if runner.is_held { is_queueing(runner, @track, @clock) }
  }

pub fn Race.new(take track: Track, entrants: [Entrant]) -> Race {
  claim result.clock == 0 and identical(result.track, track)
  claim every stain in result.stains { stain == 0 }
  claim result.runners
    == entrants.map(it => Runner { course: it.course, stride: it.stride, start: it.start })

  zeros = List.filled(track.widths.size, u32(0))
  Race { track, runners: entrants.map(entrant => entrant.lined_up()), loads: zeros, stains: zeros }
}

pub fn Race.is_over(self) -> Bool { @runners.all(runner => runner.finish is not none) }

// Gives each runner a turn, in the order of the list.
pub fn Race.tick(edit self) {
  spec before = old @runners
  claim @clock == old @clock + 1 and identical(@track, old @track) and @runners.size == before.size

  // A runner slows only when the space ahead is full.
  claim every i in 0..before.size {
    is_fair_turn(before[i], @runners[i], field_at_turn(before, @runners, i), @track, old @clock)
  }

  // Those who are held are exactly those who have just lost a tick.
  claim every i in 0..before.size {
    @runners[i].delay == before[i].delay + Int(@runners[i].is_held)
  }

  // Nobody leaves their own course, skips a stretch of it, or goes back to one.
  claim every i in 0..before.size { keeps_to_course(before[i], @runners[i], @track) }
  claim every i in 0..before.size {
    0 <= @runners[i].distance / 1000 - before[i].distance / 1000 <= 1
  }

  // Each stretch gains one unit of stain for each runner who is held up on it, and no other.
  claim every stretch in 0..@stains.size {
    @stains[stretch]
      == (old @stains)[stretch] + held_on(before, @runners, before.size, @track, stretch)
  }

  // The race never locks solid: while anyone is racing, someone moves.
  claim if before.any(runner => has_a_turn(runner, old @clock)) {
    any i in 0..before.size { @runners[i].distance > before[i].distance }
  }

  prove every i in 0..before.size {
    if has_a_turn(before[i], @clock) { has_free_runner(before, @track, @clock) }
  } by {
    if has_a_turn(before[i], @clock) { queue_has_a_head(before, @track, @clock, i) }
  }

  @held.clear()
  for i in 0..@runners.size {
    invariant @runners.size == before.size and @runners[i..] == before[i..]
    invariant every k in 0..i {
      is_accounted_for(@runners[k], @track, @clock + 1) and has_exact_time(@runners[k], @track)
    }

    invariant every k in 0..i {
      is_fair_turn(before[k], @runners[k], field_at_turn(before, @runners, k), @track, @clock)
    }

    // The tallies are right at every turn, so a runner who finds one full has found a full stretch.
    invariant every stretch in 0..@loads.size {
      @loads[stretch] == crowd(@runners, @track, stretch)
    }

    invariant every stretch in 0..@stains.size {
      @stains[stretch] == (old @stains)[stretch] + held_on(before, @runners, i, @track, stretch)
    }

    invariant @held == holdups(@runners, i, @track)

    // Until someone moves, nothing changes, so the head of a queue still has room at their turn.
    invariant (any k in 0..i { @runners[k].distance > before[k].distance })
      or (@loads == old @loads
        and every k in 0..i { not is_free(before[k], before, @track, @clock) })

    if @runners[i].is_racing(@clock) {
      spec so_far = @runners
      take_turn(edit @runners[i], i, @track, @clock, edit @loads, edit @stains, edit @held)
      proof holdups_so_far(so_far, @runners, i, @track)
    }
  }

  @clock += 1
}

fn take_turn(
  edit runner: Runner,
  index: Size,
  track: Track,
  clock: u32,
  edit loads: List<u32>,
  edit stains: List<u32>,
  edit held: List<Holdup>,
) {
  (here, ahead) = (runner.stretch(track), runner.stretch_ahead(track))
  if ahead != here {
    if ahead is some(next) and loads[next] >= track.capacity(next) {
      // Someone who can't get over the start line stains the first stretch.
      stains[here else next] += 1
      runner.delay += 1
      runner.is_held = true
      held.push(Holdup { runner: index, course: runner.course, here, ahead: next })
      return
    }

    if ahead is some(next) { loads[next] += 1 }
    if here is some(last) { loads[last] -= 1 }
  }

  runner.distance += u32(runner.stride)
  runner.is_held = false
  if runner.distance >= track.length(runner.course) { runner.finish = clock + 1 }
}
