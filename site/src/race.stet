// The rules of the race. Other modules can only start a Race and tick it, so these rules hold
// whatever the rest of the page does.
import ./runner { Entrant, Runner }
import ./track { Track, places_per_meter, stretch_length }
import ./turns { crowd, field_at_turn, has_free_runner, is_fair_turn, is_free, queue_has_a_head }

// `loads` has the number of runners on each stretch, and `stains` the ticks that were lost there.
pub type Race {
  pub readonly track: Track,
  pub readonly runners: List<Runner>,
  pub readonly loads: List<u32>,
  pub readonly stains: List<u32>,
  pub readonly clock: u32 = 0,
}
  claim @loads.size == @track.widths.size and @stains.size == @track.widths.size
  // No stretch holds more runners than its width allows.
  claim every stretch in 0..@loads.size {
    crowd(@runners, @track, stretch) <= @track.widths[stretch] * places_per_meter
  }
  claim every stretch in 0..@loads.size { @loads[stretch] == crowd(@runners, @track, stretch) }
  claim every runner in @runners { runner.is_accounted_for(@track, @clock) }
  // A finishing time is the free-running time plus the recorded delay, exactly.
  claim every runner in @runners { runner.has_exact_time(@track) }
  // The pavement has one unit of stain for each tick that anyone has lost.
  claim @stains.sum() == @runners.sum(runner => runner.delay)

pub fn Race.new(take track: Track, entrants: [Entrant]) -> Race {
  claim result.clock == 0 and result.runners == entrants.map(entrant => entrant.lined_up())
  claim identical(result.track, track)

  zeros = List.filled(track.widths.size, u32(0))
  Race { track, runners: entrants.map(entrant => entrant.lined_up()), loads: zeros, stains: zeros }
}

pub fn Race.is_over(self) -> Bool { @runners.all(runner => runner.finish is not none) }

// Gives each runner a turn, in the order of the list.
pub fn Race.tick(edit self) {
  spec before = old @runners
  claim @clock == old @clock + 1 and identical(@track, old @track) and @runners.size == before.size

  // A runner slows only when the space ahead is full.
  claim every i in 0..before.size {
    is_fair_turn(before[i], @runners[i], field_at_turn(before, @runners, i), @track, old @clock)
  }

  // Nobody skips a stretch of their course, or goes back to one.
  claim every i in 0..before.size {
    0 <= @runners[i].distance / stretch_length - before[i].distance / stretch_length <= 1
  }

  // The race never locks solid: while anyone is racing, someone moves.
  claim if before.any(runner => runner.is_racing(old @clock)) {
    any i in 0..before.size { @runners[i].distance > before[i].distance }
  }

  prove every i in 0..before.size {
    if before[i].is_racing(@clock) { has_free_runner(before, @track, @clock) }
  } by {
    if before[i].is_racing(@clock) { queue_has_a_head(before, @track, @clock, i) }
  }

  for i in 0..@runners.size {
    invariant @runners.size == before.size and @runners[i..] == before[i..]
    invariant every k in 0..i {
      @runners[k].is_accounted_for(@track, @clock + 1) and @runners[k].has_exact_time(@track)
    }

    invariant every k in 0..i {
      is_fair_turn(before[k], @runners[k], field_at_turn(before, @runners, k), @track, @clock)
    }

    // The tallies are right at every turn, so a runner who finds one full has found a full stretch.
    invariant every stretch in 0..@loads.size {
      @loads[stretch] == crowd(@runners, @track, stretch)
    }

    // Until someone moves, nothing changes, so the head of a queue still has room at their turn.
    invariant (any k in 0..i { @runners[k].distance > before[k].distance })
      or (@loads == old @loads
        and every k in 0..i { not is_free(before[k], before, @track, @clock) })

    if @runners[i].is_racing(@clock) {
      take_turn(edit @runners[i], @track, @clock, edit @loads, edit @stains)
    }
  }

  @clock += 1
}

fn take_turn(
  edit runner: Runner,
  track: Track,
  clock: u32,
  edit loads: List<u32>,
  edit stains: List<u32>,
) {
  (here, ahead) = (runner.stretch(track), runner.stretch_ahead(track))
  if ahead != here {
    if ahead is some(next) and loads[next] >= track.capacity(next) {
      // Someone who can't get over the start line stains the first stretch.
      stains[here else next] += 1
      runner.delay += 1
      runner.is_held = true
      return
    }

    if ahead is some(next) { loads[next] += 1 }
    if here is some(last) { loads[last] -= 1 }
  }

  runner.distance += u32(runner.stride)
  runner.is_held = false
  if runner.distance >= track.length(runner.course) { runner.finish = clock + 1 }
}
