// How a finished race went, in the few figures that an organizer would ask for.
import shading { Vec2 }
import ./causes { Bottleneck, Fare, are_the_bottlenecks, are_the_fares }
import ./city
import ./forecaster { Outcome }
import ./layout { Site }
import ./runner { seconds_per_tick }

// A street where time was lost, and the place on it where most was.
pub data Queue { key street: Text, lost_seconds: Int, at: Vec2 }

// `queues` and `bottlenecks` have the worst streets first, and `fares` is by WaveId.
pub data Verdict {
  mean_delay_seconds: Int,
  never_held_percent: Int,
  last_finish: Int,
  mean_wait_seconds: Int,
  longest_wait_seconds: Int,
  queues: List<Queue>,
  bottlenecks: List<Bottleneck>,
  fares: List<Fare?>,
}

const most_queues = 3

pub fn Verdict.of(outcome: Outcome, sites: [Site]) -> Verdict {
  require outcome.stains.size == sites.size
  spec runners = outcome.delays.size
  spec lost = outcome.delays.sum() * 2
  spec never_held = outcome.delays.count(delay => delay == 0)

  // A tick is two seconds, and these figures are rounded down.
  claim result.mean_delay_seconds * runners <= lost < (result.mean_delay_seconds + 1) * runners
  claim result.never_held_percent * runners
    <= never_held * 100
    < (result.never_held_percent + 1) * runners
  claim result.mean_wait_seconds * outcome.waits.size
    <= outcome.waits.sum() * 2
    < (result.mean_wait_seconds + 1) * outcome.waits.size

  claim every wait in outcome.waits { wait * 2 <= result.longest_wait_seconds }
  claim any wait in outcome.waits { wait * 2 == result.longest_wait_seconds }
  claim result.last_finish == outcome.last_finish
  claim are_the_worst(result.queues, outcome.stains, sites)
  claim are_the_bottlenecks(result.bottlenecks, outcome.ledger, sites)
  claim are_the_fares(result.fares, outcome.ledger)

  (delays, waits) = (outcome.delays, outcome.waits)
  Verdict {
    mean_delay_seconds: delays.sum() * seconds_per_tick / delays.size,
    never_held_percent: delays.count(delay => delay == 0) * 100 / delays.size,
    last_finish: outcome.last_finish,
    mean_wait_seconds: (waits.sum() * seconds_per_tick).floor_div(waits.size),
    longest_wait_seconds: Int(waits.max() else panic("a race has runners")) * seconds_per_tick,
    queues: queues_in(outcome.stains, sites),
    bottlenecks: causes.bottlenecks_in(outcome.ledger, sites),
    fares: causes.fares_in(outcome.ledger),
  }
}

fn queues_in(stains: [u32], sites: [Site]) -> List<Queue> {
  proved require stains.size == sites.size
  claim are_the_worst(result, stains, sites)

  var by_street = Map<Text, Queue>()

  // The worst stretch of a street comes first, and so gives the street its place.
  worst_first = List.filled_by(stains.size, k => k).sorted_by(k => -Int(stains[k]))
  for done, stretch in worst_first {
    invariant every street, queue in by_street {
      queue.street == street
        and queue.lost_seconds > 0
        and queue.lost_seconds == lost_on(street, worst_first[..done], stains, sites)
    }

    invariant every street: Text {
      by_street.has(street) or lost_on(street, worst_first[..done], stains, sites) == 0
    }

    if stains[stretch] == 0 { continue }
    street = city.blocks[sites[stretch].block].street
    edit queue =
      by_street.get_or_insert(street, Queue { street, lost_seconds: 0, at: sites[stretch].at })
    queue.lost_seconds += stains[stretch] * seconds_per_tick
  }

  prove every street: Text {
    lost_on(street, worst_first, stains, sites)
      == lost_on(street, range_list(0, stains.size), stains, sites)
  }

  var worst = by_street.values().sorted_by(queue => -queue.lost_seconds)
  prove worst.all_distinct(queue => queue.street)
  prove every street, _ in by_street {
    any queue in worst { queue.street == street }
  }

  worst.truncate(most_queues)
  worst
}

// ## The words for its claims

// These are up to three streets, from the worst down, each with all the time that was lost on it.
// A street is left out only if it lost none, or if three others lost at least as much.
spec fn are_the_worst(queues: [Queue], stains: [u32], sites: [Site]) -> Bool {
  all = range_list(0, stains.size)
  queues.size <= 3
    and queues.all_distinct(queue => queue.street)
    and (every queue in queues {
      queue.lost_seconds > 0 and queue.lost_seconds == lost_on(queue.street, all, stains, sites)
    })
    and (every k in 1..queues.size { queues[k - 1].lost_seconds >= queues[k].lost_seconds })
    and every street: Text {
      queues.any(queue => queue.street == street)
        or lost_on(street, all, stains, sites) <= (queues.get(2)?.lost_seconds else 0)
    }
}

// The seconds that were lost on those of the `stretches` that are on the street of this name.
spec fn lost_on(name: Str, stretches: [Int], stains: [u32], sites: [Site]) -> Int {
  stretches.sum(k => if name_at(k, sites) == name { (stains.get(k) else 0) * 2 } else { 0 })
}

spec fn name_at(stretch: Int, sites: [Site]) -> Str? {
  city.blocks.get((try sites.get(stretch)).block)?.street
}
