// Traces each queue to the stretch at its head, which is what causes it.
import ./race { Race }
import ./runner { Holdup }
import ./track { Course, Stretch, most_stretches }

// One race's runners who are held on a stretch, and the stretch that they couldn't enter.
data Queue { size: Int = 0, ahead: Stretch = 0 }

// For each stretch, the head that it's traced to after the latest tick.
pub fn heads(race: Race) -> List<Size> {
  claim result.size == race.track.widths.size
  claim every stretch, head in result { head == head_from(stretch, race) }

  // A stretch is its own head exactly when nobody is held on it, and no head has anyone held on it.
  claim every stretch, head in result {
    (head == stretch) == not has_queue(stretch, race)
      and head < result.size
      and not has_queue(head, race)
  }

  count = race.track.widths.size
  var queues = List.filled(count, [Queue {}; 2])
  for done, holdup in race.held {
    invariant every stretch, both in queues {
      is_queue_of(both[0], held_on(stretch, :long, race.held[..done]))
        and is_queue_of(both[1], held_on(stretch, :short, race.held[..done]))
    }

    here = holdup.here else continue
    edit queue = queues[here][Int(holdup.course)]
    queue.size += 1
    queue.ahead = holdup.ahead
  }

  // The numbers rise along each course, so the stretch ahead has always been traced already.
  var found = List.filled_by(count, stretch => Size(stretch))
  for stretch in reverse 0..count {
    invariant every k, head in found {
      head == if k < stretch { k } else { head_from(k, race) }
    }

    invariant every k in stretch..count {
      k <= found[k] < count
        and (found[k] == k) == not has_queue(k, race)
        and not has_queue(found[k], race)
    }

    [long, short] = queues[stretch]
    queue = if short.size > long.size { short } else { long }
    if queue.size > 0 { found[stretch] = found[queue.ahead] }
  }

  found
}

// ## The words for its claims

// Steps 2 and 3 of the tracing rule in README.md.
pub spec fn head_from(stretch: Int, race: Race) -> Int {
  decreases most_stretches - stretch

  (long, short) = (held_on(stretch, :long, race.held), held_on(stretch, :short, race.held))
  followed = if long.size >= short.size { long } else { short }
  holdup = followed.last() else return stretch
  head_from(holdup.ahead, race)
}

// Someone in a pen stands on no stretch.
spec fn held_on(stretch: Int, course: Course, held: [Holdup]) -> [Holdup] {
  held.filter(it => it.here == stretch and it.course == course)
}

spec fn has_queue(stretch: Int, race: Race) -> Bool { race.held.any(it => it.here == stretch) }

spec fn is_queue_of(queue: Queue, held: [Holdup]) -> Bool {
  queue.size == held.size and queue.ahead == (held.last()?.ahead else 0)
}
