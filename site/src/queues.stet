// Traces each queue to the stretch at its head, which is what causes it.
import ./race { Race }
import ./runner { Runner }
import ./track { Course, Stretch, most_stretches }
import ./turns { heading, standing }

// One race's runners who are held on a stretch, and the stretch that they couldn't enter.
data Queue { size: Int = 0, ahead: Stretch = 0 }

// For each stretch, the head that it's traced to after the latest tick.
pub fn heads(race: Race) -> List<Size> {
  claim result.size == race.track.widths.size
  claim every stretch, head in result { head == head_from(stretch, race) }

  // A stretch is its own head exactly when nobody is held on it, and no head has anyone held on it.
  claim every stretch, head in result {
    (head == stretch) == not has_queue(stretch, race)
      and head < result.size
      and not has_queue(head, race)
  }

  count = race.track.widths.size
  var queues = List.filled(count, [Queue {}; 2])
  for holdup in race.held {
    here = holdup.here else continue
    edit queue = queues[here][Int(holdup.course)]
    queue.size += 1
    queue.ahead = holdup.ahead
  }

  // The numbers rise along each course, so the stretch ahead has always been traced already.
  var found = List.filled_by(count, stretch => Size(stretch))
  for stretch in reverse 0..count {
    [long, short] = queues[stretch]
    queue = if short.size > long.size { short } else { long }
    if queue.size > 0 { found[stretch] = found[queue.ahead] }
  }

  found
}

// ## The words for its claims

// Steps 2 and 3 of the tracing rule in README.md.
pub spec fn head_from(stretch: Int, race: Race) -> Int {
  decreases most_stretches - stretch

  (long, short) = (held_on(stretch, :long, race), held_on(stretch, :short, race))
  followed = if long.size >= short.size { long } else { short }
  runner = followed.last() else return stretch
  next = heading(runner, race.track) else return stretch
  head_from(next, race)
}

// Someone in a pen stands on no stretch.
spec fn held_on(stretch: Int, course: Course, race: Race) -> [Runner] {
  race.runners.filter(
    it => it.is_held and it.course == course and standing(it, race.track) == stretch
  )
}

spec fn has_queue(stretch: Int, race: Race) -> Bool {
  race.runners.any(it => it.is_held and standing(it, race.track) == stretch)
}
