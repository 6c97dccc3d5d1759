// Traces each queue to the stretch at its head, which is what causes it.
import ./race { Race }
import ./runner { Runner }
import ./track { Course, Stretch, most_stretches }
import ./turns { heading, standing }

// One race's runners who are held on a stretch, and the stretch that they couldn't enter.
data Queue { size: Int = 0, ahead: Stretch = 0 }

// For each stretch, the head that it's traced to after the latest tick.
pub fn heads(race: Race) -> List<Size> {
  claim result.size == race.track.widths.size
  claim every stretch, head in result { head == head_from(stretch, race) }

  // A stretch is its own head exactly when nobody is held on it, and no head has anyone held on it.
  claim every stretch, head in result {
    (head == stretch) == not has_queue(stretch, race)
      and head < result.size
      and not has_queue(head, race)
  }

  count = race.track.widths.size
  var long = List.filled(count, Queue {}), short = List.filled(count, Queue {})
  for index in race.held {
    runner = race.runners[index]
    here = runner.stretch(race.track) else continue
    edit queue = if runner.course == :long { long[here] } else { short[here] }
    queue.size += 1
    queue.ahead = blocked_by(runner, race)
  }

  // The numbers rise along each course, so the stretch ahead has always been traced already.
  var found = List.filled_by(count, stretch => Size(stretch))
  for stretch in reverse 0..count {
    queue = if short[stretch].size > long[stretch].size { short[stretch] } else { long[stretch] }
    if queue.size > 0 { found[stretch] = found[queue.ahead] }
  }

  found
}

// The stretch that a held runner couldn't enter.
pub fn blocked_by(runner: Runner, race: Race) -> Stretch {
  runner.stretch_ahead(race.track) else panic("only a full stretch holds a runner up")
}

// ## The words for its claims

// Steps 2 and 3 of the tracing rule in README.md.
pub spec fn head_from(stretch: Int, race: Race) -> Int {
  decreases most_stretches - stretch

  (long, short) = (held_on(stretch, :long, race), held_on(stretch, :short, race))
  followed = if long.size >= short.size { long } else { short }
  runner = followed.last() else return stretch
  next = heading(runner, race.track) else return stretch
  head_from(next, race)
}

// Someone in a pen stands on no stretch.
spec fn held_on(stretch: Int, course: Course, race: Race) -> [Runner] {
  race.runners.filter(
    it => it.is_held and it.course == course and standing(it, race.track) == stretch
  )
}

spec fn has_queue(stretch: Int, race: Race) -> Bool {
  race.runners.any(it => it.is_held and standing(it, race.track) == stretch)
}
