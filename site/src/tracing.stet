// Traces each queue to the stretch at its head, which is what causes it.
import ./race { Race }
import ./runner { Holdup }
import ./track { Course, Stretch, most_stretches }

// One race's runners who are held on a stretch, and the stretch that they couldn't enter.
data Held { size: Int = 0, ahead: Stretch = 0 }

// For each stretch, the head that it's traced to after the latest tick.
pub fn heads(race: Race) -> List<Size> {
  claim result.size == race.track.widths.size
  claim every stretch, head in result { head == head_from(stretch, race) }

  // A stretch is its own head exactly when nobody is held on it, and no head has anyone held on it.
  claim every stretch, head in result {
    (head == stretch) == not has_queue(stretch, race)
      and head < result.size
      and not has_queue(head, race)
  }

  stretches = race.track.widths.size
  var counts = List.filled(stretches, [Held {}; 2])
  for done, holdup in race.held {
    invariant every stretch, both in counts {
      is_count_of(both[0], held_on(stretch, :long, race.held[..done]))
        and is_count_of(both[1], held_on(stretch, :short, race.held[..done]))
    }

    here = holdup.here else continue
    edit count = counts[here][Int(holdup.course)]
    count.size += 1
    count.ahead = holdup.ahead
  }

  // The numbers rise along each course, so the stretch ahead has always been traced already.
  var found = List.filled_by(stretches, stretch => Size(stretch))
  for stretch in reverse 0..stretches {
    invariant every k, head in found {
      head == if k < stretch { k } else { head_from(k, race) }
    }

    invariant every k in stretch..stretches {
      k <= found[k] < stretches
        and (found[k] == k) == not has_queue(k, race)
        and not has_queue(found[k], race)
    }

    [long, short] = counts[stretch]
    count = if short.size > long.size { short } else { long }
    if count.size > 0 { found[stretch] = found[count.ahead] }
  }

  found
}

// ## The words for its claims

// Steps 2 and 3 of the tracing rule in README.md.
pub spec fn head_from(stretch: Int, race: Race) -> Int {
  decreases most_stretches - stretch

  (long, short) = (held_on(stretch, :long, race.held), held_on(stretch, :short, race.held))
  followed = if long.size >= short.size { long } else { short }
  holdup = followed.last() else return stretch
  head_from(holdup.ahead, race)
}

// Someone in a pen stands on no stretch.
spec fn held_on(stretch: Int, course: Course, held: [Holdup]) -> [Holdup] {
  held.filter(it => it.here == stretch and it.course == course)
}

spec fn has_queue(stretch: Int, race: Race) -> Bool { race.held.any(it => it.here == stretch) }

spec fn is_count_of(count: Held, held: [Holdup]) -> Bool {
  count.size == held.size and count.ahead == (held.last()?.ahead else 0)
}
