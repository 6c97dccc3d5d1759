// How a finished race went, in the few figures that an organizer would ask for.
import shading { Vec2 }
import ./city
import ./forecaster { Outcome }
import ./layout { Site }
import ./runner { seconds_per_tick }

// A named street where time was lost, and the place on it where most was.
pub data Trouble { key street: Text, lost_seconds: Int, at: Vec2 }

// `troubles` has the worst streets first.
pub data Verdict {
  mean_delay_seconds: Int,
  never_held_percent: Int,
  last_finish: Int,
  troubles: List<Trouble>,
}

const most_troubles = 3

pub fn Verdict.of(outcome: Outcome, sites: [Site]) -> Verdict {
  delays = outcome.delays
  Verdict {
    mean_delay_seconds: delays.sum() * seconds_per_tick / delays.size,
    never_held_percent: delays.count(delay => delay == 0) * 100 / delays.size,
    last_finish: outcome.last_finish,
    troubles: troubles_in(outcome.stains, sites),
  }
}

fn troubles_in(stains: [u32], sites: [Site]) -> List<Trouble> {
  var by_street = Map<Text, Trouble>()

  // The worst stretch of a street comes first, and so gives the street its place.
  for stretch in List.filled_by(stains.size, k => k).sorted_by(k => -Int(stains[k])) {
    if stains[stretch] == 0 { break }
    street = city.streets[sites[stretch].street].name
    edit trouble =
      by_street.get_or_insert(street, Trouble { street, lost_seconds: 0, at: sites[stretch].at })
    trouble.lost_seconds += stains[stretch] * seconds_per_tick
  }

  var worst = by_street.values().sorted_by(trouble => -trouble.lost_seconds)
  worst.truncate(most_troubles)
  worst
}
