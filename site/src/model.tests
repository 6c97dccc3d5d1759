// A plain model of a whole morning, for the forecast and the map to be compared with. It's given
// the plan's track and starters, and shares no code with the race, the tracing, the forecaster or
// the verdict.
import ./city
import ./field { Field }
import ./layout { Layout }
import ./plan { Plan }
import ./track { Course }

// Times are in seconds. `waits` and `delays` are in the order of the starters, and `stains` of the
// stretches. `streets` has the worst first. `charges` is in order of time.
pub data Modeled {
  waits: List<Int>,
  delays: List<Int>,
  stains: List<Int>,
  end: Int,
  streets: List<Loss>,
  charges: List<Charge>,
}

// What one wave lost to one head, in the tick that began at `time`.
pub data Charge { time: Int, stretch: Int, street: Text, way: Int, wave: Int, seconds: Int }

pub data Loss { street: Text, in_all: Int = 0, on_worst_stretch: Int = 0 }

data Person {
  way: Int,
  wave: Int,
  stride: Int,
  gun: Int,
  due: Int,
  wait: Int = 0,
  gone: Int = 0,
  stretch: Int = -1,
  delay: Int = 0,
}

// Someone who lost a tick, because they couldn't enter the stretch `wanted`.
data Loser { way: Int, wave: Int, stretch: Int, wanted: Int }

// Walks up each queue a stretch at a time, by the tracing rule in README.md.
fn trace(losers: [Loser], time: Int, layout: Layout) -> List<Charge> {
  count = layout.sites.size
  var held = List.filled(count, [0, 0]), wanted = List.filled(count, [-1, -1])
  var waiting_for = List.filled(count, [0; 12])
  for loser in losers {
    waiting_for[loser.wanted][loser.way * 6 + loser.wave] += 1
    if loser.stretch < 0 { continue }
    held[loser.stretch][loser.way] += 1
    wanted[loser.stretch][loser.way] = loser.wanted
  }

  var found = Map<(Int, Int), Int>()
  for first in Set.of(losers.map(loser => loser.wanted)) {
    var at = first
    while held[at][0] + held[at][1] > 0 {
      at = wanted[at][if held[at][1] > held[at][0] { 1 } else { 0 }]
    }

    for group, runners in waiting_for[first] {
      if runners > 0 { found.get_or_insert((at, group), 0) += runners * 2 }
    }
  }

  found.map((key, seconds) => {
    (stretch, group) = key
    street = city.blocks[layout.sites[stretch].block].street
    Charge { time, stretch, street, way: group / 6, wave: group % 6, seconds }
  })
}

pub fn model(plan: Plan) -> Modeled {
  layout = Layout.of(plan)
  ways = Course.all.map(course => layout.track.stretches(course).map(it => Int(it)))
  var vacancies = layout.track.widths.map(width => width * 5)
  var stains = List.filled(vacancies.size, 0)
  var people = plan.line_up(Field.invent()).map(it => Person {
    way: Int(it.entrant.course),
    wave: it.wave,
    stride: it.entrant.stride,
    gun: plan.waves(it.entrant.course).list[it.wave].gun * 60,
    due: Int(it.entrant.start) * 2,
  })

  var now = 0, still_out = people.size, charges = List<Charge>()
  while still_out > 0 {
    var losers = List<Loser>()
    for edit person in people {
      if person.gun <= now < person.due { person.wait += 2 }
      if person.due > now or person.gone >= ways[person.way].size * 1000 { continue }
      next = ways[person.way].get((person.gone + person.stride) / 1000) else -1
      if next >= 0 and next != person.stretch and vacancies[next] == 0 {
        person.delay += 2
        stains[if person.gone == 0 { next } else { person.stretch }] += 2
        losers.push(Loser {
          way: person.way,
          wave: person.wave,
          stretch: person.stretch,
          wanted: next,
        })

        continue
      }

      if person.stretch >= 0 { vacancies[person.stretch] += 1 }
      if next >= 0 { vacancies[next] -= 1 } else { still_out -= 1 }
      person.stretch = next
      person.gone += person.stride
    }

    if not losers.is_empty() { charges += trace(losers, now, layout) }
    now += 2
  }

  var losses = Map<Text, Loss>()
  for stretch, seconds in stains {
    street = city.blocks[layout.sites[stretch].block].street
    edit loss = losses.get_or_insert(street, Loss { street })
    loss.in_all += seconds
    loss.on_worst_stretch = max(loss.on_worst_stretch, seconds)
  }

  streets = losses.values().sorted_by(loss => -loss.in_all)
  Modeled {
    waits: people.map(person => person.wait),
    delays: people.map(person => person.delay),
    stains,
    end: now,
    streets,
    charges,
  }
}

// The forecast's five figures, as the page writes them.
pub fn Modeled.figures(self) -> List<Text> {
  [
    stopwatch(@delays.sum() / 60_000),
    "{@delays.count(delay => delay == 0) / 600}%",
    clock(@end),
    stopwatch(@waits.sum() / 60_000),
    stopwatch(@waits.sorted()[59_999]),
  ]
}

fn clock(seconds: Int) -> Text { "{8 + seconds / 3600}:{(seconds / 60 % 60).zero_pad(2)}" }

fn stopwatch(seconds: Int) -> Text {
  minutes = if seconds < 3600 {
    "{seconds / 60}"
  } else {
    "{seconds / 3600}:{(seconds / 60 % 60).zero_pad(2)}"
  }

  "{minutes}:{(seconds % 60).zero_pad(2)}"
}

pub fn Modeled.queues(self) -> List<Text> {
  @streets[..3].map(loss => "{loss.street} {hours_and_minutes(loss.in_all)} lost")
}

pub fn Modeled.bottlenecks(self) -> List<Text> {
  ranked = by_street(@charges)
  ranked[..min(ranked.size, 3)].map(((street, whole)) => {
    var so_far = 0, times = List<Text>()
    for charge in @charges {
      if charge.street != street { continue }
      so_far += charge.seconds
      if times.size == 0 and so_far * 100 >= whole { times.push(clock(charge.time)) }
      if times.size == 1 and (whole - so_far) * 100 <= whole { times.push(clock(charge.time)) }
    }

    "{street} {hours_and_minutes(whole)} caused {times[0]} to {times[1]}"
  })
}

// What the sidebar says of a wave that has this many runners.
pub fn Modeled.fare(self, course: Course, wave: Int, runners: Int) -> Text {
  ranked = by_street(@charges.filter(charge => charge.way == Int(course) and charge.wave == wave))
  worst = ranked.first() else return "Never held up."
  "Average delay {stopwatch(ranked.sum(it => it.1) / runners)}. Biggest cause: {worst.0}."
}

// Each street's seconds, from the most down.
fn by_street(charges: [Charge]) -> List<(Text, Int)> {
  var totals = Map<Text, Int>()
  for charge in charges { totals.get_or_insert(charge.street, 0) += charge.seconds }
  totals.map((street, seconds) => (street, seconds)).sorted_by(it => (-it.1, it.0[..]))
}

fn hours_and_minutes(seconds: Int) -> Text {
  minutes = if seconds < 36_000 { (seconds + 59) / 60 } else { seconds / 3600 * 60 }
  var parts = List<Text>()
  if minutes >= 60 { parts.push("{(minutes / 60).with_commas()} h") }
  if minutes % 60 > 0 { parts.push("{minutes % 60} min") }
  parts.join(" ")
}
