// The sixty thousand invented runners, and the order in which they line up.
import random
import ./runner { Entrant, Stride, seconds_per_tick }
import ./track { Course }
import ./waves { Slot, WaveSize, Waves }

part proofs/field

// Paces are in seconds for each kilometer.
pub const fastest_pace = 205.0
pub const slowest_pace = 660.0

pub fn entrants(course: Course) -> WaveSize {
  if course == :long { 32_000 } else { 28_000 }
}

// The short race draws more joggers and walkers.
pub fn typical_pace(course: Course) -> F64 {
  if course == :long { 335.0 } else { 390.0 }
}

const centimeters_per_kilometer = 100_000.0

pub fn pace_of(stride: Stride) -> F64 { centimeters_per_kilometer * seconds_per_tick / F64(stride) }

fn stride_of(pace: F64) -> Stride {
  Stride((centimeters_per_kilometer * seconds_per_tick / pace).to_int_clamped(1, 999))
}

// `seed_rank` is the runner's place in their race by the pace that they gave on the entry form.
data Person { stride: Stride, seed_rank: Size }

// Each list is in the order that its people turn up, which has nothing to do with their pace.
pub type Field { long: List<Person>, short: List<Person> }
  claim @long.size == entrants(:long) and is_seeding(@long.map(person => person.seed_rank))
  claim @short.size == entrants(:short) and is_seeding(@short.map(person => person.seed_rank))

// Each rank from 0 up is given once.
spec fn is_seeding(ranks: [Size]) -> Bool {
  ranks.all_distinct(rank => rank) and every rank in ranks { rank < ranks.size }
}

fn Field.people(self, course: Course) -> [Person] {
  if course == :long { @long } else { @short }
}

pub fn Field.invent() -> Field {
  Field { long: invent_people(:long), short: invent_people(:short) }
}

fn invent_people(course: Course) -> List<Person> {
  claim result.size == entrants(course) and is_seeding(result.map(person => person.seed_rank))

  var rng = random.new(2027 + Int(course)), forms = List<(F64, Stride)>()
  for _ in 0..entrants(course) {
    pace = (typical_pace(course) * (rng.normal() * 0.2).exp()).clamp(fastest_pace, slowest_pace)

    // People misjudge themselves, so every wave has some who belong in another.
    forms.push((pace * (1.0 + rng.normal() * 0.09), stride_of(pace)))
  }

  forms.sort_with((a, b) => a.0 < b.0)
  var people = List.filled_by(forms.size, rank => Person { stride: forms[rank].1, seed_rank: rank })
  rng.shuffle(edit people)
  people
}

// `place` counts from the front of the wave.
pub data Starter { entrant: Entrant, bib: Int, wave: Size, place: Size }

// Gives each of a race's runners a wave and a tick to start at. The waves are filled by the paces
// on the entry forms if the race `is_seeded`, and otherwise as people turn up.
pub fn Field.line_up(
  self,
  course: Course,
  waves: Waves,
  per_minute: Int,
  is_seeded: Bool,
) -> List<Starter> {
  proved require waves.entrants == entrants(course) and per_minute > 0
  claim result.size == entrants(course)
  claim @is_line_up(result, course, waves, per_minute, is_seeded)

  people = @people(course)
  ranks = List.filled_by(people.size, arrival => {
    if is_seeded { people[arrival].seed_rank } else { Size(arrival) }
  })

  (pens, slots) = (fill_pens(waves, ranks), waves.slots(per_minute))
  first_bib = if course == :long { 1 } else { entrants(:long) + 1 }
  var starters = List<Starter>()
  for done, slot in slots {
    invariant starters.size == slots[..done].sum(it => waves.list[it.wave].size)
    invariant @is_line_up(starters, course, waves, per_minute, is_seeded)
    invariant every it in starters {
      any k in 0..done { slots[k].wave == it.wave }
    }

    pen = pens[slot.wave]
    wave = List.filled_by(pen.size, place => {
      person = people[pen[place]]
      entrant = Entrant { course, stride: person.stride, start: u32(slot.due(place, per_minute)) }
      Starter { entrant, bib: first_bib + person.seed_rank, wave: slot.wave, place }
    })

    // A bib belongs to one wave, and each wave has one slot, so nobody is added twice.
    prove wave.all_distinct(it => it.bib)
    prove every it in wave { @is_in_own_wave(it, waves, is_seeded) }
    prove every it in starters { it.wave != slot.wave }
    prove every a in starters {
      every b in wave { a.bib != b.bib }
    } by {
      bib_has_one_wave(self, a, b, waves, is_seeded)
    }

    starters += wave
  }

  proof slots_hold_everyone(waves, slots)
  starters
}

// For each wave, the positions in `ranks` of the people who are in it.
fn fill_pens(waves: Waves, ranks: [Size]) -> List<List<Size>> {
  proved require ranks.size == waves.entrants and is_seeding(ranks)
  claim never panics
  claim result.size == waves.list.size
  claim every wave, pen in result {
    pen.size == waves.list[wave].size
      and pen.all_distinct(arrival => arrival)
      and every arrival in pen { arrival < ranks.size and takes(waves, wave, ranks[arrival]) }
  }

  var pens = List.filled(waves.list.size, List<Size>())
  for arrival, rank in ranks {
    invariant every wave, pen in pens {
      pen.size == ranks[..arrival].count(it => takes(waves, wave, it))
        and pen.all_distinct(it => it)
        and every it in pen { it < arrival and takes(waves, wave, ranks[it]) }
    }

    pens[wave_of(waves, rank)].push(arrival)
  }

  prove every wave in 0..pens.size {
    ranks.count(it => takes(waves, wave, it)) == waves.list[wave].size
  } by {
    wave_is_filled(waves, wave, ranks)
  }

  pens
}

fn wave_of(waves: Waves, rank: Size) -> Size {
  proved require rank < waves.entrants
  claim never panics
  claim result < waves.list.size
  claim every wave in 0..waves.list.size { takes(waves, wave, rank) == (wave == result) }

  var filled = 0
  for index, wave in waves.list {
    invariant filled == waves.list[..index].sum(it => it.size) and filled <= rank

    filled += wave.size
    if rank < filled { return index }
  }

  panic("the waves have a place for every entrant")
}

// ## The words for its claims

pub spec fn of_race(starters: [Starter], course: Course) -> [Starter] {
  starters.filter(starter => starter.entrant.course == course)
}

// Nobody is there twice, no place is given twice, and everyone is in the right wave and on time.
pub spec fn Field.is_line_up(
  self,
  starters: [Starter],
  course: Course,
  waves: Waves,
  per_minute: Int,
  is_seeded: Bool,
) -> Bool {
  starters.all_distinct(starter => starter.bib)
    and starters.all_distinct(starter => (starter.wave, starter.place))
    and every starter in starters {
      starter.entrant.course == course
        and @is_in_own_wave(starter, waves, is_seeded)
        and per_minute > 0
        and is_due(starter, waves.slots(per_minute), per_minute)
    }
}

// The first wave takes the first ranks, as many as it has places for, and the next takes the next.
spec fn takes(waves: Waves, wave: Int, rank: Int) -> Bool {
  ahead = waves.list[..wave].sum(it => it.size)
  ahead <= rank < ahead + waves.list[wave].size
}

// The starter is the person whom their bib was given to, and has a place in the right wave. The
// long race's bibs begin at 1 and the short race's follow them, each in order of seeding.
pub spec fn Field.is_in_own_wave(self, starter: Starter, waves: Waves, is_seeded: Bool) -> Bool {
  (people, first_bib) = if starter.entrant.course == :long { (@long, 1) } else { (@short, 32_001) }
  starter.wave < waves.list.size
    and starter.place < waves.list[starter.wave].size
    and any arrival, person in people {
      starter.bib == first_bib + person.seed_rank
        and starter.entrant.stride == person.stride
        and takes(waves, starter.wave, if is_seeded { person.seed_rank } else { arrival })
    }
}

// The starter is due `place ÷ per_minute` minutes into their own wave's slot, rounded down to a
// whole tick.
pub spec fn is_due(starter: Starter, slots: [Slot], per_minute: Int) -> Bool {
  any slot in slots {
    ticks = starter.entrant.start - slot.from
    slot.wave == starter.wave
      and ticks * per_minute <= starter.place * 30 < (ticks + 1) * per_minute
      and starter.entrant.start < slot.to
  }
}
