// The sixty thousand invented runners, and the order in which they line up.
import random
import ./runner { Entrant, Stride, seconds_per_tick }
import ./track { Course }
import ./waves { WaveSize, Waves }

// Paces are in seconds for each kilometer.
pub const fastest_pace = 205.0
pub const slowest_pace = 660.0

pub fn entrants(course: Course) -> WaveSize {
  if course == :long { 32_000 } else { 28_000 }
}

// The short race draws more joggers and walkers.
pub fn typical_pace(course: Course) -> F64 {
  if course == :long { 335.0 } else { 390.0 }
}

const centimeters_per_kilometer = 100_000.0

pub fn pace_of(stride: Stride) -> F64 { centimeters_per_kilometer * seconds_per_tick / F64(stride) }

fn stride_of(pace: F64) -> Stride {
  Stride((centimeters_per_kilometer * seconds_per_tick / pace).to_int_clamped(1, 999))
}

// `seed_rank` is the runner's place in their race by the pace that they gave on the entry form.
data Person { stride: Stride, seed_rank: Size }

// Each list is in the order that its people turn up, which has nothing to do with their pace.
pub type Field { long: List<Person>, short: List<Person> }

pub fn Field.invent() -> Field {
  Field { long: invent_people(:long), short: invent_people(:short) }
}

fn invent_people(course: Course) -> List<Person> {
  var rng = random.new(2027 + Int(course)), forms = List<(F64, Stride)>()
  for _ in 0..entrants(course) {
    pace = (typical_pace(course) * (rng.normal() * 0.2).exp()).clamp(fastest_pace, slowest_pace)

    // People misjudge themselves, so every wave has some who belong in another.
    forms.push((pace * (1.0 + rng.normal() * 0.09), stride_of(pace)))
  }

  forms.sort_with((a, b) => a.0 < b.0)
  var people = List.filled_by(forms.size, rank => Person { stride: forms[rank].1, seed_rank: rank })
  rng.shuffle(edit people)
  people
}

// `place` counts from the front of the wave.
pub data Starter { entrant: Entrant, bib: Int, wave: Size, place: Size }

// Gives each of a race's runners a wave and a tick to start at. The waves are filled by the paces
// on the entry forms if the race `is_seeded`, and otherwise as people turn up.
pub fn Field.line_up(
  self,
  course: Course,
  waves: Waves,
  per_minute: Int,
  is_seeded: Bool,
) -> List<Starter> {
  var pens = List.filled(waves.list.size, List<Person>())
  for arrival, person in (if course == :long { @long } else { @short }) {
    pens[wave_of(waves, if is_seeded { person.seed_rank } else { arrival })].push(person)
  }

  first_bib = if course == :long { 1 } else { entrants(:long) + 1 }
  var starters = List<Starter>()
  for slot in waves.slots(per_minute) {
    for place, person in pens[slot.wave] {
      entrant = Entrant { course, stride: person.stride, start: u32(slot.due(place, per_minute)) }
      starters.push(Starter { entrant, bib: first_bib + person.seed_rank, wave: slot.wave, place })
    }
  }

  starters
}

fn wave_of(waves: Waves, rank: Size) -> Size {
  var filled = 0
  for index, wave in waves.list {
    filled += wave.size
    if rank < filled { return index }
  }

  panic("the waves have a place for every entrant")
}
