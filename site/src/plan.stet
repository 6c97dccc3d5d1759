// All that the organizer decides. The same plan always gives the same race.
import json { Json }
import random
import ./city { BlockId }
import ./field { Field, Starter, of_race, order_is_free, races_come_apart }
import ./routes { Routes }
import ./track { Course, Width }
import ./waves { Gun, Slot, WaveSize, Waves, ticks_per_minute }

// There's one for each of the city's blocks.
type Widths = List<Width> where it.size == city.blocks.size

// Each race's waves have places for that race's own entrants.
pub data Plan {
  routes: Routes,
  widths: Widths,
  long_waves: Waves,
  short_waves: Waves,
  is_seeded: Bool = true,
}
  where long_waves.entrants == field.entrants(:long)
    and short_waves.entrants == field.entrants(:short)

// Reading a plan tests every `where` and claim on it and on its parts.
pub Plan is Json { is_saved = true }

pub proof fn reads_back(plan: Plan) { claim json.try_decode<Plan>(json.encode(plan)) == plan }

pub fn Plan.waves(self, course: Course) -> edit Waves {
  if course == :long { @long_waves } else { @short_waves }
}

pub fn Plan.blocks(self, course: Course) -> List<BlockId> {
  spec junctions = @routes.junctions(course)
  claim never panics
  claim result.size == junctions.size - 1
  claim every k, block in result { city.joins(block, junctions[k], junctions[k + 1]) }

  route = @routes.junctions(course)
  List.filled_by(route.size - 1, k => {
    city.block_between(route[k], route[k + 1]) else panic("a route follows streets")
  })
}

// It fails, and changes nothing, if the races could then lock each other in.
pub fn Plan.restore_route(edit self, course: Course) {
  spec usual = Routes.usual()
  spec before = old @routes
  claim succeeds == routes.are_in_step(usual.junctions(course), before.junctions(course.other()))
  claim if succeeds { @routes.junctions(course) == usual.junctions(course) }

  // None of the organizer's other work is lost.
  claim @routes.junctions(course.other()) == before.junctions(course.other())
  claim identical(self, Plan { ..old self, routes: @routes })
  claim if fails { identical(self, old self) }

  restored = @routes.with_usual(course)
  @routes = restored
}

// The usual routes are safe together, so this is never refused.
pub fn Plan.restore_both_routes(edit self) {
  claim succeeds
  claim every course: Course {
    @routes.junctions(course) == Routes.usual().junctions(course)
  }

  claim identical(self, Plan { ..old self, routes: @routes })

  @routes = Routes.usual()
}

// The starters let 40 runners a minute through each meter of the first block. So narrowing it
// thins the whole race out. At most widths that isn't a whole number of runners a tick.
fn Plan.starts_per_minute(self, course: Course) -> Int { @widths[@blocks(course)[0]] * 40 }

pub fn Plan.slots(self, course: Course) -> List<Slot> {
  spec width = @widths[@blocks(course)[0]]

  claim (if course == :long { @long_waves } else { @short_waves }).is_timetable(result, 40 * width)

  @waves(course).slots(@starts_per_minute(course))
}

// Both races' runners, in the order in which they take their turns. That settles who gets the last
// place in a stretch, so it's shuffled. In starting order, a queue would sort its runners by pace.
pub fn Plan.line_up(self, field: Field) -> List<Starter> {
  claim @is_line_up(result, field)

  long = field.line_up(:long, @long_waves, @starts_per_minute(:long), @is_seeded)
  short = field.line_up(:short, @short_waves, @starts_per_minute(:short), @is_seeded)
  spec (long_alone, short_alone) = (long, short)
  var rng = random.new(1), starters = long + short
  rng.shuffle(edit starters)

  // Each race is a shuffle of its own line-up, and no rule of a line-up is about its order.
  proof races_come_apart(starters, long_alone, short_alone)
  proof order_is_free(field, of_race(starters, :long), long_alone)
  proof order_is_free(field, of_race(starters, :short), short_alone)
  starters
}

// Each race has all of its entrants, lined up in its own waves and at its own first block's rate.
pub spec fn Plan.is_line_up(self, starters: [Starter], field: Field) -> Bool {
  (long, short) = (of_race(starters, :long), of_race(starters, :short))
  (long_width, short_width) = (@widths[@blocks(:long)[0]], @widths[@blocks(:short)[0]])
  (long.size, short.size) == (32_000, 28_000)
    and field.is_line_up(long, :long, @long_waves, 40 * long_width, @is_seeded)
    and field.is_line_up(short, :short, @short_waves, 40 * short_width, @is_seeded)
}

// The ticks from a starter's own wave's gun until they're due at the line.
pub fn Plan.wait_of(self, starter: Starter) -> Int {
  claim result == starter.entrant.start - @gun_for(starter)

  starter.entrant.start - @waves(starter.entrant.course).list[starter.wave].gun * ticks_per_minute
}

// The tick of the gun for a starter's own wave.
pub spec fn Plan.gun_for(self, starter: Starter) -> Int {
  (if starter.entrant.course == :long { @long_waves } else { @short_waves }).list[starter.wave].gun
    * 30
}

pub table Preset | title: Str {
  first_draft    | "First draft"
  mass_start     | "Everyone at once"
  slowest_first  | "Slowest first"
  well_spaced    | "Well spaced"
}

// The guns are listed from the fastest wave to the slowest. The first draft has them muddled, which
// gives the organizer something to mend.
pub fn Preset.plan(self) -> Plan {
  (long_guns, short_guns): (List<Gun>, List<Gun>) = match self {
    :first_draft => ([22, 0, 34, 11, 46], [28, 40, 4, 16])
    :mass_start => ([0], [0])
    :slowest_first => ([44, 33, 22, 11, 0], [36, 24, 12, 0])
    :well_spaced => ([26, 38, 50, 63, 78], [0, 10, 21, 33])
  }

  Plan {
    routes: Routes.usual(),
    widths: city.blocks.map(block => block.width),
    long_waves: even_waves(field.entrants(:long), long_guns),
    short_waves: even_waves(field.entrants(:short), short_guns),
    is_seeded: self != :mass_start,
  }
}

fn even_waves(entrants: WaveSize, guns: [Gun]) -> Waves {
  var made = Waves.mass_start(entrants)
  for index, gun in guns {
    if index + 1 < guns.size {
      made.split(index)
      made.resize(index, entrants / guns.size)
    }

    made.set_gun(index, gun)
  }

  made
}
