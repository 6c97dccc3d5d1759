// Cuts a plan's routes into the numbered stretches that the rules know.
import shading { Vec2 }
import ./city { Junction, StreetId }
import ./plan { Plan }
import ./ribbon { Marker }
import ./track { Course, Stretch, Track, Width, stretch_length }

pub const stretch_meters: F32 = F32(stretch_length) / 100

// A junction is a stretch of its own, so races that only cross each other still have to share it.
type Piece = junction(Junction) | along(street: StreetId, step: Int)

// Where a stretch is. At a junction, `street` is the widest that either race uses there.
pub data Site { at: Vec2, street: StreetId, is_junction: Bool = false }

// `sites` has an item for each of the track's stretches.
pub type Layout {
  pub readonly track: Track,
  pub readonly sites: List<Site>,
  ribbons: List<List<Marker>>,
}

pub fn Layout.of(plan: Plan) -> Layout {
  (long, short) = (pieces_of(plan, :long), pieces_of(plan, :short))
  numbers = number_in_order(long, short)
  used = plan.streets(:long) + plan.streets(:short)
  sites = numbers.keys().map(piece => piece.site(used, plan.widths))
  checked = Track.of(
    sites.map(site => plan.widths[site.street]),
    long.map(piece => numbers.get(piece) else panic("every piece has a number")),
    short.map(piece => numbers.get(piece) else panic("every piece has a number")),
  )

  track = checked else panic("the routes meet in the same order")
  ribbons = Course.all.map(
    course => ribbon.markers(
      track.stretches(course).map(stretch => sites[stretch].at),
      track.stretches(course).map(stretch => track.widths[stretch]),
    )
  )

  Layout { track, sites, ribbons }
}

// Where each of the course's stretches is drawn.
pub fn Layout.markers(self, course: Course) -> [Marker] { @ribbons[Int(course)] }

// A stretch of one of the courses, and where it's drawn.
pub data Spot { course: Course, stretch: Stretch, at: Vec2 }

// The stretch that's drawn at a place, or within `slack` meters of it. On a shared street, the
// course is the one whose curb is nearer.
pub fn Layout.spot_at(self, place: Vec2, slack: F32) -> Spot? {
  var found: Spot? = none, least = slack
  for course in Course.all {
    for k, marker in @markers(course) {
      middle = marker.at + marker.side * (ribbon.own_side(course) * 0.1)
      outside = (place - middle).length() - marker.side.length()
      if outside >= least { continue }
      found = Spot { course, stretch: @track.stretches(course)[k], at: marker.at }
      least = outside
    }
  }

  found
}

fn steps_in(street: StreetId) -> Int {
  (city.streets[street].length() / stretch_meters).round().to_int_clamped(2, 99)
}

fn pieces_of(plan: Plan, course: Course) -> List<Piece> {
  route = plan.routes.junctions(course)
  var pieces = List<Piece>()
  for k, street in plan.streets(course) {
    pieces.push(:junction(route[k]))
    (steps, is_forward) = (steps_in(street), city.streets[street].from == route[k])
    for step in 1..steps {
      pieces.push(:along(street, if is_forward { step } else { steps - step }))
    }
  }

  pieces.push(:junction(city.finish))
  pieces
}

// Follows the long course, and before each piece that's shared, catches up along the short one.
fn number_in_order(long: [Piece], short: [Piece]) -> Map<Piece, Stretch> {
  positions = Map.of(List.filled_by(short.size, k => k), k => (short[k], k))
  var numbers = Map<Piece, Stretch>(), caught_up = 0
  for piece in long {
    if positions.get(piece) is some(position) {
      for own in short[caught_up..position] { numbers[own] = Stretch(numbers.size) }
      caught_up = position + 1
    }

    numbers[piece] = Stretch(numbers.size)
  }

  numbers
}

fn Piece.site(self, used: [StreetId], widths: [Width]) -> Site {
  match self {
    :along(street, step) => Site {
      at: city.streets[street].point(F32(step) / F32(steps_in(street))),
      street,
    }
    :junction(junction) => {
      widest = junction.exits().filter(street => used.has(street)).max_by(street => widths[street])
      street = widest else panic("a route comes here")
      Site { at: city.on_map(junction.on_grid()), street, is_junction: true }
    }
  }
}
