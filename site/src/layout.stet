// Turns a plan's routes and widths into the numbered stretches that the rules know.
import shading { Vec2 }
import ./city { Junction, BlockId }
import ./numbering { number_in_order }
import ./pieces { Piece, pieces_keep_step, runs_along, steps_in }
import ./plan { Plan }
import ./ribbon { Marker }
import ./track { Course, Stretch, Track, Width }

// Where a stretch is. At a junction, `block` is the widest that either race uses there.
pub data Site { piece: Piece, at: Vec2, block: BlockId }

// `sites` has an item for each of the track's stretches.
pub type Layout {
  pub readonly track: Track,
  pub readonly sites: List<Site>,
  ribbons: List<List<Marker>>,
}

pub fn Layout.of(plan: Plan) -> Layout {
  claim never panics
  claim is_laid_out(plan, result.track, result.sites)

  (track, sites) = lay_track(plan)
  ribbons = Course.all.map(
    course => ribbon.markers(
      track.stretches(course).map(stretch => sites[stretch].at),
      track.stretches(course).map(stretch => track.widths[stretch]),
    )
  )

  Layout { track, sites, ribbons }
}

// Where each of the course's stretches is drawn.
pub fn Layout.markers(self, course: Course) -> [Marker] { @ribbons[Int(course)] }

// A stretch of one of the courses, and where it's drawn.
pub data Spot { course: Course, stretch: Stretch, at: Vec2 }

// The stretch that's drawn at a place, or within `slack` meters of it. On a shared street, the
// course is the one whose curb is nearer.
pub fn Layout.spot_at(self, place: Vec2, slack: F32) -> Spot? {
  @nearest_spot(slack, (course, marker) => {
    middle = marker.at + marker.side * (ribbon.own_side(course) * 0.1)
    (place - middle).length() - marker.side.length()
  })
}

// A place that's within this many meters of a stretch's middle is taken to be aimed at it.
const middle_reach: F32 = 15

// The spot to read or to paint. It's `spot_at`'s, except that a wide block can be drawn right over
// a narrow one that leaves it at a slant, and the narrow one is still found by its middle.
pub fn Layout.spot_aimed_at(self, place: Vec2, slack: F32) -> Spot? {
  drawn = try @spot_at(place, slack)
  @nearest_spot(middle_reach, (_, marker) => (place - marker.at).length()) else drawn
}

// The first of the spots that are at the least distance, if that's less than `reach`.
fn Layout.nearest_spot(self, reach: F32, distance_to: fn(Course, Marker) -> F32) -> Spot? {
  var found: Spot? = none, least = reach
  for course in Course.all {
    for k, marker in @markers(course) {
      distance = distance_to(course, marker)
      if distance >= least { continue }
      found = Spot { course, stretch: @track.stretches(course)[k], at: marker.at }
      least = distance
    }
  }

  found
}

fn lay_track(plan: Plan) -> (Track, List<Site>) {
  claim never panics
  claim is_laid_out(plan, result.0, result.1)

  (long_route, short_route) = (plan.routes.junctions(:long), plan.routes.junctions(:short))
  (long_blocks, short_blocks) = (plan.blocks(:long), plan.blocks(:short))
  (long, short) = (pieces.cut(long_route, long_blocks), pieces.cut(short_route, short_blocks))
  proof pieces_keep_step(long, short, long_route, short_route)
  numbered = number_in_order(long, short)

  used = long_blocks + short_blocks
  prove every piece in numbered.pieces { is_reached(piece, used) }
  sites = numbered.pieces.map(piece => site_of(piece, used, plan.widths))
  checked = Track.of(sites.map(site => plan.widths[site.block]), numbered.long, numbered.short)
  prove numbered.long.map(stretch => sites[stretch].piece) == long
  prove numbered.short.map(stretch => sites[stretch].piece) == short
  (checked else panic("the numbers rise"), sites)
}

fn site_of(piece: Piece, used: [BlockId], widths: [Width]) -> Site {
  proved require widths.size == city.blocks.size and is_reached(piece, used)
  claim never panics
  claim result.piece == piece and sets_the_width(result.block, piece, used, widths)

  match piece {
    :along(block, step) => Site {
      piece,
      at: city.blocks[block].point(F32(step) / F32(steps_in(block))),
      block: block,
    }
    :junction(junction) => {
      widest = junction.exits().filter(block => used.has(block)).max_by(block => widths[block])
      block = widest else panic("a route comes here")
      Site { piece, at: city.on_map(junction.on_grid()), block: block }
    }
  }
}

// ## The words for its claims

// Each course's stretches run along its own route, piece by piece. No piece has two stretches, so
// the races share a stretch wherever they share the ground. Each is as wide as the plan says.
pub spec fn is_laid_out(plan: Plan, track: Track, sites: [Site]) -> Bool {
  used = plan.blocks(:long) + plan.blocks(:short)
  sites.size == track.widths.size
    and (every course: Course {
      runs_along(
        track.stretches(course).map(stretch => sites[stretch].piece),
        plan.routes.junctions(course),
      )
    })
    and sites.all_distinct(site => site.piece)
    and every stretch, site in sites {
      sets_the_width(site.block, site.piece, used, plan.widths)
        and track.widths[stretch] == plan.widths[site.block]
    }
}

// Along a block, it's that block. At a junction, it's the widest of those that are `used` there.
spec fn sets_the_width(block: BlockId, piece: Piece, used: [BlockId], widths: [Width]) -> Bool {
  block < widths.size and match piece {
    :along(own, _) => block == own
    :junction(junction) => used.has(block) and ends_at(block, junction) and every other in used {
      if other < widths.size and ends_at(other, junction) { widths[other] <= widths[block] }
    }
  }
}

spec fn is_reached(piece: Piece, used: [BlockId]) -> Bool {
  match piece {
    :along(block, _) => block < city.blocks.size
    :junction(junction) => used.any(block => ends_at(block, junction))
  }
}

spec fn ends_at(block: BlockId, junction: Junction) -> Bool {
  block < city.blocks.size and city.blocks[block].touches(junction)
}
