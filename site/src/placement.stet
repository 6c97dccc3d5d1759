// Where on the map a runner is drawn. Shaders use this for everyone, and the page for the runner
// that's being followed.
import math { tau }
import shading { Rgb, Vec2, direction, floor, fract, random, sin, vec2 }
import ./city
import ./colors
import ./field { Starter }
import ./layout { Layout }
import ./poses { Pose }
import ./ribbon { Marker }
import ./track { stretch_length }

// How a runner is drawn. `lane` runs from -1 to 1 across the street, `quirk` is some number from 0
// to 1, and `stride` is in stretches. The rules know nothing of lanes.
pub data Look { color: Rgb, lane: F32, quirk: F32, stride: F32, is_long: Bool, first_marker: F32 }

// Both courses' markers in one list, for a Look to point into.
pub fn all_markers(layout: Layout) -> List<Marker> {
  layout.markers(:long) + layout.markers(:short)
}

pub fn Look.of(starter: Starter, layout: Layout) -> Look {
  entrant = starter.entrant
  Look {
    color: colors.of_pace(entrant.course, entrant.stride),
    lane: random(2 * starter.bib) * 2 - 1,
    quirk: random(2 * starter.bib + 1),
    stride: F32(entrant.stride) / F32(stretch_length),
    is_long: entrant.course == :long,
    first_marker: if entrant.course == :long { 0 } else { F32(layout.markers(:long).size) },
  }
}

// Where a runner is, and which way they face.
pub data Placement { at: Vec2, heading: Vec2 }

// `lag` is the share of a tick by which the picture is behind the race, which smooths its motion.
pub fn Look.placement(self, pose: Pose, lag: F32, markers: [Marker]) -> Placement {
  match pose.doing {
    :waiting => in_start_pen(self, pose.distance)
    :held if pose.is_in_pen => in_start_pen(self, pose.distance)
    :running => on_course(self, pose.distance - @stride * lag, markers)
    :held => on_course(self, pose.distance, markers)
    :resting => in_finish_park(self, pose.distance)
  }
}

const long_gate = city.start(:long).on_grid()
const short_gate = city.start(:short).on_grid()
const finish_lawn = city.on_map(city.finish.on_grid() + vec2(0, 2.1))

fn in_start_pen(look: Look, blocks: F32) -> Placement {
  heading = direction(look.lane * -0.5)
  gate = (if look.is_long { long_gate } else { short_gate }) + vec2(0, look.lane * 0.16)
  Placement { at: city.on_map(gate - heading * blocks), heading }
}

// Each race fills its own half of the lawn from the middle, so its results lie in rings.
fn in_finish_park(look: Look, blocks: F32) -> Placement {
  outward = vec2(8, 0) + direction((look.quirk - 0.5) * tau / 2) * (blocks * city.block_meters)
  at = finish_lawn + (if look.is_long { outward } else { -outward })
  Placement { at, heading: direction(look.lane * tau) }
}

// A queue stands at the ends of its stretches, so each runner is set back a little to fill them.
fn on_course(look: Look, distance: F32, markers: [Marker]) -> Placement {
  along = max(distance - 1.01 - look.quirk, 0)
  index = (floor(along) + look.first_marker).to_int_clamped(0, 1 << 20)
  (from, to) = (markers[index], markers[index + 1])
  side = from.side.mix(to.side, fract(along))
  weave = sin(distance * 0.07 + look.quirk * 400) * 0.14 * (1 - look.lane * look.lane)
  Placement {
    at: from.at.mix(to.at, fract(along)) + side * ((look.lane + weave) * 0.94),
    heading: -side.perpendicular().normalize_or_zero(),
  }
}
