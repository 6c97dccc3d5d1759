// Draws every runner: waiting in a start pen, out on the course, or resting in the finish park.
import gpu
import graphics { RenderPass }
import math { tau }
import shading { Quad, Rgb, Rgba, Vec2, direction, fract, random, sin, smoothstep, vec2, white }
import ./city
import ./colors
import ./morning { Morning }
import ./poses { Doing, Pose }
import ./ribbon { Marker }
import ./runner { Entrant }
import ./track { Course, stretch_length }
import ./viewport { Lens }

// How a runner is drawn. `lane` runs from -1 to 1 across the street, `quirk` is some number from 0
// to 1, and `stride` is in stretches. The rules know nothing of lanes.
data Look { color: Rgb, lane: F32, quirk: F32, stride: F32, is_long: Bool }

// `markers` has the long course's and then the short one's, which begin at `first_short`.
pub type Crowd {
  markers: gpu.Buffer<Marker>,
  first_short: F32,
  looks: gpu.Buffer<Look>,
  poses: gpu.Buffer<Pose>,
}

pub fn Crowd.of(morning: Morning) -> Crowd {
  Crowd {
    markers: gpu.Buffer.of(morning.layout.markers(:long) + morning.layout.markers(:short)),
    first_short: F32(morning.layout.markers(:long).size),
    looks: gpu.Buffer.of(morning.starters.map(starter => look_of(starter.entrant, starter.bib))),
    poses: gpu.Buffer.of(poses.of(morning)),
  }
}

fn look_of(entrant: Entrant, bib: Int) -> Look {
  Look {
    color: colors.of_pace(entrant.course, entrant.stride),
    lane: random(2 * bib) * 2 - 1,
    quirk: random(2 * bib + 1),
    stride: F32(entrant.stride) / F32(stretch_length),
    is_long: entrant.course == :long,
  }
}

pub fn Crowd.update(edit self, morning: Morning) { @poses = gpu.Buffer.of(poses.of(morning)) }

// Where a runner is, and which way they face.
data Figure { at: Vec2, heading: Vec2 }

// `lag` is the share of a tick by which the picture is behind the race, which smooths its motion.
fn Crowd.figure(self, look: Look, pose: Pose, lag: F32) -> Figure {
  match pose.doing {
    :waiting => in_start_pen(look, pose.distance)
    :running => @on_course(look, pose.distance - look.stride * lag)
    :held => @on_course(look, pose.distance)
    :resting => in_finish_park(look, pose.distance)
  }
}

const long_gate = city.start(:long).on_grid()
const short_gate = city.start(:short).on_grid()
const finish_lawn = city.on_map(city.finish.on_grid() + vec2(0, 2.1))

fn in_start_pen(look: Look, blocks: F32) -> Figure {
  heading = direction(look.lane * -0.5)
  gate = (if look.is_long { long_gate } else { short_gate }) + vec2(0, look.lane * 0.16)
  Figure { at: city.on_map(gate - heading * blocks), heading }
}

// Each race fills its own half of the lawn from the middle, so its results lie in rings.
fn in_finish_park(look: Look, blocks: F32) -> Figure {
  outward = vec2(8, 0) + direction((look.quirk - 0.5) * tau / 2) * (blocks * city.block_meters)
  at = finish_lawn + (if look.is_long { outward } else { -outward })
  Figure { at, heading: direction(look.lane * tau) }
}

// A queue stands at the ends of its stretches, so each runner is set back a little to fill them.
fn Crowd.on_course(self, look: Look, distance: F32) -> Figure {
  along = max(distance - 1 - look.quirk * 0.99, 0) + (if look.is_long { 0 } else { @first_short })
  index = along.to_int_clamped(0, 1 << 20)
  (from, to) = (@markers.items()[index], @markers.items()[index + 1])
  side = from.side.mix(to.side, fract(along))
  weave = sin(distance * 0.07 + look.quirk * 400) * 0.14 * (1 - look.lane * look.lane)
  Figure {
    at: from.at.mix(to.at, fract(along)) + side * ((look.lane + weave) * 0.94),
    heading: -side.perpendicular().normalize_or_zero(),
  }
}

// A runner's radius on the map, in meters. From far away they're drawn larger, and fainter.
const body_radius: F32 = 1.6

// One triangle round a circle whose radius is 1. One long list of these is much quicker to draw
// than sixty thousand instances of a square.
const corners = [vec2(2, 0), vec2(-1, 1.74), vec2(-1, -1.74)]

pub fn Crowd.draw(self, edit pass: RenderPass, lens: Lens, lag: F32) {
  radius = max(body_radius, lens.pixel * 0.72)
  reach = radius + lens.blur
  pass.draw(
    :triangles,
    @looks.size * corners.size,
    1,
    :alpha,
    (vertex, _) => {
      runner = vertex / corners.size
      (look, pose) = (@looks.items()[runner], @poses.items()[runner])
      figure = @figure(look, pose, lag)
      offset = corners[vertex % corners.size] * reach
      dot = Dot { offset, color: look.color_while(pose.doing) }
      (lens.camera.project(figure.at + offset.rotate(figure.heading)), dot)
    },
    (_, dot, _) => dot.color_at(radius, lens),
  )
}

// A runner flashes white when they're held up, so a jam glitters.
fn Look.color_while(self, doing: Doing) -> Rgb {
  match doing {
    :running => @color
    :held => @color.mix(white, 0.42)
    :waiting => @color * 0.7
    :resting => @color * 0.55
  }
}

// One pixel of a runner. `offset` is in meters from their middle, with x running forward.
data Dot { offset: Vec2, color: Rgb }

// Close up, a runner is a pair of shoulders with a head in front.
fn Dot.color_at(self, radius: F32, lens: Lens) -> Rgba {
  closeness = smoothstep(0.9, 0.45, lens.pixel)
  shoulders = radius - vec2(@offset.x * (1 + closeness * 0.6), @offset.y).length()
  head = lens.cover(radius * 0.45 - (@offset - vec2(radius * 0.3, 0)).length()) * closeness
  (@color * (1 - closeness * 0.3)).mix(@color + 0.25, head)
    .with_alpha(max(lens.cover(shoulders), head) * (0.66 + closeness * 0.34))
}
