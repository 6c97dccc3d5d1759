// Draws every runner: waiting in a start pen, out on the course, or resting in the finish park.
import gpu
import graphics { RenderPass }
import shading { Rgb, Rgba, Vec2, smoothstep, vec2, white }
import ./morning { Morning }
import ./placement { Look }
import ./poses { Doing, Pose }
import ./ribbon { Marker }
import ./viewport { Lens }

pub type Crowd { markers: gpu.Buffer<Marker>, looks: gpu.Buffer<Look>, poses: gpu.Buffer<Pose> }

pub fn Crowd.of(morning: Morning, posed: [Pose]) -> Crowd {
  Crowd {
    markers: gpu.Buffer.of(placement.all_markers(morning.layout)),
    looks: gpu.Buffer.of(morning.starters.map(starter => Look.of(starter, morning.layout))),
    poses: gpu.Buffer.of(posed),
  }
}

pub fn Crowd.update(edit self, posed: [Pose]) { @poses = gpu.Buffer.of(posed) }

// A runner's radius on the map, in meters. From far away they're drawn larger, and fainter.
const body_radius: F32 = 1.6

// One triangle round a circle whose radius is 1. One long list of these is much quicker to draw
// than sixty thousand instances of a square.
const corners = [vec2(2, 0), vec2(-1, 1.74), vec2(-1, -1.74)]

pub fn Crowd.draw(self, edit pass: RenderPass, lens: Lens, lag: F32) {
  radius = max(body_radius, lens.pixel * 0.72)
  reach = radius + lens.blur
  pass.draw(
    :triangles,
    @looks.size * corners.size,
    1,
    :alpha,
    (vertex, _) => {
      runner = vertex / corners.size
      (look, pose) = (@looks.items()[runner], @poses.items()[runner])
      placed = look.placement(pose, lag, @markers.items())
      offset = corners[vertex % corners.size] * reach
      dot = Dot { offset, color: color_while(pose.doing, look.color) }
      (lens.camera.project(placed.at + offset.rotate(placed.heading)), dot)
    },
    (_, dot, _) => dot.color_at(radius, lens),
  )
}

// A runner flashes white when they're held up, so a jam glitters.
fn color_while(doing: Doing, color: Rgb) -> Rgb {
  match doing {
    :running => color
    :held => color.mix(white, 0.42)
    :waiting => color * 0.7
    :resting => color * 0.55
  }
}

// One pixel of a runner. `offset` is in meters from their middle, with x running forward.
data Dot { offset: Vec2, color: Rgb }

// Close up, a runner is a pair of shoulders with a head in front.
fn Dot.color_at(self, radius: F32, lens: Lens) -> Rgba {
  closeness = smoothstep(0.9, 0.45, lens.pixel)
  shoulders = radius - vec2(@offset.x * (1 + closeness * 0.6), @offset.y).length()
  head = lens.cover(radius * 0.45 - (@offset - vec2(radius * 0.3, 0)).length()) * closeness
  (@color * (1 - closeness * 0.3)).mix(@color + 0.25, head)
    .with_alpha(max(lens.cover(shoulders), head) * (0.66 + closeness * 0.34))
}
