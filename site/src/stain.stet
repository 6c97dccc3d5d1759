// The mark that lost time leaves on the pavement. A heavy stain seeps out past the curbs, so that
// it can be seen while the street is still full.
import gpu
import graphics { Frame, RenderPass, Texture }
import shading { Quad, Rgba, Vec2, gray, noise, saturate, smoothstep, transparent }
import ./colors
import ./morning { Morning }
import ./race { Race }
import ./ribbon { Marker }
import ./track { Course }
import ./viewport { Lens }

// The stain is at its strongest where this many ticks have been lost on one stretch.
const saturated: F32 = 70_000

// How far the strongest stain seeps past the curb, in meters.
const most_seep: F32 = 100

// A root keeps a single runner's delay visible beside that of thousands.
pub fn strength(lost_ticks: Int) -> F32 { saturate(F32(lost_ticks) / saturated).pow(0.33) }

pub data Blot { at: Vec2, half_width: F32, strength: F32 }

// One for each stretch where anyone has been held up.
pub fn blots(morning: Morning) -> gpu.Buffer<Blot> {
  gpu.Buffer.of(
    Course.all.flat_map(course => blots_along(morning.race, course, morning.layout.markers(course)))
  )
}

fn blots_along(race: Race, course: Course, markers: [Marker]) -> List<Blot> {
  var found = List<Blot>()
  for k, stretch in race.track.stretches(course) {
    if race.stains[stretch] == 0 { continue }
    Marker { at, side } = markers[k]
    found.push(Blot { at, half_width: side.length(), strength: strength(race.stains[stretch]) })
  }

  found
}

fn Blot.radius(self) -> F32 { @half_width + 4 + most_seep * @strength * @strength }

// The stain's strength at each pixel. Where blots overlap, the strongest counts.
pub fn soak(edit frame: Frame, all: gpu.Buffer<Blot>, lens: Lens) -> Texture {
  (width, height) = (frame.width.ceil_div(3), frame.height.ceil_div(3))
  frame.render_to_texture(width, height, transparent, format: :r16_float, (edit pass) => {
    pass.camera = lens.camera
    pass.draw_quads(
      all,
      :max,
      blot => Quad.square(blot.at, blot.radius()),
      (pixel, blot) => {
        distance = (pixel.position_2d() - blot.at).length()
        gray(blot.strength * smoothstep(blot.radius(), blot.half_width * 0.55, distance)).opaque()
      },
    )
  })
}

// Draws what has seeped into the city. The roads go over that, and stain their own pavement.
pub fn draw(edit pass: RenderPass, soaked: Texture, lens: Lens) {
  pass.fill_with_alpha(:alpha, pixel => color_at(pixel.position_2d(), soaked, lens))
}

// Noise frays the stain's edge, as ink does on paper.
pub fn color_at(place: Vec2, soaked: Texture, lens: Lens) -> Rgba {
  here = soaked.sample((place - lens.camera.top_left) / lens.camera.size).r
  if here < 0.002 { return transparent }
  fibers = noise(place / 23) * 0.55 + noise(place / 6) * 0.45
  amount = here * (0.7 + fibers * 0.6)
  colors.lost_time.at(amount).with_alpha(smoothstep(0, 0.3, amount) * 0.9)
}
