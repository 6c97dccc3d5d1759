// A picture of the whole morning. Time runs to the right and each course runs upward, so each
// wave is a fan of slanting lines, and a jam is a bright patch where they bend.
import browser
import graphics { Frame, Sampler, Texture }
import shading { Rgba, clamp, floor, fract, saturate, srgb, transparent, vec2, white }
import ./colors
import ./race { Race }
import ./runner { Stride }
import ./track { Course }

pub const ticks_per_column = 10

// Each race has a band of this many rows.
const rows = 56

// Each column has the short race's pixels and then the long race's, from start line to finish.
pub type Chart { pixels: List<u32> }

const column_size = 2 * rows

pub fn Chart.new() -> Chart { Chart { pixels: [] } }

pub fn Chart.add_column(edit self, race: Race) { @pixels += band(race, :short) + band(race, :long) }

pub fn Chart.append(edit self, later: Chart) { @pixels += later.pixels }

// The runners on one row's length of the course.
data Bin { count: Int = 0, held: Int = 0, strides: Int = 0 }

fn band(race: Race, course: Course) -> List<u32> {
  length = race.track.length(course)
  var bins = List.filled(rows, Bin {})
  for runner in race.runners {
    if runner.course != course or not (0 < runner.distance < length) { continue }
    edit bin = bins[runner.distance * rows / length]
    bin.count += 1
    bin.strides += runner.stride
    if runner.is_held { bin.held += 1 }
  }

  bins.map(bin => bin.color(course, F32(length / rows) / 100).to_packed())
}

// It's at its brightest with this many runners on each meter of the course.
const dense: F32 = 6

fn Bin.color(self, course: Course, meters: F32) -> Rgba {
  if @count == 0 { return transparent }
  running = colors.of_pace(course, Stride(@strides / @count))
  jammed = colors.lost_time.high.mix(white, saturate(F32(@held) / F32(@count) - 0.45))
  light = running.mix(jammed, saturate(F32(@held) / F32(@count) * 3.5))
  (light * saturate(F32(@count) / meters / dense).pow(0.9)).opaque()
}

// ## Drawing

const backdrop = srgb(0x0b0f19)

// The share of a band's height that's left clear at the bottom, for the waves. See style.css.
const start_line: F32 = 0.27

// A chart on the GPU. Each of the chart's columns is a row of the texture.
pub type Picture { pub readonly chart: Chart, texture: Texture }

pub fn Picture.of(take chart: Chart) -> Picture {
  // A texture's last row is repeated beyond its edge, so that one is blank.
  pixels = chart.pixels + List.filled(column_size, u32(0))
  sampler = Sampler { repeats: false, mipmaps: false }
  Picture { chart, texture: graphics.create_texture(pixels, column_size, sampler: sampler) }
}

// The canvas's width stands for `span` ticks.
pub fn Picture.draw(self, canvas: HTMLCanvasElement, span: Int) {
  graphics.resize_to_display(canvas)
  scale = F32(span / ticks_per_column) / F32(@texture.height)
  Frame.new(canvas).render_to_screen(backdrop, (edit pass) => pass.fill(pixel => {
    bands = (1 - pixel.uv.y) * 2
    along = (fract(bands) - start_line) / (1 - start_line)
    if along < 0 { return backdrop }
    uv = vec2((floor(bands) + clamp(along, 0.01, 0.99)) / 2, pixel.uv.x * scale)
    backdrop + @texture.sample(uv).rgb()
  }))
}
