// Draws the forecast's chart on the timeline's canvas.
import browser
import graphics { Frame, Sampler, Texture }
import shading { clamp, floor, fract, srgb, vec2 }
import ./chart { Chart, column_size, ticks_per_column }

const backdrop = srgb(0x0b0f19)

// The share of a band's height that's left clear at the bottom, for the waves. See style.css.
const start_line: F32 = 0.27

// A chart on the GPU. Each of the chart's columns is a row of the texture.
pub type Picture { pub readonly chart: Chart, texture: Texture }

pub fn Picture.of(take chart: Chart) -> Picture {
  // A texture's last row is repeated beyond its edge, so that one is blank.
  pixels = chart.pixels + List.filled(column_size, u32(0))
  sampler = Sampler { repeats: false, mipmaps: false }
  Picture { chart, texture: graphics.create_texture(pixels, column_size, sampler: sampler) }
}

// The canvas's width stands for `span` ticks.
pub fn Picture.draw(self, canvas: HTMLCanvasElement, span: Int) {
  graphics.resize_to_display(canvas)
  scale = F32(span / ticks_per_column) / F32(@texture.height)
  Frame.new(canvas).render_to_screen(backdrop, (edit pass) => pass.fill(pixel => {
    bands = (1 - pixel.uv.y) * 2
    along = (fract(bands) - start_line) / (1 - start_line)
    if along < 0 { return backdrop }
    uv = vec2((floor(bands) + clamp(along, 0.01, 0.99)) / 2, pixel.uv.x * scale)
    backdrop + @texture.sample(uv).rgb()
  }))
}
