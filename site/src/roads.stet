// The streets that are closed for the races. Each has curbs in its race's color, and a street that
// they share has one of each.
import gpu
import graphics { RenderPass, Texture }
import shading { Quad, Rgb, Rgba, Vec2, floor, gray, modulo, srgb }
import ./colors
import ./layout { Layout }
import ./ribbon { Marker }
import ./stain
import ./stroke { Stroke }
import ./track { Course }
import ./viewport { Lens }

const asphalt = srgb(0x222838)

// The pavement between two markers. `lean` points to the only side that has this race's curb, and
// is zero if both do.
data Slab { stroke: Stroke, curb: Rgb, lean: Vec2 }

// A start line or a finish line.
data Line { marker: Marker }

pub type Roads { slabs: gpu.Buffer<Slab>, lines: gpu.Buffer<Line> }

pub fn Roads.of(layout: Layout) -> Roads {
  (long, short) = (layout.markers(:long), layout.markers(:short))
  Roads {
    slabs: gpu.Buffer.of(Course.all.flat_map(course => slabs_of(layout, course))),
    lines: gpu.Buffer.of([long[0], short[0], long[long.size - 1]].map(marker => Line { marker })),
  }
}

fn slabs_of(layout: Layout, course: Course) -> List<Slab> {
  markers = layout.markers(course)
  stretches = layout.track.stretches(course)
  others = Set.of(layout.track.stretches(course.other()))
  own_side = ribbon.own_side(course)
  List.filled_by(markers.size - 1, k => {
    (from, to) = (markers[k], markers[k + 1])
    Slab {
      stroke: Stroke { from: from.at, to: to.at, radius: from.side.length() },
      curb: colors.paces(course).middle * 0.4,
      lean: from.side.normalize_or_zero() * (if others.has(stretches[k]) { own_side } else { 0 }),
    }
  })
}

pub fn Roads.draw(self, edit pass: RenderPass, lens: Lens, soaked: Texture) {
  @draw_curbs(edit pass, lens)
  pass.draw_quads(
    @slabs,
    :alpha,
    slab => slab.stroke.quad(lens.blur),
    (pixel, slab) => {
      place = pixel.position_2d()
      stained = stain.color_at(place, soaked, lens)
      asphalt.mix(stained.rgb(), stained.a).with_alpha(lens.cover(slab.stroke.depth(place)))
    },
  )

  pass.draw_quads(@lines, :alpha, line => line.quad(), (pixel, _) => checkers(pixel.uv))
}

// Each is a whole slab that's a little too wide, and the pavement then covers all but its edge.
fn Roads.draw_curbs(self, edit pass: RenderPass, lens: Lens) {
  width = lens.pixel * 1.2 + 0.4
  pass.draw_quads(
    @slabs,
    :alpha,
    slab => slab.stroke.quad(width + lens.blur),
    (pixel, slab) => {
      place = pixel.position_2d()
      if (place - slab.stroke.from).dot(slab.lean) < 0 { return none }
      slab.curb.with_alpha(lens.cover(slab.stroke.depth(place) + width))
    },
  )
}

fn Line.quad(self) -> Quad {
  Quad { center: @marker.at, across: @marker.side, down: @marker.side.perpendicular() / 4 }
}

fn checkers(uv: Vec2) -> Rgba {
  square = floor(uv.x * 8) + floor(uv.y * 2)
  gray(if modulo(square, 2) < 1 { 0.8 } else { 0.01 }).opaque()
}
