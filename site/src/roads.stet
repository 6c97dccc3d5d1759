// The streets that are closed for the races. Each has curbs in its race's color, and a street that
// they share has one of each.
import gpu
import graphics { RenderPass }
import shading { Rgb, Vec2, srgb }
import ./colors
import ./layout { Layout }
import ./ribbon
import ./stroke { Stroke }
import ./track { Course }
import ./viewport { Lens }

const asphalt = srgb(0x222838)

// The pavement between two markers. `lean` points to the only side that has this race's curb, and
// is zero if both do.
data Slab { stroke: Stroke, curb: Rgb, lean: Vec2 }

pub type Roads { slabs: gpu.Buffer<Slab> }

pub fn Roads.of(layout: Layout) -> Roads {
  Roads { slabs: gpu.Buffer.of(Course.all.flat_map(course => slabs_of(layout, course))) }
}

fn slabs_of(layout: Layout, course: Course) -> List<Slab> {
  markers = layout.markers(course)
  stretches = layout.track.stretches(course)
  others = Set.of(layout.track.stretches(course.other()))
  own_side = ribbon.own_side(course)
  List.filled_by(markers.size - 1, k => {
    (from, to) = (markers[k], markers[k + 1])
    Slab {
      stroke: Stroke { from: from.at, to: to.at, radius: from.side.length() },
      curb: colors.paces(course).middle * 0.4,
      lean: from.side.normalize_or_zero() * (if others.has(stretches[k]) { own_side } else { 0 }),
    }
  })
}

pub fn Roads.draw(self, edit pass: RenderPass, lens: Lens) {
  curb_width = lens.pixel * 1.2 + 0.4
  pass.draw_quads(
    @slabs,
    :alpha,
    slab => slab.stroke.quad(curb_width + lens.blur),
    (pixel, slab) => {
      place = pixel.position_2d()
      if (place - slab.stroke.from).dot(slab.lean) < 0 { return none }
      slab.curb.with_alpha(lens.cover(slab.stroke.depth(place) + curb_width))
    },
  )
  pass.draw_quads(
    @slabs,
    :alpha,
    slab => slab.stroke.quad(lens.blur),
    (pixel, slab) => asphalt.with_alpha(lens.cover(slab.stroke.depth(pixel.position_2d()))),
  )
}
