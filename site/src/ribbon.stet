// A course as it's drawn: a smooth band along its stretches.
import shading { Vec2 }
import ./track { Course, Width }

// The course is drawn this many times its true width, as on any race map, or it would be a hair.
pub const widening: F32 = 3.8

// Corners are rounded, and changes of width tapered, over this many stretches each way.
const rounding = 4

// The middle of one stretch. `side` reaches from there to the curb on the runners' right.
pub data Marker { at: Vec2, side: Vec2 }

// On a shared street, the long race has the right curb and the short race has the left.
pub fn own_side(course: Course) -> F32 {
  if course == :long { 1 } else { -1 }
}

// One marker for each stretch of a course, given their middles and their widths.
pub fn markers(middles: [Vec2], widths: [Width]) -> List<Marker> {
  points = smoothed(smoothed(middles))
  half_widths = widths.map(width => F32(width) * widening / 2)
  List.filled_by(points.size, k => {
    heading = points[min(k + 1, points.size - 1)] - points[max(k - 1, 0)]
    nearby = around(half_widths, k)
    half_width = nearby.sum() / F32(nearby.size)
    Marker { at: points[k], side: heading.normalize_or_zero().perpendicular() * half_width }
  })
}

fn smoothed(points: [Vec2]) -> List<Vec2> {
  List.filled_by(points.size, k => {
    nearby = around(points, k)
    var sum = Vec2.zero()
    for point in nearby { sum += point }
    sum / F32(nearby.size)
  })
}

// As many items on each side, so that the ends of a line stay where they are.
fn around<T>(items: [T], middle: Int) -> [T] {
  reach = min(rounding, min(middle, items.size - 1 - middle))
  items[middle - reach..middle + reach + 1]
}
