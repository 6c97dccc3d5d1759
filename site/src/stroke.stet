// A thick line with round ends, which is what streets and routes are drawn with.
import shading { Quad, Vec2, saturate }

pub data Stroke { from: Vec2, to: Vec2, radius: F32 }

pub fn Stroke.quad(self, margin: F32) -> Quad { Quad.stroke(@from, @to, @radius + margin) }

// How far a place is inside the stroke's edge. It's negative outside.
pub fn Stroke.depth(self, place: Vec2) -> F32 {
  span = @to - @from
  along = saturate((place - @from).dot(span) / max(span.length_squared(), 0.001))
  @radius - (place - @from - span * along).length()
}
