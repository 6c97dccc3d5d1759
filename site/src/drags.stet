// A drag that's changing the plan, with all that it has to remember. There's only ever one, which
// the planner keeps, so nothing is left of it once it's finished or cancelled.
import shading { Vec2 }
import ./pull { Pull }
import ./routes { Refusal }
import ./track { Course }

// Each has its own pointer, and no other can move it. A slider that's moved by a key has none.
pub type Drag = course(CourseDrag) | wave(pointer: Int) | slider(pointer: Int?)

// A drag that has hold of a course on the map.
pub data CourseDrag { pointer: Int, work: Work, cursor: Cursor? }

// It's set by the tool that began the drag, even if another is chosen since.
pub type Work = pull(Pull) | stroke(reached: Vec2)

// What's drawn on the map to show what a drag would change, or is changing.
pub type Cursor =
  | grip(at: Vec2, course: Course)
  | refusal(at: Vec2, why: Refusal)
  | brush(at: Vec2, meters: F32)
