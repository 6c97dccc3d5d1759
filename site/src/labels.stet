// The words and marks that lie over the map.
import shading { Vec2, vec2 }
import ./city
import ./drags { Cursor }
import ./follower
import ./marks { Marks }
import ./planner
import ./ribbon
import ./routes { Refusal }
import ./steering
import ./tools
import ./track { Course, stretch_length }
import ./words

const stretches_per_kilometer = 100_000 / stretch_length

pub view Labels() {
  <div class="labels">
    for course in Course.all { <CourseLabels course={course}/> }
    <Pin at={city.on_map(city.finish.on_grid() + vec2(1.1, 0.3))} class="place">"Finish"</Pin>
    <Marks/>
    if follower.followed is some(runner) { <Pin at={runner.at}><div class="followed"></div></Pin> }
    if tools.cursor is some(cursor) { <ToolCursor cursor={cursor}/> }
  </div>
}

view ToolCursor(cursor: Cursor) {
  match cursor {
    :grip(at, course) => <Pin at={at}><div class="handle {course.name}"></div></Pin>
    :refusal(at, why) => <RefusedPull at={at} why={why}/>
    :brush(at, meters) => <Pin at={at}>
      <div class="brush" style.width="{meters / steering.shown.meters_per_pixel()}px"></div>
    </Pin>
  }
}

table explain(why: Refusal) -> Str {
  :too_long => "That would make the course too long"
  :not_safe => "No safe way found. Try pulling from elsewhere."
}

// The ring is as far along its words as it is across the map, so that neither edge cuts them off.
view RefusedPull(at: Vec2, why: Refusal) {
  live percent_across = steering.shown.point_of(at).0 / steering.shown.width * 100.0

  <Pin at={at}>
    <div class="handle refused">
      <span role="status" style.translate="{-@percent_across}%">{explain(why)}</span>
    </div>
  </Pin>
}

view CourseLabels(course: Course) {
  live kilometers = (planner.layout.markers(course).size - 1) / stretches_per_kilometer

  <Pin
    at={city.on_map(city.start(course).on_grid() + vec2(-3.8, -1.75))}
    class="place start {course.name}"
  >
    "{course.title}, {words.kilometers(planner.layout.track.length(course))}"
  </Pin>
  for kilometer in 1..=@kilometers {
    <Pin at={signpost(course, kilometer)} class="kilometer {course.name}">"{kilometer}"</Pin>
  }
}

// It stands a little way back from the race's own curb.
fn signpost(course: Course, kilometer: Int) -> Vec2 {
  marker = planner.layout.markers(course)[kilometer * stretches_per_kilometer]
  setback = marker.side.normalize_or_zero() * steering.shown.meters_per_pixel() * 12
  marker.at + (marker.side + setback) * ribbon.own_side(course)
}

// Centers its children on a place on the map.
pub view Pin(at: Vec2, children: view(), ...div) {
  live point = steering.shown.point_of(at)

  <div class="pin" style.left="{@point.0}px" style.top="{@point.1}px" ...>children()</div>
}
