// What dragging on a course does to the plan.
import icons { Icon }
import shading { Vec2 }
import ./brush { blocks_under }
import ./city
import ./drags { CourseDrag, Cursor, Work }
import ./layout { Spot }
import ./plan { Plan }
import ./planner
import ./pull { Attempt, Pull }
import ./ribbon
import ./track { Width }

table Tool | title: Str     | hint: Str {
  route    | "Drag routes"  | "Pull a course onto other streets, or tap a runner to follow them."
  width    | "Paint widths" | "Brush along a course to make it this wide."
}

var tool = Tool.route
var brush: Width = 24

// However far the map is zoomed in, a stroke may stray this many meters past the curb.
const least_slack: F32 = 30

// What a press would take hold of, while no pointer is down on the map.
var hovered: Cursor? = none

pub live cursor: Cursor? = if planner.course_drag is some(drag) { drag.cursor } else { @hovered }

// Where the tool would take hold.
pub fn spot_at(place: Vec2, slack: F32) -> Spot? {
  match @tool {
    :route => planner.layout.spot_at(place, slack)
    :width => planner.layout.spot_aimed_at(place, slack)
  }
}

fn cursor_on(spot: Spot) -> Cursor {
  match @tool {
    :route => :grip(spot.at, spot.course)
    :width => :brush(spot.at, F32(@brush) * ribbon.widening)
  }
}

pub fn hover(spot: Spot?) { @hovered = spot.map(it => cursor_on(it)) }

// A pointer has left the map. A drag's cursor comes back with its next move.
pub fn hide_cursor() {
  @hovered = none
  planner.sketch_course((edit drag, edit _) => drag.cursor = none)
}

pub fn begin(pointer: Int, spot: Spot) {
  // A pull mustn't start from the routes of a drag that it replaces.
  cancel()
  work: Work = match @tool {
    :route => :pull(Pull.begin(planner.draft.routes, planner.layout, spot))
    :width => :stroke(spot.at)
  }

  planner.begin_drag(:course(CourseDrag { pointer, work, cursor: cursor_on(spot) }))
  if @tool == :width { drag_to(spot.at, least_slack) }
}

// `slack` is how many meters from a course a press would still find it.
pub fn drag_to(place: Vec2, slack: F32) {
  planner.sketch_course((edit drag, edit plan) => {
    match edit drag.work {
      :pull(begun) => drag.cursor = pull_to(edit begun, place, edit plan)
      :stroke(reached) => {
        drag.cursor = paint(reached, place, max(slack, least_slack), edit plan) else drag.cursor
        reached = place
      }
    }
  })
}

fn pull_to(edit begun: Pull, place: Vec2, edit plan: Plan) -> Cursor {
  Attempt { target, refusal } = begun.move_to(place, edit plan.routes)
  at = city.on_map(target.on_grid())
  if refusal is some(why) { :refusal(at, why) } else { :grip(at, begun.course) }
}

// Gives the brush's cursor, unless the stroke has strayed from the courses.
fn paint(from: Vec2, to: Vec2, slack: F32, edit plan: Plan) -> Cursor? {
  for block in blocks_under(plan, planner.layout, from, to, slack) { plan.widths[block] = @brush }

  spot_at(to, slack).map(spot => cursor_on(spot))
}

pub fn finish() {
  @hovered = none
  if planner.course_drag is some(drag) { planner.finish_drag(:course(drag)) }
}

// Cancels any drag, wherever it began.
pub fn cancel() {
  @hovered = none
  planner.cancel_drag()
}

pub view Toolbar() {
  <div class="toolbar">
    <div class="segmented" role="group" aria-label="Tool">
      for choice in Tool.all {
        <button aria-pressed={choice == @tool} on.click={@tool = choice}>
          <Icon name={if choice == :route { icons.route } else { icons.paintbrush }}/>
          {choice.title}
        </button>
      }
    </div>
    if @tool == :width {
      <div class="width">
        <input type="range" aria-label="Width" min="4" max="24" value={edit @brush}/>
        <output>"{@brush} m"</output>
      </div>
    }
    <span class="muted wide-only">{@tool.hint}</span>
  </div>
}
