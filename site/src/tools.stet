// What dragging on a course does to the plan.
import icons { Icon }
import shading { Vec2 }
import ./brush { streets_under }
import ./city
import ./layout { Spot }
import ./planner
import ./pull { Pull }
import ./ribbon
import ./routes { Refusal }
import ./track { Course, Width }

table Tool | title: Str     | hint: Str {
  route    | "Drag routes"  | "Pull a course onto other streets, or tap a runner to follow them."
  width    | "Paint widths" | "Brush along a course to make it this wide."
}

var tool = Tool.route
var brush: Width = 24

// However far the map is zoomed in, a stroke may stray this many meters past the curb.
const least_slack: F32 = 30

type Drag = pull(Pull) | paint(last: Vec2)

var drag: Drag? = none

pub live is_dragging = planner.dragged == :map
pub live is_painting = @drag is some(:paint(_))

// A mark on the map that shows what a drag would change, or is changing.
pub type Cursor =
  | grip(at: Vec2, course: Course)
  | refusal(at: Vec2, why: Refusal)
  | brush(at: Vec2, meters: F32)

var mark: Cursor? = none

// A drag's mark goes as soon as anything cancels it, though its pointer may still be down.
pub live cursor = if @drag is none or @is_dragging { @mark } else { none }

// Where the tool would take hold.
pub fn spot_at(place: Vec2, slack: F32) -> Spot? {
  match @tool {
    :route => planner.layout.spot_at(place, slack)
    :width => planner.layout.stretch_at(place, slack)
  }
}

pub fn hover(spot: Spot?) {
  @mark = spot.map(it => match @tool {
    :route => Cursor.grip(it.at, it.course)
    :width => Cursor.brush(it.at, F32(@brush) * ribbon.widening)
  })
}

pub fn begin(spot: Spot) {
  planner.begin_drag(:map)
  hover(spot)
  match @tool {
    :route => @drag = :pull(Pull.begin(planner.draft.routes, planner.layout, spot))
    :width => paint(spot.at, spot.at, least_slack)
  }
}

// `slack` is how many meters from a course a press would still find it.
pub fn drag_to(place: Vec2, slack: F32) {
  match copy @drag else return {
    :pull(begun) => pull_to(begun, place)
    :paint(last) => paint(last, place, max(slack, least_slack))
  }
}

// Where a pull is refused, the last route that was allowed stays.
fn pull_to(begun: Pull, place: Vec2) {
  target = begun.target(place)
  at = city.on_map(target.on_grid())
  if @mark is some(:grip(tried, _) | :refusal(tried, _)) and tried == at { return }

  pulled = begun.routes_through(target) catch why {
    @mark = :refusal(at, why)
    return
  }

  @mark = :grip(at, begun.course)
  planner.sketch(:map, (edit it) => it.routes = pulled)
}

fn paint(from: Vec2, to: Vec2, slack: F32) {
  var painted = planner.draft.widths
  for street in streets_under(planner.draft, planner.layout, from, to, slack) {
    painted[street] = @brush
  }

  if spot_at(to, slack) is some(spot) { hover(spot) }
  @drag = :paint(to)
  if painted != planner.draft.widths { planner.sketch(:map, (edit it) => it.widths = painted) }
}

pub fn finish() {
  planner.finish_drag(:map)
  (@drag, @mark) = (none, none)
}

// Cancels any drag, wherever it began.
pub fn cancel() {
  planner.cancel_drag()
  finish()
}

pub view Toolbar() {
  <div class="toolbar">
    <div class="segmented" role="group" aria-label="Tool">
      for choice in Tool.all {
        <button aria-pressed={choice == @tool} on.click={@tool = choice}>
          <Icon name={if choice == :route { icons.route } else { icons.paintbrush }}/>
          {choice.title}
        </button>
      }
    </div>
    if @tool == :width {
      <div class="width">
        <input type="range" aria-label="Width" min="4" max="24" value={edit @brush}/>
        <output>"{@brush} m"</output>
      </div>
    }
    <span class="muted wide-only">{@tool.hint}</span>
  </div>
}
