// The button that puts one race back on the route that it has in the presets.
import icons { Icon }
import ./planner
import ./track { Course }

pub view UsualRoute(course: Course) {
  var was_refused = false

  live routes = planner.settled.routes

  task forget_refusal {
    restart on @routes, course

    @was_refused = false
  }

  fn restore() {
    planner.commit((edit it) => it.restore_route(course) catch _ { @was_refused = true })

    // The button may be the last thing in sight.
    if @was_refused { Window.scroll_into_view("refusal") }
  }

  <div class="row">
    <button class="small" disabled={@routes.is_usual(course)} on.click={restore()}>
      <Icon name={icons.route}/>"Usual route"
    </button>
  </div>
  if @was_refused {
    <p id="refusal" class="alert warning" role="alert">
      "On that route, the races could lock each other in. "
      "Change the {course.other().name} race's route first."
    </p>
  }
}
