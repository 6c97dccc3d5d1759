// The button that puts one race back on the route that it has in the presets, and the one that
// puts both back if that's refused.
import icons { Icon }
import ./planner
import ./track { Course }

pub view UsualRoute(course: Course) {
  var was_refused = false

  live routes = planner.settled.routes

  task forget_refusal {
    restart on @routes, course

    @was_refused = false
  }

  fn restore() {
    planner.commit((edit it) => it.restore_route(course) catch _ { @was_refused = true })

    // The button may be the last thing in sight.
    if @was_refused { Window.scroll_into_view("refusal") }
  }

  <div class="row">
    <button class="small" disabled={@routes.is_usual(course)} on.click={restore()}>
      <Icon name={icons.route}/>"Usual route"
    </button>
  </div>
  if @was_refused {
    <div id="refusal" class="refusal">
      <p class="alert warning" role="alert">"On that route, the races could lock each other in."</p>
      <button class="small" on.click={planner.commit((edit it) => it.restore_both_routes())}>
        <Icon name={icons.route}/>"Put both races back"
      </button>
    </div>
  }
}
