// The map's canvas, and what a pointer does on it.
import browser
import shading { Vec2 }
import extra/gestures
import extra/zoomable/buttons
import ./follower
import ./inspector
import ./labels { Labels }
import ./layout { Spot }
import ./planner
import ./steering
import ./tools
import ./viewport { most_zoom }

pub var canvas: HTMLCanvasElement? = none

var pointers = gestures.Pointers.new()

// Those of them that are free to pan the map or pick a runner. One that takes hold of a course
// isn't, even once its drag is cancelled, unless it's a pinch that cancels it.
var free_pointers = Set<Int>()

fn place_under(event: PointerEvent) -> Vec2 { steering.shown.place_at(event.x, event.y) }

// How many meters off a course is near enough to be on it. A finger gets more than a mouse.
fn slack(event: PointerEvent) -> F32 {
  steering.shown.meters_per_pixel() * (if event.touch { 16 } else { 8 })
}

fn spot_under(event: PointerEvent) -> Spot? { tools.spot_at(place_under(event), slack(event)) }

fn hover(event: PointerEvent) {
  tools.hover(spot_under(event))
  inspector.hover(planner.layout.spot_aimed_at(place_under(event), slack(event)))
}

fn leave() {
  tools.hide_cursor()
  inspector.hover(none)
}

// A drag that begins on a course changes it, and any other moves the map, as two fingers do.
fn press(event: PointerEvent) {
  if event.button != 0 { return }
  @pointers.press(event)
  @free_pointers.add(event.id)
  inspector.hover(none)
  if @pointers.count() > 1 {
    if planner.course_drag is some(drag) { @free_pointers.add(drag.pointer) }
    tools.cancel()
  } else if spot_under(event) is some(spot) {
    _ = @free_pointers.swap_remove(event.id)
    tools.begin(event.id, spot)
  }
}

fn move(event: PointerEvent) {
  if @pointers.count() == 0 { hover(event) }
  motion = @pointers.move(event) else return
  if planner.course_drag is not none {
    tools.drag_to(steering.shown.place_at(motion.x, motion.y), slack(event))
  } else if motion.pointer_count > 1 {
    steering.follow(motion)
  } else if @free_pointers.has(event.id) {
    follower.stop()
    steering.follow(motion)
  }
}

// A tap picks a runner, even one who is on a course, unless it's a dab of the brush.
fn lift(event: PointerEvent) {
  can_pick = @free_pointers.has(event.id) or planner.course_drag?.work is some(:pull(_))
  if @pointers.lift(event) and can_pick { follower.pick(place_under(event)) }
  _ = @free_pointers.swap_remove(event.id)
  if @pointers.count() == 0 { tools.finish() }
}

fn cancel(event: PointerEvent) {
  @pointers.cancel(event)
  _ = @free_pointers.swap_remove(event.id)
  tools.cancel()
}

pub view CityMap() {
  <div class="map">
    <canvas
      id="map"
      role="img"
      aria-label="A map of the city, with both races running through it"
      tabindex="0"
      class.on-course={tools.cursor is not none}
      on.mount={@canvas = element}
      on.pointerdown={press(event)}
      on.pointermove={move(event)}
      on.pointerup={lift(event)}
      on.pointercancel={cancel(event)}
      on.pointerleave={leave()}
      on.wheel.prevent={steering.follow(gestures.wheel(event, always_zooms: true))}
      on.keydown={steering.press_key(event)}
    ></canvas>
    <Labels/>
    <inspector.StretchCard/>
    <div class="overlay"><tools.Toolbar/><follower.RunnerCard/></div>
    <buttons.Buttons
      can_zoom_in={steering.shown.zoom.scale < most_zoom}
      can_zoom_out={steering.shown.zoom.scale > 1.0}
      on.zoom={steering.zoom_by(value)}
    />
  </div>
}
