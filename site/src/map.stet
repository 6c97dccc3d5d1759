// The map's canvas, and what a pointer does on it.
import browser
import graphics
import shading { Vec2 }
import extra/gestures { Motion }
import extra/zoomable/buttons
import ./follower
import ./inspector
import ./labels { Labels }
import ./layout { Spot }
import ./planner
import ./tools
import ./viewport { Viewport, most_zoom }

pub var canvas: HTMLCanvasElement? = none
pub var shown = Viewport {}

var pointers = gestures.Pointers.new()

// Those of them that are free to pan the map or pick a runner. One that takes hold of a course
// isn't, even once its drag is cancelled, unless it's a pinch that cancels it.
var free_pointers = Set<Int>()

// Keeps up with the canvas's size, which changes with the window's.
pub fn measure(element: HTMLCanvasElement) {
  graphics.resize_to_display(element)
  (width, height) = (F64(max(element.client_width, 1)), F64(max(element.client_height, 1)))
  if (width, height) == (@shown.width, @shown.height) { return }
  @shown = Viewport { ..@shown, width, height }
  @shown.follow(zooming(1.0))
}

// Whatever pans or zooms the map does so here. It holds still under a drag, or the streets that
// slid past the pointer would be changed.
fn steer(change: fn(edit Viewport)) {
  if planner.course_drag is none { change(edit @shown) }
}

fn follow(motion: Motion) { steer((edit it) => it.follow(motion)) }

pub fn look_at(place: Vec2) {
  follower.stop()
  steer((edit it) => it.look_at(place, 4.0))

  // In a narrow window it may be out of sight. But nothing should slide from under a drag.
  if not planner.is_dragging { Window.scroll_into_view("map") }
}

pub fn center_on(place: Vec2) { steer((edit it) => it.look_at(place, it.zoom.scale)) }

fn zooming(scale: F64) -> Motion {
  Motion { x: @shown.width / 2.0, y: @shown.height / 2.0, scale }
}

// How many meters off a course is near enough to be on it. A finger gets more than a mouse.
fn slack(event: PointerEvent) -> F32 {
  @shown.meters_per_pixel() * (if event.touch { 16 } else { 8 })
}

fn spot_under(event: PointerEvent) -> Spot? {
  tools.spot_at(@shown.place_at(event.x, event.y), slack(event))
}

fn hover(event: PointerEvent) {
  tools.hover(spot_under(event))
  inspector.hover(planner.layout.stretch_at(@shown.place_at(event.x, event.y), slack(event)))
}

fn leave() {
  tools.hide_cursor()
  inspector.hover(none)
}

// A drag that begins on a course changes it, and any other moves the map, as two fingers do.
fn press(event: PointerEvent) {
  if event.button != 0 { return }
  @pointers.press(event)
  @free_pointers.add(event.id)
  inspector.hover(none)
  if @pointers.count() > 1 {
    if planner.course_drag is some(drag) { @free_pointers.add(drag.pointer) }
    tools.cancel()
  } else if spot_under(event) is some(spot) {
    _ = @free_pointers.swap_remove(event.id)
    tools.begin(event.id, spot)
  }
}

fn move(event: PointerEvent) {
  if @pointers.count() == 0 { hover(event) }
  motion = @pointers.move(event) else return
  if planner.course_drag is not none {
    tools.drag_to(@shown.place_at(motion.x, motion.y), slack(event))
  } else if motion.pointer_count > 1 {
    follow(motion)
  } else if @free_pointers.has(event.id) {
    follower.stop()
    follow(motion)
  }
}

// A tap picks a runner, even one who is on a course, unless it's a dab of the brush.
fn lift(event: PointerEvent) {
  can_pick = @free_pointers.has(event.id) or planner.course_drag?.work is some(:pull(_))
  if @pointers.lift(event) and can_pick { follower.pick(@shown.place_at(event.x, event.y)) }
  _ = @free_pointers.swap_remove(event.id)
  if @pointers.count() == 0 { tools.finish() }
}

fn cancel(event: PointerEvent) {
  @pointers.cancel(event)
  _ = @free_pointers.swap_remove(event.id)
  tools.cancel()
}

fn press_key(event: KeyEvent) {
  follow(gestures.key(event, @shown.width, @shown.height) else return)

  // An arrow would also scroll a narrow page, and the map with it.
  if planner.course_drag is not none { event.prevent_default() }
}

pub view CityMap() {
  <div class="map">
    <canvas
      id="map"
      role="img"
      aria-label="A map of the city, with both races running through it"
      tabindex="0"
      class.on-course={tools.cursor is not none}
      on.mount={@canvas = element}
      on.pointerdown={press(event)}
      on.pointermove={move(event)}
      on.pointerup={lift(event)}
      on.pointercancel={cancel(event)}
      on.pointerleave={leave()}
      on.wheel.prevent={follow(gestures.wheel(event, always_zooms: true))}
      on.keydown={press_key(event)}
    ></canvas>
    <Labels/>
    <inspector.StretchCard/>
    <div class="overlay"><tools.Toolbar/><follower.RunnerCard/></div>
    <buttons.Buttons
      can_zoom_in={@shown.zoom.scale < most_zoom}
      can_zoom_out={@shown.zoom.scale > 1.0}
      on.zoom={follow(zooming(value))}
    />
  </div>
}
