// Pans and zooms the map, or holds it still. Only this file can change what the map shows.
import browser
import graphics
import shading { Vec2 }
import extra/gestures { Motion }
import ./follower
import ./planner
import ./viewport { Viewport }

pub var shown = Viewport {}

// Keeps up with the canvas's size, which changes with the window's.
pub fn measure(element: HTMLCanvasElement) {
  graphics.resize_to_display(element)
  (width, height) = (F64(max(element.client_width, 1)), F64(max(element.client_height, 1)))
  if (width, height) == (@shown.width, @shown.height) { return }
  @shown = Viewport { ..@shown, width, height }
  @shown.follow(zooming(1.0))
}

pub fn follow(motion: Motion) { steer((edit it) => it.follow(motion)) }

pub fn zoom_by(scale: F64) { follow(zooming(scale)) }

fn zooming(scale: F64) -> Motion {
  Motion { x: @shown.width / 2.0, y: @shown.height / 2.0, scale }
}

pub fn center_on(place: Vec2) { steer((edit it) => it.look_at(place, it.zoom.scale)) }

pub fn look_at(place: Vec2) {
  follower.stop()
  steer((edit it) => it.look_at(place, 4.0))

  // In a narrow window it may be out of sight. But nothing should slide from under any drag.
  if not planner.is_dragging { Window.scroll_into_view("map") }
}

pub fn press_key(event: KeyEvent) {
  follow(gestures.key(event, @shown.width, @shown.height) else return)
  stop_scrolling(event.handle)
}

// ## Holding still

// Any streets that slid past the pointer of a pull or a stroke would be changed. They can slide in
// two ways: the map can move within its canvas, or a narrow page can scroll and take the canvas
// too.
live is_held = planner.course_drag is not none

fn steer(change: fn(edit Viewport)) {
  if not @is_held { change(edit @shown) }
}

// It's given each event that could scroll the page: a key of the map's, and the wheel anywhere.
pub fn stop_scrolling(event: EventHandle) {
  if @is_held and browser.event_of(event) is some(raw) { raw.prevent_default() }
}
