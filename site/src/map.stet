// The map's canvas, and what a pointer does on it.
import browser
import graphics
import extra/gestures { Motion }
import extra/zoomable/buttons
import ./viewport { Viewport, most_zoom }

pub var canvas: HTMLCanvasElement? = none
pub var shown = Viewport {}

var pointers = gestures.Pointers.new()

// Keeps up with the canvas's size, which changes with the window's.
pub fn measure(element: HTMLCanvasElement) {
  graphics.resize_to_display(element)
  (width, height) = (F64(max(element.client_width, 1)), F64(max(element.client_height, 1)))
  if (width, height) == (@shown.width, @shown.height) { return }
  @shown = Viewport { ..@shown, width, height }
  zoom_by(1.0)
}

fn zoom_by(scale: F64) {
  @shown.follow(Motion { x: @shown.width / 2.0, y: @shown.height / 2.0, scale })
}

fn move(event: PointerEvent) {
  if @pointers.move(event) is some(motion) { @shown.follow(motion) }
}

pub view CityMap() {
  <div class="map">
    <canvas
      id="map"
      role="img"
      aria-label="A map of the city, with both races running through it"
      tabindex="0"
      on.mount={@canvas = element}
      on.pointerdown={@pointers.press(event)}
      on.pointermove={move(event)}
      on.pointerup={@pointers.lift(event)}
      on.pointercancel={@pointers.cancel(event)}
      on.wheel.prevent={@shown.follow(gestures.wheel(event, always_zooms: true))}
      on.keydown={
        if gestures.key(event, @shown.width, @shown.height) is some(motion) {
          @shown.follow(motion)
        }
      }
    ></canvas>
    <buttons.Buttons
      can_zoom_in={@shown.zoom.scale < most_zoom}
      can_zoom_out={@shown.zoom.scale > 1.0}
      on.zoom={zoom_by(value)}
    />
  </div>
}
