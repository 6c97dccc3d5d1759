// The part of the map that the canvas shows. Sizes on the screen are in CSS pixels.
import shading { Camera2d, Vec2, saturate, vec2 }
import extra/gestures { Motion }
import extra/zoomable/zoom { Extent, Zoom }

// The city with a margin round it, in meters.
const map_corner = vec2(-170, -130)
const map_size = vec2(3900, 2500)

pub const most_zoom = 12.0

pub data Viewport { width: F64 = 960.0, height: F64 = 600.0, zoom: Zoom = Zoom.new() }

// The pixels to a meter when the whole map just fits.
fn Viewport.fit(self) -> F64 { min(@width / F64(map_size.x), @height / F64(map_size.y)) }

fn Viewport.across(self) -> Extent { Extent.new(@width, F64(map_size.x) * @fit()) }

fn Viewport.down(self) -> Extent { Extent.new(@height, F64(map_size.y) * @fit()) }

pub fn Viewport.follow(edit self, motion: Motion) {
  @zoom.follow(motion, @across(), @down(), most_zoom)
}

pub fn Viewport.look_at(edit self, place: Vec2, scale: F64) {
  share = (place - map_corner) / map_size
  @zoom = Zoom.new(scale, F64(share.x), F64(share.y))
  @follow(Motion { x: 0.0, y: 0.0 })
}

// The place on the map that's under a point of the canvas.
pub fn Viewport.place_at(self, x: F64, y: F64) -> Vec2 {
  share = vec2(
    F32(zoom.point_at(x, @zoom.x, @zoom.scale, @across())),
    F32(zoom.point_at(y, @zoom.y, @zoom.scale, @down())),
  )

  map_corner + share * map_size
}

// The point of the canvas that shows a place on the map.
pub fn Viewport.point_of(self, place: Vec2) -> (F64, F64) {
  point = (place - @place_at(0.0, 0.0)) / @meters_per_pixel()
  (F64(point.x), F64(point.y))
}

pub fn Viewport.meters_per_pixel(self) -> F32 { F32(1.0 / (@fit() * @zoom.scale)) }

// What a shader knows of the viewport. `pixel` is the meters in a CSS pixel, which sets the
// thickness of lines, and `blur` is the meters in one of the canvas's own.
pub data Lens { camera: Camera2d, pixel: F32, blur: F32 }

pub fn Viewport.lens(self, canvas_width: Int) -> Lens {
  size = vec2(F32(@width), F32(@height)) * @meters_per_pixel()
  Lens {
    camera: Camera2d { top_left: @place_at(0.0, 0.0), size },
    pixel: @meters_per_pixel(),
    blur: size.x / F32(canvas_width),
  }
}

// How much of a pixel a shape covers, if the pixel is this many meters inside its edge.
pub fn Lens.cover(self, inside: F32) -> F32 { saturate(inside / @blur + 0.5) }
