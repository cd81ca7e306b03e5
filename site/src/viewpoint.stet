// Which part of the jar is in the picture. It follows drags, two fingers, the wheel and keys.
import shading { Camera2d, Vec2, vec2 }
import extra/gestures { Motion, Pointers }
import extra/zoomable/zoom { Extent, Zoom }
import ./inputs
import ./jar { Jar }
import ./stage

pub const greatest_scale = 5.0

pub var magnified = Zoom()
var pointers = Pointers()

// What the latest frame shows. A zoom or a resize only moves it at the next one.
pub var camera = stage.framing(Jar.fitting(1), 1)

// Sets the camera for a frame whose width over its height is `aspect`.
pub fn aim(glass: Jar, aspect: F32) {
  whole = stage.framing(glass, aspect)
  size = whole.size / F32(@magnified.scale)
  middle = whole.top_left + whole.size * vec2(F32(@magnified.x), F32(@magnified.y))
  @camera = Camera2d { top_left: middle - size / 2, size }
}

// The point of the jar that's seen at a place in the picture.
pub fn point_at(place: Vec2) -> Vec2 { @camera.top_left + place * @camera.size }

// Only the main button taps or drags, as a finger does. The others belong to the browser.
pub fn press(event: PointerEvent) {
  if event.button == 0 { @pointers.press(event) }
}

pub fn move(event: PointerEvent) {
  if @pointers.move(event) is some(motion) { follow(motion, event.width, event.height) }
}

// Returns true if it was a tap, and not the end of a drag.
pub fn lift(event: PointerEvent) -> Bool { @pointers.lift(event) }

pub fn cancel(event: PointerEvent) { @pointers.cancel(event) }

pub fn turn_wheel(event: PointerEvent) {
  follow(gestures.wheel(event, always_zooms: true), event.width, event.height)
}

// Zooms about the middle of the picture, for which a frame of any size will do.
pub fn scale_by(scale: F64) { follow(Motion { x: 50.0, y: 50.0, scale }, 100.0, 100.0) }

// Looks further to the right and down, by hundredths of the picture.
pub fn pan_by(across: Int, down: Int) {
  follow(Motion { x: 50.0, y: 50.0, dx: F64(-across), dy: F64(-down) }, 100.0, 100.0)
}

fn follow(motion: Motion, width: F64, height: F64) {
  inputs.moved_view()
  @magnified.follow(motion, Extent(width, width), Extent(height, height), greatest_scale)
}
