// Where in the picture the person is pointing, by a mouse, a finger, a pen or the crosshair.
import shading { Vec2, vec2 }
import ./inputs
import ./viewpoint

// A place runs from (0, 0) to (1, 1) across the picture.
pub var pointer: Vec2? = none
var lifted_at: Vec2? = none

// A mouse or the crosshair takes the reading over from whatever was tapped before.
pub fn point(place: Vec2) { (@pointer, @lifted_at) = (place, none) }

pub fn move(event: PointerEvent) {
  if event.touch or event.pen { @pointer = place_of(event) } else { point(place_of(event)) }
}

pub fn lift(event: PointerEvent) {
  if event.touch or event.pen { @lifted_at = place_of(event) }
}

// What a finger or a pen last touched is still read, whatever has left. A pen may hover elsewhere
// on its way out, and Chromium reports that a mouse has left along with it.
pub fn stop_pointing() { @pointer = @lifted_at }

pub fn touch(place: Vec2) {
  point(place)
  inputs.touch(viewpoint.point_at(place))
}

pub fn place_of(event: PointerEvent) -> Vec2 {
  vec2(F32(event.x / max(event.width, 1.0)), F32(event.y / max(event.height, 1.0)))
}
