// The numbers beside the marks on the glass. They're text over the picture, so that they're as easy
// to read on a phone as anywhere, at any zoom.
import shading { Camera2d, Vec2, vec2 }
import ./jar { Jar }
import ./scenery

const top_millimeters = 80

// `place` runs from (0, 0) to (1, 1) across the picture, and is at the right end of the mark.
pub data Mark { key millimeters: Int, place: Vec2 }

// The long marks whose level is in the picture.
pub fn marks(glass: Jar, camera: Camera2d) -> List<Mark> {
  var found = List<Mark>()
  for millimeters in 0..=top_millimeters by 10 {
    at = vec2(scenery.mark_inset + scenery.long_mark - glass.half_width, -F32(millimeters))
    place = (at - camera.top_left) / camera.size
    if 0 <= place.y <= 1 { found.push(Mark { millimeters, place }) }
  }

  found
}

// If the marks are off to one side, their numbers wait at the picture's edge, each at its level.
pub view Ruler(shown: List<Mark>) {
  <div class="ruler" role="img" aria-label="A ruler, from 0 mm at the floor to 80 at the surface">
    for nth, mark in shown {
      <span
        style.left="clamp(0.6rem, {mark.place.x * 100}%, 100% - 3.6rem)"
        style.top="{mark.place.y * 100}%"
      >
        if nth == shown.size - 1 { "{mark.millimeters} mm" } else { "{mark.millimeters}" }
      </span>
    }
  </div>
}
