// What every shader needs to know about the frame that's being drawn.
import shading { Camera2d, Rgb, Vec2, floor, noise, rgb, smoothstep, vec2 }
import ./jar { Jar }

// `pixel` is the size of one of the picture's pixels, and `time` is in seconds.
pub data Stage { jar: Jar, camera: Camera2d, pixel: F32, time: F32 }

pub const lamplight = rgb(1, 0.93, 0.8)
const haze = rgb(0.004, 0.018, 0.03)

// The smallest view of this shape that shows the whole jar and a little of the bench.
pub fn framing(glass: Jar, aspect: F32) -> Camera2d {
  height = max(112, (glass.half_width + 5) * 2 / aspect)
  size = vec2(height * aspect, height)
  Camera2d { top_left: vec2(0, -44) - size / 2, size }
}

// Where a point of the world is in the picture, from (0, 0) to (1, 1).
pub fn Stage.uv_of(self, at: Vec2) -> Vec2 { (at - @camera.top_left) / @camera.size }

// How much of a pixel a shape covers, given how far outside the shape the pixel is.
pub fn Stage.coverage(self, distance: F32) -> F32 {
  smoothstep(@pixel * 0.7, @pixel * -0.7, distance)
}

// A color as it looks through the water that's in front of its tier.
pub fn hazed(color: Rgb, tier: F32) -> Rgb { color.mix(haze, tier * 0.3) }

// Dots are strewn about 1 apart. This gives the distance to the one nearby, and a random number
// from 0 to 1 that's its own.
pub fn nearest_dot(at: Vec2) -> (F32, F32) {
  cell = at.map(floor)
  middle = cell + vec2(noise(cell), noise(cell + 71)) * 0.6 + 0.2
  ((at - middle).length(), noise(cell + 137))
}
