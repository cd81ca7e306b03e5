// The last touches: a glow around whatever is bright, the jar's reflection in the bench, and the
// glass in front of it all.
import graphics { Texture }
import shading { Rgb, Vec2, black, direction, exp, noise, sqrt, vec2 }
import ./scenery { bench_y }
import ./stage { Stage }

const blur_samples = 32

// Turning by this much each time spreads samples evenly around a point.
const golden_angle: F32 = 2.4

// The average color within `radius` of a point.
pub fn blurred(stage: Stage, picture: Texture, at: Vec2, radius: F32) -> Rgb {
  var sum = black
  for k in 0..blur_samples {
    offset = direction(F32(k) * golden_angle) * sqrt(F32(k) / F32(blur_samples)) * radius
    sum += picture.sample(stage.uv_of(at + offset)).rgb()
  }

  sum / F32(blur_samples)
}

pub fn color_at(stage: Stage, scene: Texture, glow: Texture, at: Vec2) -> Rgb {
  (sharp, soft) = (scene.sample(stage.uv_of(at)).rgb(), glow.sample(stage.uv_of(at)).rgb())
  light = sharp + halo(sharp, soft) + reflection(stage, glow, at) + scenery.gleam(stage, at)

  // This lets bright colors fade gently to white.
  light.map(amount => 1 - exp(amount * -1.5))
}

// The glow spares whatever is black, or it would fill in a pricked hole.
fn halo(sharp: Rgb, soft: Rgb) -> Rgb {
  soft * min((soft.r + soft.g + soft.b) * 0.7, 0.3) * min((sharp.r + sharp.g + sharp.b) * 60, 1)
}

// The bench is seen from a low angle, so the whole garden fits in a short reflection.
fn reflection(stage: Stage, glow: Texture, at: Vec2) -> Rgb {
  below = at.y - bench_y
  if below <= 0 { return black }
  mirrored = vec2(at.x + (noise(at * vec2(0.05, 2.5)) - 0.5) * 2, -3 - below * 3.5)
  glow.sample(stage.uv_of(mirrored)).rgb() * exp(below * -0.2) * (1 - exp(-below)) * 0.55
}
