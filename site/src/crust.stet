// Shaders for the tubes. Each segment adds a soft blob to a field, and the tubes are wherever the
// field is over 1. So segments melt into each other, with a knuckle at each joint.
import graphics { Output, Texture }
import shading {
  Quad, Rgb, Rgba, Vec2, Vec3, black, exp, ln, mix, noise, rgba, saturate, sin, smoothstep, sqrt,
  transparent, vec2, vec3, white,
}
import ./scenery
import ./stage { Stage, hazed, lamplight, nearest_dot }

// A blob fades to almost nothing by `blob_reach` radii from its middle.
const blob_sharpness: F32 = 3.4
const blob_reach: F32 = 1.7
const toward_lamp = vec3(-0.58, -0.55, 0.6)

// One end of a segment. `glow` is how much light shines through a soft, stretched wall.
pub data Knot { at: Vec2, radius: F32, color: Rgb, glow: F32 }

pub data Stroke { from: Knot, to: Knot }

pub fn Stroke.quad(self) -> Quad {
  Quad.square(
    @from.at.mix(@to.at, 0.5),
    (@to.at - @from.at).length() / 2 + max(@from.radius, @to.radius) * blob_reach,
  )
}

// What a stroke adds to the field: its color in one texture, and its slope and glow in the other.
// All are weighted, so dividing by the total weight gives their averages.
pub fn Stroke.blob(self, at: Vec2) -> Output {
  span = @to.at - @from.at
  along = saturate((at - @from.at).dot(span) / max(span.length_squared(), 0.0001))
  offset = (at - @from.at - span * along) / mix(@from.radius, @to.radius, along)
  weight = exp(blob_sharpness * (1 - offset.length_squared()))

  // Each spurt of growth leaves a ridge around the tube.
  ridge = sin((along + offset.length_squared() * 0.2) * 9) * along * (1 - along)
  slope = offset + span.normalize_or_zero() * ridge * 0.7
  Output {
    color: @from.color.mix(@to.color, along).opaque() * weight,
    second: rgba(slope.x, slope.y, mix(@from.glow, @to.glow, along), 1) * weight,
  }
}

// A tier's tubes at a point, over the shadow that they cast on whatever is behind. It's
// premultiplied.
pub fn shade(stage: Stage, at: Vec2, tier: F32, colors: Texture, slopes: Texture) -> Rgba {
  uv = stage.uv_of(at)
  wall = wall_at(stage, at, tier, colors.sample(uv), slopes.sample(uv))
  shadow = black.with_alpha(shadow_at(stage, at, colors) * (0.6 - tier * 0.2))
  (wall + shadow * (1 - wall.a)) * stage.coverage(scenery.hollow_distance(stage, at))
}

fn shadow_at(stage: Stage, at: Vec2, colors: Texture) -> F32 {
  var cover: F32 = 0
  for k in 0..5 {
    cover += saturate(colors.sample(stage.uv_of(at + toward_lamp.xy() * F32(k) * 0.5)).a)
  }

  cover / 5
}

fn wall_at(stage: Stage, at: Vec2, tier: F32, colors: Rgba, slopes: Rgba) -> Rgba {
  weight = colors.a
  if weight < 0.02 { return transparent }

  // The finest grit only shows up close, where it's larger than a pixel.
  grit = bumps(at * 2.1)
    + bumps(at.rotate(vec2(0.8, 0.6)) * 6.5) * smoothstep(0.2, 0.05, stage.pixel) * 0.7
  depth = ln(weight) / (2 * blob_sharpness) + grit.x * 0.16
  slope = slopes.rg() / weight * 0.9 + grit * 0.35
  normal = Vec3.of(slope, sqrt(max(1 - slope.length_squared(), 0.02))).normalize_or_zero()
  color = lit(colors.rgb() / weight, normal, slopes.b / weight) * dapple(stage, at)
    + lamplight * sparkle(stage, at)
  hazed(color, tier).opaque() * stage.coverage(-depth)
}

fn bumps(at: Vec2) -> Vec2 { vec2(noise(at), noise(at.perpendicular() + 31)) - 0.5 }

// Ripples on the surface gather the light into wandering bands.
fn dapple(stage: Stage, at: Vec2) -> F32 {
  waves = noise(at * vec2(0.09, 0.16) + stage.time * 0.2)
    - noise(at * vec2(0.12, 0.2) - stage.time * 0.17)
  0.85 + exp(waves * waves * -70) * 0.55
}

// The walls are thin enough to let light through, which brightens their edges.
fn lit(color: Rgb, normal: Vec3, glow: F32) -> Rgb {
  facing = saturate(normal.dot(toward_lamp) * 0.8 + 0.2)
  edge = (1 - normal.z).powi(2) * (0.2 + saturate(normal.x) * 0.4)
  shine = saturate(normal.dot((toward_lamp + vec3(0, 0, 1)).normalize_or_zero())).powi(40)
  color * (0.05 + facing.powi(3) * 1.15 + edge)
    + lamplight * shine * 0.25
    + color.mix(white, 0.04) * glow * (0.2 + normal.z.powi(4) * 1.6)
}

// Tiny crystals in the wall catch the light as the water moves.
fn sparkle(stage: Stage, at: Vec2) -> F32 {
  (distance, phase) = nearest_dot(at * 0.9)
  smoothstep(0.14, 0.02, distance) * saturate(sin(stage.time * 0.7 + phase * 200)).powi(60) * 1.5
}
