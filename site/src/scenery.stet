// Shaders for the room, the glass, the water and the sand.
import shading { Rgb, Rgba, Vec2, abs, exp, fract, noise, rgb, saturate, sin, smoothstep, vec2 }
import ./jar { rim_y, surface_y }
import ./stage { Stage, hazed, lamplight, nearest_dot }

const glass_thickness: F32 = 1.5
pub const bench_y = glass_thickness
const corner_radius: F32 = 5

// The marks on the glass are 5 apart, and every other one is long. They start this far from the
// left side, where no button covers them.
pub const mark_inset: F32 = 5
pub const long_mark: F32 = 3.6

const glass_tint = rgb(0.35, 0.72, 0.72)

// How far a point is outside the jar's hollow, which narrows to a neck above the water.
pub fn hollow_distance(stage: Stage, at: Vec2) -> F32 {
  half_width = stage.jar.half_width - 4 * smoothstep(surface_y - 1, rim_y + 3, at.y)
  corner = vec2(abs(at.x) - half_width, at.y) + corner_radius
  corner.max(Vec2.zero()).length() + min(max(corner.x, corner.y), 0) - corner_radius
}

// A soft line, which is 1 where `offset` is 0.
fn band(offset: F32, width: F32) -> F32 { exp(-(offset * offset) / (width * width)) }

// Everything that's behind the garden.
pub fn backdrop(stage: Stage, at: Vec2) -> Rgb {
  wetness = stage.coverage(max(hollow_distance(stage, at), waterline(stage, at.x) - at.y))
  room(stage, at).mix(water(stage, at), wetness)
}

fn room(stage: Stage, at: Vec2) -> Rgb {
  pool = band(at.x, stage.jar.half_width * 1.3)
  wall = rgb(0.002, 0.003, 0.005) + rgb(0.006, 0.009, 0.013) * pool * band(at.y + 75, 70)
  wood_grain = noise(at * vec2(0.03, 1.4)) * 0.6 + noise(at * vec2(0.1, 5)) * 0.4
  bench = rgb(0.022, 0.012, 0.007) * (0.5 + wood_grain) * (0.15 + pool)
  shadow = band(hollow_distance(stage, at) - glass_thickness, 2.5) * 0.85
  wall.mix(bench * (1 - shadow), smoothstep(-9, -4, at.y))
}

// The surface ripples a little, and climbs the glass at each side.
fn waterline(stage: Stage, x: F32) -> F32 {
  ripple = sin(x * 0.31 + stage.time * 1.3) * 0.08 + sin(x * 0.13 - stage.time * 0.9) * 0.1
  surface_y + ripple - exp(min(abs(x) - stage.jar.half_width, 0)) * 0.9
}

// Shafts of light fan out from a lamp above the jar.
fn water(stage: Stage, at: Vec2) -> Rgb {
  depth = saturate(1 - at.y / surface_y)
  fan = (at.x + 25) / (depth * 80 + 110)
  shafts = noise(vec2(fan * 11, stage.time * 0.12)) * noise(vec2(fan * 29 + 7, stage.time * 0.2))
  light = exp(depth * -2.3) * (0.3 + band(fan, 0.55)) * (0.65 + shafts * 0.9)
  rgb(0.001, 0.004, 0.01) + rgb(0.008, 0.045, 0.066) * light * (1 + fizz(stage, at) * 9)
}

// Bubbles too small to matter drift up through the light.
fn fizz(stage: Stage, at: Vec2) -> F32 {
  (distance, size) = nearest_dot((at + vec2(sin(at.y * 0.2) * 0.7, stage.time * 1.1)) / 6)
  smoothstep(0.04, 0.01, distance) * size.powi(3)
}

// One tier's bank of sand.
pub fn sand(stage: Stage, at: Vec2, tier: F32) -> Rgba {
  grit = noise(at * 2.6 + tier * 17) * 0.6 + noise(at.rotate(vec2(0.8, 0.6)) * 5.9) * 0.4
  depth = at.y - jar.sand_y(at.x, tier) + (grit - 0.5) * 0.4
  light = (0.1 + exp(max(depth, 0) * -0.55)) * (0.4 + band(at.x + 8, stage.jar.half_width) * 0.6)
  color = rgb(0.27, 0.22, 0.15) * light * (0.45 + grit)
  hazed(color, tier).with_alpha(stage.coverage(max(-depth, hollow_distance(stage, at))))
}

// The light that the glass and the water's surface add in front of everything else.
pub fn gleam(stage: Stage, at: Vec2) -> Rgb {
  distance = hollow_distance(stage, at)
  inner = streaks(stage, at) + graduations(stage, at) + surface(stage, at)
  body = glass_wall(stage, at, distance) + inner * stage.coverage(distance)
  glass_tint * body * stage.coverage(rim_y - at.y) + lip(stage, at)
}

fn glass_wall(stage: Stage, at: Vec2, distance: F32) -> F32 {
  edges = band(distance, 0.2) * 0.4 + band(distance - glass_thickness, 0.2)
  solid = stage.coverage(abs(distance - glass_thickness / 2) - glass_thickness / 2)
  sheen = exp(min(distance, 0) * 0.4) * stage.coverage(distance)
  (edges * 0.3 + solid * 0.06 + sheen * 0.03) * (0.35 + noise(at * 0.045) * 1.3)
}

// A window is reflected in the curve of the glass.
fn streaks(stage: Stage, at: Vec2) -> F32 {
  across = at.x / stage.jar.half_width
  panes =
    band(across + 0.9, 0.022) + band(across + 0.845, 0.007) * 0.6 + band(across - 0.95, 0.01) * 0.4
  panes * band(at.y + 55, 26) * 0.06
}

fn graduations(stage: Stage, at: Vec2) -> F32 {
  from_mark = abs(fract(at.y / 5 + 0.5) - 0.5) * 5
  length: F32 = if fract(at.y / 10 + 0.25) < 0.5 { long_mark } else { long_mark / 2 }
  from_middle = abs(stage.jar.half_width - mark_inset - length / 2 + at.x)
  beyond_ends = abs(at.y - surface_y / 2) + surface_y / 2 - 1
  stage.coverage(max(max(from_mark - 0.09, from_middle - length / 2), beyond_ends)) * 0.3
}

fn surface(stage: Stage, at: Vec2) -> F32 {
  depth = at.y - waterline(stage, at.x)
  glitter = noise(vec2(at.x * 0.22 + stage.time * 0.3, depth * 2.2 - stage.time * 0.5))
  band(depth, 0.16) * (0.25 + glitter * 0.6) + band(depth - 1, 0.9) * glitter * glitter * 0.22
}

fn lip(stage: Stage, at: Vec2) -> Rgb {
  offset = vec2(max(abs(at.x) - stage.jar.half_width + 3, 0), at.y - rim_y)
  distance = offset.length() - 1.4
  glint = band(offset.y + 0.6, 0.2) * band(at.x / stage.jar.half_width + 0.45, 0.3)
  (glass_tint * (0.035 + band(distance, 0.35) * 0.25) + lamplight * glint * 0.6)
    * stage.coverage(distance)
}
