// Shaders for the small things. Their colors are premultiplied, so one with no alpha adds light.
import math { tau }
import shading {
  Quad, Rgb, Rgba, Vec2, abs, direction, exp, floor, noise, rgb, saturate, smoothstep, vec2, white,
}
import ./jar
import ./stage { Stage }

pub type Kind = crystal | speck | bubble | cloud | ring | hole | clip

// `angle` is the way that it's turned, and `opacity` fades it.
pub data Sprite {
  kind: Kind,
  at: Vec2,
  radius: F32,
  color: Rgb = white,
  angle: F32 = 0,
  opacity: F32 = 1,
}

pub fn Sprite.quad(self) -> Quad { Quad.square(@at, @radius * 1.3) }

pub fn Sprite.shade(self, stage: Stage, at: Vec2) -> Rgba {
  // Each is drawn at a radius of 1, where a pixel is of another size.
  point = (at - @at) / @radius
  lens = Stage { ..stage, pixel: stage.pixel / @radius }
  color = match @kind {
    :crystal => @crystal(lens, point)
    :speck => ((@color + 0.2) * exp(point.length_squared() * -6.5) * 3).with_alpha(0)
    :bubble => bubble(lens, point)
    :cloud => (@color * cloud(point, at, stage.time)).with_alpha(0)
    :ring => @color.opaque() * lens.coverage(abs(point.length() - 1) - 0.13 / @radius)
    :hole =>
      (white * smoothstep(0.6, 1, point.length())).opaque() * lens.coverage(point.length() - 1)
    :clip => clip(lens, point.rotate(direction(-@angle)))
  }

  color * @opacity
}

// Five sloping faces around a flat top.
fn Sprite.crystal(self, lens: Stage, point: Vec2) -> Rgba {
  face_angle = F32(tau) / 5
  face = floor((point.y.atan2(point.x) - @angle) / face_angle + 0.5)
  outward = direction(face * face_angle + @angle)
  reach = point.dot(outward)
  light = if reach < 0.45 { 0.65 } else { saturate(outward.dot(vec2(-0.35, -0.35)) + 0.5) }
  (@color * (0.3 + light * 1.6) + light.powi(6) * 0.8).opaque() * lens.coverage(reach - 0.85)
}

fn bubble(lens: Stage, point: Vec2) -> Rgba {
  rim = min(point.length(), 1).powi(6)
  glints = exp((point - vec2(-0.35, -0.4)).length_squared() * -20) * 2.5
    + exp((point - vec2(0.3, 0.5)).length_squared() * -12) * 0.35
  (rgb(0.65, 0.9, 1) * (0.05 + rim * 0.8 + glints)).with_alpha(0.3)
    * lens.coverage(point.length() - 1)
}

fn cloud(point: Vec2, at: Vec2, time: F32) -> F32 {
  water = at + vec2(0, time * 2)
  wisps = noise(water * 0.6 + noise(water * 1.1) * 1.6)
  wetness = saturate(at.y - jar.surface_y)
  smoothstep(1.2, 0, point.length()).powi(2) * (0.1 + wisps * wisps * 1.7) * wetness
}

// A steel band across a tube that runs along x.
fn clip(lens: Stage, point: Vec2) -> Rgba {
  distance = vec2(point.x, max(abs(point.y) - 0.8, 0)).length()
  steel = rgb(1.2, 1.3, 1.4) * smoothstep(0.2, 0.04, distance) * (1.1 - abs(point.y) * 0.6)
  steel.opaque() * lens.coverage(distance - 0.26)
}
