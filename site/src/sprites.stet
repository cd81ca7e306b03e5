// Shaders for the small things. Their colors are premultiplied, so one with no alpha adds light.
import math { tau }
import shading { Quad, Rgb, Rgba, Vec2, direction, floor, saturate, vec2, white }
import ./stage { Stage }

pub type Kind = | crystal

// `angle` is the way that it's turned, and `opacity` fades it.
pub data Sprite {
  kind: Kind,
  at: Vec2,
  radius: F32,
  color: Rgb = white,
  angle: F32 = 0,
  opacity: F32 = 1,
}

pub fn Sprite.quad(self) -> Quad { Quad.square(@at, @radius * 1.3) }

pub fn Sprite.shade(self, stage: Stage, at: Vec2) -> Rgba {
  // Each is drawn at a radius of 1, where a pixel is of another size.
  point = (at - @at) / @radius
  lens = Stage { ..stage, pixel: stage.pixel / @radius }
  color = match @kind {
    :crystal => @crystal(lens, point)
  }

  color * @opacity
}

// Five sloping faces around a flat top.
fn Sprite.crystal(self, lens: Stage, point: Vec2) -> Rgba {
  face_angle = F32(tau) / 5
  face = floor((point.y.atan2(point.x) - @angle) / face_angle + 0.5)
  outward = direction(face * face_angle + @angle)
  reach = point.dot(outward)
  light = if reach < 0.45 { 0.65 } else { saturate(outward.dot(vec2(-0.35, -0.35)) + 0.5) }
  (@color * (0.3 + light * 1.6) + light.powi(6) * 0.8).opaque() * lens.coverage(reach - 0.85)
}
