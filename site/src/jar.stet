// The jar's measurements, in millimeters. x is 0 in its middle, and y is 0 on its floor and runs
// downward.
import shading { Vec2, clamp, sin }

pub const surface_y: F32 = -80
pub const rim_y: F32 = -94
const least_half_width: F32 = 28
const greatest_half_width: F32 = 68

// The sand is in tiers, one behind another, from 0 at the front. Tubes only meet others in their
// own tier.
pub const tier_count = 3
pub type Tier = Int where 0 <= it < tier_count

// A narrower jar wouldn't have sand for all of its grains.
pub data Jar { half_width: F32 } where least_half_width <= half_width <= greatest_half_width

// A jar that suits a picture whose width over its height is `aspect`.
pub fn Jar.fitting(aspect: F32) -> Jar {
  Jar { half_width: clamp(aspect * 52 - 5, least_half_width, greatest_half_width) }
}

// The sand banks up toward the back, so that every tier can be seen.
pub fn sand_y(x: F32, tier: F32) -> F32 {
  -5 - tier * 3.2 + sin(x * 0.07 + tier * 2.3) * 0.9 + sin(x * 0.19 + tier * 4.1) * 0.35
}

// Whether a ball is in the water, clear of the glass and of a tier's sand.
pub fn Jar.holds(self, at: Vec2, radius: F32, tier: Tier) -> Bool {
  at.x.abs() + radius <= @half_width
    and surface_y <= at.y - radius * 0.5
    and at.y + radius <= sand_y(at.x, F32(tier))
}
