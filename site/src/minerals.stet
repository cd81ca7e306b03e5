// The salts, and the habit of growth of each.
import shading { Rgb, srgb }

// `girth` is the radius of a tube at its foot, and `taper` is how much of that each segment loses.
// `knobs` is how much the radius varies, and `wander` how far a tube turns, in radians. `fizz` is
// the chance that a new length traps a bubble, and `slip` the chance that its bubble gets away.
pub table Mineral | label: Str | deep: Rgb | pale: Rgb | girth: F32 | taper: F32 | knobs: F32
    | wander: F32 | fizz: F64 | slip: F64 {
  copper  | "Copper"  | srgb(0x1560f0) | srgb(0x5fd8ff) | 1.70 | 0.021 | 0.24 | 0.55 | 0.16 | 0.020
  nickel  | "Nickel"  | srgb(0x12a04c) | srgb(0xa8f070) | 1.35 | 0.016 | 0.20 | 0.45 | 0.30 | 0.015
  iron    | "Iron"    | srgb(0xc2400e) | srgb(0xffb040) | 2.00 | 0.027 | 0.36 | 0.90 | 0.22 | 0.028
  cobalt  | "Cobalt"  | srgb(0x8a2fd0) | srgb(0xff80c8) | 1.35 | 0.017 | 0.26 | 1.00 | 0.24 | 0.020
  calcium | "Calcium" | srgb(0xb8b4b0) | srgb(0xfff8e8) | 1.50 | 0.016 | 0.12 | 0.25 | 0.20 | 0.008
}

pub fn Mineral.color(self) -> Rgb { @deep.mix(@pale, 0.35) }
