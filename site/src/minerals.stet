// The salts, and the habit of growth of each.

// `girth` is the radius of a tube at its foot, and `taper` is how much of that each segment loses.
// `knobs` is how much the radius varies, and `wander` how far a tube turns, in radians. `fizz` is
// the chance that a new length traps a bubble, and `slip` the chance that its bubble gets away.
pub table Mineral | label: Str | hex: u32 | girth: F32 | taper: F32 | knobs: F32 | wander: F32
    | fizz: F64 | slip: F64 {
  copper  | "Copper"  | 0x1f8cff | 1.45 | 0.017 | 0.24 | 0.55 | 0.16 | 0.020
  nickel  | "Nickel"  | 0x35d073 | 1.15 | 0.013 | 0.20 | 0.45 | 0.30 | 0.015
  iron    | "Iron"    | 0xe0661c | 1.85 | 0.022 | 0.36 | 0.90 | 0.22 | 0.028
  cobalt  | "Cobalt"  | 0xb74fe0 | 1.20 | 0.013 | 0.26 | 1.00 | 0.24 | 0.020
  calcium | "Calcium" | 0xe8e4d8 | 1.35 | 0.016 | 0.12 | 0.25 | 0.20 | 0.008
}
