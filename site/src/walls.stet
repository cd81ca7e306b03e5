// How strong a segment's wall is. Strengths and pressures are in the same units, and time is in
// ticks.

pub const ticks_to_harden = 120
const hardening_per_tick = 6
const first_tug = 90
const tug_per_tick = 7
const thinnest_stretch = 120
const scar_thickness = 500
const greatest_thickness = 5000

pub type Thickness = Int where 200 <= it <= greatest_thickness

pub data Wall {
  thickness: Thickness,
  formed_at: Size = 0,
  has_bubble: Bool = false,
  is_pricked: Bool = false,
}

// A wall stops aging once it's fully hard.
pub fn Wall.age(self, now: Size) -> Int { (now - @formed_at).clamp(0, ticks_to_harden) }

// The most pressure that the wall can hold. It hardens as it ages, unless a trapped bubble is
// tugging at it, which stretches it thinner and thinner.
pub fn Wall.strength(self, now: Size) -> Int {
  claim result >= 0 and (result == 0) == @is_pricked

  if @is_pricked { return 0 }
  if @has_bubble {
    return max(@thickness - first_tug - @age(now) * tug_per_tick, thinnest_stretch)
  }

  @thickness + @age(now) * hardening_per_tick
}

// The wall once a split in it has closed. Any bubble has left through the split.
pub fn Wall.healed(self) -> Wall { Wall { ..self, has_bubble: false, is_pricked: false } }

// The same for a split that had nowhere to leak to, which closes thicker than it was.
pub fn Wall.scarred(self) -> Wall {
  Wall { ..@healed(), thickness: min(@thickness + scar_thickness, greatest_thickness) }
}

// Of two plain walls that are equally thick, the younger is weaker until it's fully hard.
pub proof fn young_skin_is_weakest(thickness: Thickness, earlier: Size, later: Size, now: Size) {
  require earlier < later <= now < later + ticks_to_harden
  claim Wall { thickness, formed_at: later }.strength(now)
    < Wall { thickness, formed_at: earlier }.strength(now)
}

pub proof fn a_bubble_weakens_its_wall(thickness: Thickness, formed_at: Size, now: Size) {
  claim Wall { thickness, formed_at, has_bubble: true }.strength(now)
    < Wall { thickness, formed_at }.strength(now)
}
