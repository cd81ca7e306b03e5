// How each grain's tower is doing, and how long it has taken.
import ./garden { Garden }
import ./tubes

// A tower in a jar is growing, stopped or finished. Its row in the results may also be from before
// that, or after.
pub table State | label: Str {
  sinking       | "Sinking"
  growing       | "Growing"
  stopped       | "Stopped"
  finished      | "Finished"
  poured_away   | "Poured away"
}

pub type Tenths = Decimal(1)

// The state of each grain's tower.
pub fn states(garden: Garden) -> List<State> {
  claim result.size == garden.salt.grains.size
  claim every tower, state in result { state == state_among(garden, tower, garden.walls.size) }

  of_sections = List.filled_by(
    garden.walls.size,
    section => if garden.section_of(section) == section {
      section_state(garden, section)
    } else {
      none
    },
  )

  var found = List.filled(garden.salt.grains.size, State.finished)
  for segment, tower in garden.towers {
    state = of_sections[garden.section_of(segment)] else continue
    if found[tower] != :growing { found[tower] = state }
  }

  found
}

// It's none for a section with no salt left.
fn section_state(garden: Garden, section: Size) -> State? {
  if not garden.has_salt_left(section) { return none }
  if garden.is_stopped(section) { :stopped } else { :growing }
}

// A tower's state, going by those of the garden's first `count` segments that are part of it.
pub spec fn state_among(garden: Garden, tower: Size, count: Size) -> State {
  is_spent = every segment in 0..count {
    if garden.towers[segment] == tower { not garden.has_salt_left(segment) }
  }

  is_stuck = every segment in 0..count {
    if garden.towers[segment] == tower and garden.has_salt_left(segment) {
      garden.is_stopped(segment)
    }
  }

  if is_spent { :finished } else if is_stuck { :stopped } else { :growing }
}

// The seconds from a grain's landing to its tower's newest length.
pub fn time(garden: Garden, tower: Size) -> Tenths {
  newest = garden.towers.find_last_where(other => other == tower) else panic("a tower has a skin")
  ticks = garden.walls[newest].formed_at - garden.walls[garden.salt.grains[tower].home].formed_at
  Tenths.units(rounded(ticks * 10, tubes.ticks_per_second))
}

// The whole number that's nearest to a fraction. Halves round up.
pub fn rounded(numerator: Int, denominator: Int) -> Int {
  require denominator > 0
  claim -denominator < (result * denominator - numerator) * 2 <= denominator

  (numerator * 2 + denominator).floor_div(denominator * 2)
}
