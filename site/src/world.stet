// The jar and everything in it, as time passes.
import ./jar { Jar }
import ./minerals { Mineral }
import ./tubes { Tubes }

const tick_seconds: F32 = 1 / F32(tubes.ticks_per_second)

// `unspent` is the time since the garden's last tick. `strains` says how near each segment is to
// bursting, from 0 to 1, and follows the garden smoothly.
pub type World {
  pub readonly tubes: Tubes,
  pub readonly strains: List<F32> = [],
  pub readonly time: F64 = 0.0,
  unspent: F32 = 0,
}

pub fn World.new(glass: Jar, seed: Int) -> World {
  var planted = Tubes(glass, seed)
  for place, mineral in Mineral.all {
    planted.plant(mineral, glass.half_width * F32(place - 2) * 0.35, place % jar.row_count, 150)
  }

  World { tubes: planted }
}

// How many seconds ago a segment formed.
pub fn World.age_of(self, segment: Size) -> F32 {
  F32(@tubes.garden.now - @tubes.garden.walls[segment].formed_at) * tick_seconds + @unspent
}

pub fn World.step(edit self, seconds: F32) {
  @time += seconds
  @unspent += seconds
  while @unspent >= tick_seconds {
    @unspent -= tick_seconds
    @tubes.tick()
  }

  @ease_strains(seconds)
}

fn World.ease_strains(edit self, seconds: F32) {
  garden = @tubes.garden
  @strains.grow_by(garden.walls.size - @strains.size, 0)
  for segment, edit strain in @strains {
    actual = F32(garden.pressure_at(segment)) / F32(garden.strength_at(segment) + 1)
    strain += (min(actual, 1) - strain) * min(seconds * 16, 1)
  }
}
