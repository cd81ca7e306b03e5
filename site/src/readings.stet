// The figures that the panel shows.
import ./garden { measures_per_stir }
import ./minerals { Mineral }
import ./salt { Tally }
import ./solutions { Solution }
import ./tubes { Tubes }
import ./world { World }

const least_wall_scale = 1500

// What's known about one segment, whose wall is built of `mineral`. `dissolved` is for its section,
// whichever grains that salt came from. `grain` and `salt` are for the grain that its tower grew
// from. `height` is its tower's, and so is `number`, which only those in the results have.
pub data TubeReading {
  mineral: Mineral,
  status: Text,
  is_stopped: Bool,
  pressure: Int,
  strength: Int,
  dissolved: Int,
  grain: Mineral,
  salt: Tally,
  height: Int,
  number: Int? = none,
}

// `salt` is for the whole jar. A grain that's still sinking is all undissolved. `age` is in whole
// seconds of the jar's time.
pub data Readings {
  solution: Solution,
  age: Int,
  grains: Int,
  capacity: Int,
  salt: Tally,
  tube: TubeReading?,
}

// `earlier_rows` is how many rows in the results are from other jars.
pub fn Readings.of(world: World, pointed_at: Size?, earlier_rows: Size = 0) -> Readings {
  // The three figures account for all the salt of all the grains that are counted.
  claim result.grains == world.drops.totals.size
  claim result.salt.undissolved + result.salt.in_tubes + result.salt.in_walls
    == world.drops.totals.sum()
  claim result.salt.in_tubes == world.tubes.garden.salt.specks.size
  claim result.salt.in_walls == world.tubes.garden.walls.size

  // Every segment reads its own section's salt, and reads as stopped just if that section is.
  claim if pointed_at is some(segment) {
    result.tube is some(found)
      and found.dissolved == world.tubes.garden.salt_around(segment)
      and found.is_stopped == world.tubes.garden.is_stopped(segment)
      and found.status.ends_with("Stopped") == found.is_stopped
  }

  // Every wall of a tower reads the grain that the tower grew from, and accounts for all of it.
  spec grown = world.tubes.garden
  claim if pointed_at is some(segment) and result.tube is some(found) {
    found.grain == world.tubes.minerals[grown.towers[segment]]
      and found.salt == grown.salt.tally_of(grown.towers[segment])
      and found.salt.undissolved + found.salt.in_tubes + found.salt.in_walls
        == grown.salt.grains[grown.towers[segment]].total
  }

  // A reading never shows salt that a stir there would find gone, nor hides any that it would use.
  claim if pointed_at is some(segment) and result.tube is some(found) {
    if grown.reaches_its_grain(segment) {
      grown.due_from_a_stir(segment) == min(found.salt.undissolved, measures_per_stir)
    }
  }

  landed = world.tubes.garden.salt.tally()
  Readings {
    solution: world.tubes.garden.solution,
    age: world.tubes.garden.now / tubes.ticks_per_second,
    grains: world.drops.count(),
    capacity: world.drops.capacity(),
    salt: Tally { ..landed, undissolved: landed.undissolved + world.drops.sinking_salt() },
    tube: pointed_at.map(segment => TubeReading {
      ..read_tube(world.tubes, segment),
      number: world.sample_of(world.tubes.garden.towers[segment])
        .map(nth => earlier_rows + nth + 1),
    }),
  }
}

fn read_tube(grown: Tubes, segment: Size) -> TubeReading {
  garden = grown.garden
  tower = garden.towers[segment]
  TubeReading {
    mineral: grown.mineral_at(segment),
    status: status(grown, segment),
    is_stopped: garden.is_stopped(segment),
    pressure: garden.pressure_at(segment),
    strength: garden.strength_at(segment),
    dissolved: garden.salt_around(segment),
    grain: grown.minerals[tower],
    salt: garden.salt.tally_of(tower),
    height: grown.heights[tower],
  }
}

fn status(grown: Tubes, segment: Size) -> Text {
  require segment < grown.garden.walls.size
  claim result.ends_with("Stopped") == grown.garden.is_stopped(segment)

  garden = grown.garden
  is_stopped = garden.is_stopped(segment)
  ending = if is_stopped { " · Stopped" } else { "" }
  if garden.is_cut_off(segment) { return "Pinched off{ending}" }
  if garden.salt_around(segment) == 0 { return "No salt inside" }
  grains =
    garden.salt.grains.count(grain => garden.section_of(grain.home) == garden.section_of(segment))
  if grains > 1 { return "{grains} grains joined{ending}" }
  if is_stopped { "Stopped" } else { "Drawing in water" }
}

// How long a wall's two bars are, in percent.
pub data WallBars { pressure: F64, strength: F64 }

// They share a scale, which holds still for most walls, and stretches to fit a larger figure.
pub fn wall_bars(pressure: Int, strength: Int) -> WallBars {
  scale = max(least_wall_scale, max(pressure, strength))
  WallBars { pressure: percent_of(pressure, scale), strength: percent_of(strength, scale) }
}

pub fn percent_of(part: Int, whole: Int) -> F64 {
  require part <= whole

  if whole == 0 { 0 } else { F64(part) * 100 / F64(whole) }
}
