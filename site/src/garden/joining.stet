// Tubes that join share their pressure.
part of garden

// Opens two tubes into each other, so that their pressures even out. Returns false if they're one
// section already, or if a pinch has parted them, since that's for good.
pub fn Garden.join(edit self, a: Size, b: Size) -> Bool {
  require a < @walls.size and b < @walls.size
  spec first = old @pressure_at(a)
  spec second = old @pressure_at(b)
  claim result == not old @are_related(a, b)
  claim if result {
    @pressure_at(a) == @pressure_at(b)
      and @plumbing.joins == old @plumbing.joins + [plumbing.Join { a, b }]
  }

  // They settle on the mean by volume, rounded down.
  spec first_volume = old @plumbing.sections.count(section => section == @section_of(a))
  spec second_volume = old @plumbing.sections.count(section => section == @section_of(b))
  claim if result {
    @pressure_at(a)
      == (first * first_volume + second * second_volume) / (first_volume + second_volume)
  }

  claim min(first, second) <= @pressure_at(a) <= max(first, second)
  claim @differs_only_around(a, b, old self) and @weakens_only_around(a, b, old self)
  claim if not result { identical(self, old self) }
  claim every tower, was in old @notes {
    @notes[tower]
      == (if result and (tower == @towers[a] or tower == @towers[b]) {
        Notes { ..was, is_joined: true }
      } else {
        was
      })
  }

  if @are_related(a, b) { return false }
  shared = evened_out(@pressure_at(a), @volume_around(a), @pressure_at(b), @volume_around(b))
  @notes[@towers[a]].is_joined = true
  @notes[@towers[b]].is_joined = true
  @plumbing.join(a, b)
  @families.join(a, b)
  @pressures[@section_of(a)] = shared
  true
}

// The larger section has more say in the pressure that they settle on.
fn evened_out(
  first: Pressure,
  first_volume: Size,
  second: Pressure,
  second_volume: Size,
) -> Pressure {
  claim min(first, second) <= result <= max(first, second)

  (first * first_volume + second * second_volume) / (first_volume + second_volume)
}

// ## For the claims alone. Nothing below runs.

// Whether all the segments that were related still are.
pub spec fn Garden.keeps_relatives(self, earlier: Garden) -> Bool {
  @walls.size >= earlier.walls.size and every a in 0..earlier.walls.size {
    every b in 0..earlier.walls.size {
      if earlier.are_related(a, b) { @are_related(a, b) }
    }
  }
}

// Whether the salt, the inlets and the towers are as they were, as they are after any number of
// joins.
pub spec fn Garden.differs_only_by_joins(self, earlier: Garden) -> Bool {
  identical(@salt, earlier.salt)
    and @plumbing.inlets == earlier.plumbing.inlets
    and @towers == earlier.towers
    and @keeps_relatives(earlier)
}

// In any garden, the pressure is the same on both sides of every opening.
pub proof fn open_tubes_share_their_pressure(garden: Garden) {
  claim every join in garden.plumbing.joins {
    garden.pressure_at(join.a) == garden.pressure_at(join.b)
  }

  claim every segment, inlet in garden.plumbing.inlets {
    if inlet is some(from) { garden.pressure_at(from) == garden.pressure_at(segment) }
  }
}
