// Each grain's salt is either undissolved, inside its tubes or built into walls. salt.stet keeps
// that count, and this says when salt dissolves and where it may go.
part of garden

// A grain stops dissolving once its section has this much salt, and a measure more for each few
// segments.
const least_saturation = 3
const segments_per_measure = 5

pub fn Garden.add_grain(edit self, total: Measures, fresh: NewWall) {
  claim @salt.grains
    == old @salt.grains + [Grain { home: old @walls.size, total, undissolved: total - 1 }]
  claim @notes == old @notes + [Notes {}]

  @towers.push(@notes.size)
  @notes.push(Notes {})
  @salt.add_grain(total)
  @plumbing.add_segment(none)
  @families.add_segment(none)
  @walls.push(fresh.formed_at(@now))
  @pressures.push(0)
}

// Dissolves a measure of a grain, unless the liquid around it is saturated.
pub fn Garden.dissolve(edit self, grain: Size) {
  home = @salt.grains[grain].home
  saturation = least_saturation + @volume_around(home) / segments_per_measure
  if @salt_around(home) < saturation { @salt.dissolve(grain) }
}

// Returns whether a leak has dissolved salt to build with. A pinch or a run of pricks can leave a
// section with a grain, but nothing dissolved, and the leak then draws a measure straight from it.
pub fn Garden.supply(edit self, leak: Size) -> Bool {
  require leak < @walls.size
  claim (@salt_around(leak) > 0) == (old self).has_salt_left(leak)
  claim result == (@salt_around(leak) > 0)

  if @salt_around(leak) > 0 { return true }
  grain = @crystal_around(leak) else return false
  @salt.dissolve(grain)
  true
}

// Moves a speck to another segment, unless that's in another section.
pub fn Garden.carry(edit self, speck: Size, to: Size) {
  if @section_of(to) == @section_of(@salt.specks[speck].at) { @salt.carry(speck, to) }
}

// ## For the claims alone. Nothing below runs.

spec fn Garden.may_share_salt(self, tower: Size, other: Size) -> Bool {
  tower == other or (@notes[tower].is_joined and @notes[other].is_joined)
}

// The salt around each section, taken once at its oldest segment, adds up to all that's dissolved.
pub proof fn sections_share_out_the_salt(garden: Garden, figures: [Int]) {
  require figures.size <= garden.walls.size
  require every segment, figure in figures {
    figure == (if garden.section_of(segment) == segment { garden.salt_around(segment) } else { 0 })
  }

  claim figures.sum()
    == garden.salt.specks.count(speck => garden.section_of(speck.at) < figures.size)
  claim if figures.size == garden.walls.size { figures.sum() == garden.salt.specks.size }

  if figures.size > 0 {
    sections_share_out_the_salt(garden, figures[..figures.size - 1])
  }
}

// A tower that has never been joined is built of its own grain's salt alone. Once none of its
// sections has any left, it has a segment for each measure.
pub proof fn an_unjoined_tower_is_its_own_salt(garden: Garden, tower: Size) {
  require tower < garden.notes.size and not garden.notes[tower].is_joined
  claim every segment, owner in garden.towers {
    (owner == tower) == (garden.salt.built[segment] == tower)
  }

  spec is_spent = every segment, owner in garden.towers {
    if owner == tower { not garden.has_salt_left(segment) }
  }

  claim if is_spent {
    garden.towers.count(owner => owner == tower) == garden.salt.grains[tower].total
  }

  prove every speck in garden.salt.specks {
    if speck.grain == tower {
      garden.towers[speck.at] == tower and garden.has_salt_left(speck.at)
    }
  }

  prove if is_spent { garden.salt.specks.count(speck => speck.grain == tower) == 0 }
  prove if is_spent { not garden.has_salt_left(garden.salt.grains[tower].home) }
}
