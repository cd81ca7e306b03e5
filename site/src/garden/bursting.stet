// A tube bursts where pressure most exceeds wall strength. Young skin is weakest, and a pricked
// wall holds nothing.
part of garden

// The segment where a section is ready to burst, or none if all of its walls hold.
pub fn Garden.weak_spot(self, section: Size) -> Size? {
  claim match result {
    some(spot) => @is_weak_spot(spot) and @section_of(spot) == section
    none => every segment in 0..@walls.size {
      @section_of(segment) != section or @excess_at(segment) <= 0
    }
  }

  var weakest: Size? = none, least_strength: Int = @pressures[section]
  for segment in section..@walls.size {
    // The search starts from the pressure, so it only finds a wall that's weaker than that.
    invariant least_strength
      == (if weakest is some(spot) { @strength_at(spot) } else { @pressures[section] })

    // It never passes over a weaker one.
    invariant every seen in 0..segment {
      @section_of(seen) != section or @strength_at(seen) >= least_strength
    }

    if @section_of(segment) == section and @strength_at(segment) < least_strength {
      (weakest, least_strength) = (segment, @strength_at(segment))
    }
  }

  weakest
}

// Splits the wall at `leak`, and a measure of the section's salt hardens into a new segment there.
// `fresh` is none if there's no room for one. Without room or salt, the split just scars over.
pub fn Garden.burst(edit self, leak: Size, fresh: NewWall?) {
  proved require @is_weak_spot(leak)
  spec grows = fresh is not none and old @salt_around(leak) > 0
  claim @walls.size == old @walls.size + Int(grows)
  claim if grows { @plumbing.inlets[old @walls.size] == leak }

  // The new wall is built of the section's own salt, so none gets past a pinch this way either.
  claim if grows {
    @salt_from(@salt.built[old @walls.size], leak)
      == (old self).salt_from(@salt.built[old @walls.size], leak) - 1
  }

  claim @pressure_at(leak) < old @pressure_at(leak)
  claim @differs_only_around(leak, leak, old self)
  claim every other, wall in old @walls { other == leak or @walls[other] == wall }
  claim not @walls[leak].is_pricked and not @walls[leak].has_bubble

  section = @section_of(leak)
  if fresh is some(wall) and @speck_for(leak) is some(speck) {
    @salt.build(speck)
    @plumbing.add_segment(leak)
    @families.add_segment(leak)
    @towers.push(@towers[leak])
    @walls.push(wall.formed_at(@now))
    @pressures.push(0)
    @walls[leak] = @walls[leak].healed()
    @pressures[section] /= 2
  } else {
    @walls[leak] = @walls[leak].scarred()
    @pressures[section] = @pressures[section] * 7 / 8
  }
}

// The speck that hardens at a leak. Salt takes most readily to a wall from its own grain, so joined
// tubes keep their colors for as long as they can.
fn Garden.speck_for(self, leak: Size) -> Size? {
  claim (result is none) == (@salt_around(leak) == 0)

  (section, grain) = (@section_of(leak), @salt.built[leak])
  @salt.specks.find_where(speck => @section_of(speck.at) == section and speck.grain == grain)
    else @salt.specks.find_where(speck => @section_of(speck.at) == section)
}

pub fn Garden.prick(edit self, segment: Size) {
  claim if @pressure_at(segment) > 0 { @is_weak_spot(segment) }
  claim @walls
    == (old @walls).with_item_at(segment, Wall { ..(old @walls)[segment], is_pricked: true })

  claim not @is_stopped(segment) and @weakens_only_around(segment, segment, old self)
  claim every tower, was in old @notes {
    @notes[tower] == Notes { ..was, is_pricked: was.is_pricked or tower == @towers[segment] }
  }

  @walls[segment].is_pricked = true
  @notes[@towers[segment]].is_pricked = true
}

// ## For the claims alone. Nothing below runs.

// How far the pressure in a segment is above what its wall can hold.
pub spec fn Garden.excess_at(self, segment: Size) -> Int {
  @pressure_at(segment) - @strength_at(segment)
}

// A tube bursts where pressure most exceeds wall strength.
pub spec fn Garden.is_weak_spot(self, spot: Size) -> Bool {
  spot < @walls.size and @excess_at(spot) > 0 and every other in 0..@walls.size {
    if @section_of(other) == @section_of(spot) { @excess_at(other) <= @excess_at(spot) }
  }
}

// Of two plain walls in a section that are equally thick, the older never bursts while the younger
// is still hardening.
pub proof fn young_skin_bursts_first(garden: Garden, older: Size, younger: Size) {
  require older < garden.walls.size and younger < garden.walls.size
  require garden.section_of(older) == garden.section_of(younger)

  spec first = garden.walls[older]
  spec second = garden.walls[younger]

  require first == Wall { thickness: second.thickness, formed_at: first.formed_at }
  require second == Wall { thickness: first.thickness, formed_at: second.formed_at }
  require first.formed_at < second.formed_at
    and garden.now < second.formed_at + walls.ticks_to_harden

  claim not garden.is_weak_spot(older)
}

// Only a weak spot can burst, and there's none anywhere in a section that holds the limit.
pub proof fn a_stopped_section_never_bursts(garden: Garden, segment: Size, spot: Size) {
  require segment < garden.walls.size and spot < garden.walls.size
  require garden.section_of(spot) == garden.section_of(segment)
  claim garden.is_stopped(spot) == garden.is_stopped(segment)
  claim if garden.is_stopped(segment) { garden.holds_the_limit(segment) }
  claim if garden.holds_the_limit(segment) { not garden.is_weak_spot(spot) }
}
