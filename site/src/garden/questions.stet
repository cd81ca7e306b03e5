// What can be asked of a garden. None of these changes it.
part of garden

pub fn Garden.section_of(self, segment: Size) -> Size {
  require segment < @walls.size
  claim never panics

  @plumbing.sections[segment]
}

pub fn Garden.pressure_at(self, segment: Size) -> Pressure { @pressures[@section_of(segment)] }

pub fn Garden.strength_at(self, segment: Size) -> Int { @walls[segment].strength(@now) }

// How many segments there are in the section that a segment is part of.
fn Garden.volume_around(self, segment: Size) -> Size {
  require segment < @walls.size
  claim never panics

  section = @section_of(segment)
  @plumbing.sections.count(other => other == section)
}

// How many measures are dissolved in the section that a segment is part of.
pub fn Garden.salt_around(self, segment: Size) -> Int {
  require segment < @walls.size
  claim never panics

  section = @section_of(segment)
  @salt.specks.count(speck => @section_of(speck.at) == section)
}

// Whether the section that a segment is part of has any salt to build with, dissolved or not.
pub fn Garden.has_salt_left(self, segment: Size) -> Bool {
  require segment < @walls.size
  claim never panics

  @salt_around(segment) > 0 or @crystal_around(segment) is not none
}

// A grain in a segment's section that hasn't all dissolved.
fn Garden.crystal_around(self, segment: Size) -> Size? {
  section = @section_of(segment)
  @salt.grains.find_where(grain => grain.undissolved > 0 and @section_of(grain.home) == section)
}

// Whether a pinch has left a segment with no way through to any grain.
pub fn Garden.is_cut_off(self, segment: Size) -> Bool {
  require segment < @walls.size
  claim never panics

  @salt.grains.all(grain => @section_of(grain.home) != @section_of(segment))
}

// Whether there's still a way through from a segment to the grain that its tower grew from.
pub fn Garden.reaches_its_grain(self, segment: Size) -> Bool {
  require segment < @walls.size
  claim never panics

  @section_of(segment) == @section_of(@salt.grains[@towers[segment]].home)
}

// Whether the section that a segment is part of has drawn in all the water that it can, and still
// can't burst.
pub fn Garden.is_stopped(self, segment: Size) -> Bool {
  require segment < @walls.size
  claim never panics

  @pressure_at(segment) == greatest_pressure
    and @salt_around(segment) > 0
    and @holds_the_limit(segment)
}

// Whether the section that a segment is part of has salt left, and hasn't stopped.
pub fn Garden.is_growing(self, segment: Size) -> Bool {
  require segment < @walls.size
  claim never panics

  @has_salt_left(segment) and not @is_stopped(segment)
}

pub fn Garden.is_growing_anywhere(self) -> Bool {
  any section in 0..@walls.size { @section_of(section) == section and @is_growing(section) }
}

// Whether every wall in a segment's section can hold the greatest pressure that there is.
fn Garden.holds_the_limit(self, segment: Size) -> Bool {
  require segment < @walls.size
  claim never panics

  every other in 0..@walls.size {
    @section_of(other) != @section_of(segment) or @strength_at(other) >= greatest_pressure
  }
}

// Whether two segments are in one section, or would be but for a pinch.
pub fn Garden.are_related(self, a: Size, b: Size) -> Bool {
  require a < @walls.size and b < @walls.size
  claim never panics

  @families.sections[a] == @families.sections[b]
}
