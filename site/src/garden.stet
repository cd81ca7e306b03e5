// The garden's rules, in whole numbers and with no geometry. Other modules can only change a Garden
// through these methods, so the rules hold whatever they do.
import ./plumbing { Plumbing }
import ./salt { Grain, Measures, Salt }
import ./solutions { Solution }
import ./walls { Thickness, Wall }

const greatest_pressure = 2400
const least_intake = 7
const seepage = 12
pub const measures_per_stir = 10

// A grain stops dissolving once its section has this much salt, and a measure more for each few
// segments.
const least_saturation = 3
const segments_per_measure = 5

pub type Pressure = Int where 0 <= it <= greatest_pressure

// `walls` and `pressures` have an item for each segment. A section has just one pressure, which is
// kept under the section's number. `families` is the plumbing as it would be if nothing had been
// pinched. A *tower* is a grain's skin and all that grew from it, and goes by that grain's number.
// `towers` says which one each segment is part of, and `notes` has an item for each.
pub type Garden {
  pub readonly solution: Solution,
  pub readonly salt: Salt = Salt(),
  pub readonly plumbing: Plumbing = Plumbing(),
  families: Plumbing = Plumbing(),
  pub readonly walls: List<Wall> = [],
  pressures: List<Pressure> = [],
  pub readonly now: Size = 0,
  pub readonly towers: List<Size> = [],
  pub readonly notes: List<Notes> = [],
}
  // ## The lists agree
  claim @walls.size == @pressures.size == @plumbing.inlets.size == @salt.built.size
  claim @families.inlets.size == @walls.size
  claim @towers.size == @walls.size and @notes.size == @salt.grains.size
  claim every tower in @towers { tower < @notes.size }

  // ## Salt
  // Salt only goes one way, and only a new grain brings more.
  claim every method { @salt.follows(old @salt) }
  claim every method except [add_grain] {
    @salt.grains.size == old @salt.grains.size and @salt.total() == (old @salt).total()
  }

  // ## Pressure
  // A garden keeps the solution that it began with.
  claim every method { @solution == old @solution }
  // Only osmosis, a burst or a join changes a pressure.
  claim every method except [tick, burst, join] {
    every segment in 0..old @walls.size { @pressure_at(segment) == (old self).pressure_at(segment) }
  }

  // ## Walls and bursts
  // Apart from a grain's skin, every segment comes from a burst.
  claim every method except [add_grain, burst] { @walls.size == old @walls.size }
  // Walls all age by one clock, and nothing else changes one but a burst or a prick.
  claim every wall in @walls { wall.formed_at <= @now }
  claim every method except [tick] { @now == old @now }
  claim every method except [burst, prick] { @walls[..old @walls.size] == old @walls }
  claim every method {
    every segment, wall in @walls {
      wall.formed_at
        == (if segment < old @walls.size { (old @walls)[segment].formed_at } else { @now })
    }
  }

  // ## Stopping
  // A bubble is all that weakens a wall as it ages, and it's never in one that holds the limit.
  claim every wall in @walls {
    if wall.has_bubble { wall.thickness <= greatest_pressure }
  }
  // A section that has stopped stays so, unless it's pricked, joined or pinched.
  claim every method except [prick, join, pinch] {
    every segment in 0..old @walls.size {
      if (old self).is_stopped(segment) { @is_stopped(segment) }
    }
  }
  // A pinch may take its salt away, but only a prick or a join can make it burst again.
  claim every method except [prick, join] {
    every segment in 0..old @walls.size {
      if (old self).holds_the_limit(segment) { @holds_the_limit(segment) }
    }
  }

  // ## Joins and families
  // Only a pinch closes an opening, and only a join adds one between tubes.
  claim every method except [pinch] { @plumbing.inlets[..old @walls.size] == old @plumbing.inlets }
  claim every method except [join] { @plumbing.joins == old @plumbing.joins }
  // The families have the plumbing's openings, and any others are inlets that have been pinched.
  claim @families.joins == @plumbing.joins
  claim every segment, inlet in @plumbing.inlets {
    inlet is none or inlet == @families.inlets[segment]
  }
  // A segment grew from nothing just if it's a grain's skin, and what it grew from is never
  // forgotten.
  claim every segment, parent in @families.inlets {
    (parent is none) == (@salt.grains[@salt.built[segment]].home == segment)
  }
  claim every method { @families.inlets[..old @walls.size] == old @families.inlets }
  claim every method { @keeps_relatives(old self) }
  // A section is all of one family, and a grain's salt stays in its own.
  claim every segment, section in @plumbing.sections { @are_related(segment, section) }
  claim every speck in @salt.specks { @are_related(speck.at, @salt.grains[speck.grain].home) }

  // ## Pinches
  // Relatives never join, so there's just one way between any two, and a pinch parts them for good.
  claim @families.has_no_loops()
  claim every method {
    every a in 0..old @walls.size {
      every b in 0..old @walls.size {
        if (old self).are_parted(a, b) { @are_parted(a, b) }
      }
    }
  }
  // Whatever happens, a section that's pinched off from a grain stays so, and gets no more of its
  // salt.
  claim every method {
    every segment in 0..old @walls.size {
      every grain in 0..old @salt.grains.size {
        if (old self).is_pinched_from(segment, grain) {
          @is_pinched_from(segment, grain)
            and @salt_from(grain, segment) <= (old self).salt_from(grain, segment)
        }
      }
    }
  }
  // A section with no grain grows a length for each measure that it uses, and never gains one.
  claim every method except [join, pinch] {
    every segment in 0..old @walls.size {
      if (old self).is_cut_off(segment) {
        @is_cut_off(segment)
          and @volume_around(segment) + @salt_around(segment)
            == (old self).volume_around(segment) + (old self).salt_around(segment)
      }
    }
  }

  // ## Towers and their notes
  // A skin starts a tower, and any other segment is part of the one that it grew from, for good.
  claim every id, grain in @salt.grains { @towers[grain.home] == id }
  claim every segment, parent in @families.inlets {
    @towers[segment] == (if parent is some(from) { @towers[from] } else { @salt.built[segment] })
  }
  claim every segment, tower in @towers { @are_related(segment, @salt.grains[tower].home) }
  claim every method { @towers[..old @walls.size] == old @towers }
  // Only a prick, a pinch, a join or a stir is noted.
  claim every method except [prick, pinch, join, stir] { @notes[..old @notes.size] == old @notes }
  // Until a tower is joined, it has no relatives outside it, and no salt passes in or out.
  claim every segment, eldest in @families.sections {
    @may_share_salt(@towers[segment], @towers[eldest])
  }
  claim every segment, tower in @towers { @may_share_salt(tower, @salt.built[segment]) }

// What has ever happened to a tower.
pub data Notes {
  is_pricked: Bool = false,
  is_pinched: Bool = false,
  is_joined: Bool = false,
  is_stirred: Bool = false,
}

// What's left to chance about a new wall. Only scars make one thicker than any pressure.
pub data NewWall { thickness: Thickness, has_bubble: Bool = false }
  where thickness <= greatest_pressure

pub fn Garden.new(solution: Solution = :normal) -> Garden { Garden { solution } }

// ## Questions

pub fn Garden.section_of(self, segment: Size) -> Size {
  require segment < @walls.size
  claim never panics

  @plumbing.sections[segment]
}

pub fn Garden.pressure_at(self, segment: Size) -> Pressure { @pressures[@section_of(segment)] }

pub fn Garden.strength_at(self, segment: Size) -> Int { @walls[segment].strength(@now) }

// How many segments there are in the section that a segment is part of.
fn Garden.volume_around(self, segment: Size) -> Size {
  require segment < @walls.size
  claim never panics

  section = @section_of(segment)
  @plumbing.sections.count(other => other == section)
}

// How many measures are dissolved in the section that a segment is part of.
pub fn Garden.salt_around(self, segment: Size) -> Int {
  require segment < @walls.size
  claim never panics

  section = @section_of(segment)
  @salt.specks.count(speck => @section_of(speck.at) == section)
}

// Whether the section that a segment is part of has any salt to build with, dissolved or not.
pub fn Garden.has_salt_left(self, segment: Size) -> Bool {
  require segment < @walls.size
  claim never panics

  @salt_around(segment) > 0 or @crystal_around(segment) is not none
}

// A grain in a segment's section that hasn't all dissolved.
fn Garden.crystal_around(self, segment: Size) -> Size? {
  section = @section_of(segment)
  @salt.grains.find_where(grain => grain.undissolved > 0 and @section_of(grain.home) == section)
}

// Whether a pinch has left a segment with no way through to any grain.
pub fn Garden.is_cut_off(self, segment: Size) -> Bool {
  require segment < @walls.size
  claim never panics

  @salt.grains.all(grain => @section_of(grain.home) != @section_of(segment))
}

// Whether there's still a way through from a segment to the grain that its tower grew from.
pub fn Garden.reaches_its_grain(self, segment: Size) -> Bool {
  require segment < @walls.size
  claim never panics

  @section_of(segment) == @section_of(@salt.grains[@towers[segment]].home)
}

// Whether the section that a segment is part of has drawn in all the water that it can, and still
// can't burst.
pub fn Garden.is_stopped(self, segment: Size) -> Bool {
  require segment < @walls.size
  claim never panics

  @pressure_at(segment) == greatest_pressure
    and @salt_around(segment) > 0
    and @holds_the_limit(segment)
}

// Whether the section that a segment is part of has salt left, and hasn't stopped.
pub fn Garden.is_growing(self, segment: Size) -> Bool {
  require segment < @walls.size
  claim never panics

  @has_salt_left(segment) and not @is_stopped(segment)
}

pub fn Garden.is_growing_anywhere(self) -> Bool {
  any section in 0..@walls.size { @section_of(section) == section and @is_growing(section) }
}

// Whether every wall in a segment's section can hold the greatest pressure that there is.
fn Garden.holds_the_limit(self, segment: Size) -> Bool {
  require segment < @walls.size
  claim never panics

  every other in 0..@walls.size {
    @section_of(other) != @section_of(segment) or @strength_at(other) >= greatest_pressure
  }
}

// Whether two segments are in one section, or would be but for a pinch.
pub fn Garden.are_related(self, a: Size, b: Size) -> Bool {
  require a < @walls.size and b < @walls.size
  claim never panics

  @families.sections[a] == @families.sections[b]
}

spec fn Garden.may_share_salt(self, tower: Size, other: Size) -> Bool {
  tower == other or (@notes[tower].is_joined and @notes[other].is_joined)
}

// Whether two segments would be in one section but for a pinch.
spec fn Garden.are_parted(self, a: Size, b: Size) -> Bool {
  @are_related(a, b) and @section_of(a) != @section_of(b)
}

spec fn Garden.is_pinched_from(self, segment: Size, grain: Size) -> Bool {
  @are_parted(segment, @salt.grains[grain].home)
}

// How many measures of one grain's salt are dissolved in the section that a segment is part of.
spec fn Garden.salt_from(self, grain: Size, segment: Size) -> Int {
  @salt.specks.count(
    speck => speck.grain == grain and @section_of(speck.at) == @section_of(segment)
  )
}

// Whether the salt, the inlets and the towers are as they were, as they are after any number of
// joins.
pub spec fn Garden.differs_only_by_joins(self, earlier: Garden) -> Bool {
  identical(@salt, earlier.salt)
    and @plumbing.inlets == earlier.plumbing.inlets
    and @towers == earlier.towers
    and @keeps_relatives(earlier)
}

// Whether all the segments that were related still are.
pub spec fn Garden.keeps_relatives(self, earlier: Garden) -> Bool {
  @walls.size >= earlier.walls.size and every a in 0..earlier.walls.size {
    every b in 0..earlier.walls.size {
      if earlier.are_related(a, b) { @are_related(a, b) }
    }
  }
}

// Whether all of the tubes are as they were, but for the sections that `a` and `b` were in.
spec fn Garden.differs_only_around(self, a: Size, b: Size, earlier: Garden) -> Bool {
  every other in 0..earlier.walls.size {
    section = earlier.section_of(other)
    if section != earlier.section_of(a) and section != earlier.section_of(b) {
      @section_of(other) == section and @pressure_at(other) == earlier.pressure_at(other)
    }
  }
}

// Whether the same sections hold the limit as before, but for those that `a` and `b` were in.
spec fn Garden.weakens_only_around(self, a: Size, b: Size, earlier: Garden) -> Bool {
  every other in 0..earlier.walls.size {
    section = earlier.section_of(other)
    if section != earlier.section_of(a) and section != earlier.section_of(b) {
      @holds_the_limit(other) == earlier.holds_the_limit(other)
    }
  }
}

// How far the pressure in a segment is above what its wall can hold.
pub spec fn Garden.excess_at(self, segment: Size) -> Int {
  @pressure_at(segment) - @strength_at(segment)
}

// A tube bursts where pressure most exceeds wall strength.
pub spec fn Garden.is_weak_spot(self, spot: Size) -> Bool {
  spot < @walls.size and @excess_at(spot) > 0 and every other in 0..@walls.size {
    if @section_of(other) == @section_of(spot) { @excess_at(other) <= @excess_at(spot) }
  }
}

// The segment where a section is ready to burst, or none if all of its walls hold.
pub fn Garden.weak_spot(self, section: Size) -> Size? {
  claim match result {
    some(spot) => @is_weak_spot(spot) and @section_of(spot) == section
    none => every segment in 0..@walls.size {
      @section_of(segment) != section or @excess_at(segment) <= 0
    }
  }

  var weakest: Size? = none, least_strength: Int = @pressures[section]
  for segment in section..@walls.size {
    // The search starts from the pressure, so it only finds a wall that's weaker than that.
    invariant least_strength
      == (if weakest is some(spot) { @strength_at(spot) } else { @pressures[section] })

    // It never passes over a weaker one.
    invariant every seen in 0..segment {
      @section_of(seen) != section or @strength_at(seen) >= least_strength
    }

    if @section_of(segment) == section and @strength_at(segment) < least_strength {
      (weakest, least_strength) = (segment, @strength_at(segment))
    }
  }

  weakest
}

// Of two plain walls in a section that are equally thick, the older never bursts while the younger
// is still hardening.
pub proof fn young_skin_bursts_first(garden: Garden, older: Size, younger: Size) {
  require older < garden.walls.size and younger < garden.walls.size
  require garden.section_of(older) == garden.section_of(younger)

  spec first = garden.walls[older]
  spec second = garden.walls[younger]

  require first == Wall { thickness: second.thickness, formed_at: first.formed_at }
  require second == Wall { thickness: first.thickness, formed_at: second.formed_at }
  require first.formed_at < second.formed_at
    and garden.now < second.formed_at + walls.ticks_to_harden

  claim not garden.is_weak_spot(older)
}

// Only a weak spot can burst, and there's none anywhere in a section that holds the limit.
pub proof fn a_stopped_section_never_bursts(garden: Garden, segment: Size, spot: Size) {
  require segment < garden.walls.size and spot < garden.walls.size
  require garden.section_of(spot) == garden.section_of(segment)
  claim garden.is_stopped(spot) == garden.is_stopped(segment)
  claim if garden.is_stopped(segment) { garden.holds_the_limit(segment) }
  claim if garden.holds_the_limit(segment) { not garden.is_weak_spot(spot) }
}

// The salt around each section, taken once at its oldest segment, adds up to all that's dissolved.
pub proof fn sections_share_out_the_salt(garden: Garden, figures: [Int]) {
  require figures.size <= garden.walls.size
  require every segment, figure in figures {
    figure == (if garden.section_of(segment) == segment { garden.salt_around(segment) } else { 0 })
  }

  claim figures.sum()
    == garden.salt.specks.count(speck => garden.section_of(speck.at) < figures.size)
  claim if figures.size == garden.walls.size { figures.sum() == garden.salt.specks.size }

  if figures.size > 0 {
    sections_share_out_the_salt(garden, figures[..figures.size - 1])
  }
}

// A tower that has never been joined is built of its own grain's salt alone. Once none of its
// sections has any left, it has a segment for each measure.
pub proof fn an_unjoined_tower_is_its_own_salt(garden: Garden, tower: Size) {
  require tower < garden.notes.size and not garden.notes[tower].is_joined
  claim every segment, owner in garden.towers {
    (owner == tower) == (garden.salt.built[segment] == tower)
  }

  spec is_spent = every segment, owner in garden.towers {
    if owner == tower { not garden.has_salt_left(segment) }
  }

  claim if is_spent {
    garden.towers.count(owner => owner == tower) == garden.salt.grains[tower].total
  }

  prove every speck in garden.salt.specks {
    if speck.grain == tower {
      garden.towers[speck.at] == tower and garden.has_salt_left(speck.at)
    }
  }

  prove if is_spent { garden.salt.specks.count(speck => speck.grain == tower) == 0 }
  prove if is_spent { not garden.has_salt_left(garden.salt.grains[tower].home) }
}

// ## Time

// Walls age, and salt draws in water.
pub fn Garden.tick(edit self) {
  claim @now == old @now + 1
  claim every segment in 0..@walls.size {
    @pressure_at(segment)
      == after_osmosis((old self).pressure_at(segment), (old self).salt_around(segment), @solution)
  }

  @now += 1
  for section in 0..@walls.size {
    if @section_of(section) != section { continue }
    @pressures[section] = after_osmosis(@pressures[section], @salt_around(section), @solution)
  }
}

// The more salt a section has, and the weaker the solution outside, the faster it draws in water.
// With no salt, it goes slack.
fn after_osmosis(pressure: Pressure, measures: Int, solution: Solution) -> Pressure {
  claim if measures > 0 { result > pressure or result == greatest_pressure }
  claim if measures == 0 { result < pressure or result == 0 }

  if measures == 0 { return max(pressure - seepage, 0) }
  intake = least_intake + measures
  gain = match solution {
    :weak => intake * 2
    :normal => intake
    :strong => intake / 2
  }

  min(pressure + gain, greatest_pressure)
}

// Short of the limit, Weak doubles what a section with salt gains, and Strong halves it. A section
// with none goes slack as fast in any solution.
pub proof fn the_solution_sets_the_pace(pressure: Pressure, measures: Size) {
  spec weak = after_osmosis(pressure, measures, :weak) - pressure
  spec normal = after_osmosis(pressure, measures, :normal) - pressure
  spec strong = after_osmosis(pressure, measures, :strong) - pressure
  claim if measures > 0 { weak == min(normal * 2, 2400 - pressure) }
  claim if measures > 0 and pressure + normal < 2400 { strong == normal / 2 }
  claim if measures == 0 { weak == normal == strong }
  claim strong <= normal <= weak
}

// Dissolves a measure of a grain, unless the liquid around it is saturated.
pub fn Garden.dissolve(edit self, grain: Size) {
  home = @salt.grains[grain].home
  saturation = least_saturation + @volume_around(home) / segments_per_measure
  if @salt_around(home) < saturation { @salt.dissolve(grain) }
}

// A pinch or a run of pricks can leave a section with a grain, but nothing dissolved. A leak then
// draws a measure straight from that grain.
pub fn Garden.supply(edit self, leak: Size) {
  require leak < @walls.size
  claim (@salt_around(leak) > 0) == (old self).has_salt_left(leak)

  if @salt_around(leak) == 0 and @crystal_around(leak) is some(grain) { @salt.dissolve(grain) }
}

// Moves a speck to another segment, unless that's in another section.
pub fn Garden.carry(edit self, speck: Size, to: Size) {
  if @section_of(to) == @section_of(@salt.specks[speck].at) { @salt.carry(speck, to) }
}

// ## Growth

pub fn Garden.add_grain(edit self, total: Measures, fresh: NewWall) {
  claim @salt.grains
    == old @salt.grains + [Grain { home: old @walls.size, total, undissolved: total - 1 }]
  claim @notes == old @notes + [Notes {}]

  @towers.push(@notes.size)
  @notes.push(Notes {})
  @salt.add_grain(total)
  @plumbing.add_segment(none)
  @families.add_segment(none)
  @walls.push(fresh.formed_at(@now))
  @pressures.push(0)
}

fn NewWall.formed_at(self, now: Size) -> Wall {
  Wall { thickness: @thickness, formed_at: now, has_bubble: @has_bubble }
}

// Splits the wall at `leak`, and a measure of the section's salt hardens into a new segment there.
// `fresh` is none if there's no room for one. Without room or salt, the split just scars over.
pub fn Garden.burst(edit self, leak: Size, fresh: NewWall?) {
  proved require @is_weak_spot(leak)
  spec grows = fresh is not none and old @salt_around(leak) > 0
  claim @walls.size == old @walls.size + Int(grows)
  claim if grows { @plumbing.inlets[old @walls.size] == leak }

  // The new wall is built of the section's own salt, so none gets past a pinch this way either.
  claim if grows {
    @salt_from(@salt.built[old @walls.size], leak)
      == (old self).salt_from(@salt.built[old @walls.size], leak) - 1
  }

  claim @pressure_at(leak) < old @pressure_at(leak)
  claim @differs_only_around(leak, leak, old self)
  claim every other, wall in old @walls { other == leak or @walls[other] == wall }
  claim not @walls[leak].is_pricked and not @walls[leak].has_bubble

  section = @section_of(leak)
  if fresh is some(wall) and @speck_for(leak) is some(speck) {
    @salt.build(speck)
    @plumbing.add_segment(leak)
    @families.add_segment(leak)
    @towers.push(@towers[leak])
    @walls.push(wall.formed_at(@now))
    @pressures.push(0)
    @walls[leak] = @walls[leak].healed()
    @pressures[section] /= 2
  } else {
    @walls[leak] = @walls[leak].scarred()
    @pressures[section] = @pressures[section] * 7 / 8
  }
}

// The speck that hardens at a leak. Salt takes most readily to a wall from its own grain, so joined
// tubes keep their colors for as long as they can.
fn Garden.speck_for(self, leak: Size) -> Size? {
  claim (result is none) == (@salt_around(leak) == 0)

  (section, grain) = (@section_of(leak), @salt.built[leak])
  @salt.specks.find_where(speck => @section_of(speck.at) == section and speck.grain == grain)
    else @salt.specks.find_where(speck => @section_of(speck.at) == section)
}

// Opens two tubes into each other, so that their pressures even out. Returns false if they're one
// section already, or if a pinch has parted them, since that's for good.
pub fn Garden.join(edit self, a: Size, b: Size) -> Bool {
  require a < @walls.size and b < @walls.size
  spec first = old @pressure_at(a)
  spec second = old @pressure_at(b)
  claim result == not old @are_related(a, b)
  claim if result {
    @pressure_at(a) == @pressure_at(b)
      and @plumbing.joins == old @plumbing.joins + [plumbing.Join { a, b }]
  }

  // They settle on the mean by volume, rounded down.
  spec first_volume = old @plumbing.sections.count(section => section == @section_of(a))
  spec second_volume = old @plumbing.sections.count(section => section == @section_of(b))
  claim if result {
    @pressure_at(a)
      == (first * first_volume + second * second_volume) / (first_volume + second_volume)
  }

  claim min(first, second) <= @pressure_at(a) <= max(first, second)
  claim @differs_only_around(a, b, old self) and @weakens_only_around(a, b, old self)
  claim if not result { identical(self, old self) }
  claim every tower, was in old @notes {
    @notes[tower]
      == (if result and (tower == @towers[a] or tower == @towers[b]) {
        Notes { ..was, is_joined: true }
      } else {
        was
      })
  }

  if @are_related(a, b) { return false }
  shared = evened_out(@pressure_at(a), @volume_around(a), @pressure_at(b), @volume_around(b))
  @notes[@towers[a]].is_joined = true
  @notes[@towers[b]].is_joined = true
  @plumbing.join(a, b)
  @families.join(a, b)
  @pressures[@section_of(a)] = shared
  true
}

// The larger section has more say in the pressure that they settle on.
fn evened_out(
  first: Pressure,
  first_volume: Size,
  second: Pressure,
  second_volume: Size,
) -> Pressure {
  claim min(first, second) <= result <= max(first, second)

  (first * first_volume + second * second_volume) / (first_volume + second_volume)
}

// In any garden, the pressure is the same on both sides of every opening.
pub proof fn open_tubes_share_their_pressure(garden: Garden) {
  claim every join in garden.plumbing.joins {
    garden.pressure_at(join.a) == garden.pressure_at(join.b)
  }

  claim every segment, inlet in garden.plumbing.inlets {
    if inlet is some(from) { garden.pressure_at(from) == garden.pressure_at(segment) }
  }
}

// ## Tools

pub fn Garden.prick(edit self, segment: Size) {
  claim if @pressure_at(segment) > 0 { @is_weak_spot(segment) }
  claim @walls
    == (old @walls).with_item_at(segment, Wall { ..(old @walls)[segment], is_pricked: true })

  claim not @is_stopped(segment) and @weakens_only_around(segment, segment, old self)
  claim every tower, was in old @notes {
    @notes[tower] == Notes { ..was, is_pricked: was.is_pricked or tower == @towers[segment] }
  }

  @walls[segment].is_pricked = true
  @notes[@towers[segment]].is_pricked = true
}

// Closes a segment off from the one that it grew from.
pub fn Garden.pinch(edit self, segment: Size) {
  claim @plumbing.inlets == (old @plumbing.inlets).with_item_at(segment, none)
  claim identical(@families, old @families) and identical(@salt, old @salt)
  claim if old @plumbing.inlets[segment] is some(stump) { @are_parted(segment, stump) }

  // Whatever loses its way through to a grain counts as pinched from it, and so gets no more salt.
  claim every other in 0..@walls.size {
    every id, grain in @salt.grains {
      if (old self).section_of(other) == (old self).section_of(grain.home) {
        @section_of(other) == @section_of(grain.home) or @is_pinched_from(other, id)
      }
    }
  }

  claim @differs_only_around(segment, segment, old self)

  // It's only noted if it closed something.
  spec was_open = old @plumbing.inlets[segment] is not none
  claim every tower, was in old @notes {
    @notes[tower]
      == Notes { ..was, is_pinched: was.is_pinched or (was_open and tower == @towers[segment]) }
  }

  if @plumbing.inlets[segment] is not none { @notes[@towers[segment]].is_pinched = true }
  @pressures = @plumbing.sections.map(section => @pressures[section])
  @plumbing.pinch(segment)
}

// Dissolves some of a tower's grain into one of its segments, however much is dissolved already.
// A part that's pinched off from that grain gets none.
pub fn Garden.stir(edit self, segment: Size) {
  require segment < @walls.size
  spec due = (old self).due_from_a_stir(segment)
  claim @has_stirred_in(due, segment, old self)
  claim if due == 0 { identical(self, old self) }

  // What it adds to the tubes is just what it takes from the grains, and no tube is the better or
  // the worse off for salt to build with.
  claim @salt.specks.size - old @salt.specks.size
    == old @salt.grains.sum(grain => grain.undissolved)
      - @salt.grains.sum(grain => grain.undissolved)
  claim every other in 0..@walls.size { @has_salt_left(other) == (old self).has_salt_left(other) }

  tower = @towers[segment]
  measures = min(measures_per_stir, @salt.grains[tower].undissolved)
  if measures == 0 or not @reaches_its_grain(segment) { return }
  @salt.stir_in(tower, measures, segment)
  @notes[tower].is_stirred = true
}

// How many measures a stir should dissolve in a segment.
pub spec fn Garden.due_from_a_stir(self, segment: Size) -> Int {
  tower = @towers[segment]
  if @is_pinched_from(segment, tower) { 0 } else { min(10, @salt.grains[tower].undissolved) }
}

// Whether this many measures have gone from a tower's own grain into one of its segments, and been
// noted on that tower alone, with all other salt and every wall and pressure as they were.
pub spec fn Garden.has_stirred_in(self, measures: Int, segment: Size, earlier: Garden) -> Bool {
  (tower, count) = (earlier.towers[segment], earlier.salt.specks.size)
  @salt.specks.size == count + measures
    and @salt.specks[..count] == earlier.salt.specks
    and (every speck in @salt.specks[count..] { speck.grain == tower and speck.at == segment })
    and @salt.grains.size == earlier.salt.grains.size
    and (every id, was in earlier.salt.grains {
      @salt.grains[id].undissolved == was.undissolved - (if id == tower { measures } else { 0 })
    })
    and (every id, was in earlier.notes {
      @notes[id] == Notes { ..was, is_stirred: was.is_stirred or (id == tower and measures > 0) }
    })
    and @walls == earlier.walls
    and (every other in 0..@walls.size { @pressure_at(other) == earlier.pressure_at(other) })
}
