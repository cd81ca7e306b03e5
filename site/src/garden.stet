// The garden's rules, in whole numbers and with no geometry. Other modules can only change a Garden
// through these methods, so the rules hold whatever they do.
//
// This file has the type, and the claims that every method keeps. The methods are in garden/, with
// a part for each rule. A method's own claims come first, and what runs is at its end.
//
//     dissolving   A grain's salt is undissolved, inside its tubes or built into walls.
//     osmosis      Dissolved salt draws in water, which builds pressure.
//     bursting     A tube bursts where pressure most exceeds wall strength, or where it's pricked.
//     joining      Tubes that join share their pressure.
//     pinching     A pinched-off section gets no more salt from its grain.
//     stirring     A stir dissolves more of a tower's own grain.
//     questions    What can be asked of a garden.
import ./plumbing { Plumbing }
import ./salt { Grain, Measures, Salt }
import ./solutions { Solution }
import ./walls { Thickness, Wall }

part garden/dissolving, garden/osmosis, garden/bursting, garden/joining, garden/pinching
part garden/stirring, garden/questions

const greatest_pressure = 2400

pub type Pressure = Int where 0 <= it <= greatest_pressure

// `walls` and `pressures` have an item for each segment. A section has just one pressure, which is
// kept under the section's number. `families` is the plumbing as it would be if nothing had been
// pinched. A *tower* is a grain's skin and all that grew from it, and goes by that grain's number.
// `towers` says which one each segment is part of, and `notes` has an item for each.
pub type Garden {
  pub readonly solution: Solution,
  pub readonly salt: Salt = Salt(),
  pub readonly plumbing: Plumbing = Plumbing(),
  families: Plumbing = Plumbing(),
  pub readonly walls: List<Wall> = [],
  pressures: List<Pressure> = [],
  pub readonly now: Size = 0,
  pub readonly towers: List<Size> = [],
  pub readonly notes: List<Notes> = [],
}
  // ## The lists agree
  claim @walls.size == @pressures.size == @plumbing.inlets.size == @salt.built.size
  claim @families.inlets.size == @walls.size
  claim @towers.size == @walls.size and @notes.size == @salt.grains.size
  claim every tower in @towers { tower < @notes.size }

  // ## Salt
  // Salt only goes one way, and only a new grain brings more.
  claim every method { @salt.follows(old @salt) }
  claim every method except [add_grain] {
    @salt.grains.size == old @salt.grains.size and @salt.total() == (old @salt).total()
  }

  // ## Pressure
  // A garden keeps the solution that it began with.
  claim every method { @solution == old @solution }
  // Only osmosis, a burst or a join changes a pressure.
  claim every method except [tick, burst, join] {
    every segment in 0..old @walls.size { @pressure_at(segment) == (old self).pressure_at(segment) }
  }

  // ## Walls and bursts
  // Apart from a grain's skin, every segment comes from a burst.
  claim every method except [add_grain, burst] { @walls.size == old @walls.size }
  // Walls all age by one clock, and nothing else changes one but a burst or a prick.
  claim every wall in @walls { wall.formed_at <= @now }
  claim every method except [tick] { @now == old @now }
  claim every method except [burst, prick] { @walls[..old @walls.size] == old @walls }
  claim every method {
    every segment, wall in @walls {
      wall.formed_at
        == (if segment < old @walls.size { (old @walls)[segment].formed_at } else { @now })
    }
  }

  // ## Stopping
  // A bubble is all that weakens a wall as it ages, and it's never in one that holds the limit.
  claim every wall in @walls {
    if wall.has_bubble { wall.thickness <= greatest_pressure }
  }
  // A section that has stopped stays so, unless it's pricked, joined or pinched.
  claim every method except [prick, join, pinch] {
    every segment in 0..old @walls.size {
      if (old self).is_stopped(segment) { @is_stopped(segment) }
    }
  }
  // A pinch may take its salt away, but only a prick or a join can make it burst again.
  claim every method except [prick, join] {
    every segment in 0..old @walls.size {
      if (old self).holds_the_limit(segment) { @holds_the_limit(segment) }
    }
  }

  // ## Joins and families
  // Only a pinch closes an opening, and only a join adds one between tubes.
  claim every method except [pinch] { @plumbing.inlets[..old @walls.size] == old @plumbing.inlets }
  claim every method except [join] { @plumbing.joins == old @plumbing.joins }
  // The families have the plumbing's openings, and any others are inlets that have been pinched.
  claim @families.joins == @plumbing.joins
  claim every segment, inlet in @plumbing.inlets {
    inlet is none or inlet == @families.inlets[segment]
  }
  // A segment grew from nothing just if it's a grain's skin, and what it grew from is never
  // forgotten.
  claim every segment, parent in @families.inlets {
    (parent is none) == (@salt.grains[@salt.built[segment]].home == segment)
  }
  claim every method { @families.inlets[..old @walls.size] == old @families.inlets }
  claim every method { @keeps_relatives(old self) }
  // A section is all of one family, and a grain's salt stays in its own.
  claim every segment, section in @plumbing.sections { @are_related(segment, section) }
  claim every speck in @salt.specks { @are_related(speck.at, @salt.grains[speck.grain].home) }

  // ## Pinches
  // Relatives never join, so there's just one way between any two, and a pinch parts them for good.
  claim @families.has_no_loops()
  claim every method {
    every a in 0..old @walls.size {
      every b in 0..old @walls.size {
        if (old self).are_parted(a, b) { @are_parted(a, b) }
      }
    }
  }
  // Whatever happens, a section that's pinched off from a grain stays so, and gets no more of its
  // salt.
  claim every method {
    every segment in 0..old @walls.size {
      every grain in 0..old @salt.grains.size {
        if (old self).is_pinched_from(segment, grain) {
          @is_pinched_from(segment, grain)
            and @salt_from(grain, segment) <= (old self).salt_from(grain, segment)
        }
      }
    }
  }
  // A section with no grain grows a length for each measure that it uses, and never gains one.
  claim every method except [join, pinch] {
    every segment in 0..old @walls.size {
      if (old self).is_cut_off(segment) {
        @is_cut_off(segment)
          and @volume_around(segment) + @salt_around(segment)
            == (old self).volume_around(segment) + (old self).salt_around(segment)
      }
    }
  }

  // ## Towers and their notes
  // A skin starts a tower, and any other segment is part of the one that it grew from, for good.
  claim every id, grain in @salt.grains { @towers[grain.home] == id }
  claim every segment, parent in @families.inlets {
    @towers[segment] == (if parent is some(from) { @towers[from] } else { @salt.built[segment] })
  }
  claim every segment, tower in @towers { @are_related(segment, @salt.grains[tower].home) }
  claim every method { @towers[..old @walls.size] == old @towers }
  // Only a prick, a pinch, a join or a stir is noted.
  claim every method except [prick, pinch, join, stir] { @notes[..old @notes.size] == old @notes }
  // Until a tower is joined, it has no relatives outside it, and no salt passes in or out.
  claim every segment, eldest in @families.sections {
    @may_share_salt(@towers[segment], @towers[eldest])
  }
  claim every segment, tower in @towers { @may_share_salt(tower, @salt.built[segment]) }

// What has ever happened to a tower.
pub data Notes {
  is_pricked: Bool = false,
  is_pinched: Bool = false,
  is_joined: Bool = false,
  is_stirred: Bool = false,
}

// What's left to chance about a new wall. Only scars make one thicker than any pressure.
pub data NewWall { thickness: Thickness, has_bubble: Bool = false }
  where thickness <= greatest_pressure

fn NewWall.formed_at(self, now: Size) -> Wall {
  Wall { thickness: @thickness, formed_at: now, has_bubble: @has_bubble }
}

pub fn Garden.new(solution: Solution = :normal) -> Garden { Garden { solution } }

// ## For the claims of several parts. Nothing below runs.

// Whether all of the tubes are as they were, but for the sections that `a` and `b` were in.
spec fn Garden.differs_only_around(self, a: Size, b: Size, earlier: Garden) -> Bool {
  every other in 0..earlier.walls.size {
    section = earlier.section_of(other)
    if section != earlier.section_of(a) and section != earlier.section_of(b) {
      @section_of(other) == section and @pressure_at(other) == earlier.pressure_at(other)
    }
  }
}

// Whether the same sections hold the limit as before, but for those that `a` and `b` were in.
spec fn Garden.weakens_only_around(self, a: Size, b: Size, earlier: Garden) -> Bool {
  every other in 0..earlier.walls.size {
    section = earlier.section_of(other)
    if section != earlier.section_of(a) and section != earlier.section_of(b) {
      @holds_the_limit(other) == earlier.holds_the_limit(other)
    }
  }
}
