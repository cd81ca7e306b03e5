// Where every grain's salt is. It's counted in whole measures, and one measure builds the wall of
// one segment of tube.

pub type Measures = Int where 1 <= it <= 1000

// `home` is the segment that's the grain's own skin, and `total` is the salt that it began with.
pub data Grain { home: Size, total: Measures, undissolved: Size }

// One dissolved measure of a grain's salt, with the segment that it's in and the one before that.
// Those from one stir each have their own `lane`, which only says where they're drawn.
pub data Speck { grain: Size, at: Size, came_from: Size, lane: Size = 0 }

// `built` has an item for each segment, which is the grain whose salt is in its wall.
pub type Salt {
  pub readonly grains: List<Grain> = [],
  pub readonly specks: List<Speck> = [],
  pub readonly built: List<Size> = [],
}
  // Each grain's salt is either undissolved, inside the tubes or built into walls.
  claim every id, grain in @grains {
    grain.total
      == grain.undissolved
        + @specks.count(speck => speck.grain == id)
        + @built.count(owner => owner == id)
  }
  claim @grains.sum(grain => grain.total)
    == @grains.sum(grain => grain.undissolved) + @specks.size + @built.size
  // There's no salt from anywhere else, and none outside the tubes.
  claim every speck in @specks { speck.grain < @grains.size and speck.at < @built.size }
  claim every owner in @built { owner < @grains.size }
  claim every grain in @grains { grain.home < @built.size }
  claim every method { @follows(old self) }

// Salt only goes one way. Each grain keeps its place and the total that it began with, none of its
// salt turns back into crystal, and what's in a wall stays in that wall.
pub spec fn Salt.follows(self, earlier: Salt) -> Bool {
  @grains.size >= earlier.grains.size
    and @built.size >= earlier.built.size
    and (every id, was in earlier.grains {
      @grains[id].home == was.home
        and @grains[id].total == was.total
        and @grains[id].undissolved <= was.undissolved
    })
    and (every segment, owner in earlier.built { @built[segment] == owner })
}

// All the salt that the grains began with.
pub spec fn Salt.total(self) -> Int { @grains.sum(grain => grain.total) }

pub data Tally { undissolved: Int, in_tubes: Int, in_walls: Int }

pub fn Salt.new() -> Salt { Salt {} }

pub fn Salt.tally_of(self, grain: Size) -> Tally {
  require grain < @grains.size
  claim result.undissolved + result.in_tubes + result.in_walls == @grains[grain].total
  claim result.undissolved == @grains[grain].undissolved
  claim result.in_walls == @built.count(owner => owner == grain)

  Tally {
    undissolved: @grains[grain].undissolved,
    in_tubes: @specks.count(speck => speck.grain == grain),
    in_walls: @built.count(owner => owner == grain),
  }
}

// The same for all of the grains together.
pub fn Salt.tally(self) -> Tally {
  claim result.undissolved + result.in_tubes + result.in_walls == @grains.sum(grain => grain.total)
  claim result.in_tubes == @specks.size and result.in_walls == @built.size

  Tally {
    undissolved: @grains.sum(grain => grain.undissolved),
    in_tubes: @specks.size,
    in_walls: @built.size,
  }
}

// A new grain spends its first measure on its skin, which is the next segment.
pub fn Salt.add_grain(edit self, total: Measures) {
  @grains.push(Grain { home: @built.size, total, undissolved: total - 1 })
  @built.push(@grains.size - 1)
}

// Dissolves a measure into the grain's own segment, if it has any left.
pub fn Salt.dissolve(edit self, grain: Size) {
  require grain < @grains.size

  if @grains[grain].undissolved == 0 { return }
  @grains[grain].undissolved -= 1
  home = @grains[grain].home
  @specks.push(Speck { grain, at: home, came_from: home })
}

// Dissolves several measures of a grain at once, into any segment.
pub fn Salt.stir_in(edit self, grain: Size, measures: Size, at: Size) {
  require grain < @grains.size and measures <= @grains[grain].undissolved and at < @built.size

  @grains[grain].undissolved -= measures
  @specks.append(List.filled_by(measures, lane => Speck { grain, at, came_from: at, lane }))
}

pub fn Salt.carry(edit self, speck: Size, to: Size) {
  require speck < @specks.size and to < @built.size

  @specks[speck] = Speck { ..@specks[speck], at: to, came_from: @specks[speck].at }
}

// Turns a speck into the wall of the next segment.
pub fn Salt.build(edit self, speck: Size) {
  require speck < @specks.size

  @built.push(@specks.remove(speck).grain)
}
