// A stir dissolves more of a tower's own grain.
part of garden

pub const measures_per_stir = 10

// Dissolves some of a tower's grain into one of its segments, however much is dissolved already.
// A part that's pinched off from that grain gets none.
pub fn Garden.stir(edit self, segment: Size) {
  require segment < @walls.size
  spec due = (old self).due_from_a_stir(segment)
  claim @has_stirred_in(due, segment, old self)
  claim if due == 0 { identical(self, old self) }

  // What it adds to the tubes is just what it takes from the grains, and no tube is the better or
  // the worse off for salt to build with.
  claim @salt.specks.size - old @salt.specks.size
    == old @salt.grains.sum(grain => grain.undissolved)
      - @salt.grains.sum(grain => grain.undissolved)
  claim every other in 0..@walls.size { @has_salt_left(other) == (old self).has_salt_left(other) }

  tower = @towers[segment]
  measures = min(measures_per_stir, @salt.grains[tower].undissolved)
  if measures == 0 or not @reaches_its_grain(segment) { return }
  @salt.stir_in(tower, measures, segment)
  @notes[tower].is_stirred = true
}

// ## For the claims alone. Nothing below runs.

// How many measures a stir should dissolve in a segment.
pub spec fn Garden.due_from_a_stir(self, segment: Size) -> Int {
  tower = @towers[segment]
  if @is_pinched_from(segment, tower) { 0 } else { min(10, @salt.grains[tower].undissolved) }
}

// Whether this many measures have gone from a tower's own grain into one of its segments, and been
// noted on that tower alone, with all other salt and every wall and pressure as they were.
pub spec fn Garden.has_stirred_in(self, measures: Int, segment: Size, earlier: Garden) -> Bool {
  (tower, count) = (earlier.towers[segment], earlier.salt.specks.size)
  @salt.specks.size == count + measures
    and @salt.specks[..count] == earlier.salt.specks
    and (every speck in @salt.specks[count..] { speck.grain == tower and speck.at == segment })
    and @salt.grains.size == earlier.salt.grains.size
    and (every id, was in earlier.salt.grains {
      @salt.grains[id].undissolved == was.undissolved - (if id == tower { measures } else { 0 })
    })
    and (every id, was in earlier.notes {
      @notes[id] == Notes { ..was, is_stirred: was.is_stirred or (id == tower and measures > 0) }
    })
    and @walls == earlier.walls
    and (every other in 0..@walls.size { @pressure_at(other) == earlier.pressure_at(other) })
}
