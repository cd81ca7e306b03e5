// A row for each grain that a person has dropped, in this jar and the ones before it.
import fields
import ./garden { Notes }
import ./minerals { Mineral }
import ./sizes { GrainSize }
import ./solutions { Solution }
import ./towers { State, Tenths }
import ./world { World }

// `height` is in millimeters, and `time` in the jar's seconds.
pub data Row {
  number: Int,
  mineral: Mineral,
  size: GrainSize,
  measures: Int,
  solution: Solution,
  height: Int = 0,
  time: Tenths = 0,
  state: State = :sinking,
  notes: Notes = Notes {},
}

pub Row is fields.Fields

// The first `settled` rows are from jars that are gone.
pub type Results { pub readonly rows: List<Row> = [], pub readonly settled: Size = 0 }
  claim every nth, row in @rows { row.number == nth + 1 }
  // A row never changes once its jar is gone, and isn't left sinking or growing.
  claim @settled <= @rows.size
  claim every method {
    @settled >= old @settled and @rows[..old @settled] == (old @rows)[..old @settled]
  }
  claim every nth in 0..@settled { @rows[nth].state is :finished | :stopped | :poured_away }

pub fn Results.new() -> Results { Results {} }

// Brings the present jar's rows up to date.
pub fn Results.follow(edit self, world: World) {
  claim @settled == old @settled and @rows.size == @settled + world.samples.size
  claim every nth in 0..world.samples.size { @rows[@settled + nth].describes(world, nth) }

  @rows.truncate(@settled)
  if world.samples.is_empty() { return }
  grown = world.tubes.garden
  states = towers.states(grown)
  for nth, sample in world.samples {
    var row = Row {
      number: @settled + nth + 1,
      mineral: sample.mineral,
      size: sample.size,
      measures: sample.measures,
      solution: grown.solution,
    }

    if world.tower_of(nth) is some(tower) {
      row.height = world.tubes.heights[tower]
      row.time = towers.time(grown, tower)
      row.state = states[tower]
      row.notes = grown.notes[tower]
    }

    @rows.push(row)
  }
}

// Takes a last look at a jar that's about to go.
pub fn Results.pour_away(edit self, world: World) {
  claim @settled == @rows.size == old @settled + world.samples.size

  claim every nth in 0..world.samples.size {
    @rows[old @settled + nth].height == world.height_of(nth)
  }

  @follow(world)
  for nth in @settled..@rows.size {
    if @rows[nth].state is :sinking | :growing { @rows[nth].state = :poured_away }
  }

  @settled = @rows.size
}

// A Finished row with no note has a tower of one segment for each of the measures that it lists.
pub proof fn a_finished_row_is_all_built(row: Row, world: World, nth: Size) {
  require nth < world.samples.size and row.describes(world, nth)
  require row.state == :finished and row.notes == Notes {}
  claim world.tower_of(nth) is some(tower)
    and world.tubes.garden.towers.count(owner => owner == tower) == row.measures

  if world.tower_of(nth) is some(tower) {
    garden.an_unjoined_tower_is_its_own_salt(world.tubes.garden, tower)
  }
}

// Whether a row has the height, state and notes that one of a jar's samples has now.
spec fn Row.describes(self, world: World, nth: Size) -> Bool {
  grown = world.tubes.garden
  @measures == world.samples[nth].measures
    and @height == world.height_of(nth)
    and match world.tower_of(nth) {
      some(tower) => @notes == grown.notes[tower]
        and @state == towers.state_among(grown, tower, grown.walls.size)
      none => @notes == Notes {} and @state == :sinking
    }
}
