// Helpers for the tests of the rules. Those for the page are in page_tests/page.tests.
import ./jar { Jar }
import ./minerals { Mineral }
import ./readings { Readings, TubeReading }
import ./results { Results, Row }
import ./sizes { GrainSize }
import ./solutions { Solution }
import ./tools { Tool }
import ./towers
import ./tubes { Tubes }
import ./world { World }

// ## Gardens

// Every five seconds for a minute, pinches any new shoot from the oldest skins at its foot, and
// then waits for another minute.
pub fn stifle(edit world: World, skins: Int = 1) {
  for _ in 0..12 {
    world.step(5)
    for segment in 0..world.tubes.shapes.size {
      if world.tubes.garden.plumbing.inlets[segment] is some(from) and from < skins {
        world.pinch(segment)
      }
    }
  }

  world.step(60)
}

// A jar with one grain, whose skin is segment 0 and is hemmed in by its own shoots.
pub fn stifled_grain(mineral: Mineral, seed: Int) -> World {
  var world = World(Jar.fitting(1), seed)
  expect world.drop(mineral, 0)
  stifle(edit world)
  world
}

// Lets time pass for tubes that have no world around them.
pub fn run(edit grown: Tubes, seconds: Int) {
  for _ in 0..seconds * tubes.ticks_per_second { grown.tick() }
}

// Twenty jars, in each of which a lone grain has grown as far as it will. A stirred one is all
// dissolved as soon as it has a skin.
pub fn twenty_towers(
  mineral: Mineral,
  size: GrainSize,
  solution: Solution = :normal,
  is_stirred: Bool = false,
) -> List<World> {
  List.filled_by(20, seed => {
    var world = World(Jar.fitting(1), seed, solution)
    expect world.drop(mineral, 0, size)
    world.step(5)
    while is_stirred and undissolved(world)[0] > 0 { expect stir(edit world, 0) is none }
    while world.tubes.garden.is_growing_anywhere() { world.step(5) }
    world
  })
}

// Touches the middle of a segment with Stir, and returns any notice.
pub fn stir(edit world: World, segment: Size) -> Text? {
  at = world.tubes.shapes[segment].at
  expect tools.target(world.tubes, at) == segment
  Tool.stir.apply(edit world, at)
}

// ## What's there

pub fn reading(world: World, segment: Size) -> TubeReading {
  Readings.of(world, segment).tube else panic("no reading")
}

pub fn undissolved(world: World) -> List<Int> {
  world.tubes.garden.salt.grains.map(grain => Int(grain.undissolved))
}

pub fn tip_of(world: World, tower: Size) -> Size {
  world.tubes.garden.towers.find_last_where(other => other == tower) else panic("no such tower")
}

// The rows that Results would have for this jar alone.
pub fn rows_of(world: World) -> List<Row> {
  var results = Results()
  results.follow(world)
  results.rows
}

// The time that each jar's first tower has taken, added up, in tenths of a second.
pub fn total_time(jars: [World]) -> Int {
  jars.sum(world => towers.time(world.tubes.garden, 0).units)
}

// ## What people might do

// A touch anywhere with any tool, and the wait after it. Each test scales the numbers to its jar.
pub data Touch { tool: Tool, size: GrainSize, x: i8, height: u8, wait: u8 }

// Unlike a Touch, this never misses. `nth` goes round and round the segments, and `turn` is the
// direction that a prick comes from.
pub type Meddling = prick(nth: u8, turn: i8) | pinch(nth: u8) | drop(x: i8) | leave_alone
