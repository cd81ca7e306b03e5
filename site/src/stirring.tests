// What a stir does to a jar.
import ./columns { Column }
import ./garden { Garden }
import ./helpers { reading, rows_of, stifle, stir, tip_of, total_time, twenty_towers, undissolved }
import ./jar { Jar }
import ./means
import ./minerals { Mineral }
import ./readings { Readings, TubeReading }
import ./salt { Speck, Tally }
import ./solutions { Solution }
import ./tools { Tool }
import ./world { World }

const copper_is_spent = "That tower grew from copper, and its grain has all dissolved."
const pinched_off = "That part is pinched off from its grain. Stir below the clip."

fn expect_refused(edit world: World, segment: Size, notice: Str) {
  before = copy world.tubes.garden
  expect stir(edit world, segment) == notice
  expect world.tubes.garden == before
}

fn notes(world: World) -> List<Text> { rows_of(world).map(row => Column.notes.text_of(row)) }

// A lone Medium copper tower, at a moment when its grain reads just so.
fn tower_reading(tally: Tally) -> World {
  for seed in 0..40 {
    var world = World(Jar.fitting(1), seed)
    expect world.drop(:copper, 0, :medium)
    for _ in 0..1600 {
      world.step(0.05)
      if world.tubes.garden.salt.tally() == tally { return world }
    }
  }

  panic("no tower read so")
}

// A copper tower and a nickel one, which are towers 0 and 1, and have joined at their skins.
fn joined_towers() -> World {
  var world = World(Jar.fitting(1), 1)
  expect world.drop(:copper, 0, :medium)
  world.step(3)
  expect world.drop(:nickel, 4.5, :large)
  world.step(15)
  expect notes(world) == ["Joined", "Joined"]
  world
}

test "each stir dissolves ten measures in the touched segment, and changes no pressure or wall" {
  var world = tower_reading(Tally { undissolved: 53, in_tubes: 5, in_walls: 12 })
  (before, specks) = (reading(world, 11), copy world.tubes.garden.salt.specks)
  expect stir(edit world, 11) is none
  once = Tally { undissolved: 43, in_tubes: 15, in_walls: 12 }
  expect reading(world, 11) == TubeReading { ..before, dissolved: 15, salt: once }
  expect Readings.of(world, none).salt == once
  expect world.tubes.garden.salt.specks[..5] == specks
  expect world.tubes.garden.salt.specks[5..].all(speck => speck.at == 11)

  expect stir(edit world, 0) is none
  twice = Tally { undissolved: 33, in_tubes: 25, in_walls: 12 }
  expect reading(world, 11) == TubeReading { ..before, dissolved: 25, salt: twice }
  expect Readings.of(world, none).salt == twice
  expect world.tubes.garden.salt.specks[15..].all(speck => speck.at == 0)
  expect notes(world) == ["Stirred"]

  // They move on with the next hop.
  world.step(0.16)
  expect world.tubes.garden.salt.specks.last()?.at == 1
}

test "a stir dissolves all that's left if that's less than ten, and the next one says so" {
  var world = tower_reading(Tally { undissolved: 6, in_tubes: 13, in_walls: 51 })
  expect stir(edit world, 20) is none
  expect reading(world, 20).salt == Tally { undissolved: 0, in_tubes: 19, in_walls: 51 }
  expect_refused(edit world, 20, copper_is_spent)
}

test "a stirred tower isn't fair, and a fair one stays so if its stir dissolves nothing" {
  var world = World(Jar.fitting(1), each(0..4))
  for x in [F32(-25), 25] { expect world.drop(:copper, x, :medium) }
  world.step(12)
  (some(first), some(second)) = (world.tower_of(0), world.tower_of(1)) else panic("still sinking")
  expect stir(edit world, tip_of(world, second)) is none
  world.step(150)
  rows = rows_of(world)
  expect rows.all(row => row.state == :finished) and notes(world) == ["", "Stirred"]
  expect [first, second].all(
    tower => world.tubes.garden.towers.count(other => other == tower) == 70
  )
  expect means.lines(rows).map(line => line.listing()) == ["1"]

  expect_refused(edit world, tip_of(world, first), copper_is_spent)
  expect rows_of(world) == rows
}

test "a joined tower is stirred from its own grain, whichever salt built the touched wall" {
  var world = joined_towers()
  (before, dissolved) = (undissolved(world), reading(world, 0).dissolved)
  expect stir(edit world, tip_of(world, 0)) is none
  expect undissolved(world) == [before[0] - 10, before[1]]
  expect [0, 1].all(tower => reading(world, tip_of(world, tower)).dissolved == dissolved + 10)
  expect notes(world) == ["Joined Stirred", "Joined"]

  // With no salt of its own left, the copper tower goes on in nickel.
  while undissolved(world)[0] > 0 { expect stir(edit world, 0) is none }
  while reading(world, tip_of(world, 0)).mineral == :copper { world.step(0.05) }
  expect undissolved(world)[1] > 0
  expect_refused(edit world, tip_of(world, 0), copper_is_spent)
}

test "a stopped skin takes the salt, and stays stopped" {
  var world = World(Jar.fitting(1), each(0..4))
  expect world.drop(each(Mineral.all), 0, :large)
  stifle(edit world)
  (before, lengths) = (reading(world, 0), world.tubes.shapes.size)
  expect before.status == "Stopped" and before.dissolved == 3 and before.salt.undissolved > 10

  expect stir(edit world, 0) is none
  expect reading(world, 0).dissolved == 13 and reading(world, 0).status == "Stopped"
  world.step(60)
  expect reading(world, 0).dissolved == 13 and reading(world, 0).status == "Stopped"
  expect world.tubes.shapes.size == lengths
}

test "a pinched-off part can't be stirred, but its stump can" {
  var world = tower_reading(Tally { undissolved: 53, in_tubes: 5, in_walls: 12 })
  world.pinch(6)
  for segment in 6..12 { expect_refused(edit world, segment, pinched_off) }

  (below, above) = (reading(world, 5).dissolved, reading(world, 6).dissolved)
  expect stir(edit world, 5) is none
  expect reading(world, 5).dissolved == below + 10 and reading(world, 6).dissolved == above

  // It would be no use to stir below the clip now.
  for _ in 0..5 { expect stir(edit world, 5) is none }
  expect_refused(edit world, 11, copper_is_spent)
}

test "a pinched-off part can't be stirred even if it lives on another grain" {
  var tried = 0
  for seed in 0..10 {
    var world = World(Jar { half_width: 30 }, seed)
    expect world.drop(:iron, -3.2, :large) and world.drop(:iron, 3.2, :large)
    world.step(20)
    part = (world.tubes.garden.plumbing.joins.first() else continue).a
    world.pinch(part)
    expect not world.tubes.garden.is_cut_off(part) and undissolved(world).all(left => left > 0)
    expect_refused(edit world, part, pinched_off)
    tried += 1
  }

  expect tried > 0
}

// A slow model of the specks that a stir adds. The way down a tube ends at a skin or at a clip.
fn stirred_in(grown: Garden, segment: Size) -> List<Speck> {
  var below = segment
  while grown.plumbing.inlets[below] is some(inlet) { below = inlet }
  grain = grown.salt.grains.find_where(other => other.home == below) else return []
  measures = min(grown.salt.grains[grain].undissolved, 10)
  List.filled_by(measures, lane => Speck { grain, at: segment, came_from: segment, lane })
}

data Round { pinched: u8?, stirred: u8, twentieths_later: u8 }

test "after any pinches, a stir adds the model's specks or gives a notice, and does nothing else" (
  rounds: [Round; 6],
  solution: Solution,
  seed: u8,
) {
  set_time_limit(5m)
  var world = World(Jar { half_width: 30 }, seed, solution)
  expect world.drop(:copper, -3.2, :small) and world.drop(:iron, 3.2, :medium)
  world.step(12)
  for round in rounds {
    count = world.tubes.shapes.size
    if round.pinched is some(nth) { world.pinch(nth % count) }
    at = world.tubes.shapes[round.stirred % count].at
    before = copy world.tubes.garden
    added = stirred_in(before, tools.target(world.tubes, at) else panic("no tube"))
    expect (Tool.stir.apply(edit world, at) is none) == not added.is_empty()

    after = world.tubes.garden
    expect after.salt.specks == before.salt.specks + added and after.walls == before.walls
    expect every segment in 0..count { after.pressure_at(segment) == before.pressure_at(segment) }
    for id, grain in before.salt.grains {
      taken = added.count(speck => speck.grain == id)
      expect after.salt.grains[id].undissolved == grain.undissolved - taken
      expect after.notes[id].is_stirred == (before.notes[id].is_stirred or taken > 0)
    }

    world.step(F32(round.twentieths_later) / 20)
  }
}

test "on average, towers that are stirred take less time" {
  set_time_limit(5m)
  mineral = each(Mineral.all)
  expect total_time(twenty_towers(mineral, :medium, is_stirred: true))
    < total_time(twenty_towers(mineral, :medium))
}
