// What a stir does to a jar.
import ./helpers { stifle }
import ./jar { Jar }
import ./minerals { Mineral }
import ./readings { Probe, Readings }
import ./salt { Tally }
import ./tools { Tool }
import ./towers { Tenths }
import ./world { World }

const copper_is_spent = "That tower grew from copper, and its grain has all dissolved."
const pinched_off = "That part is pinched off from its grain. Stir below the clip."

// Touches the middle of a segment with the stirrer, and returns any notice.
fn stir(edit world: World, segment: Size) -> Text? {
  at = world.tubes.shapes[segment].at
  expect tools.target(world.tubes, at) == segment
  Tool.stirrer.apply(edit world, at)
}

fn expect_refused(edit world: World, segment: Size, notice: Str) {
  before = copy world.tubes.garden
  expect stir(edit world, segment) == notice
  expect world.tubes.garden == before
}

fn reading(world: World, segment: Size) -> Probe {
  Readings.of(world, segment).probe else panic("no reading")
}

fn undissolved(world: World) -> List<Int> {
  world.tubes.garden.salt.grains.map(grain => Int(grain.undissolved))
}

fn tip_of(world: World, tower: Size) -> Size {
  world.tubes.garden.towers.find_last_where(other => other == tower) else panic("no such tower")
}

// A lone Medium copper tower, at a moment when its grain reads just so.
fn tower_reading(tally: Tally) -> World {
  for seed in 0..40 {
    var world = World(Jar.fitting(1), seed)
    expect world.drop(:copper, 0, :medium)
    for _ in 0..1600 {
      world.step(0.05)
      if world.tubes.garden.salt.tally() == tally { return world }
    }
  }

  panic("no tower read so")
}

// A copper tower and a nickel one, which are towers 0 and 1, and have joined at their skins.
fn joined_towers() -> World {
  var world = World(Jar.fitting(1), 1)
  expect world.drop(:copper, 0, :medium)
  world.step(3)
  expect world.drop(:nickel, 4.5, :large)
  world.step(15)
  expect world.tubes.garden.notes.all(notes => notes.is_joined)
  world
}

test "each stir dissolves ten measures in the touched segment, and changes no pressure or wall" {
  var world = tower_reading(Tally { undissolved: 53, in_tubes: 5, in_walls: 12 })
  (before, motes) = (reading(world, 11), copy world.tubes.garden.salt.motes)
  expect stir(edit world, 11) is none
  once = Tally { undissolved: 43, in_tubes: 15, in_walls: 12 }
  expect reading(world, 11) == Probe { ..before, dissolved: 15, salt: once }
  expect Readings.of(world, none).salt == once
  expect world.tubes.garden.salt.motes[..5] == motes
  expect world.tubes.garden.salt.motes[5..].all(mote => mote.at == 11)

  expect stir(edit world, 0) is none
  twice = Tally { undissolved: 33, in_tubes: 25, in_walls: 12 }
  expect reading(world, 11) == Probe { ..before, dissolved: 25, salt: twice }
  expect Readings.of(world, none).salt == twice
  expect world.tubes.garden.salt.motes[15..].all(mote => mote.at == 0)

  // They move on with the next hop.
  world.step(0.16)
  expect world.tubes.garden.salt.motes.last()?.at == 1
}

test "a stir dissolves all that's left if that's less than ten, and the next one says so" {
  var world = tower_reading(Tally { undissolved: 6, in_tubes: 13, in_walls: 51 })
  expect stir(edit world, 20) is none
  expect reading(world, 20).salt == Tally { undissolved: 0, in_tubes: 19, in_walls: 51 }
  expect_refused(edit world, 20, copper_is_spent)
}

test "a joined tower is stirred from its own grain, whichever salt built the touched wall" {
  var world = joined_towers()
  (before, dissolved) = (undissolved(world), reading(world, 0).dissolved)
  expect stir(edit world, tip_of(world, 0)) is none
  expect undissolved(world) == [before[0] - 10, before[1]]
  expect [0, 1].all(tower => reading(world, tip_of(world, tower)).dissolved == dissolved + 10)

  // With no salt of its own left, the copper tower goes on in nickel.
  while undissolved(world)[0] > 0 { expect stir(edit world, 0) is none }
  while reading(world, tip_of(world, 0)).mineral == :copper { world.step(0.05) }
  expect undissolved(world)[1] > 0
  expect_refused(edit world, tip_of(world, 0), copper_is_spent)
}

test "a stopped skin takes the salt, and stays stopped" {
  var world = World(Jar.fitting(1), each(0..4))
  expect world.drop(each(Mineral.all), 0, :large)
  stifle(edit world)
  (before, lengths) = (reading(world, 0), world.tubes.shapes.size)
  expect before.status == "Stopped" and before.dissolved == 3 and before.salt.undissolved > 10

  expect stir(edit world, 0) is none
  expect reading(world, 0).dissolved == 13 and reading(world, 0).status == "Stopped"
  world.step(60)
  expect reading(world, 0).dissolved == 13 and reading(world, 0).status == "Stopped"
  expect world.tubes.shapes.size == lengths
}

test "a pinched-off part can't be stirred, but its stump can" {
  var world = tower_reading(Tally { undissolved: 53, in_tubes: 5, in_walls: 12 })
  world.pinch(6)
  for segment in 6..12 { expect_refused(edit world, segment, pinched_off) }

  (below, above) = (reading(world, 5).dissolved, reading(world, 6).dissolved)
  expect stir(edit world, 5) is none
  expect reading(world, 5).dissolved == below + 10 and reading(world, 6).dissolved == above

  // It would be no use to stir below the clip now.
  for _ in 0..5 { expect stir(edit world, 5) is none }
  expect_refused(edit world, 11, copper_is_spent)
}

test "a pinched-off part can't be stirred even if it lives on another grain" {
  var tried = 0
  for seed in 0..10 {
    var world = World(Jar { half_width: 30 }, seed)
    expect world.drop(:iron, -3.2, :large) and world.drop(:iron, 3.2, :large)
    world.step(20)
    part = (world.tubes.garden.plumbing.joins.first() else continue).a
    world.pinch(part)
    expect not world.tubes.garden.is_cut_off(part) and undissolved(world).all(left => left > 0)
    expect_refused(edit world, part, pinched_off)
    tried += 1
  }

  expect tried > 0
}

// The times of 20 lone Medium towers, added up.
fn twenty_times(mineral: Mineral, is_stirred: Bool) -> Tenths {
  var times: Tenths = 0
  for seed in 0..20 {
    var world = World(Jar.fitting(1), seed)
    expect world.drop(mineral, 0, :medium)
    world.step(5)
    while is_stirred and undissolved(world)[0] > 0 { expect stir(edit world, 0) is none }
    while world.tubes.garden.is_growing_anywhere() { world.step(5) }
    times += towers.time(world.tubes.garden, 0)
  }

  times
}

test "on average, towers that are stirred take less time" {
  set_time_limit(5m)
  mineral = each(Mineral.all)
  expect twenty_times(mineral, true) < twenty_times(mineral, false)
}
