import shading { direction }
import ./helpers { Meddling, reading, stifle, stifled_grain, stir, tip_of, undissolved }
import ./jar { Jar }
import ./tubes

fn every_reading(grown: Tubes) -> List<TubeReading> {
  List.filled_by(grown.shapes.size, segment => read_tube(grown, segment))
}

test "a reading says whether a tube is alone, joined, pinched off or spent" {
  var grown = Tubes(Jar { half_width: 30 }, 1)
  grown.plant(:iron, -20, 0, 30)
  grown.plant(:copper, 10, 0, 30)
  grown.plant(:nickel, 14, 0, 30)
  for _ in 0..100 { grown.tick() }
  grown.pinch(3)
  expect [0, 1, 3].map(segment => status(grown, segment))
    == ["Drawing in water", "2 grains joined", "Pinched off"]
  expect read_tube(grown, 1).pressure == read_tube(grown, 2).pressure

  for _ in 0..2000 { grown.tick() }
  expect status(grown, 0) == "No salt inside"
}

test "a skin whose shoots have all been pinched reads as stopped, with salt left" {
  world = stifled_grain(each(Mineral.all), each(0..4))
  found = read_tube(world.tubes, 0)
  expect found.pressure == 2400 and found.salt.undissolved > 0
  expect found.status == "Stopped" and found.is_stopped
}

test "a lone grain that builds all of its salt into a tower never reads as stopped" {
  var grown = Tubes(Jar { half_width: 30 }, each(1, 2, 3))
  grown.plant(each(Mineral.all), 0, 0, 120)
  for _ in 0..150 * tubes.ticks_per_second {
    grown.tick()
    expect status(grown, 0) is "Drawing in water" | "No salt inside"
  }

  expect grown.shapes.size == 120 and status(grown, 0) == "No salt inside"
  expect every_reading(grown).all(found => found.dissolved == 0)
}

test "a pinched-off part reads its own salt, and may be too narrow to use it all" {
  var grown = Tubes(Jar { half_width: 30 }, 8)
  grown.plant(:iron, 0, 0, 110)
  for _ in 0..580 { grown.tick() }
  expect every_reading(grown).all(found => found.dissolved == 12)

  grown.pinch(35)
  lengths = grown.garden.plumbing.sections.count(section => section == 35)
  for segment, found in every_reading(grown) {
    expect found.dissolved == (if grown.garden.section_of(segment) == 35 { 5 } else { 7 })
    expect found.salt.in_tubes == 12
  }

  for _ in 0..1200 { grown.tick() }
  above = every_reading(grown).filter(found => found.status == "Pinched off · Stopped")
  expect above.size == lengths + 3
  expect above.all(found => found.is_stopped and found.pressure == 2400 and found.dissolved == 2)
}

test "joined tubes read the salt of both of their grains" {
  for seed in 0..20 {
    var grown = Tubes(Jar { half_width: 30 }, seed)
    grown.plant(:copper, 10, 0, 80)
    grown.plant(:nickel, 14, 0, 80)
    for _ in 0..2000 {
      grown.tick()
      if [0, 1].map(grain => grown.garden.salt.tally_of(grain).in_tubes) != [6, 9] { continue }
      expect every_reading(grown)
        .all(found => found.status == "2 grains joined" and found.dissolved == 15)
      return
    }
  }

  panic("they never had 6 and 9 measures")
}

test "joined grains that stop read as both" {
  var world = World(Jar.fitting(1), 1)
  expect world.drop(:copper, 0) and world.drop(:iron, 4.5)
  stifle(edit world, skins: 2)
  expect [0, 1].all(skin => status(world.tubes, skin) == "2 grains joined · Stopped")
}

// Whether a section has dissolved salt, a pressure of 2,400, and no wall that holds less.
fn should_be_stopped(grown: Tubes, section: Size) -> Bool {
  (garden, sections) = (grown.garden, grown.garden.plumbing.sections)
  var weakest = Int.max_value()
  for segment, wall in garden.walls {
    if sections[segment] == section { weakest = min(weakest, wall.strength(garden.now)) }
  }

  garden.salt.specks.any(speck => sections[speck.at] == section)
    and garden.pressure_at(section) == 2400
    and weakest >= 2400
}

test "whatever people do, just the stopped sections read so, and the sections' salt adds up" (
  meddlings: [Meddling; 6],
  mineral: Mineral,
  seed: u8,
) {
  set_time_limit(120s)
  var world = stifled_grain(mineral, seed)
  for meddling in meddlings {
    count = world.tubes.shapes.size
    match meddling {
      :prick(nth, turn) => {
        world.prick(nth % count, world.tubes.shapes[nth % count].at + direction(F32(turn)))
      }
      :pinch(nth) => world.pinch(nth % count)
      :drop(x) => expect world.drop(:iron, F32(x) / 16)
      :leave_alone => {}
    }

    for _ in 0..12 {
      found = every_reading(world.tubes)
      var dissolved = 0
      for segment, section in world.tubes.garden.plumbing.sections {
        expect found[segment].status.contains("Stopped") == should_be_stopped(world.tubes, section)
        expect found[segment].dissolved == found[section].dissolved
        if segment == section { dissolved += found[segment].dissolved }
      }

      expect dissolved == Readings.of(world, none).salt.in_tubes
      world.step(0.7)
    }
  }
}

test "where tubes have joined, a reading names its wall's salt, and reads its own tower's grain" {
  var grown = Tubes(Jar { half_width: 30 }, 1)
  grown.plant(:copper, 10, 0, 30)
  grown.plant(:nickel, 14, 0, 45)
  for _ in 0..2000 { grown.tick() }
  read = every_reading(grown)
  expect read.any(found => found.mineral != found.grain)
  for tower, (mineral, total) in [(Mineral.copper, 30), (:nickel, 45)] {
    expect read.count(found => found.mineral == mineral) == total
    for segment, found in read {
      if grown.garden.towers[segment] != tower { continue }
      expect found.grain == mineral
      expect found.salt == Tally { undissolved: 0, in_tubes: 0, in_walls: total }
    }
  }
}

// A Small copper tower that has been stirred to its end, and has since built its tip of the salt of
// a Large nickel grain, which has some left. They're towers 0 and 1.
fn copper_tipped_with_nickel() -> World {
  for seed in 0..20 {
    var world = World(Jar.fitting(1), seed)
    expect world.drop(:copper, 0, :small)
    world.step(1)
    expect world.drop(:nickel, 5, :large)
    world.step(8)
    while undissolved(world)[0] > 0 { expect stir(edit world, 0) is none }
    for _ in 0..20 {
      world.step(0.5)
      if reading(world, tip_of(world, 0)).mineral == :nickel and undissolved(world)[1] >= 10 {
        return world
      }
    }
  }

  panic("no copper tower went on in nickel")
}

test "a wall that's built of a neighbor's salt reads the grain that its own tower is stirred from" {
  var world = copper_tipped_with_nickel()
  found = reading(world, tip_of(world, 0))
  expect found.number == 1 and found.salt.undissolved == 0
  expect found.salt.in_tubes + found.salt.in_walls == 40

  before = reading(world, tip_of(world, 1)).salt
  expect before.undissolved + before.in_tubes + before.in_walls == 100
  expect stir(edit world, tip_of(world, 1)) is none
  expect reading(world, tip_of(world, 1)).salt.undissolved == before.undissolved - 10
}

test "a grain's salt counts as undissolved from the moment that it's dropped" {
  var world = World(Jar.fitting(1), 1)
  for _ in 0..10 { expect world.drop(:copper, 0) }
  dropped = world.drops.falling.sum(drop => drop.total)
  expect Readings.of(world, none).salt == Tally { undissolved: dropped, in_tubes: 0, in_walls: 0 }

  var has_seen_some_landed = false
  for _ in 0..400 {
    world.step(0.02)
    shown = Readings.of(world, none)
    expect shown.grains == 10
    expect shown.salt.undissolved + shown.salt.in_tubes + shown.salt.in_walls == dropped
    if 0 < world.drops.falling.size < 10 { has_seen_some_landed = true }
  }

  expect has_seen_some_landed and world.drops.falling.is_empty()
}

test "a wall's bars fit, and are in proportion to their figures at any size" (
  pressure: u32,
  strength: u32,
) {
  bars = wall_bars(pressure, strength)
  expect 0 <= bars.pressure <= 100 and 0 <= bars.strength <= 100
  expect (bars.pressure > 0) == (pressure > 0) and (bars.strength > 0) == (strength > 0)
  if strength > 0 {
    ratio = F64(pressure) / F64(strength)
    expect (bars.pressure / bars.strength - ratio).abs() <= ratio * 1e-9
  }
}

test "the bars' scale only stretches for a figure that wouldn't fit" {
  expect wall_bars(600, 1200) == WallBars { pressure: 40, strength: 80 }
  expect wall_bars(2400, 1200) == WallBars { pressure: 100, strength: 50 }
  strong = wall_bars(2400, 2840)
  expect strong.pressure.round() == 85 and strong.strength == 100
}
