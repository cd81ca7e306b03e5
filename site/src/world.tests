import ./readings { Readings }

test "a bubble that gets away rises to the surface, and in the end the water is still" {
  var world = World(Jar { half_width: 30 }, 1), has_seen_one_rise = false
  expect world.drop(:iron, 0)
  for _ in 0..150 {
    world.step(1)
    if world.effects.any(
      effect => effect.motion == :rise and effect.sprite().at.y < effect.source.at.y - 10
    ) {
      has_seen_one_rise = true
    }
  }

  expect has_seen_one_rise and world.effects.is_empty()
  expect world.looks.all(look => look.strain < 0.01)
}

// ## Grains that are dropped on one spot

// A new jar, 30 seconds after the first of some grains that came `seconds_apart`.
fn after_tapping(grains: [(Mineral, F32)], seconds_apart: F32, seed: Int) -> World {
  var world = World(Jar.fitting(1), seed)
  for (mineral, x) in grains {
    expect world.drop(mineral, x)
    world.step(seconds_apart)
  }

  world.step(30 - F32(world.time))
  world
}

fn on_one_spot(count: Size, mineral: Mineral, x: F32) -> List<(Mineral, F32)> {
  List.filled(count, (mineral, x))
}

// Whether a grain's skin opens into a tube, and not just into other skins.
fn has_tube(grown: Tubes, skin: Size) -> Bool {
  any segment, shape in grown.shapes {
    shape.parent is not none and grown.garden.section_of(segment) == grown.garden.section_of(skin)
  }
}

fn grains_with_tubes(world: World) -> Int {
  world.tubes.garden.salt.grains.count(grain => has_tube(world.tubes, grain.home))
}

fn percent_in_walls(world: World) -> Int {
  salt = world.tubes.garden.salt
  salt.tally().in_walls * 100 / salt.grains.sum(grain => grain.total)
}

test "four quick grains of any salt all grow, and build their salt into walls" {
  var world = after_tapping(on_one_spot(4, each(Mineral.all), 0), 0.3, each(0..4))
  expect grains_with_tubes(world) == 4
  world.step(570)
  expect percent_in_walls(world) >= 90
}

test "ten quick grains are all counted, and all grow" {
  var world = after_tapping(on_one_spot(10, :copper, 0), 0.25, each(0..4))
  expect Readings.of(world, none).grains == 10 and grains_with_tubes(world) == 10
  world.step(270)
  expect percent_in_walls(world) >= 90
}

test "grains that are dropped during a pause all grow" {
  expect grains_with_tubes(after_tapping(on_one_spot(6, :iron, 12), 0, each(0..20))) == 6
}

test "mixed grains from a wobbling pointer all grow" {
  grains: List<(Mineral, F32)> = [
    (:copper, 0), (:iron, 0.8), (:nickel, -0.5), (:cobalt, 0.3), (:calcium, -1), (:iron, 2.4),
  ]
  expect grains_with_tubes(after_tapping(grains, 0.3, each(0..20))) == 6
}

test "quick grains against the glass stay inside it, and all grow" {
  glass_x = Jar.fitting(1).half_width
  world = after_tapping(on_one_spot(6, :nickel, each(-glass_x, glass_x)), 0.3, each(0..10))
  expect world.tubes.shapes.all(shape => shape.at.x.abs() + shape.radius <= glass_x)
  expect grains_with_tubes(world) == 6
}

test "a grain on clear sand lands under the touch, and builds all of its salt into a tower" {
  var world = after_tapping(on_one_spot(1, :calcium, 12), 0, each(0..4))
  world.step(120)
  expect world.tubes.shapes[0].at.x == 12 and percent_in_walls(world) == 100
  expect world.tubes.shapes.any(shape => shape.at.y < -35)
}
