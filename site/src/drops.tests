import ./readings { Readings }
import ./solutions { Solution }
import ./tubes { Tubes }
import ./world { World }

// ## Where a grain lands, and what it holds

test "a grain lands at the front if there's space, and otherwise further back" {
  var drops = Drops(Jar { half_width: 30 }, 1)
  places: List<F32> = [0, 3, 10, 1, 500]
  for x in places { expect drops.add(:iron, x) }
  expect drops.spots.map(spot => spot.tier) == [0, 1, 0, 2, 0] and drops.spots[4].x == 23.5
}

test "a grain only goes behind another that it would have landed on" (touches: [i8; 16]) {
  var drops = Drops(Jar { half_width: 28 }, 1)
  for nth, touch in touches {
    x = F32(touch) / 6
    expect drops.add(:iron, x)
    expect every tier in 0..drops.spots[nth].tier {
      drops.spots[..nth].any(taken => taken.tier == tier and (taken.x - x).abs() < 4)
    }
  }
}

test "a full jar takes no more, and every grain that it took lands once" {
  var drops = Drops(Jar { half_width: 30 }, 1), taken = 0, landed = 0
  for _ in 0..25 { taken += Int(drops.add(:iron, 0)) }
  for _ in 0..40 { landed += drops.step(0.1).size }
  expect taken == 18 and landed == 18
}

test "a grain with no clear sand under it settles beside the others, as near as it can" {
  var drops = Drops(Jar { half_width: 30 }, 1)
  for _ in 0..10 { expect drops.add(:iron, 0) }
  expect drops.spots.map(spot => spot.x) == [0, 0, 0, -4.1, 4.1, -4.1, 4.1, -4.1, 4.1, -8.2]
}

test "the jar's own grain finds clear sand, even if people have covered the tier whose turn it is" {
  var drops = Drops(Jar { half_width: 30 }, each(0..20))
  for nth in 0..6 { expect drops.add(:iron, F32(nth) * 7.9 - 19.75) }
  drops.sprinkle(:copper)
  expect drops.spots.map(spot => spot.tier) == [0, 0, 0, 0, 0, 0, 1]
}

test "a jar of any size has sand for its last grain, even if the others waste all that they can" {
  capacity = each(16..=40)
  var drops = Drops(Jar { half_width: max(F32(capacity) / 0.6 + 0.001, 28) }, 1)
  gap = each(room_to_grow * 2, room_to_grow + sidestep) - 0.01
  for nth in 0..capacity - 1 {
    x = (F32(nth / jar.tier_count) + 0.5) * gap - drops.reach()
    expect drops.release(:iron, Spot { x, tier: nth % jar.tier_count })
  }

  expect drops.add(:iron, -100) and not drops.add(:iron, 100)
}

// Follows the one grain that's falling, and returns each place where it's seen.
fn watch_it_fall(edit drops: Drops) -> List<Vec2> {
  var path = List<Vec2>()
  while not drops.falling.is_empty() {
    path.push(drops.falling[0].at())
    for drop in drops.step(0.016) { path.push(shapes.resting_place(drop.spot.x, drop.spot.tier)) }
  }

  path
}

test "a grain is seen all the way from the touch to its spot, and only moves aside if it has to" (
  touches: [i8; 16],
  middle: i8,
  spread: u8,
) {
  var drops = Drops(Jar { half_width: 28 }, 1)
  for touch in touches {
    x = clamp(F32(middle) / 5 + F32(touch) * F32(spread) / 1000, -21.5, 21.5)
    is_clear = any tier in 0..jar.tier_count {
      drops.spots.all(taken => taken.tier != tier or (taken.x - x).abs() >= 4)
    }

    expect drops.add(:iron, x)
    path = watch_it_fall(edit drops)
    expect (path[0].x - x).abs() < 0.001 and (path[path.size - 1].x == x) == is_clear
    expect every frame in 1..path.size { (path[frame].x - path[frame - 1].x).abs() < 0.5 }
    expect path.all(at => at.x.abs() + shapes.skin_radius < 28)
  }
}

test "a set size holds just that much, and Any holds 50 to 110, plus 20 for each tier back" {
  (size, measures) = each((GrainSize.small, 40), (:medium, 70), (:large, 100))
  var drops = Drops(Jar { half_width: 30 }, each(0..5))
  for _ in 0..3 { expect drops.add(:iron, 0, size) }
  for _ in 0..3 { expect drops.add(:iron, 10) }
  for _ in 0..3 { drops.sprinkle(:iron) }
  expect drops.falling[..3].map(drop => (Int(drop.spot.tier), Int(drop.total)))
    == [(0, measures), (1, measures), (2, measures)]
  expect drops.falling[3..].all(drop => 50 <= drop.total - drop.spot.tier * 20 <= 110)
}

// ## Grains that are dropped side by side

test "two grains that are dropped side by side usually join" {
  gap = F32(each(4, 5, 6, 7))
  var joined = 0
  for seed in 0..10 {
    var world = World(Jar.fitting(1), seed)
    expect world.drop(:copper, 0) and world.drop(:iron, gap)
    world.step(120)
    joined += world.tubes.garden.plumbing.joins.size
  }

  expect joined > 5
}

// ## Grains that are dropped on one spot

// A new jar, 30 seconds after the first of some grains that came `seconds_apart`.
fn after_tapping(grains: [(Mineral, F32)], seconds_apart: F32, seed: Int) -> World {
  var world = World(Jar.fitting(1), seed)
  for (mineral, x) in grains {
    expect world.drop(mineral, x)
    world.step(seconds_apart)
  }

  world.step(30 - F32(world.time))
  world
}

fn on_one_spot(count: Size, mineral: Mineral, x: F32) -> List<(Mineral, F32)> {
  List.filled(count, (mineral, x))
}

// Whether a grain's skin opens into a tube, and not just into other skins.
fn has_tube(grown: Tubes, skin: Size) -> Bool {
  any segment, shape in grown.shapes {
    shape.parent is not none and grown.garden.section_of(segment) == grown.garden.section_of(skin)
  }
}

fn grains_with_tubes(world: World) -> Int {
  world.tubes.garden.salt.grains.count(grain => has_tube(world.tubes, grain.home))
}

fn percent_in_walls(world: World) -> Int {
  salt = world.tubes.garden.salt
  salt.tally().in_walls * 100 / salt.grains.sum(grain => grain.total)
}

test "four quick grains of any salt all grow, and build their salt into walls" {
  var world = after_tapping(on_one_spot(4, each(Mineral.all), 0), 0.3, each(0..4))
  expect grains_with_tubes(world) == 4
  world.step(570)
  expect percent_in_walls(world) >= 90
}

test "ten quick grains are all counted, and all grow" {
  var world = after_tapping(on_one_spot(10, :copper, 0), 0.25, each(0..4))
  expect Readings.of(world, none).grains == 10 and grains_with_tubes(world) == 10
  world.step(270)
  expect percent_in_walls(world) >= 90
}

test "grains that are dropped during a pause all grow" {
  expect grains_with_tubes(after_tapping(on_one_spot(6, :iron, 12), 0, each(0..20))) == 6
}

test "mixed grains from a wobbling pointer all grow" {
  grains: List<(Mineral, F32)> = [
    (:copper, 0), (:iron, 0.8), (:nickel, -0.5), (:cobalt, 0.3), (:calcium, -1), (:iron, 2.4),
  ]
  expect grains_with_tubes(after_tapping(grains, 0.3, each(0..20))) == 6
}

test "quick grains against the glass stay inside it, and all grow" {
  glass_x = Jar.fitting(1).half_width
  world = after_tapping(on_one_spot(6, :nickel, each(-glass_x, glass_x)), 0.3, each(0..10))
  expect world.tubes.shapes.all(shape => shape.at.x.abs() + shape.radius <= glass_x)
  expect grains_with_tubes(world) == 6
}

test "a grain on clear sand lands under the touch, and builds all of its salt into a tower" {
  var world = after_tapping(on_one_spot(1, :calcium, 12), 0, each(0..4))
  world.step(120)
  expect world.tubes.shapes[0].at.x == 12 and percent_in_walls(world) == 100
  expect world.tubes.shapes.any(shape => shape.at.y < -35)
}

// Some taps around one place, and then a rest. `place` runs from one side's glass to the other's.
data Flurry { mineral: Mineral, taps: u8, place: i8, wobble: u8, hundredths_apart: u8, rest: u8 }

// Whether a tube of its own tier passes just over a grain's skin.
fn is_roofed(grown: Tubes, skin: Size) -> Bool {
  (overhead, tier) = (grown.shapes[skin].at - vec2(0, 5), grown.shapes[skin].tier)
  grown.shapes.any(
    tube => tube.parent is not none and tube.tier == tier and tube.gap_to(overhead) < 2
  )
}

test "however grains are dropped, each one with open water above it soon has a tube" (
  flurries: [Flurry; 3],
  width: u8,
  is_sprinkling: Bool,
  seed: u8,
) {
  set_time_limit(5m)
  var world = World(Jar.fitting(0.6 + F32(width) / 300), seed), hand = random.new(seed)
  world.is_sprinkling = is_sprinkling
  for flurry in flurries {
    middle = world.tubes.jar.half_width * F32(flurry.place) / 127
    for _ in 0..=flurry.taps % 12 {
      _ = world.drop(flurry.mineral, middle + F32(hand.float()) * F32(flurry.wobble) / 25)
      world.step(F32(flurry.hundredths_apart) / 100)
    }

    world.step(F32(flurry.rest) / 4)
  }

  world.is_sprinkling = false
  world.step(15)
  grains = world.tubes.garden.salt.grains
  expect grains.size == world.drops.count()
  expect grains.all(
    grain => has_tube(world.tubes, grain.home) or is_roofed(world.tubes, grain.home)
  )
}

test "the narrowest and the widest jar can be filled from one spot, and all of it grows" {
  set_time_limit(5m)
  var world = World(Jar.fitting(each(0.1, 10)), 1)
  (capacity, x) = (world.drops.capacity(), F32(each(0, -100)))
  for nth in 0..capacity { expect world.drop(Mineral.all[nth % 5], x) }
  world.step(30)
  expect grains_with_tubes(world) == capacity
  world.step(570)
  expect percent_in_walls(world) >= 90
}

// ## Every size and solution

test "at every size and in every solution, quick grains all grow, and build their salt into walls" {
  var world = World(Jar.fitting(1), 1, each(Solution.all))
  (size, mineral) = (each(GrainSize.all), each(Mineral.all))
  for _ in 0..4 {
    expect world.drop(mineral, 0, size)
    world.step(0.3)
  }

  world.step(30 - F32(world.time))
  expect grains_with_tubes(world) == 4
  world.step(570)
  expect percent_in_walls(world) >= 90
}

test "at every size and in every solution, two grains side by side usually join" {
  (solution, size) = (each(Solution.all), each(GrainSize.all))
  var joined = 0
  for seed in 0..20 {
    var world = World(Jar.fitting(1), seed, solution)
    expect world.drop(:copper, 0, size) and world.drop(:iron, F32(4 + seed % 4), size)
    world.step(240)
    joined += world.tubes.garden.plumbing.joins.size
  }

  expect joined > 10
}
