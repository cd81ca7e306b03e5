import ./jar { Jar }

test "specks glide from one segment to the next without a jump" {
  var world = World(Jar { half_width: 30 }, 1)
  expect world.drop(:calcium, 0)
  world.step(15)
  home = world.tubes.shapes[0].at
  for _ in 0..100 {
    starts = specks(world, 0).map(speck => speck.at) + [home]
    world.step(0.01)
    expect starts.size > 3
    expect specks(world, 0).all(speck => starts.any(start => (start - speck.at).length() < 0.4))
  }
}

test "a pinched tip grows by as many lengths as there are specks above its clip" {
  var world = World(Jar { half_width: 30 }, each(0..10))
  expect world.drop(:calcium, 0)
  world.step(20)
  world.pinch(8)
  above = specks(world, 0).count(speck => section_under(world, speck.at) == 8)
  length = world.tubes.garden.plumbing.sections.count(section => section == 8)
  world.step(60)
  expect world.tubes.garden.plumbing.sections.count(section => section == 8) == length + above
}

// The section of the segment that a point is nearest to.
fn section_under(world: World, point: Vec2) -> Size {
  placed = world.tubes.shapes
  nearest = List
      .filled_by(placed.size, segment => segment)
      .min_by(segment => (placed[segment].at - point).length())
    else panic("no tubes")
  world.tubes.garden.section_of(nearest)
}

test "wherever and whenever a tube is pinched, each speck is seen in the section that holds its salt" (
  mineral: Mineral,
  pinches: [(u8, u8); 3],
  seed: u8,
) {
  var world = World(Jar { half_width: 30 }, seed)
  expect world.drop(mineral, 0)
  world.step(12)
  for (nth, frames) in pinches {
    world.pinch(nth % world.tubes.shapes.size)
    for _ in 0..=frames % 16 {
      garden = world.tubes.garden
      expect specks(world, 0).map(speck => section_under(world, speck.at))
        == garden.salt.specks.map(speck => garden.section_of(speck.at))
      world.step(0.016)
    }
  }
}

test "a stir's ten specks are seen apart, inside the touched segment, and then glide like any others" {
  var world = World(Jar { half_width: 30 }, 1)
  expect world.drop(each(Mineral.all), 0, :large)
  world.step(15)
  (segment, before) = (each(0, 5, world.tubes.shapes.size - 1), specks(world, 0).size)
  world.stir(segment)
  stirred = specks(world, 0)[before..].map(speck => speck.at)
  expect stirred.size == 10 and stirred.all(at => world.tubes.shapes[segment].gap_to(at) < 0)
  expect every nth, at in stirred { stirred[..nth].all(other => (other - at).length() > 0.15) }

  for _ in 0..100 {
    starts = specks(world, 0).map(speck => speck.at) + [world.tubes.shapes[0].at]
    world.step(0.01)
    expect specks(world, 0).all(speck => starts.any(start => (start - speck.at).length() < 0.4))
  }
}

test "specks that are stirred in beside a clip are seen on their own side of it" (
  mineral: Mineral,
  nth: u8,
  is_above: Bool,
  seed: u8,
) {
  var world = World(Jar { half_width: 30 }, seed)
  expect world.drop(mineral, 0, :large)
  world.step(20)
  above = 1 + nth % (world.tubes.shapes.size - 1)
  below = world.tubes.shapes[above].parent else panic("a second skin")
  (own, other) = if is_above { (above, below) } else { (below, above) }
  (placed, before) = (copy world.tubes.shapes, specks(world, 0).size)
  world.stir(own)
  world.pinch(above)
  stirred = specks(world, 0)[before..].map(speck => speck.at)
  expect stirred.size == 10
  expect stirred.all(at => (at - placed[own].at).length() < (at - placed[other].at).length())
}
