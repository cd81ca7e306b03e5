import ./jar { Jar }

test "motes glide from one segment to the next without a jump" {
  var world = World(Jar { half_width: 30 }, 1)
  expect world.drop(:calcium, 0)
  world.step(15)
  home = world.tubes.shapes[0].at
  for _ in 0..100 {
    starts = motes(world, 0).map(mote => mote.at) + [home]
    world.step(0.01)
    expect starts.size > 3
    expect motes(world, 0).all(mote => starts.any(start => (start - mote.at).length() < 0.4))
  }
}

test "a pinched tip grows by as many lengths as there are specks above its clip" {
  var world = World(Jar { half_width: 30 }, each(0..10))
  expect world.drop(:calcium, 0)
  world.step(20)
  world.pinch(8)
  specks = motes(world, 0).count(mote => section_under(world, mote.at) == 8)
  length = world.tubes.garden.plumbing.sections.count(section => section == 8)
  world.step(60)
  expect world.tubes.garden.plumbing.sections.count(section => section == 8) == length + specks
}

// The section of the segment that a point is nearest to.
fn section_under(world: World, point: Vec2) -> Size {
  placed = world.tubes.shapes
  nearest = List
      .filled_by(placed.size, segment => segment)
      .min_by(segment => (placed[segment].at - point).length())
    else panic("no tubes")
  world.tubes.garden.section_of(nearest)
}

test "wherever and whenever a tube is pinched, each speck is seen in the section that holds its salt" (
  mineral: Mineral,
  pinches: [(u8, u8); 3],
  seed: u8,
) {
  var world = World(Jar { half_width: 30 }, seed)
  expect world.drop(mineral, 0)
  world.step(12)
  for (nth, frames) in pinches {
    world.pinch(nth % world.tubes.shapes.size)
    for _ in 0..=frames % 16 {
      garden = world.tubes.garden
      expect motes(world, 0).map(speck => section_under(world, speck.at))
        == garden.salt.motes.map(mote => garden.section_of(mote.at))
      world.step(0.016)
    }
  }
}
