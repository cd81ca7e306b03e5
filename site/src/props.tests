import ./jar { Jar }

test "motes glide from one segment to the next without a jump" {
  var world = World(Jar { half_width: 30 }, 1)
  expect world.drop(:calcium, 0)
  world.step(15)
  home = world.tubes.shapes[0].at
  for _ in 0..100 {
    starts = motes(world, 0).map(mote => mote.at) + [home]
    world.step(0.01)
    expect starts.size > 3
    expect motes(world, 0).all(mote => starts.any(start => (start - mote.at).length() < 0.4))
  }
}
