import ./jar { Jar }

test "only a finished garden is changed, and only if it grew by itself and nobody has touched it" {
  var world = World.started(Jar { half_width: 28 }, 1)
  var keeper = Caretaker { is_on_duty: each(true, false) }, has_changed = false
  world.is_sprinkling = each(true, false)
  for _ in 0..300 {
    world.step(1)
    if keeper.watch(world, 1) {
      has_changed = true
      expect world.tubes.garden.salt.motes.is_empty()
    }
  }

  expect has_changed == (keeper.is_on_duty and world.is_sprinkling)
  expect has_changed or keeper.lamp == 1
}
