import shading { vec2 }
import ./jar { Jar }

test "a touch, a move of the view or a pause keeps a garden, until a new jar is asked for" {
  handling = each(Input.touch(:look, :small, vec2(0, -50)), :moved_view)
  var keeper = Caretaker()
  frames: List<(List<Input>, Bool, Bool)> = [
    ([], false, false),
    ([handling], false, true),
    ([], false, true),
    ([handling, :new_jar(:weak)], false, false),
    ([:new_jar(:weak), handling], false, true),
    ([:new_jar(:weak)], false, false),
    ([:new_jar(:weak)], true, true),
    ([], false, true),
  ]
  for (done, is_paused, is_kept) in frames {
    keeper.heed(done, is_paused)
    expect keeper.is_kept == is_kept
  }
}

test "only a finished garden is changed, and only if it grew by itself and nobody has touched it" {
  var world = World.started(Jar { half_width: 28 }, 1)
  var keeper = Caretaker { is_kept: each(true, false) }, has_changed = false
  world.is_sprinkling = each(true, false)
  for _ in 0..300 {
    world.step(1)
    if keeper.watch(world, 1) {
      has_changed = true
      expect world.tubes.garden.salt.specks.is_empty()
    }
  }

  expect has_changed == (not keeper.is_kept and world.is_sprinkling)
  expect has_changed or keeper.lamp == 1
}

test "a strong solution's garden isn't changed in a long wait between two lengths" {
  var world = World.sown(Jar { half_width: 28 }, 46, :strong), keeper = Caretaker {}
  var longest_wait: F32 = 0
  for _ in 0..400 {
    if keeper.watch(world, 1) { break }
    (count, waited) = (world.tubes.shapes.size, world.seconds_at_rest())
    world.step(1)
    if world.tubes.shapes.size > count { longest_wait = max(longest_wait, waited) }
  }

  count = world.tubes.shapes.size
  world.step(100)
  expect world.tubes.shapes.size == count
  expect keeper.lamp == 0 and longest_wait > seconds_to_admire
}
