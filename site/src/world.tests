test "a bubble that gets away rises to the surface, and in the end the water is still" {
  var world = World(Jar { half_width: 30 }, 1), has_seen_one_rise = false
  expect world.drop(:iron, 0)
  for _ in 0..150 {
    world.step(1)
    if world.effects.any(
      effect => effect.motion == :rise and effect.sprite().at.y < effect.source.at.y - 10
    ) {
      has_seen_one_rise = true
    }
  }

  expect has_seen_one_rise and world.effects.is_empty()
  expect world.appearances.all(appearance => appearance.strain < 0.01)
}

test "a jar of any width adds its own grains until it's half full" {
  var world = World.sown(Jar.fitting(each(0.1, 0.8, 10)), 1)
  world.step(200)
  expect world.drops.count() == world.drops.capacity().ceil_div(2)
}
