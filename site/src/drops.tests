test "a grain lands at the front if there's space, and otherwise further back" {
  var drops = Drops(Jar { half_width: 30 }, 1)
  places: List<F32> = [0, 3, 10, 1, 500]
  for x in places { expect drops.add(:iron, x) }
  expect drops.spots.map(spot => spot.row) == [0, 1, 0, 2, 0] and drops.spots[4].x == 23.5
}

test "a grain only goes behind another that it would have landed on" (touches: [i8; 16]) {
  var drops = Drops(Jar { half_width: 28 }, 1)
  for nth, touch in touches {
    x = F32(touch) / 6
    expect drops.add(:iron, x)
    expect every row in 0..drops.spots[nth].row {
      drops.spots[..nth].any(taken => taken.row == row and (taken.x - x).abs() < 4)
    }
  }
}

test "a full jar takes no more, and every grain that it took lands once" {
  var drops = Drops(Jar { half_width: 30 }, 1), taken = 0, landed = 0
  for _ in 0..25 { taken += Int(drops.add(:iron, 0)) }
  for _ in 0..40 { landed += drops.step(0.1).size }
  expect taken == 18 and landed == 18
}

test "a grain with no clear sand under it settles beside the others, as near as it can" {
  var drops = Drops(Jar { half_width: 30 }, 1)
  for _ in 0..10 { expect drops.add(:iron, 0) }
  expect drops.spots.map(spot => spot.x) == [0, 0, 0, -4.1, 4.1, -4.1, 4.1, -4.1, 4.1, -8.2]
}

test "the jar's own grain finds clear sand, even if people have covered the row whose turn it is" {
  var drops = Drops(Jar { half_width: 30 }, each(0..20))
  for nth in 0..6 { expect drops.add(:iron, F32(nth) * 7.9 - 19.75) }
  drops.sprinkle(:copper)
  expect drops.spots.map(spot => spot.row) == [0, 0, 0, 0, 0, 0, 1]
}

test "a jar of any size has sand for its last grain, even if the others waste all that they can" {
  capacity = each(16..=40)
  var drops = Drops(Jar { half_width: max(F32(capacity) / 0.6 + 0.001, 28) }, 1)
  gap = each(room_to_grow * 2, room_to_grow + sidestep) - 0.01
  for nth in 0..capacity - 1 {
    x = (F32(nth / jar.row_count) + 0.5) * gap - drops.reach()
    expect drops.release(:iron, Spot { x, row: nth % jar.row_count })
  }

  expect drops.add(:iron, -100) and not drops.add(:iron, 100)
}

// Follows the one grain that's falling, and returns each place where it's seen.
fn watch_it_fall(edit drops: Drops) -> List<Vec2> {
  var path = List<Vec2>()
  while not drops.falling.is_empty() {
    path.push(drops.falling[0].at())
    for drop in drops.step(0.016) { path.push(shapes.resting_place(drop.spot.x, drop.spot.row)) }
  }

  path
}

test "a grain is seen all the way from the touch to its spot, and only moves aside if it has to" (
  touches: [i8; 16],
  middle: i8,
  spread: u8,
) {
  var drops = Drops(Jar { half_width: 28 }, 1)
  for touch in touches {
    x = clamp(F32(middle) / 5 + F32(touch) * F32(spread) / 1000, -21.5, 21.5)
    is_clear = any row in 0..jar.row_count {
      drops.spots.all(taken => taken.row != row or (taken.x - x).abs() >= 4)
    }

    expect drops.add(:iron, x)
    path = watch_it_fall(edit drops)
    expect (path[0].x - x).abs() < 0.001 and (path[path.size - 1].x == x) == is_clear
    expect every frame in 1..path.size { (path[frame].x - path[frame - 1].x).abs() < 0.5 }
    expect path.all(at => at.x.abs() + shapes.skin_radius < 28)
  }
}

test "a grain of a set size holds just that much, and any other 50 to 110, and 20 more for each row back" {
  (size, measures) = each((GrainSize.small, 40), (:medium, 70), (:large, 100))
  var drops = Drops(Jar { half_width: 30 }, each(0..5))
  for _ in 0..3 { expect drops.add(:iron, 0, size) }
  for _ in 0..3 { expect drops.add(:iron, 10) }
  for _ in 0..3 { drops.sprinkle(:iron) }
  expect drops.falling[..3].map(drop => (Int(drop.spot.row), Int(drop.total)))
    == [(0, measures), (1, measures), (2, measures)]
  expect drops.falling[3..].all(drop => 50 <= drop.total - drop.spot.row * 20 <= 110)
}
