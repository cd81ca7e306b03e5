test "a grain lands at the front if there's space, and otherwise further back" {
  var drops = Drops(Jar { half_width: 30 }, 1)
  places: List<F32> = [0, 3, 10, 1, 500]
  for x in places { expect drops.add(:iron, x) }
  expect drops.spots.map(spot => spot.row) == [0, 1, 0, 2, 0] and drops.spots[4].x == 23.5
}

test "a full jar takes no more, and every grain that it took lands once" {
  var drops = Drops(Jar { half_width: 30 }, 1), taken = 0, landed = 0
  for _ in 0..25 { taken += Int(drops.add(:iron, 0)) }
  for _ in 0..40 { landed += drops.step(0.1).size }
  expect taken == 18 and landed == 18
}
