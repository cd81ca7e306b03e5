test "salt goes from its grain to the tubes, and then to a wall" {
  var salt = Salt()
  salt.add_grain(9)
  salt.add_grain(10)
  for _ in 0..4 { salt.dissolve(1) }
  salt.build(0)

  expect salt.tally_of(0) == Tally { undissolved: 8, in_tubes: 0, in_walls: 1 }
  expect salt.tally_of(1) == Tally { undissolved: 5, in_tubes: 3, in_walls: 2 }
  expect salt.specks.all(speck => speck.at == 1)
}

test "a spent grain gives no more" {
  var salt = Salt()
  salt.add_grain(3)
  for _ in 0..5 { salt.dissolve(0) }
  expect salt.tally_of(0) == Tally { undissolved: 0, in_tubes: 2, in_walls: 1 }
}
