test "a wall hardens for a while, and then no more" {
  wall = Wall { thickness: 400, formed_at: 100 }
  expect [100, 110, 220, 9000].map(now => wall.strength(now)) == [400, 460, 1120, 1120]
}

test "a bubble stretches its wall thinner, but never makes a hole" {
  wall = Wall { thickness: 400, formed_at: 100, has_bubble: true }
  expect [100, 110, 9000].map(now => wall.strength(now)) == [310, 240, 120]
}

test "a pricked wall holds nothing until it heals, and a scar holds more" {
  wall = Wall { thickness: 400, is_pricked: true }
  expect [wall, wall.healed(), wall.scarred()].map(each_wall => each_wall.strength(0))
    == [0, 400, 900]
}
