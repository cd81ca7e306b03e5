const plain = Wall { thickness: 400 }
const bubbled = Wall { thickness: 400, has_bubble: true }

// A tip in open water, heading this far clockwise from straight up.
fn tip(degrees: Int) -> Shape {
  heading = up.rotate(direction(F32(degrees) * 3.14159265 / 180))
  Shape { at: vec2(0, -40), radius: 1.5, girth: 1.5, heading, tier: 0 }
}

test "a bubble turns a tip further upward than it would go alone, unless it's upright already" {
  for degrees in 1..360 {
    shape = tip(degrees)
    expect shape.course(bubbled).y < shape.course(plain).y
  }

  expect [bubbled, plain].all(wall => (tip(0).course(wall) - up).length() < 1e-6)
}

// How far a tip's next segment is above it, on average.
fn mean_rise(shape: Shape, wall: Wall, mineral: Mineral) -> F32 {
  var rng = random.new(1), total: F32 = 0
  for _ in 0..100 {
    next = sprout([shape], 0, wall, mineral, Jar { half_width: 30 }, edit rng) else panic("no room")
    total += shape.at.y - next.at.y
  }

  total / 100
}

test "a leaning tip of any mineral climbs faster with a bubble, and a drooping one only with one" {
  (mineral, side) = (each(Mineral.all), each(-1, 1))
  (level, drooping) = (tip(90 * side), tip(150 * side))
  expect mean_rise(level, bubbled, mineral) > mean_rise(level, plain, mineral) * 1.5
  expect mean_rise(drooping, bubbled, mineral) > 0 and mean_rise(drooping, plain, mineral) < 0
}

test "two segments touch if they're in one tier, and at most a hair apart" {
  first = Shape { ..tip(0), radius: 2 }
  offsets = [vec2(0, 0), vec2(3, 0), vec2(0, -3.2), vec2(0, -3.3), vec2(-2.4, 2.4)]
  others = offsets.map(offset => Shape { ..first, at: first.at + offset, radius: 1 })
  expect others.map(other => first.touches(other)) == [true, true, true, false, false]
  expect others.all(other => other.touches(first) == first.touches(other))
  expect not first.touches(Shape { ..first, tier: 1 })
}
