// Adds a grain with a skin of this thickness, and lets it dissolve as far as it will.
fn plant(edit garden: Garden, thickness: Thickness) {
  garden.add_grain(50, NewWall { thickness })
  for _ in 0..9 { garden.dissolve(garden.salt.grains.size - 1) }
}

// Waits for a section to burst, and returns where it did.
fn burst_next(edit garden: Garden, section: Size, fresh: NewWall?) -> Size? {
  for _ in 0..500 {
    garden.tick()
    leak = garden.weak_spot(section) else continue
    garden.burst(leak, fresh)
    return leak
  }

  none
}

test "a grain dissolves until its skin is saturated, and draws in water" {
  var garden = Garden()
  plant(edit garden, 400)
  for _ in 0..5 { garden.tick() }
  expect garden.salt_around(0) == 3 and garden.pressure_at(0) == 50
  expect garden.weak_spot(0) is none
}

test "a young tip bursts before the old skin, although it's thicker" {
  var garden = Garden()
  plant(edit garden, 400)
  expect burst_next(edit garden, 0, NewWall { thickness: 450 }) == 0
  expect burst_next(edit garden, 0, NewWall { thickness: 450 }) == 1
}

test "a split with no room scars over, and the next burst is elsewhere" {
  var garden = Garden()
  plant(edit garden, 200)
  expect burst_next(edit garden, 0, NewWall { thickness: 200 }) == 0
  expect burst_next(edit garden, 0, none) == 1
  expect garden.walls.size == 2 and garden.salt_around(0) == 2
  expect burst_next(edit garden, 0, none) == 0
}

test "a tube that has used up its salt goes slack" {
  var garden = Garden()
  plant(edit garden, 400)
  for _ in 0..9 { _ = burst_next(edit garden, 0, NewWall { thickness: 400 }) }
  expect garden.walls.size == 4 and garden.pressure_at(0) == 0
}

// One grain's tube of three segments, under some pressure and saturated with salt.
fn short_tube() -> Garden {
  var garden = Garden()
  plant(edit garden, 400)
  for _ in 0..2 {
    _ = burst_next(edit garden, 0, NewWall { thickness: 400 })
    garden.dissolve(0)
  }

  garden
}

test "a tube that joins a new grain gives it a share of its pressure, by volume" {
  var garden = short_tube()
  plant(edit garden, 400)
  before = garden.pressure_at(0)
  expect before > 0 and garden.join(2, 3)
  expect garden.pressure_at(0) == before * 3 / 4 and garden.pressure_at(3) == before * 3 / 4
}

test "a join and a burst leave the pressure in another tube alone" {
  var garden = Garden()
  for _ in 0..3 {
    plant(edit garden, 200)
    for _ in 0..10 { garden.tick() }
  }

  expect [0, 1, 2].map(segment => garden.pressure_at(segment)) == [300, 200, 100]
  expect garden.join(0, 2)
  garden.tick()
  expect [0, 1, 2].map(segment => garden.pressure_at(segment)) == [213, 210, 213]

  garden.prick(2)
  expect burst_next(edit garden, 0, NewWall { thickness: 400 }) == 2
  expect [0, 1, 2, 3].map(segment => garden.pressure_at(segment)) == [113, 220, 113, 113]
}

test "joined tubes each build with their own grain's salt, for as long as there's some" {
  var garden = Garden()
  for _ in 0..2 { plant(edit garden, 400) }
  expect garden.join(0, 1)
  for _ in 0..4 {
    garden.prick(1)
    expect burst_next(edit garden, 0, NewWall { thickness: 400 }) == 1
  }

  expect garden.salt.built[2..] == [1, 1, 1, 0]
}

test "a prick diverts the next burst from the tip to an old wall" {
  var garden = short_tube()
  garden.prick(0)
  expect burst_next(edit garden, 0, NewWall { thickness: 400 }) == 0
}

test "a pinched tip keeps the salt that it has, and can't get more by any route" {
  var garden = short_tube()
  garden.carry(0, 2)
  garden.pinch(2)
  expect garden.is_cut_off(2) and not garden.is_cut_off(1)

  expect not garden.join(1, 2)
  garden.dissolve(0)
  garden.stir(2)
  for speck in 0..garden.salt.specks.size { garden.carry(speck, 2) }
  expect garden.salt_around(2) == 1 and garden.salt_around(0) == 3
}

test "a pinched tip can live on another grain's salt, but that gives its own grain no way back in" {
  var garden = short_tube()
  plant(edit garden, 400)
  expect garden.join(2, 3)
  garden.pinch(2)
  expect not garden.is_cut_off(2)
  expect not garden.join(1, 2) and not garden.join(0, 3)
}

test "a weak solution doubles what a section gains in a tick, and a strong one halves it" {
  (solution, before, measures, after) = each(
    (Solution.weak, 300, 4, 322),
    (:normal, 300, 4, 311),
    (:strong, 300, 4, 305),
    (:weak, 2390, 4, 2400),
    (:weak, 300, 0, 288),
    (:normal, 300, 0, 288),
    (:strong, 300, 0, 288),
  )
  var garden = Garden(solution)
  garden.add_grain(50, NewWall { thickness: 2400 })
  for _ in 0..measures { garden.salt.dissolve(0) }
  garden.pressures[0] = before
  garden.tick()
  expect garden.pressure_at(0) == after
}

test "a stir changes no pressure, but the next tick draws in water for ten more measures" {
  (solution, after) = each((Solution.normal, 321), (:weak, 342), (:strong, 310))
  var garden = Garden(solution)
  garden.add_grain(35, NewWall { thickness: 2400 })
  for _ in 0..4 { garden.salt.dissolve(0) }
  garden.pressures[0] = 300
  garden.stir(0)
  expect garden.pressure_at(0) == 300 and garden.salt.grains[0].undissolved == 20
  garden.tick()
  expect garden.pressure_at(0) == after
}
