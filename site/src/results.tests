import ./helpers { rows_of, stifle }
import ./jar { Jar }
import ./readings { Readings }
import ./tools { Tool }

test "each grain that a person drops gets a row at once, and the jar's own and refused ones get none" {
  var world = World.sown(Jar { half_width: 28 }, 1)
  expect rows_of(world).is_empty()

  for _ in 0..3 { expect world.drop(:iron, 0, :small) }
  expect rows_of(world) == [1, 2, 3].map(number => Row {
    number,
    mineral: :iron,
    size: :small,
    measures: 40,
    solution: :normal,
  })

  world.step(30)
  expect world.drops.count() == 8 and rows_of(world).size == 3
  for _ in 0..20 { _ = world.drop(:iron, 0) }
  expect world.drops.count() == 16 and rows_of(world).size == 11
}

test "a row follows its own grain, though the ones behind it land first" {
  var world = World(Jar.fitting(1), each(0..4))
  for (mineral, size) in [
    (Mineral.copper, GrainSize.small),
    (:iron, :by_chance),
    (:nickel, :large),
  ] {
    expect world.drop(mineral, 0, size)
  }

  while world.tubes.shapes.is_empty() { world.step(0.02) }
  expect rows_of(world).map(row => row.state) == [State.sinking, :sinking, :growing]

  world.step(200)
  for segment in 0..world.tubes.shapes.size {
    found = Readings.of(world, segment, 10).tube else panic("no reading")
    row = rows_of(world)[(found.number else panic("no number")) - 11]
    expect row.mineral == found.mineral and row.height == found.height
    expect row.measures == found.salt.in_walls and row.state == :finished
  }
}

test "a finished row stays as it is, even if a pinch is refused" {
  var world = World(Jar.fitting(1), 1)
  expect world.drop(:copper, 0, :medium)
  world.step(120)
  before = rows_of(world)
  expect before[0].state == :finished and world.tubes.shapes.size == 70

  expect Tool.pinch.apply(edit world, world.tubes.shapes[0].at)
    == "That's a grain's skin. Pinch the tube that grows from it."
  world.step(300)
  expect rows_of(world) == before

  expect Tool.prick.apply(edit world, world.tubes.shapes[0].at) is not none
  expect rows_of(world) == [Row { ..before[0], notes: Notes { is_pricked: true } }]
}

test "rows outlast their jar, and those that were sinking or growing are poured away" {
  var world = World(Jar.fitting(1), 1), results = Results()
  expect world.drop(:calcium, -30, :large)
  stifle(edit world)
  expect world.drop(:copper, 30, :small)
  world.step(90)
  expect world.drop(:nickel, 0)
  world.step(15)
  expect world.drop(:iron, 15)
  before = rows_of(world)
  expect before.map(row => row.state) == [State.stopped, :finished, :growing, :sinking]
  expect before[2].height > 0 and before[2].time > 0

  results.pour_away(world)
  results.pour_away(World(Jar.fitting(1), 2))
  world = World(Jar.fitting(1), 3, :strong)
  expect world.drop(:cobalt, 0)
  world.step(20)
  results.follow(world)
  expect results.rows[..2] == before[..2]
  expect results.rows[2..4] == before[2..].map(row => Row { ..row, state: :poured_away })
  expect results.rows[4..].map(row => (row.number, row.solution)) == [(5, Solution.strong)]
}
