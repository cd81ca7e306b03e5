import shading { direction, vec2 }
import ./helpers { Meddling, run }

const small_jar = Jar { half_width: 30 }

fn height(tubes: Tubes) -> F32 {
  var highest: F32 = 0
  for shape in tubes.shapes { highest = max(highest, -shape.at.y) }
  highest
}

test "a grain of any mineral builds all of its salt into a tower" {
  var tubes = Tubes(small_jar, each(1, 2, 3))
  tubes.plant(each(Mineral.all), 0, 0, 120)
  run(edit tubes, 150)
  expect tubes.shapes.size == 120 and height(tubes) > 35
}

test "tubes stay in the water, however much salt there is" (seed: u8) {
  var tubes = Tubes(small_jar, seed)
  tubes.plant(:iron, 26, 2, 400)
  run(edit tubes, 60)
  expect tubes.shapes.size == tubes.garden.walls.size
  expect tubes.shapes.all(shape => shape.at.x.abs() < 30 and -80 < shape.at.y < -9)
}

test "a prick starts a tube that's too narrow to leak by itself" {
  var tubes = Tubes(small_jar, each(0..4))
  tubes.plant(:nickel, 0, 0, 120)
  tubes.shapes[0].girth = 0.5
  run(edit tubes, 20)
  expect tubes.shapes.size == 1 and tubes.garden.salt_around(0) > 0
  tubes.prick(0, vec2(5, -10))
  run(edit tubes, 20)
  expect tubes.shapes.size > 10
}

test "tubes that touch join, but only within a tier" {
  var tubes = Tubes(small_jar, 1)
  tubes.plant(:iron, -3.2, 0, 150)
  tubes.plant(:cobalt, 3.2, 0, 150)
  tubes.plant(:copper, 0, 1, 150)
  expect tubes.garden.plumbing.sections == [0, 1, 2]
  run(edit tubes, 40)
  expect tubes.garden.plumbing.sections[..3] == [0, 0, 2]
  expect tubes.take_events().count(event => event is :joined(_)) == 1
}

test "salt flows through a join, into the other grain's tubes" {
  var tubes = Tubes(small_jar, 1)
  tubes.plant(:iron, -2.5, 0, 150)
  tubes.plant(:cobalt, 2.5, 0, 150)
  run(edit tubes, 30)
  salt = tubes.garden.salt
  expect salt.specks.any(speck => salt.built[speck.at] != speck.grain)
  expect salt.specks.all(speck => tubes.shapes[speck.at].touches(tubes.shapes[speck.came_from]))
}

// Runs one tick, and expects one split in each section that's ready, at its most overloaded wall.
// Returns how many there were. A join can change a pressure partway through, so that's left out.
fn expect_splits(edit tubes: Tubes) -> Int {
  var ripe = copy tubes.garden
  ripe.tick()
  tubes.tick()
  after = tubes.garden
  if after.plumbing.joins.size > ripe.plumbing.joins.size { return 0 }

  var worst = List.filled(ripe.walls.size, 0), splits = List.filled(ripe.walls.size, List<Int>())
  for segment, wall in ripe.walls {
    section = ripe.section_of(segment)
    excess = ripe.pressure_at(segment) - ripe.strength_at(segment)
    worst[section] = max(worst[section], excess)
    has_sprouted = after.plumbing.inlets[ripe.walls.size..].has(segment)
    if has_sprouted or after.walls[segment] != wall { splits[section].push(excess) }
  }

  for section, excess in worst {
    expect if excess > 0 { splits[section] == [excess] } else { splits[section].is_empty() }
  }

  worst.count(excess => excess > 0)
}

test "whatever people do, each section bursts as soon as it's ready, and only then" (
  meddlings: [Meddling; 8],
  solution: Solution,
  seed: u8,
) {
  set_time_limit(120s)
  var tubes = Tubes(small_jar, seed, solution), splits = 0
  tubes.plant(:iron, -3.2, 0, 40)
  tubes.plant(:cobalt, 3.2, 0, 40)
  tubes.plant(:copper, 0, 1, 12)
  for meddling in meddlings {
    for _ in 0..(if solution == :strong { 6 } else { 3 }) * ticks_per_second {
      splits += expect_splits(edit tubes)
    }

    count = tubes.shapes.size
    match meddling {
      :prick(nth, turn) => {
        tubes.prick(nth % count, tubes.shapes[nth % count].at + direction(F32(turn)))
      }
      :pinch(nth) => tubes.pinch(nth % count)
      :drop(x) => tubes.plant(:iron, F32(x) / 16, 2, 12)
      :leave_alone => {}
    }
  }

  expect splits > 20
}

// The wall that split, the new one, and how steeply that grew, from -1 to 1 for straight up.
data Burst { split: Wall, fresh: Wall, climb: F32 }

// All the growth of twenty lone grains, in a minute each.
fn bursts_of(mineral: Mineral, solution: Solution) -> List<Burst> {
  var bursts = List<Burst>()
  for seed in 0..20 {
    var tubes = Tubes(small_jar, seed, solution)
    tubes.plant(mineral, 0, 0, 120)
    for _ in 0..60 * ticks_per_second {
      before = copy tubes.garden.walls
      tubes.tick()
      shape = tubes.shapes.get(before.size) else continue
      parent = shape.parent else panic("a second grain")
      bursts.push(Burst {
        split: before[parent],
        fresh: tubes.garden.walls[before.size],
        climb: -shape.heading.y,
      })
    }
  }

  bursts
}

fn mean_climb(bursts: [Burst]) -> F32 {
  var total: F32 = 0
  for burst in bursts { total += burst.climb }
  total / F32(bursts.size)
}

test "as a tower grows, a bubble rides on from tip to tip, and those tips climb more steeply" {
  bursts = bursts_of(each(Mineral.all), each(Solution.all))
  lifted = bursts.filter(burst => burst.split.has_bubble)
  others = bursts.filter(burst => not burst.split.has_bubble)
  expect mean_climb(lifted) > mean_climb(others) + 0.25
  expect lifted.count(burst => burst.fresh.has_bubble) * 100 > lifted.size * 95
  expect 10 * others.size < others.count(burst => burst.fresh.has_bubble) * 100 < 40 * others.size
}
