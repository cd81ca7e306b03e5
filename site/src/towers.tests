import shading { vec2 }
import ./garden { Notes, NewWall }
import ./helpers { Touch, run, stifle, total_time, twenty_towers }
import ./jar { Jar }
import ./minerals { Mineral }
import ./shapes { Shape }
import ./sizes { GrainSize }
import ./solutions { Solution }
import ./tools
import ./tubes { Tubes }
import ./world { World }

test "a height is from the skin's middle, and a half rounds up" {
  (level, height) = each((F32(52.6), 46), (52.5, 46), (52.49, 45), (7, 0))
  skin = Shape { ..Shape.skin(0, 0, :copper, 70), at: vec2(0, -7) }
  expect Shape { ..skin, at: vec2(9, -level) }.height_above(skin) == height
}

test "a time is from landing to the newest length, and a half rounds up" {
  (ticks, seconds) = each((1165, "58.3"), (1166, "58.3"), (1167, "58.4"), (1200, "60.0"))
  var garden = Garden()
  for _ in 0..80 { garden.tick() }
  garden.add_grain(70, NewWall { thickness: 2400 })
  garden.dissolve(0)
  for _ in 0..ticks { garden.tick() }
  expect "{time(garden, 0)}" == "0.0"

  garden.prick(0)
  garden.burst(0, NewWall { thickness: 2400 })
  for _ in 0..100 { garden.tick() }
  expect "{time(garden, 0)}" == seconds
}

// ## A slow model, which goes by where the segments are drawn

fn skin_under(grown: Tubes, segment: Size) -> Size {
  var at = segment
  while grown.shapes[at].parent is some(parent) { at = parent }
  at
}

fn segments_of(grown: Tubes, tower: Size) -> List<Int> {
  List
    .filled_by(grown.shapes.size, segment => segment)
    .filter(segment => skin_under(grown, segment) == grown.garden.salt.grains[tower].home)
}

fn expect_true_to_the_model(grown: Tubes, tower: Size) {
  (garden, segments) = (grown.garden, segments_of(grown, tower))
  (skin, newest) = (segments[0], segments[segments.size - 1])
  top = segments.map(segment => grown.shapes[segment].at.y).min() else panic("no skin")
  expect (F32(grown.heights[tower]) - (grown.shapes[skin].at.y - top)).abs() <= 0.5
  expect time(garden, tower).units
    == (garden.walls[newest].formed_at - garden.walls[skin].formed_at).ceil_div(2)

  salted = segments.filter(segment => garden.has_salt_left(segment))
  state = states(garden)[tower]
  expect (state == :finished) == salted.is_empty()
  expect (state == :growing) == salted.any(segment => not garden.is_stopped(segment))
  expect state is :finished | :growing | :stopped

  notes = garden.notes[tower]
  expect notes.is_pinched == segments[1..].any(segment => garden.plumbing.inlets[segment] is none)
  expect notes.is_joined
    == garden.plumbing.joins.any(join => segments.has(join.a) or segments.has(join.b))
  if not notes.is_joined {
    expect segments.all(segment => garden.salt.built[segment] == tower)
    expect state != :finished or segments.size == garden.salt.grains[tower].total
  }
}

test "whatever people do, in any solution, each tower is as the model says and never shrinks" (
  touches: [Touch; 5],
  solution: Solution,
  seed: u8,
) {
  set_time_limit(5m)
  var world = World(Jar { half_width: 30 }, seed, solution), pricked = List<Size>()
  expect world.drop(:copper, -4, :small) and world.drop(:iron, 4, :small)
  world.step(15)
  for touch in touches {
    (at, heights) = (vec2(F32(touch.x) / 16, F32(touch.height) / -8), copy world.tubes.heights)
    if touch.tool == :prick and tools.target(world.tubes, at) is some(hole) {
      pricked.push(skin_under(world.tubes, hole))
    }

    _ = touch.tool.apply(edit world, at, touch.size)
    world.step(F32(touch.wait) / 5)
    expect every tower, height in heights { world.tubes.heights[tower] >= height }
    for tower, grain in world.tubes.garden.salt.grains {
      expect_true_to_the_model(world.tubes, tower)
      expect world.tubes.garden.notes[tower].is_pricked == pricked.has(grain.home)
    }
  }
}

// ## Towers that are joined, pricked or pinched

test "nickel salt that builds on top of a copper tower raises the copper one's height alone" {
  var raised = 0
  for seed in 0..10 {
    var grown = Tubes(Jar { half_width: 30 }, seed)
    grown.plant(:copper, 0, 0, 12)
    grown.plant(:nickel, 4.5, 0, 100)
    expect grown.garden.notes == [Notes { is_joined: true }, Notes { is_joined: true }]
    for _ in 0..60 * tubes.ticks_per_second {
      before = copy grown.heights
      grown.tick()
      if grown.heights[0] > before[0] and grown.mineral_at(grown.shapes.size - 1) == :nickel {
        expect grown.heights[1] == before[1]
        raised += 1
      }
    }
  }

  expect raised > 10
}

test "a pinch and a prick are noted on their own tower, and what grows above the clip counts" {
  var grown = Tubes(Jar { half_width: 30 }, 1)
  grown.plant(:copper, 0, 0, 100)
  grown.plant(:nickel, 4.5, 0, 100)
  run(edit grown, 15)
  copper = segments_of(grown, 0)
  (before, clip) = (grown.heights[0], copper[2])
  grown.pinch(clip)
  grown.prick(0, vec2(-5, -7))
  expect grown.garden.notes
    == [Notes { is_pricked: true, is_pinched: true, is_joined: true }, Notes { is_joined: true }]

  run(edit grown, 8)
  top = segments_of(grown, 0).min_by(segment => grown.shapes[segment].at.y) else panic("no top")
  expect grown.garden.section_of(top) == clip and grown.heights[0] > before
  expect_true_to_the_model(grown, 0)
}

test "a tower whose shoots have all been pinched is stopped, until the moment that it's pricked" {
  var world = World(Jar.fitting(1), each(0..4))
  expect world.drop(each(Mineral.all), 0, :large)
  stifle(edit world)
  expect states(world.tubes.garden) == [State.stopped]
  expect world.tubes.garden.notes == [Notes { is_pinched: true }]

  world.prick(0, vec2(5, -7))
  expect states(world.tubes.garden) == [State.growing]
  expect world.tubes.garden.notes == [Notes { is_pricked: true, is_pinched: true }]
}

// ## Towers on average

// The heights and the times of 20 lone towers, each added up.
fn totals(mineral: Mineral, size: GrainSize, solution: Solution) -> (Int, Int) {
  jars = twenty_towers(mineral, size, solution)
  for world in jars { expect_true_to_the_model(world.tubes, 0) }
  (jars.sum(world => world.tubes.heights[0]), total_time(jars))
}

test "on average, a larger grain grows taller, and a weaker solution is quicker" {
  set_time_limit(5m)
  mineral = each(Mineral.all)
  (medium, normal) = totals(mineral, :medium, :normal)
  expect totals(mineral, :small, :normal).0 < medium
  expect totals(mineral, :large, :normal).0 > medium
  expect totals(mineral, :medium, :weak).1 < normal
  expect totals(mineral, :medium, :strong).1 > normal
}
