import shading { vec2 }
import ./helpers { Touch, stifled_grain }
import ./jar { Jar }
import ./solutions { Solution }

// A jar with one young tube, whose segment 5 is part of the way up.
fn one_tube(seed: Int, mineral: Mineral = :calcium) -> World {
  var world = World(Jar { half_width: 30 }, seed)
  expect Tool.grain(mineral).apply(edit world, vec2(0, -50)) is none
  world.step(18)
  world
}

test "a prick starts a branch on the side that was touched, with a bubble to lift it" {
  var world = one_tube(each(0..8))
  side = F32(each(-1, 1))
  (wall, branch) = (world.tubes.shapes[5].at, world.tubes.shapes.size)
  expect Tool.prick.apply(edit world, wall + vec2(side * 0.5, 0)) is none
  world.step(0.06)
  expect world.tubes.shapes[branch].parent == 5 and world.tubes.garden.walls[branch].has_bubble
  expect (world.tubes.shapes[branch].at.x - wall.x) * side > 0
}

test "a pinched tip only uses up the salt that it had, and the rest grows from the stump" {
  var world = one_tube(each(0..8))
  at = world.tubes.shapes[5].at
  expect Tool.pinch.apply(edit world, at) is none
  before = copy world.tubes.garden
  expect before.is_cut_off(5) and not before.is_cut_off(0)

  world.step(150)
  after = world.tubes.garden
  expect after.plumbing.sections.count(section => section == 5)
    == before.plumbing.sections.count(section => section == 5) + before.salt_around(5)
  expect after.walls.size == after.salt.grains[0].total
}

test "a stump that's pricked as soon as it's pinched grows a branch from its grain's salt" {
  var world = one_tube(each(0..8))
  (stump, branch) = (world.tubes.shapes[1].at, world.tubes.shapes.size)
  world.pinch(2)
  expect Tool.prick.apply(edit world, stump) is none
  world.step(0.06)
  expect world.tubes.shapes[branch..].any(shape => shape.parent == 1)
}

test "after any pinches, a prick branches if there's salt left of either kind, and else says so" (
  pinches: [u8; 2],
  pricked: u8,
  tenths: u8,
  size: GrainSize,
  solution: Solution,
  seed: u8,
) {
  var world = World(Jar { half_width: 30 }, seed, solution)
  expect world.drop(:calcium, 0, size)
  world.step(5 + F32(tenths) / 4)
  count = world.tubes.shapes.size
  for nth in pinches { world.pinch(nth % count) }

  at = world.tubes.shapes[pricked % count].at
  hole = target(world.tubes, at) else panic("no tube")
  (salt, sections) = (copy world.tubes.garden.salt, copy world.tubes.garden.plumbing.sections)
  has_salt = salt.specks.any(speck => sections[speck.at] == sections[hole])
    or (sections[hole] == 0 and salt.grains[0].undissolved > 0)
  expect (Tool.prick.apply(edit world, at) is none) == has_salt

  // In a thicket, at the surface or by the glass, a hole may have no room whatever salt there is.
  may_be_hemmed_in = world.tubes.shapes.count(shape => shape.gap_to(at) < 2.5) > 7
    or at.y < jar.surface_y + 4
    or at.x.abs() > 26
  world.step(0.5)
  has_branched = world.tubes.shapes[count..].any(shape => shape.parent == hole)
  expect has_branched == has_salt or (has_salt and may_be_hemmed_in)
  expect world.tubes.blocked_pricks == Int(has_salt and not has_branched)
}

test "in a thicket, every prick has just one answer: a branch, no salt or no room" (
  touches: [(i8, i8); 8],
  mineral: Mineral,
  seed: u8,
) {
  set_time_limit(120s)
  var world = stifled_grain(mineral, seed)
  expect world.tubes.blocked_pricks == 0
  for (x, y) in touches {
    at = world.tubes.shapes[0].at + vec2(F32(x), F32(y)) / 40
    hole = target(world.tubes, at) else panic("no tube")
    (count, blocked) = (world.tubes.shapes.size, world.tubes.blocked_pricks)
    has_no_salt = Tool.prick.apply(edit world, at) == "That tube has no salt left to leak."
    world.step(0.06)
    has_branched = world.tubes.shapes[count..].any(shape => shape.parent == hole)
    world.step(1)
    expect Int(has_branched) + Int(has_no_salt) + world.tubes.blocked_pricks - blocked == 1
  }
}

test "a stopped skin that's pricked grows a branch, or is blocked once and soon stops again" {
  var branches = 0
  for seed in 0..6 {
    for mineral in Mineral.all {
      var world = stifled_grain(mineral, seed)
      count = world.tubes.shapes.size
      expect Tool.prick.apply(edit world, world.tubes.shapes[0].at) is none
      expect not world.tubes.garden.is_stopped(0) and world.tubes.blocked_pricks == 0

      world.step(10)
      has_branched = world.tubes.shapes[count..].any(shape => shape.parent == 0)
      expect world.tubes.blocked_pricks == Int(not has_branched)
      expect has_branched or world.tubes.garden.is_stopped(0)
      branches += Int(has_branched)
    }
  }

  expect 0 < branches < 30
}

test "a touch that comes to nothing says why" {
  var world = one_tube(1)
  expect Tool.prick.apply(edit world, vec2(28, -90)) == "Touch a tube to use this tool."
  expect Tool.pinch.apply(edit world, world.tubes.shapes[0].at)
    == "That's a grain's skin. Pinch the tube that grows from it."
  world.step(150)
  at = world.tubes.shapes[5].at
  expect Tool.prick.apply(edit world, at) == "That tube has no salt left to leak."
  world.step(10)
  expect world.tubes.blocked_pricks == 0
  for _ in 1..18 { expect Tool.grain(:iron).apply(edit world, at) is none }
  expect Tool.grain(:iron).apply(edit world, at) == "The jar is full. Start a new one to grow more."
}

test "a touch lands on the tube in front, or else on the nearest that it just missed" {
  var grown = Tubes(Jar { half_width: 30 }, 1)
  grown.plant(:iron, 0, 1, 30)
  grown.plant(:copper, 0, 0, 30)
  (behind, in_front) = (grown.shapes[0].at, grown.shapes[1].at)
  overlap = in_front - vec2(0, 2.5)
  expect grown.shapes[0].gap_to(overlap) < grown.shapes[1].gap_to(overlap) < 0
  places = [overlap, behind, behind + vec2(5.5, 0), in_front + vec2(5.5, 0), in_front + vec2(6, 0)]
  expected: List<Size?> = [1, 0, 0, 1, none]
  expect places.map(at => target(grown, at)) == expected
}

test "a pinch says so if the part above it still has another grain to draw on" {
  var world = World(Jar { half_width: 30 }, 1)
  expect world.drop(:iron, -3.2) and world.drop(:iron, 3.2)
  world.step(40)
  pipes = world.tubes.garden.plumbing
  joined = pipes.joins.first_where(join => pipes.inlets[join.a] is not none) else panic("no join")
  at = world.tubes.shapes[joined.a].at
  expect Tool.pinch.apply(edit world, at)
    == "That part has joined another grain's tubes, so it now draws on those alone."
}

test "a second pinch on the same place leaves the tube behind it alone" {
  var world = World(Jar { half_width: 30 }, 1)
  for _ in 0..2 { expect world.drop(:calcium, 0) }
  world.step(18)
  placed = copy world.tubes.shapes
  crossing = placed.last_where(
    front => front.tier == 0 and placed.any(back => back.tier == 1 and back.gap_to(front.at) < 0)
  ) else panic("they don't cross")
  expect Tool.pinch.apply(edit world, crossing.at) is none
  once = copy world.tubes.garden.plumbing.sections
  notice = Tool.pinch.apply(edit world, crossing.at)
  expect world.tubes.garden.plumbing.sections == once
  expect notice == "That tube is already pinched there."
}

test "whatever people do, openings are only where tubes touch, and there's no way around a pinch" (
  touches: [Touch; 6],
) {
  set_time_limit(120s)
  var world = one_tube(1, :iron)
  for touch in touches {
    _ = touch.tool.apply(edit world, vec2(F32(touch.x) / 8, F32(touch.height) / -5), touch.size)
    world.step(F32(touch.wait) / 10)
  }

  (placed, pipes) = (world.tubes.shapes, world.tubes.garden.plumbing)
  expect placed.size == pipes.inlets.size

  // The proof about bubbles takes this for granted.
  expect placed.all(shape => shape.heading.length() <= 1.01)
  expect pipes.joins.all(join => placed[join.a].touches(placed[join.b]))
  for segment, inlet in pipes.inlets {
    if inlet is some(from) { expect placed[segment].touches(placed[from]) }
    if inlet is none and placed[segment].parent is some(stump) {
      expect pipes.sections[segment] != pipes.sections[stump]
    }
  }
}
