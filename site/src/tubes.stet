// The garden as it lies in a jar. The Garden decides where tubes burst, and this gives each new
// segment its place and notices when two tubes touch.
import random { Rng }
import shading { Vec2 }
import ./flow
import ./garden { Garden, NewWall }
import ./jar { Jar, Tier }
import ./minerals { Mineral }
import ./salt { Measures }
import ./shapes { Shape }
import ./solutions { Solution }
import ./walls { Wall }

pub const ticks_per_second = 20
pub const ticks_per_hop = 3
const ticks_per_measure = 5

// Something to show at a segment.
pub type Event = grew(Size) | joined(Size) | lost_bubble(Size) | touched(Size)

// `shapes` has an item for each of the garden's segments, and `minerals` for each of its grains.
// `heights` has each tower's, in millimeters. `blocked_pricks` counts the pricked holes that had
// salt to build with, but no room for a branch.
pub type Tubes {
  pub readonly jar: Jar,
  pub readonly garden: Garden,
  pub readonly shapes: List<Shape> = [],
  pub readonly minerals: List<Mineral> = [],
  pub readonly heights: List<Size> = [],
  pub readonly blocked_pricks: Size = 0,
  events: List<Event> = [],
  rng: Rng,
}
  claim @shapes.size == @garden.walls.size and @minerals.size == @garden.salt.grains.size
  // A segment only opens into the one that it's drawn growing from, and into tubes that it touches.
  claim every segment, inlet in @garden.plumbing.inlets {
    inlet is none or inlet == @shapes[segment].parent
  }
  claim every join in @garden.plumbing.joins { @shapes[join.a].touches(@shapes[join.b]) }
  // Any two that touch are in one section, unless a pinch has parted them.
  claim every later, shape in @shapes {
    every earlier in 0..later {
      if shape.touches(@shapes[earlier]) { @garden.are_related(later, earlier) }
    }
  }
  // A tower's height is that of its highest segment, and never falls.
  claim @heights.size == @minerals.size
  claim every segment, tower in @garden.towers { @height_at(segment) <= @heights[tower] }
  claim every tower, height in @heights {
    height == 0
      or any segment, owner in @garden.towers { owner == tower and @height_at(segment) == height }
  }
  claim every method {
    every tower, height in old @heights { @heights[tower] >= height }
  }
  // Only a split is ever counted as a blocked prick.
  claim every method except [tick, burst_if_ready, scar] { @blocked_pricks == old @blocked_pricks }
  // Salt only goes one way, and only planting brings more.
  claim every method { @garden.salt.follows(old @garden.salt) }
  claim every method except [plant] {
    @garden.salt.grains.size == old @garden.salt.grains.size
      and @garden.salt.total() == (old @garden.salt).total()
  }

pub fn Tubes.new(glass: Jar, seed: Int, solution: Solution = :normal) -> Tubes {
  Tubes { jar: glass, garden: Garden(solution), rng: random.new(seed) }
}

// The mineral that a segment's wall is built of.
pub fn Tubes.mineral_at(self, segment: Size) -> Mineral { @minerals[@garden.salt.built[segment]] }

// How far a segment is above the skin of its tower.
spec fn Tubes.height_at(self, segment: Size) -> Int {
  skin = @garden.salt.grains[@garden.towers[segment]].home
  @shapes[segment].height_above(@shapes[skin])
}

// What has happened since this was last called.
pub fn Tubes.take_events(edit self) -> List<Event> { replace(edit @events, []) }

pub fn Tubes.plant(edit self, mineral: Mineral, x: F32, tier: Tier, total: Measures) {
  claim @garden.salt.grains.size == old @garden.salt.grains.size + 1
  claim @garden.salt.total() == (old @garden.salt).total() + total

  @garden.add_grain(total, NewWall { thickness: 620, has_bubble: true })
  @minerals.push(mineral)
  @heights.push(0)
  place(Shape.skin(x, tier, mineral, total), edit @shapes, edit @garden, edit @events)
}

// The hole is on the side that the prick comes `from`.
pub fn Tubes.prick(edit self, segment: Size, from: Vec2) {
  @garden.prick(segment)
  @shapes[segment].heading = shapes.side_facing(@shapes, segment, from)
  @events.push(:touched(segment))
}

pub fn Tubes.pinch(edit self, segment: Size) {
  @garden.pinch(segment)
  @events.push(:touched(segment))
}

pub fn Tubes.stir(edit self, segment: Size) {
  @garden.stir(segment)
  @events.push(:touched(segment))
}

pub fn Tubes.tick(edit self) {
  @garden.tick()
  if @garden.now % ticks_per_hop == 0 { flow.circulate(edit @garden, edit @rng) }
  for grain in 0..@minerals.size {
    if (@garden.now + grain) % ticks_per_measure == 0 { @garden.dissolve(grain) }
  }

  for segment in 0..@shapes.size {
    if @garden.section_of(segment) == segment { @burst_if_ready(segment) }
  }
}

// A section's weakest wall splits if it can't hold. Any bubble there rides on or gets away, and the
// split either grows or scars over.
fn Tubes.burst_if_ready(edit self, section: Size) {
  // A hole that had salt to build with never closes unnoticed: it grows a branch, or it's counted.
  // No other split is counted.
  claim @blocked_pricks
    == old @blocked_pricks + Int(@has_closed_a_hole(old self) and @shapes.size == old @shapes.size)

  leak = @garden.weak_spot(section) else return
  shoot = @shoot_from(leak)
  bubble_rides_on = shoot?.wall.has_bubble else false
  if @garden.walls[leak].has_bubble and not bubble_rides_on { @events.push(:lost_bubble(leak)) }
  if shoot is some(next) { @grow(leak, next) } else { @scar(leak) }
}

// A segment that's about to grow.
data Shoot { shape: Shape, wall: NewWall }

// Finds room and then salt for a leak to grow with, or returns none if it lacks either. The wall is
// chosen even with no salt, since how a seed's garden grows depends on every random number.
fn Tubes.shoot_from(edit self, leak: Size) -> Shoot? {
  (split, mineral) = (@garden.walls[leak], @mineral_at(leak))
  shape = try shapes.sprout(@shapes, leak, split, mineral, @jar, edit @rng)
  wall = new_wall(split, mineral, shape, edit @rng)
  if @garden.supply(leak) { Shoot { shape, wall } } else { none }
}

// A measure of salt hardens around the leak, as a new length of its tower.
fn Tubes.grow(edit self, leak: Size, shoot: Shoot) {
  proved require @garden.is_weak_spot(leak) and @garden.salt_around(leak) > 0
  proved require shoot.shape.parent == leak

  @garden.burst(leak, shoot.wall)
  tower = @garden.towers[leak]
  skin = @garden.salt.grains[tower].home
  @heights[tower] = max(@heights[tower], shoot.shape.height_above(@shapes[skin]))
  @shapes[leak].has_child = true
  @events.push(:grew(@shapes.size))

  // None of that has moved a segment, or parted two that touch.
  prove every later, other in @shapes {
    every earlier in 0..later {
      if other.touches(@shapes[earlier]) { @garden.are_related(later, earlier) }
    }
  }

  place(shoot.shape, edit @shapes, edit @garden, edit @events)
}

// The split closes with nothing grown. If it was a prick that had salt, it was room that it lacked.
fn Tubes.scar(edit self, leak: Size) {
  proved require @garden.is_weak_spot(leak)

  if @garden.walls[leak].is_pricked and @garden.has_salt_left(leak) { @blocked_pricks += 1 }
  @garden.burst(leak, none)
}

// Whether a pricked hole that had salt to build with has closed.
spec fn Tubes.has_closed_a_hole(self, earlier: Tubes) -> Bool {
  any hole, wall in earlier.garden.walls {
    wall.is_pricked and earlier.garden.has_salt_left(hole) and not @garden.walls[hole].is_pricked
  }
}

// A bubble usually rides on to the new tip, and a prick always lets one in. The same salt makes a
// thinner wall around a wider tube.
fn new_wall(split: Wall, mineral: Mineral, shape: Shape, edit rng: Rng) -> NewWall {
  bubble_chance = if split.has_bubble { 1.0 - mineral.slip } else { mineral.fizz }
  NewWall {
    thickness: rng.between(500, 740) - (shape.girth * 150).to_int_clamped(0, 300),
    has_bubble: split.is_pricked or rng.chance(bubble_chance),
  }
}

// Places the garden's newest segment, which joins any other tube that it touches.
fn place(shape: Shape, edit placed: List<Shape>, edit garden: Garden, edit events: List<Event>) {
  require garden.walls.size == placed.size + 1
  claim identical(placed, old placed + [shape])
  claim garden.differs_only_by_joins(old garden)
  claim every join in garden.plumbing.joins {
    (old garden).plumbing.joins.has(join)
      or (join.a == old placed.size and join.b < join.a and shape.touches(placed[join.b]))
  }

  claim every segment, other in old placed {
    if shape.touches(other) { garden.are_related(old placed.size, segment) }
  }

  newest = placed.size
  for segment, other in placed {
    invariant garden.differs_only_by_joins(old garden)

    invariant every seen in 0..segment {
      if shape.touches(placed[seen]) { garden.are_related(newest, seen) }
    }

    if shape.touches(other) and garden.join(newest, segment) { events.push(:joined(newest)) }
  }

  placed.push(shape)
}
