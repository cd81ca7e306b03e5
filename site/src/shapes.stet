// Where each segment lies, and where the next one goes when it bursts.
import random { Rng }
import shading { Vec2, direction, vec2 }
import ./jar { Jar, Tier }
import ./minerals { Mineral }
import ./walls { Wall }

pub const skin_radius: F32 = 2.7
const up = vec2(0, -1)

// A tube that has tapered to less than this is too narrow to leak through.
const least_girth: F32 = 0.62
const least_pricked_girth: F32 = 1

// These are distances between two segments' centers, as parts of the sum of their radii.
const stride: F32 = 0.66
const jet_stride: F32 = 0.95
const elbow_room: F32 = 0.85
const reach: F32 = 1.08

// `girth` is the tube's radius hereabouts, and `radius` is this segment's own, knob and all.
// `heading` is the way that a leak from it would point.
pub data Shape {
  at: Vec2,
  radius: F32,
  girth: F32,
  heading: Vec2,
  tier: Tier,
  parent: Size? = none,
  has_child: Bool = false,
}

// Where a grain comes to rest, a little sunk in the sand.
pub fn resting_place(x: F32, tier: Tier) -> Vec2 {
  vec2(x, jar.sand_y(x, F32(tier)) - skin_radius * 0.55)
}

// The skin around a grain that has landed. A larger grain starts a wider tube, which gets taller.
pub fn Shape.skin(x: F32, tier: Tier, mineral: Mineral, measures: Int) -> Shape {
  girth = mineral.girth * min(0.6 + F32(measures) * 0.004, 1.15)
  Shape { at: resting_place(x, tier), radius: skin_radius, girth, heading: up, tier }
}

// How far a point is outside the segment.
pub fn Shape.gap_to(self, point: Vec2) -> F32 { (@at - point).length() - @radius }

// How far its middle is above a skin's, to the nearest millimeter. Halves round up.
pub fn Shape.height_above(self, skin: Shape) -> Int {
  claim if identical(self, skin) { result <= 0 }

  (F64(skin.at.y) - F64(@at.y) + 0.5).floor().to_int_clamped()
}

pub fn Shape.touches(self, other: Shape) -> Bool { @is_within(reach, other) }

fn Shape.is_within(self, part: F32, other: Shape) -> Bool {
  @tier == other.tier and (@at - other.at).length() < (@radius + other.radius) * part
}

// The way straight out of a tube, on the side that a point is on.
pub fn side_facing(shapes: [Shape], segment: Size, point: Vec2) -> Vec2 {
  shape = shapes[segment]
  along = if shape.parent is some(parent) { shape.at - shapes[parent].at } else { up }
  side = along.perpendicular().normalize_or_zero()
  if side.dot(point - shape.at) < 0 { side * -1 } else { side }
}

// The segment that would grow from a leak, or none if there's no room. It turns further and further
// from its course to get around whatever is in the way.
pub fn sprout(
  shapes: [Shape],
  leak: Size,
  wall: Wall,
  mineral: Mineral,
  glass: Jar,
  edit rng: Rng,
) -> Shape? {
  claim if result is some(shape) { shape.parent == leak and shape.tier == shapes[leak].tier }

  parent = shapes[leak]
  girth = try parent.next_girth(wall, mineral)
  radius = girth * (1 + mineral.knobs * (spread(edit rng) + F32(rng.float()).powi(8) * 1.5))
  course = parent.course(wall)

  // The jet from a pricked hole carries further, which gets it out from the inside of a bend.
  (attempts, carry) = if wall.is_pricked { (40, jet_stride) } else { (10, stride) }
  for attempt in 0..attempts {
    heading = course.rotate(direction(spread(edit rng) * (mineral.wander + F32(attempt) * 0.16)))
    at = parent.at + heading * ((parent.radius + radius) * carry)
    shape = Shape { at, radius, girth, heading, tier: parent.tier, parent: leak }
    if glass.holds(at, radius, shape.tier) and not shape.is_crowded(shapes) { return shape }
  }

  none
}

// A tube tapers as it goes, and a branch is thinner than its trunk. A pricked hole is always wide
// enough to grow from.
fn Shape.next_girth(self, wall: Wall, mineral: Mineral) -> F32? {
  is_branch = @has_child and @parent is not none
  girth = @girth * (if is_branch { 0.8 } else { 1 - mineral.taper })
  if wall.is_pricked { return max(girth, least_pricked_girth) }
  if girth < least_girth { none } else { girth }
}

// The liquid inside is a little lighter than the water outside, and a bubble is far lighter.
fn Shape.course(self, wall: Wall) -> Vec2 {
  if wall.is_pricked { return @heading }
  (@heading + up * (if wall.has_bubble { 1.1 } else { 0.45 })).normalize_or_zero()
}

// Whichever way a tip was heading, even straight down, a bubble sets its course upward.
pub proof fn a_bubble_turns_its_tip_upward(shape: Shape, wall: Wall) {
  require shape.heading.x.abs() <= 1.01 and shape.heading.y.abs() <= 1.01
  require wall.has_bubble and not wall.is_pricked
  claim shape.course(wall).y < 0
}

// A new segment may overlap just one other, which is usually its parent.
fn Shape.is_crowded(self, shapes: [Shape]) -> Bool {
  shapes.count(other => @is_within(elbow_room, other)) > 1
}

// A random number from -1 to 1.
pub fn spread(edit rng: Rng) -> F32 {
  claim -1 <= result <= 1

  F32(rng.float()) * 2 - 1
}
