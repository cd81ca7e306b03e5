// Which small things there are to draw, and where.
import shading { Vec2, direction, sqrt }
import ./effects
import ./garden { measures_per_stir }
import ./jar { Tier }
import ./minerals { Mineral }
import ./salt { Speck }
import ./shapes { Shape }
import ./sprites { Sprite }
import ./strokes
import ./world { World }

const golden_angle: F32 = 2.4

pub fn in_tier(world: World, tier: Tier) -> List<Sprite> {
  var props =
    grains(world, tier) + specks(world, tier) + wounds(world, tier) + trapped_bubbles(world, tier)
  for effect in world.effects {
    if effect.source.tier == tier { props.push(effect.sprite()) }
  }

  for edit prop in props { prop.opacity *= 1 - F32(tier) * 0.2 }
  props
}

pub fn cursor(world: World, pointed_at: Size?) -> List<Sprite> {
  shape = world.tubes.shapes[pointed_at else return []]
  [Sprite { kind: :ring, at: shape.at, radius: shape.radius + 1.3, opacity: 0.8 }]
}

// A grain shows through its skin, and shrinks as it dissolves.
fn grains(world: World, tier: Tier) -> List<Sprite> {
  var crystals = List<Sprite>()
  for id, grain in world.tubes.garden.salt.grains {
    skin = world.tubes.shapes[grain.home]
    if skin.tier == tier and grain.undissolved > 0 {
      crystals.push(crystal(world.tubes.minerals[id], grain.undissolved, skin.at))
    }
  }

  for drop in world.drops.falling {
    if drop.spot.tier == tier { crystals.push(crystal(drop.mineral, drop.total, drop.at())) }
  }

  crystals
}

fn crystal(mineral: Mineral, measures: Int, at: Vec2) -> Sprite {
  Sprite {
    kind: :crystal,
    at,
    radius: sqrt(F32(measures)) * 0.17,
    color: mineral.color(),
    angle: at.y * 0.15,
  }
}

// Each measure of dissolved salt shines through the wall, in its grain's color.
fn specks(world: World, tier: Tier) -> List<Sprite> {
  (placed, room) = (world.tubes.shapes, room_for_specks(world))
  world.tubes.garden.salt.specks
    .filter(speck => placed[speck.at].tier == tier)
    .map(speck => Sprite {
      kind: :speck,
      at: place_of(speck, world, room),
      radius: 0.62,
      color: world.tubes.minerals[speck.grain].pale,
    })
}

// How far from each segment's middle a speck may be, and still be inside its wall and short of any
// clip.
fn room_for_specks(world: World) -> List<F32> {
  placed = world.tubes.shapes
  var room = placed.map(shape => shape.radius * 0.8)
  for segment, shape in placed {
    if shape.parent is some(parent) and world.tubes.garden.plumbing.inlets[segment] is none {
      short_of_clip = (shape.at - placed[parent].at).length() * 0.3
      for side in [segment, parent] { room[side] = min(room[side], short_of_clip) }
    }
  }

  room
}

// A speck glides on from the segment that it was in, unless a pinch has just closed the way. That
// squeezes it through, so that no salt is seen to pass a clip.
fn place_of(speck: Speck, world: World, room: [F32]) -> Vec2 {
  (placed, garden) = (world.tubes.shapes, world.tubes.garden)

  // A stir's lanes spiral out from the middle like a sunflower's seeds, so that none hides another.
  offset =
    direction(F32(speck.lane) * golden_angle) * sqrt(F32(speck.lane) / F32(measures_per_stir))
  to = placed[speck.at].at + offset * room[speck.at]
  if garden.section_of(speck.came_from) != garden.section_of(speck.at) { return to }
  (placed[speck.came_from].at + offset * room[speck.came_from]).mix(to, world.hop_progress())
}

// A clip stays where a tube was pinched, and a pricked hole stays until something leaks from it.
fn wounds(world: World, tier: Tier) -> List<Sprite> {
  (placed, garden) = (world.tubes.shapes, world.tubes.garden)
  var marks = List<Sprite>()
  for segment, shape in placed {
    if shape.tier != tier { continue }
    if garden.walls[segment].is_pricked {
      marks.push(Sprite { kind: :hole, at: shape.at, radius: 0.6 })
    }

    if shape.parent is some(parent) and garden.plumbing.inlets[segment] is none {
      span = shape.at - placed[parent].at
      marks.push(Sprite {
        kind: :clip,
        at: shape.at - span / 2,
        radius: shape.radius + 1,
        angle: span.y.atan2(span.x),
      })
    }
  }

  marks
}

// A bubble rides on its segment as that emerges and swells.
fn trapped_bubbles(world: World, tier: Tier) -> List<Sprite> {
  var bubbles = List<Sprite>()
  for segment, shape in world.tubes.shapes {
    if shape.tier != tier or not world.tubes.garden.walls[segment].has_bubble { continue }
    tip = strokes.stroke_to(world, segment).to
    bubbles.push(effects.bubble_on(Shape { ..shape, at: tip.at, radius: tip.radius }))
  }

  bubbles
}
