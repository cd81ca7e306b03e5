// What a touch does.
import shading { Vec2 }
import ./jar
import ./minerals { Mineral }
import ./sizes { GrainSize }
import ./tubes { Tubes }
import ./world { World }

// A touch can miss a tube by this much.
const leeway: F32 = 3
const missed = "Touch a tube to use this tool."

pub type Tool = grain(Mineral) | prick | pinch | look | stir

// Returns what to tell the person, if it won't do what they expect. `size` is for a grain.
pub fn Tool.apply(self, edit world: World, at: Vec2, size: GrainSize = :by_chance) -> Text? {
  // Pinch and Prick act on the segment that Look reads there, and on no other.
  spec touched = target(old world.tubes, at)
  spec before = old world.tubes.garden
  claim every segment, inlet in before.plumbing.inlets {
    world.tubes.garden.plumbing.inlets[segment]
      == (if self == :pinch and touched == segment { none } else { inlet })
  }

  claim every segment, wall in before.walls {
    world.tubes.garden.walls[segment].is_pricked
      == (wall.is_pricked or (self == :prick and touched == segment))
  }

  // So does a stir. It gives a notice just if it dissolves nothing, and then nothing has changed.
  claim if self == :stir {
    match touched {
      some(segment) => world.tubes.garden.has_stirred_in(
        before.due_from_a_stir(segment),
        segment,
        before,
      ) and (result is none) == (before.due_from_a_stir(segment) > 0)
      none => result is not none
    }
  }

  claim if self == :stir and result is not none { identical(world, old world) }

  match self {
    :grain(mineral) => drop(edit world, mineral, at, size)
    :prick => prick(edit world, at)
    :pinch => pinch(edit world, at)
    :stir => stir(edit world, at)

    // Pointing gives a reading with any tool, and this one does nothing else.
    :look => none
  }
}

fn drop(edit world: World, mineral: Mineral, at: Vec2, size: GrainSize) -> Text? {
  if world.drop(mineral, at.x, size) { return none }
  "The jar is full. Start a new one to grow more."
}

fn prick(edit world: World, at: Vec2) -> Text? {
  segment = target(world.tubes, at) else return missed
  world.prick(segment, at)
  if world.tubes.garden.has_salt_left(segment) { return none }
  "That tube has no salt left to leak."
}

fn pinch(edit world: World, at: Vec2) -> Text? {
  segment = target(world.tubes, at) else return missed
  if world.tubes.garden.plumbing.inlets[segment] is none {
    return if world.tubes.shapes[segment].parent is none {
      "That's a grain's skin. Pinch the tube that grows from it."
    } else {
      "That tube is already pinched there."
    }
  }

  world.pinch(segment)
  if world.tubes.garden.is_cut_off(segment) { return none }
  "That part has joined another grain's tubes, so it now draws on those alone."
}

fn stir(edit world: World, at: Vec2) -> Text? {
  segment = target(world.tubes, at) else return missed

  // The notice names the salt, since the touched wall may be built of another that has some left.
  tower = world.tubes.garden.towers[segment]
  if world.tubes.garden.salt.grains[tower].undissolved == 0 {
    salt = world.tubes.minerals[tower].name
    return "That tower grew from {salt}, and its grain has all dissolved."
  }

  if not world.tubes.garden.reaches_its_grain(segment) {
    return "That part is pinched off from its grain. Stir below the clip."
  }

  world.stir(segment)
  none
}

// The segment that a touch would land on: the one in front, or else the nearest that it just
// missed.
pub fn target(grown: Tubes, at: Vec2) -> Size? {
  var near = List<Size>()
  for segment, shape in grown.shapes {
    if shape.gap_to(at) < leeway { near.push(segment) }
  }

  near.min_by(segment => {
    shape = grown.shapes[segment]
    (if shape.gap_to(at) < 0 { Int(shape.tier) } else { jar.tier_count }, shape.gap_to(at))
  })
}
