// How each segment looks just now: its size as it swells, and its color as it ages.
import shading { Rgb, gray, noise, smoothstep, vec2 }
import ./crust { Knot, Stroke }
import ./jar { Tier }
import ./world { World }

const chalk = gray(0.2)
const highlight: F32 = 0.6
const seconds_to_emerge: F32 = 0.35

// The whole section around the segment that's pointed at lights up.
pub fn in_tier(world: World, tier: Tier, pointed_at: Size?) -> List<Stroke> {
  garden = world.tubes.garden
  lit_section = pointed_at.map(segment => garden.section_of(segment))
  var strokes = List<Stroke>()
  for segment, shape in world.tubes.shapes {
    if shape.tier != tier { continue }
    var stroke = stroke_to(world, segment)
    if lit_section == garden.section_of(segment) {
      stroke.from.glow += highlight
      stroke.to.glow += highlight
    }

    strokes.push(stroke)
  }

  strokes
}

// A new segment squeezes out of its parent.
pub fn stroke_to(world: World, segment: Size) -> Stroke {
  grown = knot_at(world, segment)
  progress = 1 - max(1 - world.age_of(segment) / seconds_to_emerge, 0).powi(3)
  bud = Knot { ..grown, radius: grown.radius * (0.5 + progress * 0.5) }
  parent = world.tubes.shapes[segment].parent else return Stroke { from: bud, to: bud }
  from = knot_at(world, parent)
  Stroke {
    from: Knot { ..from, radius: min(from.radius, bud.radius * 1.1) },
    to: Knot { ..bud, at: from.at.mix(bud.at, progress) },
  }
}

fn knot_at(world: World, segment: Size) -> Knot {
  shape = world.tubes.shapes[segment]
  swelling = world.appearances[segment].strain.powi(3)
  Knot {
    at: shape.at,
    radius: shape.radius * (0.95 + swelling * 0.35),
    color: color_of(world, segment),
    glow: swelling * 0.7,
  }
}

// A young wall is pale. It sets in bands of its mineral's deep and pale colors, and
// turns chalky if it's cut off.
fn color_of(world: World, segment: Size) -> Rgb {
  (at, mineral) = (world.tubes.shapes[segment].at, world.tubes.mineral_at(segment))
  banding = noise(at * vec2(0.1, 0.25)) * 0.6 + shading.random(segment) * 0.2 - at.y * 0.005
  youth = smoothstep(6, 0, world.age_of(segment))
  color = mineral.deep.mix(mineral.pale, max(smoothstep(0.35, 1.15, banding), youth * 0.7))
  color.mix(chalk, world.appearances[segment].pallor * 0.72)
}
