// Which small things there are to draw, and where.
import shading { Vec2, sqrt }
import ./jar { Row }
import ./minerals { Mineral }
import ./sprites { Sprite }
import ./world { World }

pub fn in_row(world: World, row: Row) -> List<Sprite> {
  var props = grains(world, row)
  for edit prop in props { prop.opacity *= 1 - F32(row) * 0.2 }
  props
}

// A grain shows through its skin, and shrinks as it dissolves.
fn grains(world: World, row: Row) -> List<Sprite> {
  var crystals = List<Sprite>()
  for id, grain in world.tubes.garden.salt.grains {
    skin = world.tubes.shapes[grain.home]
    if skin.row == row and grain.undissolved > 0 {
      crystals.push(crystal(world.tubes.minerals[id], grain.undissolved, skin.at))
    }
  }

  for drop in world.drops.falling {
    if drop.spot.row == row { crystals.push(crystal(drop.mineral, drop.total, drop.at())) }
  }

  crystals
}

fn crystal(mineral: Mineral, measures: Int, at: Vec2) -> Sprite {
  Sprite {
    kind: :crystal,
    at,
    radius: sqrt(F32(measures)) * 0.17,
    color: mineral.color(),
    angle: at.y * 0.15,
  }
}
