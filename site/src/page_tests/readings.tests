// The panel's figures, for the jar and for the tube that's pointed at.
import shading { Vec2, vec2 }
import test_tabs { css, wait }
import ../minerals { Mineral }
import ../salt { Tally }
import ../sizes { GrainSize }
import ../tools
import ../world { World }
import ./page {
  bottom_of, brightness, figures, figures_named, front_tower, in_view, open_jar, point_at,
  reading_at, redraw, steer, stifle_front_tower, stirred, tap, touch, touch_with, twin, wait_with,
}

with test_tabs

test "the panel reads the jar and the tube that's pointed at, which lights up" {
  set_time_limit(20m)
  tab = open_jar()
  tubes = twin(0).tubes
  garden = tubes.garden
  tab.click("Pause")
  redraw(tab)
  unlit = brightness(tab, front_tower(tubes, 9))
  expect tab.texts(css("#jar small")) == ["6 of 28 grains"]
  expect tab.texts(css("#jar dt")) == ["Undissolved", "In tubes", "In walls"]

  // The sixth grain has only just been let go.
  (landed, sinking) = (garden.salt.tally(), twin(0).drops.falling[0].total)
  expect tab.texts(css("#jar dd"))
    == figures(Tally { ..landed, undissolved: landed.undissolved + sinking })
  expect tab.count(css("#reading dd")) == 0

  wall = tubes.shapes.find_where(shape => shape.at == front_tower(tubes, 4)) else panic("no wall")
  point_at(tab, tubes.shapes[wall].at)
  redraw(tab)
  expect tab.has_text(css("#reading h2"), "Copper tube") and tab.is_visible("Drawing in water")
  expect tab.texts(css("#reading dt"))[..3] == ["Pressure", "Wall strength", "Dissolved here"]
  read = tab.texts(css("#reading dd"))
  expect read[0] == "{garden.pressure_at(wall)}"
    and read[1] == garden.strength_at(wall).with_commas()
  expect read[2] == "{garden.salt_around(wall)}"
  expect read[3..] == figures(garden.salt.tally_of(garden.towers[wall]))
  expect brightness(tab, front_tower(tubes, 9)) > unlit + 30
}

test "the bars for a strong wall, and for the salt, are in proportion to their figures" {
  set_time_limit(20m)
  tab = open_jar()
  tubes = twin(30).tubes
  garden = tubes.garden
  wall = in_view(tubes)
      .filter(segment => garden.pressure_at(segment) > 0)
      .max_by(segment => garden.strength_at(segment))
    else panic("no wall")
  wait(30s)
  tab.click("Pause")
  point_at(tab, tubes.shapes[wall].at)
  wait(500ms)

  (pressure, strength) = (garden.pressure_at(wall), garden.strength_at(wall))
  expect tab.texts(css("#reading dd"))[..2] == [pressure.with_commas(), strength.with_commas()]
  ratio = tab.bounding_box(css(".pressure")).width / tab.bounding_box(css(".strength")).width
  expect strength > 1700 and (ratio - F64(pressure) / F64(strength)).abs() < 0.002

  salt = garden.salt.tally()
  total = salt.undissolved + salt.in_tubes + salt.in_walls
  (tracks, bars) = (tab.bounding_boxes(css("#jar .bar")), tab.bounding_boxes(css("#jar .salt")))
  for nth, amount in [salt.undissolved, salt.in_tubes, salt.in_walls] {
    expect (bars[nth].width / tracks[nth].width - F64(amount) / F64(total)).abs() < 0.002
  }
}

test "the reading counts the salt on each side of a clip, and its grain's on both" {
  set_time_limit(20m)
  tab = open_jar()
  var world = twin(0)
  tab.click("Pause")
  tab.click("Pinch")
  touch_with(edit world, tab, :pinch, front_tower(world.tubes, 12))
  for (nth, dissolved) in [(4, "3"), (15, "5")] {
    _ = reading_at(tab, front_tower(world.tubes, nth))
    expect figures_named(tab, "In tubes") == ["8"]
    expect figures_named(tab, "Dissolved here") == [dissolved]
  }
}

test "a finger's tap leaves its reading, even if the crosshair had the focus" {
  set_time_limit(20m)
  tab = open_jar()
  tab.click("Pause")
  tab.click("Look")
  tab.focus(each("Look", "Crosshair"))
  tap(tab, front_tower(twin(0).tubes, 4))
  wait(500ms)
  expect tab.has_text(css("#reading h2"), "Copper tube")

  // The crosshair's own reading goes with its focus, and the finger's doesn't come back.
  tab.focus("Crosshair")
  steer(tab, -17, 30)
  wait(500ms)
  expect tab.has_text(css("#reading h2"), "Copper tube")
  tab.focus("Look")
  wait(500ms)
  expect tab.count(css("#reading h2")) == 0
}

const advice = "Its walls are hemmed in or too narrow, but a prick beside open water may start it."

test "a stopped skin says so and what to try, until the moment that it's pricked" {
  set_time_limit(20m)
  tab = open_jar()
  skin = front_tower(stifle_front_tower(tab).tubes, 0)
  tab.click("Pause")
  expect reading_at(tab, skin)[..2] == ["2,400", "2,840"]
  expect tab.texts(css("#reading small")) == ["Stopped"] and tab.is_visible(advice)

  tab.click("Prick")
  touch(tab, skin)
  expect reading_at(tab, skin)[..2] == ["2,400", "0"]
  expect tab.texts(css("#reading small")) == ["Drawing in water"] and not tab.is_visible(advice)
}

test "a stopped tube's reading needs no scrolling on a laptop, nor its advice and height on a phone" {
  set_time_limit(20m)
  tab = open_jar()
  skin = front_tower(stifle_front_tower(tab).tubes, 0)
  tab.click("Pause")
  tab.click("Look")
  for (width, height, lowest) in [(1366, 650, "aside > footer"), (390, 700, "#tower")] {
    tab.resize(width, height)
    tap(tab, skin)
    wait(500ms)

    expect tab.is_visible(advice) and bottom_of(tab, lowest) <= F64(height)
    expect not tab.overflows_horizontally(css("aside"))
  }
}

test "pointing anywhere on a tube gives its tower's height, and no number for the jar's own" {
  set_time_limit(20m)
  tab = open_jar()
  tab.click("Pause")
  for nth in [0, 9] {
    _ = reading_at(tab, front_tower(twin(0).tubes, nth))
    expect tab.has_text(css("#tower"), "Its tower")
      and tab.texts(css("#tower span")) == ["54 mm tall"]
  }
}

test "a joined tower's reading names its wall's salt, and its own grain's above that grain's figures" {
  set_time_limit(20m)
  tab = open_jar()
  var world = twin(0)
  for (mineral, size, x) in [(Mineral.copper, GrainSize.small, F32(2)), (:nickel, :large, 7)] {
    tab.click(mineral.label)
    tab.click(size.label)
    touch(tab, vec2(x, -50))
    expect world.drop(mineral, x, size)
  }

  wait_with(edit world, 8)
  (some(copper), some(nickel)) = (world.tower_of(0), world.tower_of(1)) else panic("still sinking")
  tab.click("Stir")
  for _ in 0..4 { touch_with(edit world, tab, :stir, skin_of(world, copper)) }

  wait_with(edit world, 6)
  tab.click("Pause")

  var nickel_walls = 0
  for segment, tower in world.tubes.garden.towers {
    at = world.tubes.shapes[segment].at
    if (tower != copper and tower != nickel) or tools.target(world.tubes, at) != segment {
      continue
    }

    salt = reading_at(tab, at)[3..].filter_map(figure => figure.to_int())
    titles = tab.texts(css("#reading h3"))
    expect tab.has_text(css("#reading h2"), "{world.tubes.mineral_at(segment).label} tube")
    if tower == copper {
      expect salt[0] == 0 and salt.sum() == 40
      expect titles[0].starts_with("Tower 1") and titles[1] == "Its copper grain's salt"
      if world.tubes.mineral_at(segment) == :nickel { nickel_walls += 1 }
    } else {
      expect salt[0] >= 10 and salt.sum() == 100
      expect titles[0].starts_with("Tower 2") and titles[1] == "Its nickel grain's salt"
    }
  }

  expect nickel_walls > 0
  before = reading_at(tab, skin_of(world, nickel))
  touch(tab, skin_of(world, nickel))
  expect reading_at(tab, skin_of(world, nickel))[3..] == stirred(before[3..])
}

fn skin_of(world: World, tower: Size) -> Vec2 {
  world.tubes.shapes[world.tubes.garden.salt.grains[tower].home].at
}
