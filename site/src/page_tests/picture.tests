// What's drawn of the jar, and of a garden that grows by itself.
import shading { vec2 }
import test_tabs { css, wait }
import ../minerals { Mineral }
import ../props
import ../shapes
import ../strokes
import ./page {
  blueness, brightness, color_at, hue, hue_of, in_view, open_empty_jar, open_jar, redraw, touch,
  twin,
}

with test_tabs

test "the jar has glass, water and sand" {
  set_time_limit(20m)
  tab = open_jar()
  redraw(tab)
  (air, water) = (color_at(tab, vec2(0, -86)), color_at(tab, vec2(0, -74)))
  (sand, glass) = (color_at(tab, vec2(0, -4.2)), color_at(tab, vec2(-48.6, -40)))
  expect water.b > air.b + 25 and sand.r > sand.b + 10 and glass.g > air.g + 40
}

test "each mineral's tubes are drawn where they grew, in its own color" {
  set_time_limit(20m)
  tab = open_jar()
  wait(70s)
  redraw(tab)
  tubes = twin(60).tubes
  for mineral in Mineral.all {
    newest = in_view(tubes).last_where(segment => tubes.mineral_at(segment) == mineral)
      else panic("none grew")
    expect hue(color_at(tab, tubes.shapes[newest].at - vec2(0.3, 0))) == hue_of(mineral)
  }
}

test "salt shows inside the tubes, as a crystal at each foot and as specks on the move" {
  set_time_limit(20m)
  tab = open_jar()
  wait(500ms)
  redraw(tab)
  front = props.in_tier(twin(1), 0)
  specks = front.filter(prop => prop.kind == :speck and prop.at.y < -12)
  expect specks.size > 5 and specks.all(speck => brightness(tab, speck.at) > 600)

  // The first of these is copper, whose skin has hardly any red in it.
  expect front[0].kind == :crystal and color_at(tab, front[0].at).r > 90
}

test "a grain's skin swells before it first bursts" {
  set_time_limit(20m)
  tab = open_empty_jar()
  beside_skin = shapes.resting_place(0, 0) - vec2(2.8, 0.6)
  touch(tab, vec2(0, -50))
  wait(2500ms)
  redraw(tab)
  expect blueness(tab, beside_skin) < 25
  wait(500ms)
  redraw(tab)
  expect blueness(tab, beside_skin) > 80 and tab.texts(css("#jar dd"))[2] == "1"
}

test "a growing tip has a bubble on top, and a spurt of its color above that" {
  set_time_limit(20m)
  tab = open_jar()
  wait(500ms)
  redraw(tab)
  world = twin(1)
  tip = in_view(world.tubes).last_where(
    segment => world.tubes.garden.walls[segment].has_bubble
      and world.tubes.mineral_at(segment) == :iron
  ) else panic("no bubble")
  knot = strokes.stroke_to(world, tip).to
  top = knot.at - vec2(0, knot.radius)
  expect color_at(tab, top + vec2(-0.4, -1.1)).b > 170
  expect color_at(tab, top - vec2(0, 2.4)).r > color_at(tab, top - vec2(0, 12)).r + 20
}

test "a bubble that has got away is seen on its way up" {
  set_time_limit(20m)
  for seconds in 1..40 {
    world = twin(seconds)
    free =
      world.effects.first_where(effect => effect.motion == :rise and effect.age > 1) else continue
    tab = open_jar()
    wait(1s * seconds - 500ms)
    redraw(tab)
    glint = free.sprite().at - free.sprite().radius * 0.37
    expect brightness(tab, glint) > 400
    redraw(tab)
    expect brightness(tab, glint) < 250
    return
  }

  panic("no bubble got away")
}

test "a gold ring marks a join" {
  set_time_limit(20m)
  tab = open_empty_jar()

  // There's one of these for each tier, and the fourth settles against the first one's left side.
  for _ in 0..4 { touch(tab, vec2(0, -50)) }
  wait(2500ms)
  redraw(tab)
  skin = shapes.resting_place(-4.1, 0)
  expect any step in 10..22 {
    hue(color_at(tab, skin - vec2(F32(step) * 0.2, 0))) == "rust"
  }
}
