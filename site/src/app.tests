import shading { vec2 }
import test_tabs { becomes_true, css, open_tab, wait }
import ./page_tests/page {
  blueness, bottom_of, brightness, color_at, drag, figures, figures_named, front_segment,
  front_tower, hue, in_view, notices, open_empty_jar, open_jar, point_at, reading_at, redraw,
  spread_fingers, steer, stifle_front_tower, tap, touch, touch_with, twin, wait_with,
}
import ./jar { Jar }
import ./minerals { Mineral }
import ./props
import ./readings { Readings }
import ./salt { Tally }
import ./shapes
import ./strokes
import ./world { World }

with test_tabs

test "the jar has glass, water and sand" {
  set_time_limit(20m)
  tab = open_jar()
  redraw(tab)
  (air, water) = (color_at(tab, vec2(0, -86)), color_at(tab, vec2(0, -74)))
  (sand, glass) = (color_at(tab, vec2(0, -4.2)), color_at(tab, vec2(-48.6, -40)))
  expect water.b > air.b + 25 and sand.r > sand.b + 10 and glass.g > air.g + 40
}

const hues: List<Text> = ["blue", "green", "rust", "violet", "white"]

test "each mineral's tubes are drawn where they grew, in its own color" {
  set_time_limit(20m)
  tab = open_jar()
  wait(70s)
  redraw(tab)
  tubes = twin(60).tubes
  for mineral in Mineral.all {
    newest = in_view(tubes).last_where(segment => tubes.mineral_at(segment) == mineral)
      else panic("none grew")
    expect hue(color_at(tab, tubes.shapes[newest].at - vec2(0.3, 0))) == hues[Int(mineral)]
  }
}

test "a grain is seen as it sinks" {
  set_time_limit(20m)
  tab = open_jar()
  drop = twin(1).drops.falling[0]
  wait(500ms)
  redraw(tab)
  expect hue(color_at(tab, drop.at())) == hues[Int(drop.mineral)]
  redraw(tab)
  expect hue(color_at(tab, drop.at())) == "dark"
}

test "a growing tip has a bubble on top, and a spurt of its color above that" {
  set_time_limit(20m)
  tab = open_jar()
  wait(500ms)
  redraw(tab)
  world = twin(1)
  tip = in_view(world.tubes).last_where(
    segment => world.tubes.garden.walls[segment].has_bubble
      and world.tubes.mineral_at(segment) == :iron
  ) else panic("no bubble")
  knot = strokes.stroke_to(world, tip).to
  top = knot.at - vec2(0, knot.radius)
  expect color_at(tab, top + vec2(-0.4, -1.1)).b > 170
  expect color_at(tab, top - vec2(0, 2.4)).r > color_at(tab, top - vec2(0, 12)).r + 20
}

test "salt shows inside the tubes, as a crystal at each foot and as motes on the move" {
  set_time_limit(20m)
  tab = open_jar()
  wait(500ms)
  redraw(tab)
  front = props.in_row(twin(1), 0)
  motes = front.filter(prop => prop.kind == :mote and prop.at.y < -12)
  expect motes.size > 5 and motes.all(mote => brightness(tab, mote.at) > 600)

  // The first of these is copper, whose skin has hardly any red in it.
  expect front[0].kind == :crystal and color_at(tab, front[0].at).r > 90
}

test "a grain of the chosen salt lands under the touch, sooner if time is fast and not if it's paused" {
  set_time_limit(20m)
  tab = open_empty_jar()
  skin = shapes.resting_place(20, 0) - vec2(1.3, 1.3)
  tab.click("Iron")
  tab.click("Pause")
  touch(tab, vec2(20, -50))
  wait(5s)
  redraw(tab)
  expect color_at(tab, skin).r < 130

  tab.press("k")
  tab.press("f")
  wait(500ms)
  redraw(tab)
  expect hue(color_at(tab, skin)) == "rust" and color_at(tab, skin).r > 180
}

test "a pinch leaves a clip, and the tube above it turns chalky" {
  set_time_limit(20m)
  tab = open_jar()
  tubes = twin(0).tubes
  (below, pinched, above) = (front_tower(tubes, 2), front_tower(tubes, 4), front_tower(tubes, 9))
  tab.click("Pinch")
  touch(tab, pinched)
  wait(60s)
  redraw(tab)
  expect hue(color_at(tab, pinched.mix(front_tower(tubes, 3), 0.5))) == "white"
  expect blueness(tab, above) < 70 and blueness(tab, below) > 100
}

test "a prick leaves a hole, and then a ring spreads from it" {
  set_time_limit(20m)
  tab = open_jar()
  wall = front_tower(twin(0).tubes, 4)
  tab.click("Pause")
  tab.click("Prick")
  touch(tab, wall)
  redraw(tab)
  expect brightness(tab, wall) < 60 and brightness(tab, wall - vec2(4, 0)) < 200

  tab.click("Pause")
  redraw(tab)
  expect brightness(tab, wall) > 200 and brightness(tab, wall - vec2(4, 0)) > 300
}

test "a stir fills the touched segment with specks, even in a pause" {
  set_time_limit(20m)
  tab = open_jar()
  var world = twin(0)
  tab.click("Pause")
  tab.click("Stir")
  redraw(tab)
  touch_with(edit world, tab, :stirrer, front_tower(world.tubes, 4))
  specks = props.in_row(world, 0).filter(prop => prop.kind == :mote).reversed()[..10]
  expect specks.count(speck => brightness(tab, speck.at) > 600) < 5
  redraw(tab)
  expect specks.all(speck => brightness(tab, speck.at) > 600)
}

test "the panel reads the jar and the tube that's pointed at, which lights up" {
  set_time_limit(20m)
  tab = open_jar()
  tubes = twin(0).tubes
  garden = tubes.garden
  tab.click("Pause")
  redraw(tab)
  unlit = brightness(tab, front_tower(tubes, 9))
  expect tab.texts(css("#jar small")) == ["6 of 28 grains"]
  expect tab.texts(css("#jar dt")) == ["Undissolved", "In tubes", "In walls"]

  // The sixth grain has only just been let go.
  (landed, sinking) = (garden.salt.tally(), twin(0).drops.falling[0].total)
  expect tab.texts(css("#jar dd"))
    == figures(Tally { ..landed, undissolved: landed.undissolved + sinking })
  expect tab.count(css("#probe dd")) == 0

  wall = tubes.shapes.find_where(shape => shape.at == front_tower(tubes, 4)) else panic("no wall")
  point_at(tab, tubes.shapes[wall].at)
  redraw(tab)
  expect tab.has_text(css("#probe h2"), "Copper tube") and tab.is_visible("Drawing in water")
  expect tab.texts(css("#probe dt"))[..3] == ["Pressure", "Wall strength", "Dissolved here"]
  read = tab.texts(css("#probe dd"))
  expect read[0] == "{garden.pressure_at(wall)}"
    and read[1] == garden.strength_at(wall).with_commas()
  expect read[2] == "{garden.salt_around(wall)}"
  expect read[3..] == figures(garden.salt.tally_of(garden.towers[wall]))
  expect brightness(tab, front_tower(tubes, 9)) > unlit + 30
}

const advice = "Its walls are hemmed in or too narrow, but a prick beside open water may start it."

test "a stopped skin says so and what to try, until the moment that it's pricked" {
  set_time_limit(20m)
  tab = open_jar()
  skin = front_tower(stifle_front_tower(tab).tubes, 0)
  tab.click("Pause")
  expect reading_at(tab, skin)[..2] == ["2,400", "2,840"]
  expect tab.texts(css("#probe small")) == ["Stopped"] and tab.is_visible(advice)

  tab.click("Prick")
  touch(tab, skin)
  expect reading_at(tab, skin)[..2] == ["2,400", "0"]
  expect tab.texts(css("#probe small")) == ["Drawing in water"] and not tab.is_visible(advice)
}

test "a prick on a stopped skin grows a branch, or else says once that there's no room for one" {
  set_time_limit(20m)
  tab = open_jar()
  var world = stifle_front_tower(tab), branches = 0
  skin = front_tower(world.tubes, 0)
  tab.click("Prick")
  for _ in 0..6 {
    count = world.tubes.shapes.size
    tab.click("Pause")
    touch_with(edit world, tab, :needle, skin)
    wait(1s)
    expect notices(tab).is_empty()

    tab.click("Pause")
    wait_with(edit world, 1)
    if not world.tubes.shapes[count..].any(shape => shape.parent == front_segment(world.tubes, 0)) {
      break
    }

    branches += 1
    expect notices(tab).is_empty()
  }

  expect 0 < branches < 6
  expect notices(tab) == ["There's no room for a branch there. Try another wall."]
  expect tab.count(css(".toast")) == 1
  wait(6s)
  expect notices(tab).is_empty()
}

test "the reading counts the salt on each side of a clip, and its grain's on both" {
  set_time_limit(20m)
  tab = open_jar()
  var world = twin(0)
  tab.click("Pause")
  tab.click("Pinch")
  touch_with(edit world, tab, :tweezers, front_tower(world.tubes, 12))
  for (nth, dissolved) in [(4, "3"), (15, "5")] {
    _ = reading_at(tab, front_tower(world.tubes, nth))
    expect figures_named(tab, "In tubes") == ["8"]
    expect figures_named(tab, "Dissolved here") == [dissolved]
  }
}

test "a stopped tube's reading needs no scrolling on a laptop, nor its advice and height on a phone" {
  set_time_limit(20m)
  tab = open_jar()
  skin = front_tower(stifle_front_tower(tab).tubes, 0)
  tab.click("Pause")
  tab.click("Look")
  for (width, height, lowest) in [(1366, 650, "aside > footer"), (390, 700, "#tower")] {
    tab.resize(width, height)
    tap(tab, skin)
    wait(500ms)

    expect tab.is_visible(advice) and bottom_of(tab, lowest) <= F64(height)
    expect not tab.overflows_horizontally(css("aside"))
  }
}

test "the bars for a strong wall, and for the salt, are in proportion to their figures" {
  set_time_limit(20m)
  tab = open_jar()
  tubes = twin(30).tubes
  garden = tubes.garden
  wall = in_view(tubes)
      .filter(segment => garden.pressure_at(segment) > 0)
      .max_by(segment => garden.strength_at(segment))
    else panic("no wall")
  wait(30s)
  tab.click("Pause")
  point_at(tab, tubes.shapes[wall].at)
  wait(500ms)

  (pressure, strength) = (garden.pressure_at(wall), garden.strength_at(wall))
  expect tab.texts(css("#probe dd"))[..2] == [pressure.with_commas(), strength.with_commas()]
  ratio = tab.bounding_box(css(".pressure")).width / tab.bounding_box(css(".strength")).width
  expect strength > 1700 and (ratio - F64(pressure) / F64(strength)).abs() < 0.002

  salt = garden.salt.tally()
  total = salt.undissolved + salt.in_tubes + salt.in_walls
  (tracks, bars) = (tab.bounding_boxes(css("#jar .bar")), tab.bounding_boxes(css("#jar .salt")))
  for nth, amount in [salt.undissolved, salt.in_tubes, salt.in_walls] {
    expect (bars[nth].width / tracks[nth].width - F64(amount) / F64(total)).abs() < 0.002
  }
}

test "an address opens on the same garden in a window of any size or shape" {
  set_time_limit(20m)
  (width, height) = each((860, 560), (1290, 840), (390, 800), (1400, 500))
  tab = open_jar(width: width, height: height)
  tab.press("k")
  wait(500ms)
  expect tab.texts(css("#jar small")) == ["6 of 28 grains"]
  expect tab.texts(css("#jar dd")) == figures(Readings.of(twin(0), none).salt)
}

test "with no jar in the address, the jar is made to fit the window" {
  set_time_limit(20m)
  tab = open_jar(width: 1400, height: 500)
  tab.visit("/")
  tab.set_gpu_drawing(false)
  wait(500ms)
  expect tab.is_visible("8 of 40 grains")
}

test "a new jar is empty, and stays so until grains are added" {
  set_time_limit(20m)
  tab = open_empty_jar()
  tab.click("Look")
  touch(tab, vec2(0, -50))
  wait(12s)
  expect tab.is_visible("0 of 28 grains") and tab.texts(css("#jar dd")) == ["0", "0", "0"]

  tab.click("Add grains for me")
  wait(12s)
  expect tab.is_visible("1 of 28 grains")

  tab.click("Prick")
  touch(tab, vec2(0, -90))
  wait(500ms)
  expect tab.is_visible("Touch a tube to use this tool.")
}

test "a touch lands on what's under it when the jar is magnified" {
  set_time_limit(20m)
  tab = open_jar()
  (wall, middle) = (front_tower(twin(0).tubes, 7), vec2(0, -44))
  magnified = middle + (wall - middle) * 2
  tab.click("Pause")
  tab.click("Zoom in")
  tab.click("Prick")
  touch(tab, magnified)
  redraw(tab)
  expect brightness(tab, magnified) < 100 and hue(color_at(tab, magnified - vec2(1.8, 0))) == "blue"

  tab.click("Zoom out")
  redraw(tab)
  expect brightness(tab, wall) < 100
}

test "a drag moves a magnified jar with the pointer, as far as its edge, and drops no grain" {
  set_time_limit(20m)
  tab = open_jar()
  (wall, middle, shift) = (front_tower(twin(0).tubes, 7), vec2(0, -44), vec2(-12, -18))
  tab.click("Pause")
  reading = reading_at(tab, wall)
  drag(tab, middle, middle + shift)
  expect reading.size == 6 and reading_at(tab, wall) == reading

  tab.click("Zoom in")
  moved = middle + (wall - middle) * 2 + shift
  expect reading_at(tab, moved) != reading
  drag(tab, middle, middle + shift)
  expect reading_at(tab, moved) == reading
  tab.hover(css("h1"))
  redraw(tab)
  expect hue(color_at(tab, moved - vec2(1.8, 0))) == "blue"

  // The bottom of the whole view, which is at 12, stops at the bottom of the picture.
  drag(tab, vec2(0, 0), vec2(0, -95))
  expect reading_at(tab, vec2(moved.x, 12 + (wall.y - 12) * 2)) == reading
  expect tab.is_visible("6 of 28 grains")
}

test "two fingers zoom about the point between them, within limits, and drop no grain" {
  set_time_limit(20m)
  tab = open_jar()
  wall = front_tower(twin(0).tubes, 7)
  between = wall + vec2(-4, 3)
  tab.click("Pause")
  reading = reading_at(tab, wall)
  spread_fingers(tab, between, 4, 12)
  expect reading.size == 6 and reading_at(tab, between + (wall - between) * 3) == reading
  expect reading_at(tab, wall) != reading

  spread_fingers(tab, between, 4, 12)
  expect tab.is_disabled("Zoom in")
  spread_fingers(tab, between, 12, 1)
  expect tab.is_disabled("Zoom out") and reading_at(tab, wall) == reading
  expect tab.is_visible("6 of 28 grains")
}

test "the wheel zooms in and out" {
  set_time_limit(20m)
  tab = open_jar()
  tab.click("Pause")
  tab.scroll_by(css("canvas"), 0, -300)
  expect not tab.is_disabled("Zoom out")
  tab.scroll_by(css("canvas"), 0, 400)
  expect tab.is_disabled("Zoom out")
}

test "a touch that's interrupted drops no grain, and the next tap does" {
  set_time_limit(20m)
  tab = open_empty_jar()
  tab.finger_down(css("canvas"), 280, 250, finger: 2)
  tab.cancel_touch()
  wait(500ms)
  expect tab.is_visible("0 of 28 grains")
  tab.tap(css("canvas"))
  wait(500ms)
  expect tab.is_visible("1 of 28 grains")
}

test "a finger's tap leaves its reading, even if the crosshair had the focus" {
  set_time_limit(20m)
  tab = open_jar()
  tab.click("Pause")
  tab.click("Look")
  tab.focus(each("Look", "Crosshair"))
  tap(tab, front_tower(twin(0).tubes, 4))
  wait(500ms)
  expect tab.has_text(css("#probe h2"), "Copper tube")

  // The crosshair's own reading goes with its focus, and the finger's doesn't come back.
  tab.focus("Crosshair")
  steer(tab, -17, 30)
  wait(500ms)
  expect tab.has_text(css("#probe h2"), "Copper tube")
  tab.focus("Look")
  wait(500ms)
  expect tab.count(css("#probe h2")) == 0
}

test "a grain can be dropped with the keyboard alone" {
  set_time_limit(20m)
  tab = open_empty_jar()
  tab.focus("Explain")
  tab.press("tab")
  expect tab.is_focused("Crosshair")
  tab.press("3")
  steer(tab, 3, 0)
  for _ in 0..3 { tab.press("shift+right") }
  tab.key_down("enter")
  tab.key_repeat("enter")
  tab.key_up("enter")
  wait(3s)
  expect tab.is_visible("1 of 28 grains")
  expect reading_at(tab, shapes.resting_place(20, 0)).size == 6
  expect tab.has_text(css("#probe h2"), "Iron tube")
}

// What the panel says once a tool has been used on a tube, by the keys or else by the mouse.
fn panel_after(tool_key: Str, by_keys: Bool) -> List<Text> {
  tab = open_jar()
  tab.press("k")
  tab.press(tool_key)

  // A step of the crosshair is 1.12 of the world's units.
  middle = vec2(0, -44)
  steps = ((front_tower(twin(0).tubes, 4) - middle) / 1.12).map(step => step.round())
  if by_keys {
    tab.focus("Crosshair")
    steer(tab, steps.x.to_int_clamped(), steps.y.to_int_clamped())
    tab.press("space")
  } else {
    touch(tab, middle + steps * 1.12)
    point_at(tab, middle + steps * 1.12)
  }

  wait(500ms)
  texts = tab.texts(css("aside h2")) + tab.texts(css("aside dd"))
  tab.close()
  texts
}

test "each tool does the same by the keyboard as by the mouse" {
  set_time_limit(20m)
  tool_key = each("1", "n", "p", "l", "s")
  by_keys = panel_after(tool_key, true)
  expect by_keys.size == 11 and by_keys == panel_after(tool_key, false)
}

test "the keyboard moves a magnified jar, by pushing the crosshair against the picture's edge" {
  set_time_limit(20m)
  tab = open_jar()
  wall = front_tower(twin(0).tubes, 7)
  tab.click("Pause")
  reading = reading_at(tab, wall)
  tab.click("Zoom in")
  tab.focus("Crosshair")
  for _ in 0..25 { tab.press("shift+down") }

  // The bottom of the whole view, which is at 12, stops at the bottom of the picture.
  expect reading.size == 6 and reading_at(tab, vec2(wall.x * 2, 12 + (wall.y - 12) * 2)) == reading
}

test "a right click uses no tool" {
  set_time_limit(20m)
  tab = open_jar()
  wall = front_tower(twin(0).tubes, 4)
  tab.click("Pause")
  reading = reading_at(tab, wall)
  for tool in ["Copper", "Prick", "Pinch", "Stir"] {
    tab.click(tool)
    point_at(tab, wall)
    tab.right_click(css("canvas"))
    expect reading.size == 6 and reading_at(tab, wall) == reading
    expect tab.is_visible("6 of 28 grains") and tab.is_visible("Drawing in water")
  }
}

type Handling = left_alone | tap | pause | drag | two_fingers | wheel | zoom_button

test "a jar that's left alone starts over, and one that has been handled in any way is kept" {
  set_time_limit(20m)
  tab = open_jar()
  handling = each(Handling.all)
  tab.click("Look")
  match handling {
    :left_alone => {}
    :tap => touch(tab, vec2(0, -50))
    :pause => {
      tab.click("Pause")
      wait(500ms)
      tab.click("Pause")
    }
    :drag => drag(tab, vec2(0, -40), vec2(10, -30))
    :two_fingers => spread_fingers(tab, vec2(0, -40), 4, 12)
    :wheel => tab.scroll_by(css("canvas"), 0, -300)
    :zoom_button => tab.click("Zoom in")
  }

  tab.click("Fast")
  wait(30s)
  expect tab.is_visible("14 of 28 grains")
  has_started_over = becomes_true(60s, () => not tab.is_visible("14 of 28 grains"))
  expect has_started_over == (handling == :left_alone)
}

test "a grain's skin swells before it first bursts" {
  set_time_limit(20m)
  tab = open_empty_jar()
  beside_skin = shapes.resting_place(0, 0) - vec2(2.8, 0.6)
  touch(tab, vec2(0, -50))
  wait(2500ms)
  redraw(tab)
  expect blueness(tab, beside_skin) < 25
  wait(500ms)
  redraw(tab)
  expect blueness(tab, beside_skin) > 80 and tab.texts(css("#jar dd"))[2] == "1"
}

test "a gold ring marks a join" {
  set_time_limit(20m)
  tab = open_empty_jar()

  // There's one of these for each row, and the fourth settles against the first one's left side.
  for _ in 0..4 { touch(tab, vec2(0, -50)) }
  wait(2500ms)
  redraw(tab)
  skin = shapes.resting_place(-4.1, 0)
  expect any step in 10..22 {
    hue(color_at(tab, skin - vec2(F32(step) * 0.2, 0))) == "rust"
  }
}

test "grains that are dropped on one spot during a pause are seen to drift apart, and all grow" {
  set_time_limit(20m)
  tab = open_empty_jar()
  var expected = World(Jar.fitting(1), 1)
  tab.click("Pause")
  for _ in 0..10 {
    touch(tab, vec2(0, -50))
    expect expected.drop(:copper, 0)
  }

  tab.click("Pause")
  wait(1s)
  redraw(tab)
  expected.step(1.5)
  outermost = expected.drops.falling[9].at()
  expect -7 < outermost.x < -3 and hue(color_at(tab, outermost)) == "blue"
  expect tab.texts(css("#jar small")) == ["10 of 28 grains"]
  while_sinking = tab.texts(css("#jar dd"))
  expect while_sinking[1..] == ["0", "0"]

  tab.click("Fast")
  wait(75s)
  expect tab.texts(css("#jar dd")) == ["0", "0", while_sinking[0]]
}

test "a bubble that has got away is seen on its way up" {
  set_time_limit(20m)
  for seconds in 1..40 {
    world = twin(seconds)
    free =
      world.effects.first_where(effect => effect.motion == :rise and effect.age > 1) else continue
    tab = open_jar()
    wait(1s * seconds - 500ms)
    redraw(tab)
    glint = free.sprite().at - free.sprite().radius * 0.37
    expect brightness(tab, glint) > 400
    redraw(tab)
    expect brightness(tab, glint) < 250
    return
  }

  panic("no bubble got away")
}

test "the garden is still there after the GPU has been away" {
  set_time_limit(20m)
  tab = open_jar()
  wait(1s)
  tab.lose_gpu(missing_for: 1s)
  wait(3s)
  redraw(tab)
  expect hue(color_at(tab, props.in_row(twin(1), 0)[0].at)) == "blue"
}

test "a browser with no GPU is told so" {
  tab = open_tab("/")
  wait(1s)
  expect tab.is_visible("This page needs WebGPU.")
}

test "the explanation opens, lists the keys and closes" {
  tab = open_tab("/")
  tab.click("Explain")
  tab.click("Keys")
  expect tab.is_visible("How the garden grows") and tab.has_text(css("dl.shortcuts"), "Pinch")
  expect [
    "Dissolved here", "the most lengths", "joins another tube", "hemmed in", "too narrow",
  ].all(words => tab.has_text(css(".lesson li"), words))
  tab.click("Close")
  expect not tab.is_visible("How the garden grows")

  tab.press("p")
  expect tab.texts(css("[aria-pressed=true]")) == ["Pinch"]
  expect tab.has_text(css(".hint"), "seal off its tip")
}

test "Stir has a key, a hint and one thing to try" {
  tab = open_tab("/")
  tab.press("s")
  expect tab.texts(css("[aria-pressed=true]")) == ["Stir"]
  expect tab.has_text(css(".hint"), "dissolve more of its grain")

  tab.click("Explain")
  tab.click("Keys")
  expect tab.has_text(css("dl.shortcuts"), "Stir")
  expect tab.texts(css(".lesson ul li")).count(entry => entry.contains("stir")) == 1
  expect tab.has_text(css("#experiment"), "joined or stirred doesn't count")
}

test "a key that's held down only acts once" {
  tab = open_tab("/")
  (key, label) = each(("k", "Pause"), ("f", "Fast"))
  tab.key_down(key)
  for _ in 0..3 {
    tab.key_repeat(key)
    expect tab.texts(css("[aria-pressed=true]")) == ["Copper", label]
  }
}
