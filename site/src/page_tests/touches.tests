// What counts as a touch, and that it's carried out as it was made.
import random
import shading { Vec2, vec2 }
import test_tabs { BrowserTab, css, wait }
import ../minerals { Mineral }
import ../shapes
import ../sizes { GrainSize }
import ../tools { Tool }
import ./page {
  drag, front_tower, lines_in, open_empty_jar, open_jar, pixel_of, point_at, pour_away, reading_at,
  result_rows, touch, twin,
}

with test_tabs

test "a right click uses no tool" {
  set_time_limit(20m)
  tab = open_jar()
  wall = front_tower(twin(0).tubes, 4)
  tab.click("Pause")
  reading = reading_at(tab, wall)
  for tool in ["Copper", "Prick", "Pinch", "Stir"] {
    tab.click(tool)
    point_at(tab, wall)
    tab.right_click(css("canvas"))
    expect reading.size == 6 and reading_at(tab, wall) == reading
    expect tab.is_visible("6 of 28 grains") and tab.is_visible("Drawing in water")
  }
}

test "a touch that's interrupted drops no grain, and the next tap does" {
  set_time_limit(20m)
  tab = open_empty_jar()
  tab.finger_down(css("canvas"), 280, 250, finger: 2)
  tab.cancel_touch()
  wait(500ms)
  expect tab.is_visible("0 of 28 grains")
  tab.tap(css("canvas"))
  wait(500ms)
  expect tab.is_visible("1 of 28 grains")
}

// ## Touches that wait for a frame

// A test's tab has a frame after every step, so these take the GPU away to make touches wait.

test "a touch uses the tool that was chosen before it, and not one that was chosen after" {
  set_time_limit(20m)
  (before, after, note) = each(("Look", "Prick", ""), ("Prick", "Look", "Pricked"))
  tab = open_empty_jar()
  tab.click("Small")
  touch(tab, vec2(0, -50))
  tab.click("Fast")
  wait(15s)
  finished = result_rows(tab)[0]
  expect finished.starts_with("1,Copper,Small,40,") and finished.ends_with(",Finished,")

  tab.click(before)
  tab.lose_gpu(missing_for: 1s)
  wait(250ms)
  touch(tab, shapes.resting_place(0, 0))
  tab.click(after)
  wait(4s)
  expect result_rows(tab) == [finished + note]
  tab.click("Results")
  expect lines_in(tab, "#means").size == Int(note.is_empty())
}

test "five salts that are dropped between two frames each get their own row, in order" {
  set_time_limit(20m)
  tab = open_empty_jar()
  tab.click("Pause")
  tab.click("Medium")
  tab.focus("Crosshair")
  tab.lose_gpu(missing_for: 1s)
  wait(250ms)
  for key in 1..=5 {
    tab.press("{key}")
    tab.press("enter")
  }

  expect tab.is_visible("0 of 28 grains")
  wait(3s)
  expect result_rows(tab) == ["1,Copper", "2,Nickel", "3,Iron", "4,Cobalt", "5,Calcium"].map(
    start => "{start},Medium,70,Normal,0,0.0,Sinking,"
  )
}

test "grains that are dropped with the GPU away keep their sizes and places, despite a zoom" {
  set_time_limit(20m)
  tab = open_empty_jar()
  tab.lose_gpu(missing_for: 1s)
  wait(250ms)
  tab.click("Medium")
  touch(tab, vec2(-36, -50))
  tab.click("Nickel")
  tab.click("Large")
  touch(tab, vec2(36, -50))
  for _ in 0..2 { tab.click("Zoom in") }
  tab.click("Small")
  wait(5s)
  tab.click("Pause")
  rows = result_rows(tab)
  expect rows.size == 2
  expect rows[0].starts_with("1,Copper,Medium,70,") and rows[1].starts_with("2,Nickel,Large,100,")

  // A skin can be read from 5.7 mm away, so these pin its middle down to half a millimeter.
  for _ in 0..2 { tab.click("Zoom out") }
  for (x, tower) in [(F32(-36), "Tower 1"), (36, "Tower 2")] {
    for aside in [F32(-5.2), 5.2] {
      expect reading_at(tab, shapes.resting_place(x, 0) + vec2(aside, 0)).size == 6
      expect tab.has_text(css("#tower"), tower)
    }
  }
}

// A touch, and what the person does next.
data Move { tool: Tool, size: GrainSize, at: Vec2, next: Sequel }
type Sequel = enter | zoom | drag | wheel | resize | new_jar

// Touches on the first garden's tubes, which an odd seed pours away halfway through. A new jar has
// no seed, so its grains need a set size.
fn any_moves(seed: Int) -> List<Move> {
  var rng = random.new(seed), sequels = List<Sequel>()
  for _ in 0..2 { sequels.extend([:enter, :zoom, :drag, :wheel, :resize]) }
  rng.shuffle(edit sequels)
  if seed % 2 == 1 { sequels.insert(5, :new_jar) }
  tubes = twin(0).tubes.shapes
  sequels.map(next => Move {
    tool: [Tool.prick, :pinch, :stir, :look].get(rng.below(7))
      else :grain(Mineral.all[rng.below(5)]),
    size: GrainSize.all[rng.between(seed % 2, 3)],
    at: tubes[rng.below(tubes.size)].at,
    next,
  })
}

// What the page says of the jar after these moves, and of its towers once the grains have landed.
// The view only changes while the GPU is away, when the picture doesn't follow it.
fn outcome(moves: [Move], has_gpu: Bool) -> List<Text> {
  tab = open_jar()
  tab.press("k")
  if not has_gpu { tab.lose_gpu(missing_for: 6s * moves.size) }
  for move in moves {
    choose(tab, move.tool, move.size)
    (x, y) = pixel_of(tab, move.at, drawn_at: 560)
    tab.point_at(css("canvas"), x, y)
    tab.pointer_down()
    tab.pointer_up()
    match move.next {
      :enter => tab.press_in("Crosshair", "enter")
      :new_jar => pour_away(tab, "Weak")
      :zoom if not has_gpu and tab.is_enabled("Zoom in") => tab.click("Zoom in")
      :drag if not has_gpu => drag(tab, vec2(0, -40), vec2(20, -60))
      :wheel if not has_gpu => tab.scroll_by(css("canvas"), 0, -200)
      :resize if not has_gpu => tab.resize(1300, 560)
      else => {}
    }

    // Any notice goes before the next touch.
    wait(5500ms)
  }

  choose(tab, :pinch, :small)
  tab.resize(860, 560)
  wait(10s)
  var said = result_rows(tab) + tab.texts(css("#jar dd"))
  while tab.is_enabled("Zoom out") { tab.click("Zoom out") }
  tab.press("k")
  wait(4s)
  tab.press("k")
  for x in 0..=10 {
    reading = reading_at(tab, shapes.resting_place(F32(x) * 8 - 40, 0))
    said.push(tab.texts(css("#tower")).map(line => line.words().list()[..2].join(" ")).join(""))

    // How a new jar's towers grow is left to chance.
    if moves.all(move => move.next != :new_jar) { said.append(reading + tab.texts(css("#tower"))) }
  }

  tab.close()
  said
}

fn choose(tab: BrowserTab, tool: Tool, size: GrainSize) {
  tab.click(size.label)
  tab.press(match tool {
    :grain(mineral) => "{Int(mineral) + 1}"
    :prick => "n"
    :pinch => "p"
    :stir => "s"
    :look => "l"
  })
}

test "touches that wait for the GPU do just what they'd have done at once, whatever comes after" {
  set_time_limit(20m)
  moves = any_moves(each(0..3))
  expect outcome(moves, false) == outcome(moves, true)
}
