// Helpers for the tests, most of which open the page and look at its picture.
import shading { Vec2 }
import test_tabs { BrowserTab, TestColor, css, open_blank_tab, wait }
import ./jar { Jar }
import ./minerals { Mineral }
import ./results { Results, Row }
import ./salt { Tally }
import ./sizes { GrainSize }
import ./solutions { Solution }
import ./stage
import ./tools { Tool }
import ./towers
import ./tubes { Tubes }
import ./world { World }

// ## Gardens

// Every five seconds for a minute, pinches any new shoot from the oldest skins at its foot, and
// then waits for another minute.
pub fn stifle(edit world: World, skins: Int = 1) {
  for _ in 0..12 {
    world.step(5)
    for segment in 0..world.tubes.shapes.size {
      if world.tubes.garden.plumbing.inlets[segment] is some(from) and from < skins {
        world.pinch(segment)
      }
    }
  }

  world.step(60)
}

// A jar with one grain, whose skin is segment 0 and is hemmed in by its own shoots.
pub fn stifled_grain(mineral: Mineral, seed: Int) -> World {
  var world = World(Jar.fitting(1), seed)
  expect world.drop(mineral, 0)
  stifle(edit world)
  world
}

// Lets time pass for tubes that have no world around them.
pub fn run(edit grown: Tubes, seconds: Int) {
  for _ in 0..seconds * tubes.ticks_per_second { grown.tick() }
}

// Twenty jars, in each of which a lone grain has grown as far as it will. A stirred one is all
// dissolved as soon as it has a skin.
pub fn twenty_towers(
  mineral: Mineral,
  size: GrainSize,
  solution: Solution = :normal,
  is_stirred: Bool = false,
) -> List<World> {
  List.filled_by(20, seed => {
    var world = World(Jar.fitting(1), seed, solution)
    expect world.drop(mineral, 0, size)
    world.step(5)
    while is_stirred and world.tubes.garden.salt.grains[0].undissolved > 0 {
      expect stir(edit world, 0) is none
    }

    while world.tubes.garden.is_growing_anywhere() { world.step(5) }
    world
  })
}

// Touches the middle of a segment with Stir, and returns any notice.
pub fn stir(edit world: World, segment: Size) -> Text? {
  at = world.tubes.shapes[segment].at
  expect tools.target(world.tubes, at) == segment
  Tool.stirrer.apply(edit world, at)
}

// The rows that Results would have for this jar alone.
pub fn rows_of(world: World) -> List<Row> {
  var results = Results()
  results.follow(world)
  results.rows
}

// The time that each jar's first tower has taken, added up, in tenths of a second.
pub fn total_time(jars: [World]) -> Int {
  jars.sum(world => towers.time(world.tubes.garden, 0).units)
}

// ## What people might do

// A touch anywhere with any tool, and the wait after it. Each test scales the numbers to its jar.
pub data Touch { tool: Tool, size: GrainSize, x: i8, height: u8, wait: u8 }

// Unlike a Touch, this never misses. `nth` goes round and round the segments, and `turn` is the
// direction that a prick comes from.
pub type Meddling = prick(nth: u8, turn: i8) | pinch(nth: u8) | drop(x: i8) | leave_alone

// ## Steps

// In a window of the default size, the canvas is 560 pixels square. That's five to each of the
// world's units, with the middle of the jar's floor at (280, 500).
pub fn open_jar(width: Int = 860, height: Int = 560, has_touch_screen: Bool = false) -> BrowserTab {
  tab = open_blank_tab()
  if has_touch_screen { tab.add_touch_screen() }
  tab.add_gpu()
  tab.resize(width, height)
  tab.set_frame_rate(4)
  tab.visit("/?jar=1")
  tab.set_gpu_drawing(false)
  tab
}

pub fn open_empty_jar() -> BrowserTab {
  tab = open_jar()
  tab.click("New jar")
  tab.click("Pour it away")
  tab
}

pub fn pour_away(tab: BrowserTab, solution: Str) {
  tab.click("New jar")
  tab.click(solution)
  tab.click("Pour it away")
}

// Drawing is slow in a test, so it's only on for the frames that are looked at.
pub fn redraw(tab: BrowserTab) {
  tab.set_gpu_drawing(true)
  wait(500ms)
  tab.set_gpu_drawing(false)
}

fn pixel_of(at: Vec2) -> (F64, F64) { (F64(280 + at.x * 5), F64(500 + at.y * 5)) }

pub fn point_at(tab: BrowserTab, at: Vec2) {
  (x, y) = pixel_of(at)
  tab.point_at(css("canvas"), x, y)
}

pub fn drag(tab: BrowserTab, from: Vec2, to: Vec2) {
  point_at(tab, from)
  tab.pointer_down()
  point_at(tab, from.mix(to, 0.5))
  point_at(tab, to)
  tab.pointer_up()
}

// Puts two fingers on either side of `middle`, and slides each from one distance from it to
// another.
pub fn spread_fingers(tab: BrowserTab, middle: Vec2, from: F64, to: F64) {
  (x, y) = pixel_of(middle)
  tab.finger_down(css("canvas"), x - from * 5, y, finger: 1)
  tab.finger_down(css("canvas"), x + from * 5, y, finger: 2)
  tab.finger_move(css("canvas"), x - to * 5, y, finger: 1)
  tab.finger_move(css("canvas"), x + to * 5, y, finger: 2)
  tab.finger_up(finger: 1)
  tab.finger_up(finger: 2)
}

pub fn touch(tab: BrowserTab, at: Vec2) {
  point_at(tab, at)
  tab.pointer_down()
  tab.pointer_up()
  tab.hover(css("h1"))
}

// Taps a place with a finger, in a window of any size.
pub fn tap(tab: BrowserTab, at: Vec2) {
  canvas = tab.bounding_box(css("canvas"))
  camera = stage.framing(Jar.fitting(1), F32(canvas.width / canvas.height))
  place = (at - camera.top_left) / camera.size
  tab.finger_down(css("canvas"), F64(place.x) * canvas.width, F64(place.y) * canvas.height)
  tab.finger_up()
}

// Moves the crosshair by this many hundredths of the picture, to the right and down.
pub fn steer(tab: BrowserTab, across: Int, down: Int) {
  for _ in 0..across.abs() {
    tab.press(if across < 0 { "left" } else { "right" })
  }

  for _ in 0..down.abs() {
    tab.press(if down < 0 { "up" } else { "down" })
  }
}

// ## Where to look

// The world that `open_jar` shows after this long, which says where to look for things.
pub fn twin(seconds: Int) -> World {
  var world = World.started(Jar.fitting(1), 1)
  for _ in 0..seconds * 4 { world.step(0.25) }
  world
}

// Lets time pass on the page and in its twin.
pub fn wait_with(edit world: World, seconds: Int) {
  wait(1s * seconds)
  for _ in 0..seconds * 4 { world.step(0.25) }
}

// Uses the tool that's chosen on the page, and the same one in its twin.
pub fn touch_with(edit world: World, tab: BrowserTab, tool: Tool, at: Vec2) {
  touch(tab, at)
  _ = tool.apply(edit world, at)
}

// Pinches each shoot of the front copper tower at its foot until its skin has stopped, and returns
// the page's twin.
pub fn stifle_front_tower(tab: BrowserTab) -> World {
  var world = twin(0)
  skin = front_segment(world.tubes, 0)
  tab.click("Pinch")
  for _ in 0..8 {
    if world.tubes.garden.plumbing.inlets.find(skin) is some(foot) {
      touch_with(edit world, tab, :tweezers, copy world.tubes.shapes[foot].at)
    }

    wait_with(edit world, 5)
  }

  world
}

// Whether a segment is in plain view, with nothing of another mineral or another row near it.
fn stands_clear(tubes: Tubes, segment: Size) -> Bool {
  shape = tubes.shapes[segment]
  every other, near in tubes.shapes {
    near.gap_to(shape.at) > 3
      or (near.row == shape.row and tubes.mineral_at(other) == tubes.mineral_at(segment))
  }
}

pub fn in_view(tubes: Tubes) -> List<Int> {
  List
    .filled_by(tubes.shapes.size, segment => segment)
    .filter(segment => stands_clear(tubes, segment))
}

// One of the copper tower's segments, in the front row.
pub fn front_segment(tubes: Tubes, nth: Int) -> Size {
  var segments = List<Size>()
  for segment, shape in tubes.shapes {
    if shape.row == 0 and tubes.mineral_at(segment) == :copper { segments.push(segment) }
  }

  segments[nth]
}

pub fn front_tower(tubes: Tubes, nth: Int) -> Vec2 { tubes.shapes[front_segment(tubes, nth)].at }

// ## What's there

pub fn color_at(tab: BrowserTab, at: Vec2) -> TestColor {
  (x, y) = pixel_of(at)
  tab.color_at(css("canvas"), x, y)
}

// The panel's figures for the wall at a place, which tell one wall from another without drawing.
pub fn reading_at(tab: BrowserTab, at: Vec2) -> List<Text> {
  point_at(tab, at)
  wait(500ms)
  tab.texts(css("#probe dd"))
}

// The figures with this label in the reading that's showing.
pub fn figures_named(tab: BrowserTab, label: Str) -> List<Text> {
  var found = List<Text>()
  amounts = tab.texts(css("#probe dd"))
  for nth, name in tab.texts(css("#probe dt")) {
    if name == label { found.push(amounts[nth]) }
  }

  found
}

// How far down the window an element reaches.
pub fn bottom_of(tab: BrowserTab, selector: Str) -> F64 {
  box = tab.bounding_box(css(selector))
  box.y + box.height
}

// The rows of one of the tables in Results, each with commas between its cells.
pub fn lines_in(tab: BrowserTab, table: Str) -> List<Text> {
  width = tab.count(css("{table} thead th"))
  if width == 0 { return [] }
  tab.texts(css("{table} tbody :is(th, td)")).chunks(width).map(cells => cells.join(","))
}

// Opens Results to read its rows, and closes it.
pub fn result_rows(tab: BrowserTab) -> List<Text> {
  wait(250ms)
  tab.click("Results")
  lines = lines_in(tab, "#rows")
  tab.click("Close")
  lines
}

pub fn notices(tab: BrowserTab) -> List<Text> {
  tab.texts(css(".toast")).map(text => text.replace(" ×", ""))
}

pub fn hue(color: TestColor) -> Str {
  (r, g, b) = (Int(color.r), Int(color.g), Int(color.b))
  if max(r, max(g, b)) < 105 { return "dark" }
  if r > g + 15 and g > b { return "rust" }
  if g > max(r, b) + 15 { return "green" }
  if b > g and g > r + 15 { return "blue" }
  if min(r, b) > g + 15 { "violet" } else { "white" }
}

pub fn brightness(tab: BrowserTab, at: Vec2) -> Int {
  color = color_at(tab, at)
  Int(color.r) + Int(color.g) + Int(color.b)
}

pub fn blueness(tab: BrowserTab, at: Vec2) -> Int {
  Int(color_at(tab, at).b) - Int(color_at(tab, at).r)
}

pub fn figures(tally: Tally) -> List<Text> {
  ["{tally.undissolved}", "{tally.in_tubes}", "{tally.in_walls}"]
}
