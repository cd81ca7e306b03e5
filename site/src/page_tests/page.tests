// Helpers that open the page, handle it and read it back.
import shading { Vec2, vec2 }
import test_tabs { BrowserTab, TestColor, css, open_blank_tab, wait }
import ../jar { Jar }
import ../minerals { Mineral }
import ../salt { Tally }
import ../tools { Tool }
import ../tubes { Tubes }
import ../world { World }

// ## Steps

// In a window of the default size, the canvas is 560 pixels square. That's five to each
// millimeter, with the middle of the jar's floor at (280, 500).
pub fn open_jar(
  width: Int = 860,
  height: Int = 560,
  has_touch_screen: Bool = false,
  address: Str = "/?jar=1",
) -> BrowserTab {
  tab = open_blank_tab()
  if has_touch_screen { tab.add_touch_screen() }
  tab.add_gpu()
  tab.resize(width, height)
  tab.set_frame_rate(4)
  tab.visit(address)
  tab.set_gpu_drawing(false)
  tab
}

pub fn open_empty_jar(width: Int = 860, height: Int = 560) -> BrowserTab {
  tab = open_jar(width: width, height: height)
  pour_away(tab)
  tab
}

// With no `solution`, it takes the one that New jar starts from.
pub fn pour_away(tab: BrowserTab, solution: Str? = none) {
  tab.click("New jar")
  if solution is some(label) { tab.click(label) }
  tab.click("Pour it away")
}

// Lets this much of the jar's time pass with Fast on, which takes a quarter of the frames.
pub fn hurry(tab: BrowserTab, time: Duration) {
  tab.click("Fast")
  wait(time / 4)
  tab.click("Fast")
}

// Drawing is slow in a test, so it's only on for the frames that are looked at.
pub fn redraw(tab: BrowserTab) {
  tab.set_gpu_drawing(true)
  wait(500ms)
  tab.set_gpu_drawing(false)
}

// Where a point of `open_jar`'s jar is on the canvas, if that isn't zoomed. It's worked out apart
// from the page's camera, to check that: the view is at least 104 by 112 mm, and its middle is 44
// above the floor. With the GPU away, a picture that was `drawn_at` another width is stretched.
pub fn pixel_of(tab: BrowserTab, at: Vec2, drawn_at: F64? = none) -> (F64, F64) {
  canvas = tab.bounding_box(css("canvas"))
  (width, height) = (F32(drawn_at else canvas.width), F32(canvas.height))
  scale = min(width / 104, height / 112)
  (x, y) = (width / 2 + at.x * scale, height / 2 + 44 * scale + at.y * scale)
  (F64(x) * (canvas.width / F64(width)), F64(y))
}

pub fn point_at(tab: BrowserTab, at: Vec2) {
  (x, y) = pixel_of(tab, at)
  tab.point_at(css("canvas"), x, y)
}

pub fn drag(tab: BrowserTab, from: Vec2, to: Vec2) {
  point_at(tab, from)
  tab.pointer_down()
  point_at(tab, from.mix(to, 0.5))
  point_at(tab, to)
  tab.pointer_up()
}

// Puts two fingers on either side of `middle`, and slides each from one distance from it to
// another.
pub fn spread_fingers(tab: BrowserTab, middle: Vec2, from: F32, to: F32) {
  for (finger, side) in [(1, F32(-1)), (2, 1)] {
    (x, y) = pixel_of(tab, middle + vec2(from * side, 0))
    tab.finger_down(css("canvas"), x, y, finger: finger)
  }

  for (finger, side) in [(1, F32(-1)), (2, 1)] {
    (x, y) = pixel_of(tab, middle + vec2(to * side, 0))
    tab.finger_move(css("canvas"), x, y, finger: finger)
  }

  tab.finger_up(finger: 1)
  tab.finger_up(finger: 2)
}

// Clicks a place, and then takes the mouse off the picture.
pub fn touch(tab: BrowserTab, at: Vec2) {
  point_at(tab, at)
  tab.pointer_down()
  tab.pointer_up()
  tab.hover(css("h1"))
}

// Taps a place with a finger.
pub fn tap(tab: BrowserTab, at: Vec2) {
  (x, y) = pixel_of(tab, at)
  tab.finger_down(css("canvas"), x, y)
  tab.finger_up()
}

// Moves the crosshair by this many hundredths of the picture, to the right and down.
pub fn steer(tab: BrowserTab, across: Int, down: Int) {
  for _ in 0..across.abs() {
    tab.press(if across < 0 { "left" } else { "right" })
  }

  for _ in 0..down.abs() {
    tab.press(if down < 0 { "up" } else { "down" })
  }
}

// ## Where to look

// The world that `open_jar` shows after this long, which says where to look for things.
pub fn twin(seconds: Int) -> World {
  var world = World.started(Jar.fitting(1), 1)
  for _ in 0..seconds * 4 { world.step(0.25) }
  world
}

// Lets time pass on the page and in its twin.
pub fn wait_with(edit world: World, seconds: Int) {
  wait(1s * seconds)
  for _ in 0..seconds * 4 { world.step(0.25) }
}

// Uses the tool that's chosen on the page, and the same one in its twin.
pub fn touch_with(edit world: World, tab: BrowserTab, tool: Tool, at: Vec2) {
  touch(tab, at)
  _ = tool.apply(edit world, at)
}

// Pinches each shoot of the front copper tower at its foot until its skin has stopped, and returns
// the page's twin.
pub fn stifle_front_tower(tab: BrowserTab) -> World {
  var world = twin(0)
  skin = front_segment(world.tubes, 0)
  tab.click("Pinch")
  for _ in 0..8 {
    if world.tubes.garden.plumbing.inlets.find(skin) is some(foot) {
      touch_with(edit world, tab, :pinch, copy world.tubes.shapes[foot].at)
    }

    wait_with(edit world, 5)
  }

  world
}

// Whether a segment is in plain view, with nothing of another mineral or another tier near it.
fn stands_clear(tubes: Tubes, segment: Size) -> Bool {
  shape = tubes.shapes[segment]
  every other, near in tubes.shapes {
    near.gap_to(shape.at) > 3
      or (near.tier == shape.tier and tubes.mineral_at(other) == tubes.mineral_at(segment))
  }
}

pub fn in_view(tubes: Tubes) -> List<Int> {
  List
    .filled_by(tubes.shapes.size, segment => segment)
    .filter(segment => stands_clear(tubes, segment))
}

// One of the copper tower's segments, in the front tier.
pub fn front_segment(tubes: Tubes, nth: Int) -> Size {
  var segments = List<Size>()
  for segment, shape in tubes.shapes {
    if shape.tier == 0 and tubes.mineral_at(segment) == :copper { segments.push(segment) }
  }

  segments[nth]
}

pub fn front_tower(tubes: Tubes, nth: Int) -> Vec2 { tubes.shapes[front_segment(tubes, nth)].at }

// ## What's there

pub fn color_at(tab: BrowserTab, at: Vec2) -> TestColor {
  (x, y) = pixel_of(tab, at)
  tab.color_at(css("canvas"), x, y)
}

// The panel's figures for the wall at a place, which tell one wall from another without drawing.
pub fn reading_at(tab: BrowserTab, at: Vec2) -> List<Text> {
  point_at(tab, at)
  wait(500ms)
  tab.texts(css("#reading dd"))
}

// The figures with this label in the reading that's showing.
pub fn figures_named(tab: BrowserTab, label: Str) -> List<Text> {
  var found = List<Text>()
  amounts = tab.texts(css("#reading dd"))
  for nth, name in tab.texts(css("#reading dt")) {
    if name == label { found.push(amounts[nth]) }
  }

  found
}

// How far down the window an element reaches.
pub fn bottom_of(tab: BrowserTab, selector: Str) -> F64 {
  box = tab.bounding_box(css(selector))
  box.y + box.height
}

// The first line of the download.
pub const headings = "Tower,Salt,Size,Measures,Solution,Height (mm),Time (s),State,Notes"

// The rows of one of the tables in Results, each with commas between its cells.
pub fn lines_in(tab: BrowserTab, table: Str) -> List<Text> {
  width = tab.count(css("{table} thead th"))
  if width == 0 { return [] }
  tab.texts(css("{table} tbody :is(th, td)")).chunks(width).map(cells => cells.join(","))
}

// Opens Results to read its rows, and closes it.
pub fn result_rows(tab: BrowserTab) -> List<Text> {
  wait(250ms)
  tab.click("Results")
  lines = lines_in(tab, "#rows")
  tab.click("Close")
  lines
}

// The jar's solution and its age.
pub fn clock(tab: BrowserTab) -> List<Text> { tab.texts(css(".clock span")) }

pub fn notices(tab: BrowserTab) -> List<Text> {
  tab.texts(css(".toast")).map(text => text.replace(" ×", ""))
}

pub fn hue(color: TestColor) -> Str {
  (r, g, b) = (Int(color.r), Int(color.g), Int(color.b))
  if max(r, max(g, b)) < 105 { return "dark" }
  if r > g + 15 and g > b { return "rust" }
  if g > max(r, b) + 15 { return "green" }
  if b > g and g > r + 15 { return "blue" }
  if min(r, b) > g + 15 { "violet" } else { "white" }
}

pub fn brightness(tab: BrowserTab, at: Vec2) -> Int {
  color = color_at(tab, at)
  Int(color.r) + Int(color.g) + Int(color.b)
}

pub fn blueness(tab: BrowserTab, at: Vec2) -> Int {
  Int(color_at(tab, at).b) - Int(color_at(tab, at).r)
}

pub fn figures(tally: Tally) -> List<Text> {
  ["{tally.undissolved}", "{tally.in_tubes}", "{tally.in_walls}"]
}

// The hue that a mineral's grains and tubes should have.
pub fn hue_of(mineral: Mineral) -> Str {
  match mineral {
    :copper => "blue"
    :nickel => "green"
    :iron => "rust"
    :cobalt => "violet"
    :calcium => "white"
  }
}

// Some salt's three figures once a stir has dissolved ten measures of it.
pub fn stirred(before: [Text]) -> List<Text> {
  [undissolved, in_tubes, in_walls] =
    before.filter_map(figure => figure.to_int()) else panic("not three figures")
  ["{undissolved - 10}", "{in_tubes + 10}", "{in_walls}"]
}
