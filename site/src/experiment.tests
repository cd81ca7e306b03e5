// The page, as a class uses it for an experiment.
import shading { Vec2, vec2 }
import test_tabs { BrowserTab, becomes_true, css, open_tab, wait }
import ./jar { Jar }
import ./means
import ./minerals { Mineral }
import ./results { Results }
import ./shapes
import ./sizes { GrainSize }
import ./tools
import ./world { World }
import ./page_tests/page {
  brightness, figures_named, front_tower, notices, open_empty_jar, open_jar, lines_in, point_at,
  result_rows, pour_away, reading_at, redraw, steer, tap, touch, touch_with, twin, wait_with,
}

with test_tabs

test "grains hold the size that's chosen wherever they'll land, and each gets a row at once" {
  set_time_limit(20m)
  tab = open_empty_jar()
  expect tab.is_checked("Any")
  tab.click("Pause")
  tab.click("Small")
  for _ in 0..3 { touch(tab, vec2(0, -50)) }
  wait(500ms)
  expect tab.texts(css("#jar dd")) == ["120", "0", "0"]
  expect result_rows(tab) == [1, 2, 3].map(nth => "{nth},Copper,Small,40,Normal,0,0.0,Sinking,")

  for size in ["Medium", "Large"] {
    tab.click(size)
    touch(tab, vec2(0, -50))
  }

  wait(500ms)
  expect tab.texts(css("#jar dd")) == ["290", "0", "0"]

  // The jar's own grain gets no row.
  tab.click("Pause")
  tab.click("Add grains for me")
  wait(12s)
  expect tab.is_visible("6 of 28 grains") and result_rows(tab).size == 5
}

test "the arrow keys choose a size, and the other keys still work from there" {
  tab = open_tab("/")
  tab.focus("Calcium")
  tab.press("tab")
  tab.press("right")
  expect tab.is_checked("Small")
  tab.press("2")
  expect tab.texts(css("[aria-pressed=true]")) == ["Nickel"] and tab.is_checked("Small")
}

test "a new jar's solution starts from the present choice, which cancelling leaves alone" {
  tab = open_tab("/")
  tab.click("New jar")
  expect tab.is_checked("Normal")
  tab.click("Strong")
  tab.click("Cancel")

  tab.click("New jar")
  expect tab.is_checked("Normal") and tab.is_focused("Normal")
  tab.press("left")
  tab.press("enter")
  expect not tab.is_visible("Pour this garden away?")

  tab.click("New jar")
  expect tab.is_checked("Weak") and tab.is_focused("Weak")
}

fn clock(tab: BrowserTab) -> List<Text> { tab.texts(css(".clock span")) }

test "the clock starts with each jar, stands still in a pause, and gains 40 seconds in 10 with Fast" {
  set_time_limit(20m)
  tab = open_jar()
  tab.click("Pause")
  wait(500ms)
  expect clock(tab) == ["Normal", "0:22"]

  pour_away(tab, "Strong")
  wait(2s)
  expect clock(tab) == ["Strong", "0:00"]

  tab.click("Pause")
  tab.click("Fast")
  wait(10s)
  expect clock(tab) == ["Strong", "0:40"]
  wait(6250ms)
  expect clock(tab) == ["Strong", "1:05"]
}

test "a jar that starts over by itself keeps its solution" {
  set_time_limit(20m)
  tab = open_jar(width: 390, height: 800)
  pour_away(tab, "Weak")
  tab.click("Add grains for me")
  tab.click("Fast")
  wait(30s)
  expect clock(tab) == ["Weak", "2:00"]
  expect becomes_true(60s, () => clock(tab)[1].starts_with("0:"))
  expect clock(tab)[0] == "Weak"
}

// The ruler's numbers, each with how far down the window its middle is, to the nearest pixel.
fn ruler(tab: BrowserTab) -> List<(Text, F64)> {
  (numbers, boxes) = (tab.texts(css(".ruler span")), tab.bounding_boxes(css(".ruler span")))
  List.filled_by(
    numbers.size,
    nth => (numbers[nth], (boxes[nth].y + boxes[nth].height / 2).round()),
  )
}

test "the ruler's numbers are level with the marks on the glass, and stay in view at any zoom" {
  set_time_limit(20m)
  tab = open_empty_jar()
  redraw(tab)
  expect ruler(tab) == [
    ("0", 500.0), ("10", 450.0), ("20", 400.0), ("30", 350.0), ("40", 300.0), ("50", 250.0),
    ("60", 200.0), ("70", 150.0), ("80 mm", 100.0),
  ]
  for level in [F32(-15), -40, -75] {
    expect brightness(tab, vec2(-40.8, level)) > brightness(tab, vec2(-40.8, level + 2)) + 40
  }

  // The middle of the picture is at 44 mm, and now has 10 pixels to a millimeter.
  tab.click("Zoom in")
  wait(500ms)
  expect ruler(tab)
    == [("20", 520.0), ("30", 420.0), ("40", 320.0), ("50", 220.0), ("60", 120.0), ("70 mm", 20.0)]
  expect tab.bounding_boxes(css(".ruler span")).all(box => 300 < box.x < 320)

  for _ in 0..2 { tab.click("Zoom in") }
  wait(500ms)
  expect ruler(tab) == [("40", 380.0), ("50 mm", 130.0)]
}

test "on a phone, the clock and all of the ruler's numbers can be read" {
  set_time_limit(20m)
  (width, height) = each((360, 640), (740, 360))
  tab = open_jar(width: width, height: height)
  wait(500ms)
  picture = tab.bounding_box(css("canvas"))
  boxes = tab.bounding_boxes(css(".ruler span, .corner, .zoomable-buttons"))
  expect boxes.size == 11
  for nth, box in boxes {
    expect box.height >= 12 and boxes[..nth].all(other => not box.overlaps(other))
    expect picture.x <= box.x and box.x + box.width <= picture.x + picture.width
    expect picture.y <= box.y and box.y + box.height <= picture.y + picture.height
  }
}

test "pointing anywhere on a tube gives its tower's height, and no number for the jar's own" {
  set_time_limit(20m)
  tab = open_jar()
  tab.click("Pause")
  for nth in [0, 9] {
    _ = reading_at(tab, front_tower(twin(0).tubes, nth))
    expect tab.has_text(css("#tower"), "Its tower")
      and tab.texts(css("#tower span")) == ["54 mm tall"]
  }
}

test "empty results say how to begin, and open and close by the keyboard" {
  tab = open_tab("/")
  tab.press_in("Results", "enter")
  expect tab.has_text(css("dialog"), "To begin") and tab.is_disabled("Download")
  tab.press("escape")
  expect tab.count(css("dialog")) == 0 and tab.is_focused("Results")
}

const headings = "Tower,Salt,Size,Measures,Solution,Height (mm),Time (s),State,Notes"

test "the results stay current, outlast their jar, and are downloaded as they're shown" {
  set_time_limit(20m)
  tab = open_empty_jar()
  tab.click("Medium")
  touch(tab, vec2(-20, -50))
  tab.click("Fast")
  tab.click("Results")
  wait(2s)
  expect tab.texts(css("#rows thead th")).join(",") == headings
  expect lines_in(tab, "#rows")[0].ends_with(",Growing,")
  expect tab.has_text(css("dialog"), "None does yet") and lines_in(tab, "#means").is_empty()
  wait(20s)
  first = lines_in(tab, "#rows")[0]
  [.., height, time, _, _] = first.split(',').list() else panic("too few cells")
  expect first == "1,Copper,Medium,70,Normal,{height},{time},Finished,"
  expect lines_in(tab, "#means") == ["Copper, Medium, Normal,1,{height}.0,{time},1"]
  tab.click("Close")
  expect reading_at(tab, shapes.resting_place(-20, 0))[3..] == ["0", "0", "70"]
  expect tab.has_text(css("#tower"), "Tower 1")
    and tab.texts(css("#tower span")) == ["{height} mm tall"]

  tab.click("Nickel")
  touch(tab, vec2(20, -50))
  wait(4s)
  tab.click("Pause")
  second = result_rows(tab)[1]
  expect second.starts_with("2,Nickel,Medium,70,Normal,") and second.ends_with(",Growing,")
  expect not second.contains(",0,0.0,")
  tab.click("New jar")
  tab.click("Strong")
  tab.click("Cancel")
  wait(250ms)
  expect clock(tab)[0] == "Normal"

  pour_away(tab, "Strong")
  touch(tab, vec2(0, -50))
  rows: List<Text> = [
    first,
    second.replace("Growing", "Poured away"),
    "3,Nickel,Medium,70,Strong,0,0.0,Sinking,",
  ]
  expect result_rows(tab) == rows and clock(tab) == ["Strong", "0:00"]
  tab.click("Results")
  expect lines_in(tab, "#means") == ["Copper, Medium, Normal,1,{height}.0,{time},1"]
  tab.click("Download")
  expect tab.downloads()[0].name == "garden-results.csv"
  expect tab.downloads()[0].text() == "{headings}\r\n{rows.join("\r\n")}\r\n"
  tab.click("Close")

  tab.click("Pause")
  wait(1s)
  _ = reading_at(tab, shapes.resting_place(0, 0))
  expect tab.has_text(css("#tower"), "Tower 3")

  // A prick is noted at once, even in a pause.
  tab.click("Pause")
  tab.click("Prick")
  touch(tab, shapes.resting_place(0, 0))
  expect result_rows(tab)[2].ends_with(",Growing,Pricked")
}

test "200 rows can be made, paged, sorted and downloaded by the keyboard, and fit a phone" {
  set_time_limit(20m)
  tab = open_jar(width: 1400, height: 500)
  tab.press("k")
  tab.click("Large")
  for _ in 0..5 {
    tab.press_in("New jar", "enter")
    tab.press("enter")
    tab.focus("Crosshair")

    // The jar holds 40, so the last is refused.
    for _ in 0..41 { tab.press("enter") }
    wait(500ms)
  }

  tab.resize(360, 640)
  tab.press_in("Results", "enter")
  expect lines_in(tab, "#rows")[0] == "1,Copper,Large,100,Normal,0,0.0,Poured away,"
  expect not tab.overflows_horizontally(css("dialog"))
  expect tab.bounding_boxes(css("#rows td")).all(box => box.x + box.width <= 360)

  for _ in 0..7 { tab.press_in("Next page", "enter") }
  expect lines_in(tab, "#rows").last() == "200,Copper,Large,100,Normal,0,0.0,Sinking,"
  expect tab.bounding_box("Close").y > 0 and tab.bounding_box(css("#rows thead")).y > 0

  for _ in 0..2 { tab.press_in(css("#rows button", text: "Tower"), "enter") }
  expect lines_in(tab, "#rows")[0].starts_with("200,")
  tab.press_in("Download", "enter")
  saved = tab.downloads()[0].text()
  expect saved.lines().size == 201
  expect every nth in 1..=200 { saved.lines()[nth].starts_with("{nth},Copper,Large,100,") }
}

test "the worked experiment's figures are from a real run, and it explains the ruler and the pace" {
  tab = open_tab("/")
  tab.click("Explain")
  for mineral in [Mineral.copper, :cobalt, :calcium] {
    var world = World(Jar.fitting(1), 20 + Int(mineral)), recorded = Results()
    for x in [F32(-32), 0, 32] { expect world.drop(mineral, x, :medium) }
    world.step(150)
    recorded.follow(world)
    [a, b, c] = recorded.rows.map(row => row.height) else panic("not three rows")
    line = means.lines(recorded.rows)[0]
    expect line.numbers == [1, 2, 3]
    expect tab.has_text(css("#experiment"), "{mineral.label[1..]} reached {a}, {b} and {c} mm")
    expect tab.has_text(css("#experiment"), " {line.height} mm.")
  }

  expect tab.has_text(css("#experiment"), "the ruler starts at the floor")
  expect tab.has_text(css("#experiment"), "drawn in more slowly")
}

// Some salt's three figures once a stir has dissolved ten measures of it.
fn stirred(figures: [Text]) -> List<Text> {
  [undissolved, in_tubes, in_walls] =
    figures.filter_map(figure => figure.to_int()) else panic("not three figures")
  ["{undissolved - 10}", "{in_tubes + 10}", "{in_walls}"]
}

test "the keyboard alone stirs one of the jar's own towers, which gets no row" {
  set_time_limit(20m)
  tab = open_jar()
  tab.press("k")
  tab.press("s")
  for _ in 0..20 {
    if not tab.is_focused("Crosshair") { tab.press("tab") }
  }

  steer(tab, -17, 30)
  wait(500ms)
  (jar, tube) = (tab.texts(css("#jar dd")), tab.texts(css("#probe dd")))
  expect tab.is_visible("Drawing in water") and tube[2] == "8"
  tab.press("enter")
  wait(500ms)
  expect tab.texts(css("#jar dd")) == stirred(jar)
  expect tab.texts(css("#probe dd")) == tube[..2] + ["18"] + stirred(tube[3..])
  expect notices(tab).is_empty()

  steer(tab, 0, -70)
  tab.press("enter")
  wait(500ms)
  expect notices(tab) == ["Touch a tube to use this tool."] and tab.count(css(".toast")) == 1
  expect tab.texts(css("#jar dd")) == stirred(jar) and result_rows(tab).is_empty()
}

test "a stir is noted in the table and the download, and one too many gets a notice" {
  set_time_limit(20m)
  tab = open_empty_jar()
  tab.click("Small")
  for x in [F32(-25), 25] { touch(tab, vec2(x, -50)) }
  wait(5s)
  tab.click("Pause")
  tab.click("Stir")
  skin = shapes.resting_place(25, 0)
  for _ in 0..4 { touch(tab, skin) }
  expect reading_at(tab, skin)[3] == "0" and notices(tab).is_empty()
  touch(tab, skin)
  wait(500ms)
  expect notices(tab) == ["That tower grew from copper, and its grain has all dissolved."]
  expect tab.count(css(".toast")) == 1

  tab.click("Pause")
  tab.click("Fast")
  wait(20s)
  rows = result_rows(tab)
  expect rows[0].ends_with(",Finished,") and rows[1].ends_with(",Finished,Stirred")
  tab.click("Results")
  expect lines_in(tab, "#means").map(line => line.cut_last(',').1) == [some("1")]
  tab.click("Download")
  expect tab.downloads()[0].text() == "{headings}\r\n{rows.join("\r\n")}\r\n"
}

test "a finger stirs a tower, and neither Stir's button nor its hint makes the panel longer" {
  set_time_limit(20m)
  (width, height) = each((320, 568), (740, 360), (1366, 768))
  tab = open_jar(width: width, height: height)
  tab.press("k")
  tab.tap("Look")
  hint = tab.bounding_box(css(".hint"))
  tab.tap("Stir")
  expect tab.bounding_box(css(".hint")).height == hint.height
  expect tab.bounding_box(css(".instruments")).height == 32
  expect ["Prick", "Pinch", "Look", "Stir"].all(label => not tab.overflows_horizontally(label))

  wait(500ms)
  jar = tab.texts(css("#jar dd"))
  tap(tab, front_tower(twin(0).tubes, 4))
  wait(500ms)
  expect tab.texts(css("#jar dd")) == stirred(jar)
  expect figures_named(tab, "Dissolved here") == ["18"]
}

test "all four notes can be read without scrolling sideways" {
  set_time_limit(20m)
  tab = open_empty_jar()
  skin = shapes.resting_place(0, 0)
  for x in [F32(0), 4.5] { touch(tab, vec2(x, -50)) }
  wait(10s)
  tab.click("Pause")
  for (tool, at) in [("Stir", skin), ("Prick", skin), ("Pinch", skin - vec2(1, 5))] {
    tab.click(tool)
    touch(tab, at)
  }

  expect result_rows(tab)[0].ends_with(",Pricked Pinched Joined Stirred")
  tab.click("Results")
  for (width, height) in [(1366, 650), (360, 640)] {
    tab.resize(width, height)
    frame = tab.bounding_box(css("#rows"))
    expect tab.bounding_boxes(css("#rows td"))
      .all(cell => cell.x + cell.width < frame.x + frame.width + 1)
    expect not tab.overflows_horizontally(css("dialog"))
  }
}

test "a joined tower's reading names its wall's salt, and its own grain's above that grain's figures" {
  set_time_limit(20m)
  tab = open_jar()
  var world = twin(0)
  for (mineral, size, x) in [(Mineral.copper, GrainSize.small, F32(2)), (:nickel, :large, 7)] {
    tab.click(mineral.label)
    tab.click(size.label)
    touch(tab, vec2(x, -50))
    expect world.drop(mineral, x, size)
  }

  wait_with(edit world, 8)
  (some(copper), some(nickel)) = (world.tower_of(0), world.tower_of(1)) else panic("still sinking")
  tab.click("Stir")
  for _ in 0..4 {
    touch_with(edit world, tab, :stirrer, skin_of(world, copper))
  }

  wait_with(edit world, 6)
  tab.click("Pause")

  var nickel_walls = 0
  for segment, tower in world.tubes.garden.towers {
    at = world.tubes.shapes[segment].at
    if (tower != copper and tower != nickel) or tools.target(world.tubes, at) != segment {
      continue
    }

    salt = reading_at(tab, at)[3..].filter_map(figure => figure.to_int())
    titles = tab.texts(css("#probe h3"))
    expect tab.has_text(css("#probe h2"), "{world.tubes.mineral_at(segment).label} tube")
    if tower == copper {
      expect salt[0] == 0 and salt.sum() == 40
      expect titles[0].starts_with("Tower 1") and titles[1] == "Its copper grain's salt"
      if world.tubes.mineral_at(segment) == :nickel { nickel_walls += 1 }
    } else {
      expect salt[0] >= 10 and salt.sum() == 100
      expect titles[0].starts_with("Tower 2") and titles[1] == "Its nickel grain's salt"
    }
  }

  expect nickel_walls > 0
  before = reading_at(tab, skin_of(world, nickel))
  touch(tab, skin_of(world, nickel))
  expect reading_at(tab, skin_of(world, nickel))[3..] == stirred(before[3..])
}

fn skin_of(world: World, tower: Size) -> Vec2 {
  world.tubes.shapes[world.tubes.garden.salt.grains[tower].home].at
}
