// The jar's clock, and the numbers on its glass.
import shading { vec2 }
import test_tabs { BrowserTab, css, wait }
import ./page { brightness, clock, open_empty_jar, open_jar, pour_away, redraw }

with test_tabs

test "the clock starts with each jar, stands still in a pause, and gains 40 seconds in 10 with Fast" {
  set_time_limit(20m)
  tab = open_jar()
  tab.click("Pause")
  wait(500ms)
  expect clock(tab) == ["Normal", "0:22"]

  pour_away(tab, "Strong")
  wait(2s)
  expect clock(tab) == ["Strong", "0:00"]

  tab.click("Pause")
  tab.click("Fast")
  wait(10s)
  expect clock(tab) == ["Strong", "0:40"]
  wait(6250ms)
  expect clock(tab) == ["Strong", "1:05"]
}

test "the clock's minutes go on past 59" {
  set_time_limit(20m)
  tab = open_jar()
  tab.click("Pause")
  pour_away(tab)
  tab.click("Fast")
  tab.click("Pause")
  wait(915s)
  expect clock(tab) == ["Normal", "61:00"]
}

// The ruler's numbers, each with how far down the window its middle is, to the nearest pixel.
fn ruler(tab: BrowserTab) -> List<(Text, F64)> {
  (numbers, boxes) = (tab.texts(css(".ruler span")), tab.bounding_boxes(css(".ruler span")))
  List.filled_by(
    numbers.size,
    nth => (numbers[nth], (boxes[nth].y + boxes[nth].height / 2).round()),
  )
}

test "the ruler's numbers are level with the marks on the glass, and stay in view at any zoom" {
  set_time_limit(20m)
  tab = open_empty_jar()
  redraw(tab)
  expect ruler(tab) == [
    ("0", 500.0), ("10", 450.0), ("20", 400.0), ("30", 350.0), ("40", 300.0), ("50", 250.0),
    ("60", 200.0), ("70", 150.0), ("80 mm", 100.0),
  ]
  for level in [F32(-15), -40, -75] {
    expect brightness(tab, vec2(-40.8, level)) > brightness(tab, vec2(-40.8, level + 2)) + 40
  }

  // The middle of the picture is at 44 mm, and now has 10 pixels to a millimeter.
  tab.click("Zoom in")
  wait(500ms)
  expect ruler(tab)
    == [("20", 520.0), ("30", 420.0), ("40", 320.0), ("50", 220.0), ("60", 120.0), ("70 mm", 20.0)]
  expect tab.bounding_boxes(css(".ruler span")).all(box => 300 < box.x < 320)

  for _ in 0..2 { tab.click("Zoom in") }
  wait(500ms)
  expect ruler(tab) == [("40", 380.0), ("50 mm", 130.0)]
}

test "on a phone, the clock and all of the ruler's numbers can be read" {
  set_time_limit(20m)
  (width, height) = each((360, 640), (740, 360))
  tab = open_jar(width: width, height: height)
  wait(500ms)
  picture = tab.bounding_box(css("canvas"))
  boxes = tab.bounding_boxes(css(".ruler span, .corner, .zoomable-buttons"))
  expect boxes.size == 11
  for nth, box in boxes {
    expect box.height >= 12 and boxes[..nth].all(other => not box.overlaps(other))
    expect picture.x <= box.x and box.x + box.width <= picture.x + picture.width
    expect picture.y <= box.y and box.y + box.height <= picture.y + picture.height
  }
}
