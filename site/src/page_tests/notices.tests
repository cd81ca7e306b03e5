// Which notice shows, and where.
import random
import shading { Vec2, vec2 }
import test_tabs { BoundingBox, BrowserTab, css, wait }
import ../shapes
import ../tools { Tool }
import ./page {
  notices, open_empty_jar, open_jar, pixel_of, result_rows, tap, touch, touch_with, twin, wait_with,
}

with test_tabs

test "dismissing a notice shows the one before, until that runs out" {
  set_time_limit(20m)
  tab = open_empty_jar()
  touch(tab, vec2(0, -50))
  wait(10s)
  tab.click("Pause")
  tab.click("Pinch")
  touch(tab, vec2(-30, -50))
  wait(250ms)
  touch(tab, shapes.resting_place(0, 0))
  wait(250ms)
  expect notices(tab) == ["That's a grain's skin. Pinch the tube that grows from it."]

  tab.click("Dismiss")
  tab.hover(css("h1"))
  wait(500ms)
  expect notices(tab) == ["Touch a tube to use this tool."]
  wait(6s)
  expect notices(tab).is_empty()
}

test "a click on a notice's words leaves it there, and doesn't reach the jar" {
  set_time_limit(20m)
  tab = open_empty_jar()
  tab.click("Prick")
  touch(tab, vec2(0, -50))
  wait(500ms)
  tab.click("Copper")
  words = css(".toast span", text: "Touch a tube to use this tool.")
  expect tab.bounding_box(words).overlaps(tab.bounding_box(css("canvas")))
  tab.click(words)
  wait(500ms)
  expect notices(tab) == ["Touch a tube to use this tool."]
  expect tab.texts(css("#jar small")) == ["0 of 28 grains"]
}

// The band of the picture that a skin in any tier can lie in.
fn skins(tab: BrowserTab) -> BoundingBox {
  picture = tab.bounding_box(css("canvas"))
  (top, floor) = (pixel_of(tab, vec2(0, -18)).1, pixel_of(tab, vec2(0, 0)).1)
  BoundingBox { ..picture, y: picture.y + top, height: floor - top }
}

// The newest notice can be read in full, and no notice covers anything that's needed next.
fn expect_in_the_clear(tab: BrowserTab, newest: Str) {
  (page, needed) = (tab.bounding_box(css("main")), css("aside, .corner, .zoomable-buttons"))
  for box in tab.bounding_boxes(css(".toasts, .toast, .toast *")) {
    expect not box.overlaps(skins(tab))
    expect tab.bounding_boxes(needed).all(other => not box.overlaps(other))
    expect 0 <= box.x and box.x + box.width <= page.width
    expect 0 <= box.y and box.y + box.height <= page.height
  }

  expect notices(tab) == [newest] and not tab.overflows_horizontally(css(".toast, .toast span"))
}

test "on a phone, three notices leave the skins and the controls clear, and a tap still stirs" {
  set_time_limit(20m)
  (width, height) = each((740, 360), (360, 640))
  tab = open_empty_jar(width: width, height: height)
  wait(1s)
  tab.click("Large")
  tap(tab, vec2(10, -50))
  wait(15s)
  tab.press("k")
  tab.click("Stir")
  for _ in 0..3 { tap(tab, vec2(-25, -50)) }
  wait(500ms)
  expect_in_the_clear(tab, "Touch a tube to use this tool.")

  tap(tab, shapes.resting_place(10, 0))
  expect notices(tab).size == 1 and result_rows(tab)[0].ends_with(",Stirred")
}

const longest = "That part has joined another grain's tubes, so it now draws on those alone."

// Grows two towers until they've joined, and returns where a pinch gives the longest notice.
fn grow_joined_towers(tab: BrowserTab) -> Vec2 {
  var world = twin(0)
  tab.press("3")
  for x in [F32(-3.2), 3.2] { touch_with(edit world, tab, :grain(:iron), vec2(x, -50)) }
  wait_with(edit world, 20)
  for shape in world.tubes.shapes {
    var tried = copy world
    if Tool.pinch.apply(edit tried, shape.at) == longest { return shape.at }
  }

  panic("no towers joined")
}

test "in any window, the longest notice is in the clear after many others, and none is over Results" {
  set_time_limit(20m)
  tab = open_jar(has_touch_screen: each(false, true))
  join = grow_joined_towers(tab)
  tab.press("k")
  tab.press("p")
  for _ in 0..8 { touch(tab, vec2(-30, -78)) }
  touch(tab, join)
  wait(500ms)

  var rng = random.new(1)
  var windows: List<(Int, Int)> = [(740, 360), (360, 640), (640, 360), (320, 568), (1280, 720)]
  for _ in 0..6 {
    windows.push((rng.between(640, 1400), rng.between(360, 640)))
  }

  for _ in 0..6 {
    windows.push((rng.between(320, 640), rng.between(640, 1100)))
  }

  for (width, height) in windows {
    tab.resize(width, height)
    expect_in_the_clear(tab, longest)
  }

  tab.click("Results")
  expect notices(tab).is_empty()
  tab.click("Close")
  expect_in_the_clear(tab, longest)
}
