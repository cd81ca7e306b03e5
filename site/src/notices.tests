// Where notices show.
import shading { vec2 }
import test_tabs { BoundingBox, BrowserTab, css, wait }
import ./helpers { notices, open_jar, pour_away, result_rows, tap }
import ./jar { Jar }
import ./shapes
import ./stage

with test_tabs

// The band of the picture that a skin in any row can lie in.
fn skins(tab: BrowserTab) -> BoundingBox {
  picture = tab.bounding_box(css("canvas"))
  camera = stage.framing(Jar.fitting(1), F32(picture.width / picture.height))
  scale = picture.height / F64(camera.size.y)
  BoundingBox { ..picture, y: picture.y + F64(-18 - camera.top_left.y) * scale, height: 18 * scale }
}

// The newest notice can be read in full, and no notice covers anything that's needed next.
fn expect_in_the_clear(tab: BrowserTab, newest: Str) {
  (page, needed) = (tab.bounding_box(css("main")), css("aside, .corner, .zoomable-buttons"))
  for box in tab.bounding_boxes(css(".toasts, .toast, .toast *")) {
    expect not box.overlaps(skins(tab))
    expect tab.bounding_boxes(needed).all(other => not box.overlaps(other))
    expect 0 <= box.x and box.x + box.width <= page.width
    expect 0 <= box.y and box.y + box.height <= page.height
  }

  expect notices(tab) == [newest] and not tab.overflows_horizontally(css(".toast, .toast span"))
}

test "on a phone, three notices leave the skins and the controls clear, and a tap still stirs" {
  set_time_limit(20m)
  (width, height) = each((740, 360), (360, 640))
  tab = open_jar(width: width, height: height)
  pour_away(tab, "Normal")
  wait(1s)
  tab.click("Large")
  tap(tab, vec2(10, -50))
  wait(15s)
  tab.press("k")
  tab.click("Stir")
  for _ in 0..3 { tap(tab, vec2(-25, -50)) }
  wait(500ms)
  expect_in_the_clear(tab, "Touch a tube to use this tool.")

  tap(tab, shapes.resting_place(10, 0))
  expect notices(tab).size == 1 and result_rows(tab)[0].ends_with(",Stirred")
}
