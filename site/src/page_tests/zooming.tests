// Zooming, and moving the view.
import shading { vec2 }
import test_tabs { css }
import ./page {
  brightness, color_at, drag, front_tower, hue, open_jar, reading_at, redraw, spread_fingers, touch,
  twin,
}

with test_tabs

test "the wheel zooms in and out" {
  set_time_limit(20m)
  tab = open_jar()
  tab.click("Pause")
  tab.scroll_by(css("canvas"), 0, -300)
  expect not tab.is_disabled("Zoom out")
  tab.scroll_by(css("canvas"), 0, 400)
  expect tab.is_disabled("Zoom out")
}

test "two fingers zoom about the point between them, within limits, and drop no grain" {
  set_time_limit(20m)
  tab = open_jar()
  wall = front_tower(twin(0).tubes, 7)
  between = wall + vec2(-4, 3)
  tab.click("Pause")
  reading = reading_at(tab, wall)
  spread_fingers(tab, between, 4, 12)
  expect reading.size == 6 and reading_at(tab, between + (wall - between) * 3) == reading
  expect reading_at(tab, wall) != reading

  spread_fingers(tab, between, 4, 12)
  expect tab.is_disabled("Zoom in")
  spread_fingers(tab, between, 12, 1)
  expect tab.is_disabled("Zoom out") and reading_at(tab, wall) == reading
  expect tab.is_visible("6 of 28 grains")
}

test "a drag moves a magnified jar with the pointer, as far as its edge, and drops no grain" {
  set_time_limit(20m)
  tab = open_jar()
  (wall, middle, shift) = (front_tower(twin(0).tubes, 7), vec2(0, -44), vec2(-12, -18))
  tab.click("Pause")
  reading = reading_at(tab, wall)
  drag(tab, middle, middle + shift)
  expect reading.size == 6 and reading_at(tab, wall) == reading

  tab.click("Zoom in")
  moved = middle + (wall - middle) * 2 + shift
  expect reading_at(tab, moved) != reading
  drag(tab, middle, middle + shift)
  expect reading_at(tab, moved) == reading
  tab.hover(css("h1"))
  redraw(tab)
  expect hue(color_at(tab, moved - vec2(1.8, 0))) == "blue"

  // The bottom of the whole view, which is at 12, stops at the bottom of the picture.
  drag(tab, vec2(0, 0), vec2(0, -95))
  expect reading_at(tab, vec2(moved.x, 12 + (wall.y - 12) * 2)) == reading
  expect tab.is_visible("6 of 28 grains")
}

test "the keyboard moves a magnified jar, by pushing the crosshair against the picture's edge" {
  set_time_limit(20m)
  tab = open_jar()
  wall = front_tower(twin(0).tubes, 7)
  tab.click("Pause")
  reading = reading_at(tab, wall)
  tab.click("Zoom in")
  tab.focus("Crosshair")
  for _ in 0..25 { tab.press("shift+down") }

  // The bottom of the whole view, which is at 12, stops at the bottom of the picture.
  expect reading.size == 6 and reading_at(tab, vec2(wall.x * 2, 12 + (wall.y - 12) * 2)) == reading
}

test "a touch lands on what's under it when the jar is magnified" {
  set_time_limit(20m)
  tab = open_jar()
  (wall, middle) = (front_tower(twin(0).tubes, 7), vec2(0, -44))
  magnified = middle + (wall - middle) * 2
  tab.click("Pause")
  tab.click("Zoom in")
  tab.click("Prick")
  touch(tab, magnified)
  redraw(tab)
  expect brightness(tab, magnified) < 100 and hue(color_at(tab, magnified - vec2(1.8, 0))) == "blue"

  tab.click("Zoom out")
  redraw(tab)
  expect brightness(tab, wall) < 100
}
