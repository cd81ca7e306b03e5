// Dropping a grain, of a chosen salt and size.
import shading { vec2 }
import test_tabs { css, wait }
import ../jar { Jar }
import ../shapes
import ../world { World }
import ./page { color_at, hue, hue_of, open_empty_jar, open_jar, redraw, result_rows, touch, twin }

with test_tabs

test "a grain is seen as it sinks" {
  set_time_limit(20m)
  tab = open_jar()
  drop = twin(1).drops.falling[0]
  wait(500ms)
  redraw(tab)
  expect hue(color_at(tab, drop.at())) == hue_of(drop.mineral)
  redraw(tab)
  expect hue(color_at(tab, drop.at())) == "dark"
}

test "a grain of the chosen salt lands under the touch, sooner if time is fast and not if it's paused" {
  set_time_limit(20m)
  tab = open_empty_jar()
  skin = shapes.resting_place(20, 0) - vec2(1.3, 1.3)
  tab.click("Iron")
  tab.click("Pause")
  touch(tab, vec2(20, -50))
  wait(5s)
  redraw(tab)
  expect color_at(tab, skin).r < 130

  tab.press("k")
  tab.press("f")
  wait(500ms)
  redraw(tab)
  expect hue(color_at(tab, skin)) == "rust" and color_at(tab, skin).r > 180
}

test "grains that are dropped on one spot during a pause are seen to drift apart, and all grow" {
  set_time_limit(20m)
  tab = open_empty_jar()
  var expected = World(Jar.fitting(1), 1)
  tab.click("Pause")
  for _ in 0..10 {
    touch(tab, vec2(0, -50))
    expect expected.drop(:copper, 0)
  }

  tab.click("Pause")
  wait(1s)
  redraw(tab)
  expected.step(1.5)
  outermost = expected.drops.falling[9].at()
  expect -7 < outermost.x < -3 and hue(color_at(tab, outermost)) == "blue"
  expect tab.texts(css("#jar small")) == ["10 of 28 grains"]
  while_sinking = tab.texts(css("#jar dd"))
  expect while_sinking[1..] == ["0", "0"]

  tab.click("Fast")
  wait(75s)
  expect tab.texts(css("#jar dd")) == ["0", "0", while_sinking[0]]
}

test "grains hold the size that's chosen wherever they'll land, and each gets a row at once" {
  set_time_limit(20m)
  tab = open_empty_jar()
  expect tab.is_checked("Any")
  tab.click("Pause")
  tab.click("Small")
  for _ in 0..3 { touch(tab, vec2(0, -50)) }
  wait(500ms)
  expect tab.texts(css("#jar dd")) == ["120", "0", "0"]
  expect result_rows(tab) == [1, 2, 3].map(nth => "{nth},Copper,Small,40,Normal,0,0.0,Sinking,")

  for size in ["Medium", "Large"] {
    tab.click(size)
    touch(tab, vec2(0, -50))
  }

  wait(500ms)
  expect tab.texts(css("#jar dd")) == ["290", "0", "0"]

  // The jar's own grain gets no row.
  tab.click("Pause")
  tab.click("Add grains for me")
  wait(12s)
  expect tab.is_visible("6 of 28 grains") and result_rows(tab).size == 5
}
