// The garden that the page opens on, and what it needs of a browser.
import test_tabs { css, open_tab, wait }
import ../props
import ../readings { Readings }
import ./page { clock, color_at, figures, hue, open_jar, redraw, twin }

with test_tabs

test "an address opens on the same garden in a window of any size or shape" {
  set_time_limit(20m)
  (width, height) = each((860, 560), (1290, 840), (390, 800), (1400, 500))
  tab = open_jar(width: width, height: height)
  tab.press("k")
  wait(500ms)
  expect tab.texts(css("#jar small")) == ["6 of 28 grains"]
  expect tab.texts(css("#jar dd")) == figures(Readings.of(twin(0), none).salt)
}

test "with no jar's number in the address, the jar is made to fit the window" {
  set_time_limit(20m)
  tab = open_jar(width: 1400, height: 500, address: each("/", "/?jar=abc"))
  wait(500ms)
  expect tab.is_visible("8 of 40 grains") and clock(tab) == ["Normal", "0:22"]
}

test "a browser with no GPU is told so" {
  tab = open_tab("/")
  wait(1s)
  expect tab.is_visible("This page needs WebGPU.")
}

test "the garden is still there after the GPU has been away" {
  set_time_limit(20m)
  tab = open_jar()
  wait(1s)
  tab.lose_gpu(missing_for: 1s)
  wait(3s)
  redraw(tab)
  expect hue(color_at(tab, props.in_tier(twin(1), 0)[0].at)) == "blue"
}
