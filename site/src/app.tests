import test_tabs { BrowserTab, css, open_blank_tab, open_tab, wait }

with test_tabs

// The canvas is 560 pixels square. That's five to each of the world's units, with the middle of the
// jar's floor at (280, 500) and the water's surface at a height of 100.
fn open_jar() -> BrowserTab {
  tab = open_blank_tab()
  tab.add_gpu()
  tab.resize(560, 560)
  tab.set_frame_rate(4)
  tab.visit("/")
  tab.set_gpu_drawing(false)
  tab
}

// Drawing is slow in a test, so it's only on for the frames that are looked at.
fn redraw(tab: BrowserTab) {
  tab.set_gpu_drawing(true)
  wait(500ms)
  tab.set_gpu_drawing(false)
}

test "the jar has glass, water and sand" {
  tab = open_jar()
  redraw(tab)
  air = tab.color_at(css("canvas"), 280.0, 70.0)
  water = tab.color_at(css("canvas"), 280.0, 130.0)
  sand = tab.color_at(css("canvas"), 280.0, 479.0)
  glass = tab.color_at(css("canvas"), 37.0, 300.0)
  expect water.b > air.b + 25 and sand.r > sand.b + 10 and glass.g > air.g + 40
}

test "a browser with no GPU is told so" {
  tab = open_tab("/")
  wait(1s)
  expect tab.is_visible("This page needs WebGPU.")
}
