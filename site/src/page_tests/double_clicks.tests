// The second half of a double click, when the first has closed a dialog.
import random
import test_tabs { BoundingBox, BrowserTab, css, wait }
import ./page { open_empty_jar, open_jar, pour_away, result_rows }

with test_tabs

type Device = mouse | finger

// Clicks whatever is at a point of the window.
fn Device.click(self, tab: BrowserTab, at: (F64, F64)) {
  top = css(if tab.count(css("dialog")) > 0 { "dialog" } else { "main" })
  box = tab.bounding_box(top)
  match self {
    :mouse => {
      tab.point_at(top, at.0 - box.x, at.1 - box.y)
      tab.pointer_down()
      tab.pointer_up()
    }
    :finger => {
      tab.finger_down(top, at.0 - box.x, at.1 - box.y)
      tab.finger_up()
    }
  }
}

fn Device.double_click(self, tab: BrowserTab, at: (F64, F64)) {
  @click(tab, at)
  wait(125ms)
  @click(tab, at)
}

// Opens a dialog, and returns the middle of one of its buttons.
fn button_in(tab: BrowserTab, dialog: Str, button: Str) -> (F64, F64) {
  tab.click(dialog)
  wait(1s)
  tab.focus(button)
  middle_of(tab, button)
}

fn middle_of(tab: BrowserTab, button: Str) -> (F64, F64) {
  box = tab.bounding_box(button)
  (box.x + box.width / 2, box.y + box.height / 2)
}

test "a double click on a dialog's button does its job, and drops no grain" {
  set_time_limit(20m)
  device = each(Device.all)
  tab = open_empty_jar(width: 1280, height: 720)
  for (dialog, button) in [
    ("New jar", "Pour it away"), ("New jar", "Cancel"), ("Results", "Close"), ("Explain", "Close"),
  ] {
    device.double_click(tab, button_in(tab, dialog, button))
    expect tab.count(css("dialog")) == 0 and result_rows(tab).is_empty()
    expect tab.has_text(css(".clock"), "0:00") == (button == "Pour it away")
  }
}

test "a double click on Cancel doesn't prick the fair tower that's under it" {
  set_time_limit(20m)
  device = each(Device.all)
  tab = open_empty_jar(width: 1280, height: 720)
  cancel = button_in(tab, "New jar", "Cancel")
  tab.press("escape")
  tab.click("Calcium")
  tab.click("Medium")
  device.click(tab, cancel)
  tab.click("Fast")
  wait(25s)
  fair = result_rows(tab)[0]
  expect fair.ends_with(",Finished,")

  tab.click("Prick")
  device.double_click(tab, button_in(tab, "New jar", "Cancel"))
  wait(1s)
  expect result_rows(tab) == [fair]

  device.click(tab, cancel)
  expect result_rows(tab) == [fair + "Pricked"]
}

test "a click a second after Cancel drops a grain, and a double click on the jar drops two" {
  set_time_limit(20m)
  device = each(Device.all)
  tab = open_empty_jar(width: 1280, height: 720)
  cancel = button_in(tab, "New jar", "Cancel")
  device.click(tab, cancel)
  wait(1s)
  device.click(tab, cancel)
  wait(250ms)
  expect tab.texts(css("#jar small")) == ["1 of 39 grains"]
  device.double_click(tab, cancel)
  expect result_rows(tab).size == 3
}

test "a second click is ignored 40 pixels from the first, and drops a grain at 60" {
  set_time_limit(20m)
  tab = open_empty_jar()
  for (slip, grains) in [(40.0, "0 of 28 grains"), (60.0, "1 of 28 grains")] {
    (x, y) = button_in(tab, "New jar", "Cancel")
    Device.mouse.click(tab, (x, y))
    wait(125ms)
    Device.mouse.click(tab, (x + slip, y))
    wait(1s)
    expect tab.texts(css("#jar small")) == [grains]
  }
}

// Everything on the page that goes away when it's clicked.
type Closer =
  | pour
  | cancel
  | close_results
  | close_lesson
  | beside_results
  | beside_lesson
  | dismiss

// Brings it up, and returns where to click.
fn Closer.open(self, tab: BrowserTab) -> (F64, F64) {
  match self {
    :pour => button_in(tab, "New jar", "Pour it away")
    :cancel => button_in(tab, "New jar", "Cancel")
    :close_results => button_in(tab, "Results", "Close")
    :close_lesson => button_in(tab, "Explain", "Close")
    :beside_results | :beside_lesson => {
      _ = button_in(tab, if self == :beside_results { "Results" } else { "Explain" }, "Close")
      box = tab.bounding_box(css("dialog"))
      (box.x + box.width * 0.6, box.y - 4)
    }
    :dismiss => {
      tab.press("s")
      tab.press_in("Crosshair", "enter")
      tab.press("1")
      wait(1s)
      middle_of(tab, "Dismiss")
    }
  }
}

// The jar, the view, the choices and whatever is open.
fn state(tab: BrowserTab) -> List<Text> {
  tab.texts(css("#jar small, .ruler, [aria-pressed=true], label:has(:checked), dialog, .toast"))
}

// A click that slips onto a control is a press of that control.
fn is_on_the_jar(tab: BrowserTab, at: (F64, F64)) -> Bool {
  near = BoundingBox { x: at.0 - 1, y: at.1 - 1, width: 2, height: 2 }
  tab.bounding_boxes(css("aside, .corner, .zoomable-buttons")).all(box => not box.overlaps(near))
}

test "whatever the first click closes, and whatever was under it, the second click does nothing" {
  set_time_limit(20m)
  (width, height) = each((860, 560), (360, 640), (740, 360))
  var rng = random.new(width)
  tab = open_jar(width: width, height: height)
  tab.press("k")
  pour_away(tab)
  wait(1s)
  untouched = state(tab)
  for device in Device.all {
    for closer in Closer.all {
      (x, y) = closer.open(tab)
      device.click(tab, (x, y))
      wait(1ms * rng.between(0, 480))
      slipped = (x + F64(rng.between(-20, 20)), y + F64(rng.between(0, 15)))
      device.click(tab, if is_on_the_jar(tab, slipped) { slipped } else { (x, y) })
      wait(1s)
      expect state(tab) == untouched
    }
  }
}

test "after a double click, the next click works, even in a dialog that a key has opened" {
  set_time_limit(20m)
  tab = open_jar()
  for device in Device.all {
    for (dialog, button) in [("Results", "Close"), ("Explain", "Close"), ("New jar", "Cancel")] {
      device.double_click(tab, button_in(tab, "New jar", "Cancel"))
      tab.press_in(dialog, "enter")
      wait(1s)
      tab.focus(button)
      device.click(tab, middle_of(tab, button))
      expect tab.count(css("dialog")) == 0
    }
  }
}
