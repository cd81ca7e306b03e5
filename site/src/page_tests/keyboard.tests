// The shortcuts and the crosshair.
import shading { vec2 }
import test_tabs { css, open_tab, wait }
import ../shapes
import ./page { front_tower, open_empty_jar, open_jar, point_at, reading_at, steer, touch, twin }

with test_tabs

test "each tool's key presses its button, and brings up its hint" {
  tab = open_tab("/")
  for (key, label, hint) in [
    ("n", "Prick", "a branch starts from the hole"),
    ("p", "Pinch", "seal off its tip"),
    ("l", "Look", "Touch a tube to read it"),
    ("s", "Stir", "dissolve more of its grain"),
    ("1", "Copper", "drop a grain"),
    ("2", "Nickel", "drop a grain"),
    ("3", "Iron", "drop a grain"),
    ("4", "Cobalt", "drop a grain"),
    ("5", "Calcium", "drop a grain"),
  ] {
    tab.press(key)
    expect tab.texts(css("[aria-pressed=true]")) == [label] and tab.has_text(css(".hint"), hint)
  }

  expect tab.texts(css(".instruments button")) == ["Prick", "Pinch", "Look", "Stir"]
  expect tab.attribute("Iron", "data-tip") == "Iron(III) chloride, FeCl₃"
  expect tab.attribute("Prick", "data-tip") is none
}

test "a grain can be dropped with the keyboard alone" {
  set_time_limit(20m)
  tab = open_empty_jar()
  tab.focus("Explain")
  tab.press("tab")
  expect tab.is_focused("Crosshair")
  tab.press("3")
  steer(tab, 3, 0)
  for _ in 0..3 { tab.press("shift+right") }
  tab.key_down("enter")
  tab.key_repeat("enter")
  tab.key_up("enter")
  wait(3s)
  expect tab.is_visible("1 of 28 grains")
  expect reading_at(tab, shapes.resting_place(20, 0)).size == 6
  expect tab.has_text(css("#reading h2"), "Iron tube")
}

// What the panel says once a tool has been used on a tube, by the keys or else by the mouse.
fn panel_after(tool_key: Str, by_keys: Bool) -> List<Text> {
  tab = open_jar()
  tab.press("k")
  tab.press(tool_key)

  // A step of the crosshair is 1.12 of the world's units.
  middle = vec2(0, -44)
  steps = ((front_tower(twin(0).tubes, 4) - middle) / 1.12).map(step => step.round())
  if by_keys {
    tab.focus("Crosshair")
    steer(tab, steps.x.to_int_clamped(), steps.y.to_int_clamped())
    tab.press("space")
  } else {
    touch(tab, middle + steps * 1.12)
    point_at(tab, middle + steps * 1.12)
  }

  wait(500ms)
  texts = tab.texts(css("aside h2")) + tab.texts(css("aside dd"))
  tab.close()
  texts
}

test "each tool does the same by the keyboard as by the mouse" {
  set_time_limit(20m)
  tool_key = each("1", "n", "p", "l", "s")
  by_keys = panel_after(tool_key, true)
  expect by_keys.size == 11 and by_keys == panel_after(tool_key, false)
}

test "a key that's held down only acts once" {
  tab = open_tab("/")
  (key, label) = each(("k", "Pause"), ("f", "Fast"))
  tab.key_down(key)
  for _ in 0..3 {
    tab.key_repeat(key)
    expect tab.texts(css("[aria-pressed=true]")) == ["Copper", label]
  }
}

test "the arrow keys choose a size, and the other keys still work from there" {
  tab = open_tab("/")
  tab.focus("Calcium")
  tab.press("tab")
  tab.press("right")
  expect tab.is_checked("Small")
  tab.press("2")
  expect tab.texts(css("[aria-pressed=true]")) == ["Nickel"] and tab.is_checked("Small")
}
