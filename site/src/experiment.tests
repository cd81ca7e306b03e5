// The page, as a class uses it for an experiment.
import shading { vec2 }
import test_tabs { css, open_tab, wait }
import ./helpers { open_empty_jar, touch }

with test_tabs

test "grains hold the size that's chosen, though they'll land in different rows" {
  set_time_limit(20m)
  tab = open_empty_jar()
  expect tab.is_checked("Any")
  tab.click("Pause")
  tab.click("Small")
  for _ in 0..3 { touch(tab, vec2(0, -50)) }
  wait(500ms)
  expect tab.texts(css("#jar dd")) == ["120", "0", "0"]

  for size in ["Medium", "Large"] {
    tab.click(size)
    touch(tab, vec2(0, -50))
  }

  wait(500ms)
  expect tab.texts(css("#jar dd")) == ["290", "0", "0"]
}

test "the arrow keys choose a size, and the other keys still work from there" {
  tab = open_tab("/")
  tab.focus("Calcium")
  tab.press("tab")
  tab.press("right")
  expect tab.is_checked("Small")
  tab.press("2")
  expect tab.texts(css("[aria-pressed=true]")) == ["Nickel"] and tab.is_checked("Small")
}

test "a new jar's solution starts from the present choice, which cancelling leaves alone" {
  tab = open_tab("/")
  tab.click("New jar")
  expect tab.is_checked("Normal")
  tab.click("Strong")
  tab.click("Cancel")

  tab.click("New jar")
  expect tab.is_checked("Normal") and tab.is_focused("Normal")
  tab.press("left")
  tab.press("enter")
  expect not tab.is_visible("Pour this garden away?")

  tab.click("New jar")
  expect tab.is_checked("Weak") and tab.is_focused("Weak")
}
