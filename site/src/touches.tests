// A touch is carried out as it was made, however long it waits for a frame. A test's tab has a
// frame after every step, so these take the GPU away to make touches wait.
import shading { vec2 }
import test_tabs { css, wait }
import ./helpers { lines_in, open_empty_jar, reading_at, result_rows, touch }
import ./shapes

with test_tabs

test "a touch uses the tool that was chosen before it, and not one that was chosen after" {
  set_time_limit(20m)
  (before, after, note) = each(("Look", "Prick", ""), ("Prick", "Look", "Pricked"))
  tab = open_empty_jar()
  tab.click("Small")
  touch(tab, vec2(0, -50))
  tab.click("Fast")
  wait(15s)
  finished = result_rows(tab)[0]
  expect finished.starts_with("1,Copper,Small,40,") and finished.ends_with(",Finished,")

  tab.click(before)
  tab.lose_gpu(missing_for: 1s)
  wait(250ms)
  touch(tab, shapes.resting_place(0, 0))
  tab.click(after)
  wait(4s)
  expect result_rows(tab) == [finished + note]
  tab.click("Results")
  expect lines_in(tab, "#means").size == Int(note.is_empty())
}

test "five salts that are dropped between two frames each get their own row, in order" {
  set_time_limit(20m)
  tab = open_empty_jar()
  tab.click("Pause")
  tab.click("Medium")
  tab.focus("Crosshair")
  tab.lose_gpu(missing_for: 1s)
  wait(250ms)
  for key in 1..=5 {
    tab.press("{key}")
    tab.press("enter")
  }

  expect tab.is_visible("0 of 28 grains")
  wait(3s)
  expect result_rows(tab) == ["1,Copper", "2,Nickel", "3,Iron", "4,Cobalt", "5,Calcium"].map(
    start => "{start},Medium,70,Normal,0,0.0,Sinking,"
  )
}

test "grains that are dropped with the GPU away keep their sizes and places, despite a zoom" {
  set_time_limit(20m)
  tab = open_empty_jar()
  tab.lose_gpu(missing_for: 1s)
  wait(250ms)
  tab.click("Medium")
  touch(tab, vec2(-36, -50))
  tab.click("Nickel")
  tab.click("Large")
  touch(tab, vec2(36, -50))
  for _ in 0..2 { tab.click("Zoom in") }
  tab.click("Small")
  wait(5s)
  tab.click("Pause")
  rows = result_rows(tab)
  expect rows.size == 2
  expect rows[0].starts_with("1,Copper,Medium,70,") and rows[1].starts_with("2,Nickel,Large,100,")

  // A skin can be read from 5.7 mm away, so these pin its middle down to half a millimeter.
  for _ in 0..2 { tab.click("Zoom out") }
  for (x, tower) in [(F32(-36), "Tower 1"), (36, "Tower 2")] {
    for aside in [F32(-5.2), 5.2] {
      expect reading_at(tab, shapes.resting_place(x, 0) + vec2(aside, 0)).size == 6
      expect tab.has_text(css("#tower"), tower)
    }
  }
}
