// New jars, whether a person asks for one or a jar starts over by itself.
import shading { vec2 }
import test_tabs { becomes_true, css, open_tab, wait }
import ./page {
  clock, drag, front_tower, open_empty_jar, open_jar, point_at, pour_away, spread_fingers, touch,
  twin,
}

with test_tabs

test "a new jar is empty, and stays so until grains are added" {
  set_time_limit(20m)
  tab = open_empty_jar()
  tab.click("Look")
  touch(tab, vec2(0, -50))
  wait(12s)
  expect tab.is_visible("0 of 28 grains") and tab.texts(css("#jar dd")) == ["0", "0", "0"]

  tab.click("Add grains for me")
  wait(12s)
  expect tab.is_visible("1 of 28 grains")

  tab.click("Prick")
  touch(tab, vec2(0, -90))
  wait(500ms)
  expect tab.is_visible("Touch a tube to use this tool.")
}

type Handling = left_alone | tap | pause | drag | two_fingers | wheel | zoom_button

test "a jar that's left alone starts over, and one that has been handled in any way is kept" {
  set_time_limit(20m)
  tab = open_jar()
  handling = each(Handling.all)
  tab.click("Look")
  match handling {
    :left_alone => {}
    :tap => touch(tab, vec2(0, -50))
    :pause => {
      tab.click("Pause")
      wait(500ms)
      tab.click("Pause")
    }
    :drag => drag(tab, vec2(0, -40), vec2(10, -30))
    :two_fingers => spread_fingers(tab, vec2(0, -40), 4, 12)
    :wheel => tab.scroll_by(css("canvas"), 0, -300)
    :zoom_button => tab.click("Zoom in")
  }

  tab.click("Fast")
  wait(30s)
  expect tab.is_visible("14 of 28 grains")
  has_started_over = becomes_true(60s, () => not tab.is_visible("14 of 28 grains"))
  expect has_started_over == (handling == :left_alone)
}

test "a new jar's solution starts from the present choice, which cancelling leaves alone" {
  tab = open_tab("/")
  tab.click("New jar")
  expect tab.is_checked("Normal")
  tab.click("Strong")
  tab.click("Cancel")

  tab.click("New jar")
  expect tab.is_checked("Normal") and tab.is_focused("Normal")
  tab.press("left")
  tab.press("enter")
  expect not tab.is_visible("Pour this garden away?")

  tab.click("New jar")
  expect tab.is_checked("Weak") and tab.is_focused("Weak")
}

test "pointing alone doesn't keep a garden" {
  set_time_limit(20m)
  tab = open_jar()
  tubes = twin(0).tubes
  tab.click("Fast")
  for second in 0..120 {
    point_at(tab, front_tower(tubes, second % 10))
    wait(1s)

    // The first garden's clock passes a minute within ten seconds.
    if second > 10 and clock(tab)[1].starts_with("0:") { return }
    expect second > 10 or tab.has_text(css("#reading h2"), "Copper tube")
  }

  panic("the jar never started over")
}

test "a jar that starts over by itself keeps its solution" {
  set_time_limit(20m)
  tab = open_jar(width: 390, height: 800)
  pour_away(tab, "Weak")
  tab.click("Add grains for me")
  tab.click("Fast")
  wait(30s)
  expect clock(tab) == ["Weak", "2:00"]
  expect becomes_true(60s, () => clock(tab)[1].starts_with("0:"))
  expect clock(tab)[0] == "Weak"
}
