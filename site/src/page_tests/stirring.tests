// What Stir shows and says.
import shading { vec2 }
import test_tabs { css, open_tab, wait }
import ../props
import ../shapes
import ./page {
  brightness, figures_named, front_tower, headings, lines_in, notices, open_empty_jar, open_jar,
  reading_at, redraw, result_rows, steer, stirred, tap, touch, touch_with, twin,
}

with test_tabs

test "Stir has a key, a hint and one thing to try" {
  tab = open_tab("/")
  tab.press("s")
  expect tab.texts(css("[aria-pressed=true]")) == ["Stir"]
  expect tab.has_text(css(".hint"), "dissolve more of its grain")

  tab.click("Explain")
  tab.click("Keys")
  expect tab.has_text(css("dl.shortcuts"), "Stir")
  expect tab.texts(css(".lesson ul li")).count(entry => entry.contains("stir")) == 1
  expect tab.has_text(css("#experiment"), "joined or stirred doesn't count")
}

test "a stir fills the touched segment with specks, even in a pause" {
  set_time_limit(20m)
  tab = open_jar()
  var world = twin(0)
  tab.click("Pause")
  tab.click("Stir")
  redraw(tab)
  touch_with(edit world, tab, :stir, front_tower(world.tubes, 4))
  specks = props.in_tier(world, 0).filter(prop => prop.kind == :speck).reversed()[..10]
  expect specks.count(speck => brightness(tab, speck.at) > 600) < 5
  redraw(tab)
  expect specks.all(speck => brightness(tab, speck.at) > 600)
}

test "the keyboard alone stirs one of the jar's own towers, which gets no row" {
  set_time_limit(20m)
  tab = open_jar()
  tab.press("k")
  tab.press("s")
  for _ in 0..20 {
    if not tab.is_focused("Crosshair") { tab.press("tab") }
  }

  steer(tab, -17, 30)
  wait(500ms)
  (jar, tube) = (tab.texts(css("#jar dd")), tab.texts(css("#reading dd")))
  expect tab.is_visible("Drawing in water") and tube[2] == "8"
  tab.press("enter")
  wait(500ms)
  expect tab.texts(css("#jar dd")) == stirred(jar)
  expect tab.texts(css("#reading dd")) == tube[..2] + ["18"] + stirred(tube[3..])
  expect notices(tab).is_empty()

  steer(tab, 0, -70)
  tab.press("enter")
  wait(500ms)
  expect notices(tab) == ["Touch a tube to use this tool."] and tab.count(css(".toast")) == 1
  expect tab.texts(css("#jar dd")) == stirred(jar) and result_rows(tab).is_empty()
}

test "a finger stirs a tower, and neither Stir's button nor its hint makes the panel longer" {
  set_time_limit(20m)
  (width, height) = each((320, 568), (740, 360), (1366, 768))
  tab = open_jar(width: width, height: height)
  tab.press("k")
  tab.tap("Look")
  hint = tab.bounding_box(css(".hint"))
  tab.tap("Stir")
  expect tab.bounding_box(css(".hint")).height == hint.height
  expect tab.bounding_box(css(".instruments")).height == 32
  expect ["Prick", "Pinch", "Look", "Stir"].all(label => not tab.overflows_horizontally(label))

  wait(500ms)
  jar = tab.texts(css("#jar dd"))
  tap(tab, front_tower(twin(0).tubes, 4))
  wait(500ms)
  expect tab.texts(css("#jar dd")) == stirred(jar)
  expect figures_named(tab, "Dissolved here") == ["18"]
}

test "a stir is noted in the table and the download, and one too many gets a notice" {
  set_time_limit(20m)
  tab = open_empty_jar()
  tab.click("Small")
  for x in [F32(-25), 25] { touch(tab, vec2(x, -50)) }
  wait(5s)
  tab.click("Pause")
  tab.click("Stir")
  skin = shapes.resting_place(25, 0)
  for _ in 0..4 { touch(tab, skin) }
  expect reading_at(tab, skin)[3] == "0" and notices(tab).is_empty()
  touch(tab, skin)
  wait(500ms)
  expect notices(tab) == ["That tower grew from copper, and its grain has all dissolved."]
  expect tab.count(css(".toast")) == 1

  tab.click("Pause")
  tab.click("Fast")
  wait(20s)
  rows = result_rows(tab)
  expect rows[0].ends_with(",Finished,") and rows[1].ends_with(",Finished,Stirred")
  tab.click("Results")
  expect lines_in(tab, "#means").map(line => line.cut_last(',').1) == [some("1")]
  tab.click("Download")
  expect tab.downloads()[0].text() == "{headings}\r\n{rows.join("\r\n")}\r\n"
}
