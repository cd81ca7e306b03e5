// What Stir shows and says.
import test_tabs { css, open_tab }
import ../props
import ./page { brightness, front_tower, open_jar, redraw, touch_with, twin }

with test_tabs

test "Stir has a key, a hint and one thing to try" {
  tab = open_tab("/")
  tab.press("s")
  expect tab.texts(css("[aria-pressed=true]")) == ["Stir"]
  expect tab.has_text(css(".hint"), "dissolve more of its grain")

  tab.click("Explain")
  tab.click("Keys")
  expect tab.has_text(css("dl.shortcuts"), "Stir")
  expect tab.texts(css(".lesson ul li")).count(entry => entry.contains("stir")) == 1
  expect tab.has_text(css("#experiment"), "joined or stirred doesn't count")
}

test "a stir fills the touched segment with specks, even in a pause" {
  set_time_limit(20m)
  tab = open_jar()
  var world = twin(0)
  tab.click("Pause")
  tab.click("Stir")
  redraw(tab)
  touch_with(edit world, tab, :stirrer, front_tower(world.tubes, 4))
  specks = props.in_row(world, 0).filter(prop => prop.kind == :mote).reversed()[..10]
  expect specks.count(speck => brightness(tab, speck.at) > 600) < 5
  redraw(tab)
  expect specks.all(speck => brightness(tab, speck.at) > 600)
}
