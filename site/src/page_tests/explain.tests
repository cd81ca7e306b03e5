// The lesson behind Explain.
import test_tabs { css, open_tab }
import ../jar { Jar }
import ../means
import ../minerals { Mineral }
import ../results { Results }
import ../world { World }

with test_tabs

test "the explanation opens, lists the keys and closes" {
  tab = open_tab("/")
  tab.click("Explain")
  tab.click("Keys")
  expect tab.is_visible("How the garden grows") and tab.has_text(css("dl.shortcuts"), "Pinch")
  expect [
    "Dissolved here", "the most lengths", "joins another tube", "hemmed in", "too narrow",
  ].all(words => tab.has_text(css(".lesson li"), words))
  tab.click("Close")
  expect not tab.is_visible("How the garden grows")

  tab.press("p")
  expect tab.texts(css("[aria-pressed=true]")) == ["Pinch"]
  expect tab.has_text(css(".hint"), "seal off its tip")
}

test "the worked experiment's figures are from a real run, and it explains the ruler and the pace" {
  tab = open_tab("/")
  tab.click("Explain")
  for mineral in [Mineral.copper, :cobalt, :calcium] {
    var world = World(Jar.fitting(1), 20 + Int(mineral)), recorded = Results()
    for x in [F32(-32), 0, 32] { expect world.drop(mineral, x, :medium) }
    world.step(150)
    recorded.follow(world)
    [a, b, c] = recorded.rows.map(row => row.height) else panic("not three rows")
    line = means.lines(recorded.rows)[0]
    expect line.numbers == [1, 2, 3]
    expect tab.has_text(css("#experiment"), "{mineral.label[1..]} reached {a}, {b} and {c} mm")
    expect tab.has_text(css("#experiment"), " {line.height} mm.")
  }

  expect tab.has_text(css("#experiment"), "the ruler starts at the floor")
  expect tab.has_text(css("#experiment"), "drawn in more slowly")
}
