// The table of results, its means and its download.
import shading { vec2 }
import test_tabs { css, open_tab, wait }
import ../shapes
import ./page {
  clock, headings, hurry, lines_in, open_empty_jar, open_jar, pour_away, reading_at, result_rows,
  touch,
}

with test_tabs

test "empty results say how to begin, and open and close by the keyboard" {
  tab = open_tab("/")
  tab.press_in("Results", "enter")
  expect tab.has_text(css("dialog"), "To begin") and tab.is_disabled("Download")
  tab.press("escape")
  expect tab.count(css("dialog")) == 0 and tab.is_focused("Results")
}

// A test's random numbers are the same on every run, and a person's aren't.
test "README.md's example grows a tower, and ends with the row that it shows" {
  set_time_limit(20m)
  tab = open_jar(width: 1000, height: 600, address: "/")
  pour_away(tab)
  tab.click("Copper")
  tab.click("Small")
  wait(1s)
  tab.click(css("canvas"))
  tab.click("Fast")
  wait(16s)
  expect clock(tab) == ["Normal", "1:05"]
  expect result_rows(tab) == ["1,Copper,Small,40,Normal,42,43.1,Finished,"]
}

test "the results stay current, outlast their jar, and are downloaded as they're shown" {
  set_time_limit(20m)
  tab = open_empty_jar()
  tab.click("Medium")
  touch(tab, vec2(-20, -50))
  tab.click("Fast")
  tab.click("Results")
  wait(2s)
  expect tab.texts(css("#rows thead th")).join(",") == headings
  expect lines_in(tab, "#rows")[0].ends_with(",Growing,")
  expect tab.has_text(css("dialog"), "None does yet") and lines_in(tab, "#means").is_empty()
  wait(20s)
  first = lines_in(tab, "#rows")[0]
  [.., height, time, _, _] = first.split(',').list() else panic("too few cells")
  expect first == "1,Copper,Medium,70,Normal,{height},{time},Finished,"
  expect lines_in(tab, "#means") == ["Copper, Medium, Normal,1,{height}.0,{time},1"]
  tab.click("Close")
  expect reading_at(tab, shapes.resting_place(-20, 0))[3..] == ["0", "0", "70"]
  expect tab.has_text(css("#tower"), "Tower 1")
    and tab.texts(css("#tower span")) == ["{height} mm tall"]

  tab.click("Nickel")
  touch(tab, vec2(20, -50))
  wait(4s)
  tab.click("Pause")
  second = result_rows(tab)[1]
  expect second.starts_with("2,Nickel,Medium,70,Normal,") and second.ends_with(",Growing,")
  expect not second.contains(",0,0.0,")
  tab.click("New jar")
  tab.click("Strong")
  tab.click("Cancel")
  wait(250ms)
  expect clock(tab)[0] == "Normal"

  pour_away(tab, "Strong")
  touch(tab, vec2(0, -50))
  rows: List<Text> = [
    first,
    second.replace("Growing", "Poured away"),
    "3,Nickel,Medium,70,Strong,0,0.0,Sinking,",
  ]
  expect result_rows(tab) == rows and clock(tab) == ["Strong", "0:00"]
  tab.click("Results")
  expect lines_in(tab, "#means") == ["Copper, Medium, Normal,1,{height}.0,{time},1"]
  tab.click("Download")
  expect tab.downloads()[0].name == "garden-results.csv"
  expect tab.downloads()[0].text() == "{headings}\r\n{rows.join("\r\n")}\r\n"
  tab.click("Close")

  tab.click("Pause")
  wait(1s)
  _ = reading_at(tab, shapes.resting_place(0, 0))
  expect tab.has_text(css("#tower"), "Tower 3")

  // A prick is noted at once, even in a pause.
  tab.click("Pause")
  tab.click("Prick")
  touch(tab, shapes.resting_place(0, 0))
  expect result_rows(tab)[2].ends_with(",Growing,Pricked")
}

test "a late join takes a finished tower out of the means, for good" {
  set_time_limit(20m)
  tab = open_empty_jar()
  tab.click("Small")
  touch(tab, vec2(0, -50))
  hurry(tab, 1m)
  tab.click("Results")
  expect lines_in(tab, "#rows")[0].ends_with(",Finished,")
  expect tab.texts(css("#means tbody td:last-child")) == ["1"]
  tab.click("Close")

  tab.click("Nickel")
  touch(tab, vec2(4.5, -50))
  tab.click("Results")
  wait(5s)
  expect lines_in(tab, "#rows").map(row => row.ends_with(",Growing,Joined")) == [true, true]
  expect lines_in(tab, "#means").is_empty()
  tab.click("Close")

  hurry(tab, 2m)
  tab.click("Results")
  expect lines_in(tab, "#rows").map(row => row.ends_with(",Finished,Joined")) == [true, true]
  expect lines_in(tab, "#means").is_empty()
}

test "the rows can be sorted either way, and the download stays in order of number" {
  set_time_limit(20m)
  tab = open_empty_jar()
  tab.click("Pause")
  for size in ["Medium", "Large", "Small"] {
    tab.click(size)
    touch(tab, vec2(0, -50))
  }

  wait(250ms)
  tab.click("Results")
  tab.click(css("#rows button", text: "Measures"))
  expect tab.texts(css("#rows tbody tr > :first-child")) == ["3", "1", "2"]
  tab.click(css("#rows button", text: "Measures"))
  expect tab.texts(css("#rows tbody tr > :first-child")) == ["2", "1", "3"]
  tab.click("Download")
  expect tab.downloads()[0].text().lines().map(line => "{line.cut(',').0}")
    == ["Tower", "1", "2", "3"]
}

test "200 rows can be made, paged, sorted and downloaded by the keyboard, and fit a phone" {
  set_time_limit(20m)
  tab = open_jar(width: 1400, height: 500)
  tab.press("k")
  tab.click("Large")
  for _ in 0..5 {
    tab.press_in("New jar", "enter")
    tab.press("enter")
    tab.focus("Crosshair")

    // The jar holds 40, so the last is refused.
    for _ in 0..41 { tab.press("enter") }
    wait(500ms)
  }

  tab.resize(360, 640)
  tab.press_in("Results", "enter")
  expect lines_in(tab, "#rows")[0] == "1,Copper,Large,100,Normal,0,0.0,Poured away,"
  expect not tab.overflows_horizontally(css("dialog"))
  expect tab.bounding_boxes(css("#rows td")).all(box => box.x + box.width <= 360)

  for _ in 0..7 { tab.press_in("Next page", "enter") }
  expect lines_in(tab, "#rows").last() == "200,Copper,Large,100,Normal,0,0.0,Sinking,"
  expect tab.bounding_box("Close").y > 0 and tab.bounding_box(css("#rows thead")).y > 0

  for _ in 0..2 { tab.press_in(css("#rows button", text: "Tower"), "enter") }
  expect lines_in(tab, "#rows")[0].starts_with("200,")
  tab.press_in("Download", "enter")
  saved = tab.downloads()[0].text()
  expect saved.lines().size == 201
  expect every nth in 1..=200 { saved.lines()[nth].starts_with("{nth},Copper,Large,100,") }
}

test "all four notes can be read without scrolling sideways" {
  set_time_limit(20m)
  tab = open_empty_jar()
  skin = shapes.resting_place(0, 0)
  for x in [F32(0), 4.5] { touch(tab, vec2(x, -50)) }
  wait(10s)
  tab.click("Pause")
  for (tool, at) in [("Stir", skin), ("Prick", skin), ("Pinch", skin - vec2(1, 5))] {
    tab.click(tool)
    touch(tab, at)
  }

  expect result_rows(tab)[0].ends_with(",Pricked Pinched Joined Stirred")
  tab.click("Results")
  for (width, height) in [(1366, 650), (360, 640)] {
    tab.resize(width, height)
    frame = tab.bounding_box(css("#rows"))
    expect tab.bounding_boxes(css("#rows td"))
      .all(cell => cell.x + cell.width < frame.x + frame.width + 1)
    expect not tab.overflows_horizontally(css("dialog"))
  }
}
