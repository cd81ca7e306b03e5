// What Prick and Pinch show and say.
import shading { vec2 }
import test_tabs { css, wait }
import ../shapes
import ./page {
  blueness, brightness, color_at, figures_named, front_segment, front_tower, hue, hurry, notices,
  open_empty_jar, open_jar, point_at, reading_at, redraw, result_rows, stifle_front_tower, touch,
  touch_with, twin, wait_with,
}

with test_tabs

test "a prick leaves a hole, and then a ring spreads from it" {
  set_time_limit(20m)
  tab = open_jar()
  wall = front_tower(twin(0).tubes, 4)
  tab.click("Pause")
  tab.click("Prick")
  touch(tab, wall)
  redraw(tab)
  expect brightness(tab, wall) < 60 and brightness(tab, wall - vec2(4, 0)) < 200

  tab.click("Pause")
  redraw(tab)
  expect brightness(tab, wall) > 200 and brightness(tab, wall - vec2(4, 0)) > 300
}

test "a prick on a stopped skin grows a branch, or else says once that there's no room for one" {
  set_time_limit(20m)
  tab = open_jar()
  var world = stifle_front_tower(tab), branches = 0
  skin = front_tower(world.tubes, 0)
  tab.click("Prick")
  for _ in 0..6 {
    count = world.tubes.shapes.size
    tab.click("Pause")
    touch_with(edit world, tab, :prick, skin)
    wait(1s)
    expect notices(tab).is_empty()

    tab.click("Pause")
    wait_with(edit world, 1)
    if not world.tubes.shapes[count..].any(shape => shape.parent == front_segment(world.tubes, 0)) {
      break
    }

    branches += 1
    expect notices(tab).is_empty()
  }

  expect 0 < branches < 6
  expect notices(tab) == ["There's no room for a branch there. Try another wall."]
  expect tab.count(css(".toast")) == 1
  wait(6s)
  expect notices(tab).is_empty()
}

test "a hole in a spent tube stays open, and grows a branch once a join brings it salt" {
  set_time_limit(20m)
  tab = open_empty_jar()
  skin = shapes.resting_place(0, 0)
  (hole, branch) = (skin - vec2(2, 0), skin - vec2(4, 0))
  tab.click("Small")
  touch(tab, vec2(0, -50))
  hurry(tab, 2m)
  tab.click("Prick")
  touch(tab, hole)
  wait(250ms)
  expect notices(tab) == ["That tube has no salt left to leak."]

  hurry(tab, 30s)
  _ = reading_at(tab, hole)
  expect figures_named(tab, "Wall strength") == ["0"] and figures_named(tab, "In walls") == ["40"]
  _ = reading_at(tab, branch)
  expect tab.has_text(css("#reading h2"), "Copper tube")

  tab.click("Nickel")
  touch(tab, vec2(4.5, -50))
  point_at(tab, branch)
  wait(5s)
  expect tab.has_text(css("#reading h2"), "Nickel tube") and tab.has_text(css("#tower"), "Tower 1")
  expect result_rows(tab)[0].ends_with(",Pricked Joined")
}

test "a pinch leaves a clip, and the tube above it turns chalky" {
  set_time_limit(20m)
  tab = open_jar()
  tubes = twin(0).tubes
  (below, pinched, above) = (front_tower(tubes, 2), front_tower(tubes, 4), front_tower(tubes, 9))
  tab.click("Pinch")
  touch(tab, pinched)
  wait(60s)
  redraw(tab)
  expect hue(color_at(tab, pinched.mix(front_tower(tubes, 3), 0.5))) == "white"
  expect blueness(tab, above) < 70 and blueness(tab, below) > 100
}
