// What Prick and Pinch show and say.
import shading { vec2 }
import test_tabs { css, wait }
import ./page {
  blueness, brightness, color_at, front_segment, front_tower, hue, notices, open_jar, redraw,
  stifle_front_tower, touch, touch_with, twin, wait_with,
}

with test_tabs

test "a prick leaves a hole, and then a ring spreads from it" {
  set_time_limit(20m)
  tab = open_jar()
  wall = front_tower(twin(0).tubes, 4)
  tab.click("Pause")
  tab.click("Prick")
  touch(tab, wall)
  redraw(tab)
  expect brightness(tab, wall) < 60 and brightness(tab, wall - vec2(4, 0)) < 200

  tab.click("Pause")
  redraw(tab)
  expect brightness(tab, wall) > 200 and brightness(tab, wall - vec2(4, 0)) > 300
}

test "a prick on a stopped skin grows a branch, or else says once that there's no room for one" {
  set_time_limit(20m)
  tab = open_jar()
  var world = stifle_front_tower(tab), branches = 0
  skin = front_tower(world.tubes, 0)
  tab.click("Prick")
  for _ in 0..6 {
    count = world.tubes.shapes.size
    tab.click("Pause")
    touch_with(edit world, tab, :needle, skin)
    wait(1s)
    expect notices(tab).is_empty()

    tab.click("Pause")
    wait_with(edit world, 1)
    if not world.tubes.shapes[count..].any(shape => shape.parent == front_segment(world.tubes, 0)) {
      break
    }

    branches += 1
    expect notices(tab).is_empty()
  }

  expect 0 < branches < 6
  expect notices(tab) == ["There's no room for a branch there. Try another wall."]
  expect tab.count(css(".toast")) == 1
  wait(6s)
  expect notices(tab).is_empty()
}

test "a pinch leaves a clip, and the tube above it turns chalky" {
  set_time_limit(20m)
  tab = open_jar()
  tubes = twin(0).tubes
  (below, pinched, above) = (front_tower(tubes, 2), front_tower(tubes, 4), front_tower(tubes, 9))
  tab.click("Pinch")
  touch(tab, pinched)
  wait(60s)
  redraw(tab)
  expect hue(color_at(tab, pinched.mix(front_tower(tubes, 3), 0.5))) == "white"
  expect blueness(tab, above) < 70 and blueness(tab, below) > 100
}
