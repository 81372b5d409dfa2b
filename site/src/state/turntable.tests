import test_tabs { BrowserTab, css, wait }
import ../helpers { answer, colors_of, let_pebbles_settle, open_after }

with test_tabs

const left_stage = ".stage:first-child .scene"

// Once the control round is matched, the two drawings are alike for as long as their poses are.
fn open_twins() -> BrowserTab {
  tab = open_after([16, 11])
  answer(tab, 10)
  let_pebbles_settle()
  tab
}

test "whatever is on top follows the drag, however the pebble is already turned" {
  start = rolled(Quat.identity(), vec2(2, -1))
  top = start.inverse().rotate(vec3(0, 0, 1))
  angle = each(vec2(0.1, 0), vec2(0, 0.1))
  expect (rolled(start, angle).rotate(top).xy() - angle).length() < 0.001
}

test "a drag turns both pebbles alike, and a pointer that has let go doesn't" {
  set_time_limit(120s)
  tab = open_twins()
  before = colors_of(tab, "Reference")
  expect tab.is_visible("Drag a pebble to turn both")
  tab.point_at(css(left_stage), 200.0, 150.0)
  tab.pointer_down()
  tab.point_at(css(left_stage), 300.0, 190.0)
  wait(2s)
  turned = colors_of(tab, "Reference")
  expect turned != before and turned == colors_of(tab, "Your pebble")
  expect not tab.is_visible("Drag a pebble to turn both")

  tab.pointer_up()
  tab.point_at(css(left_stage), 120.0, 100.0)
  wait(2s)
  expect colors_of(tab, "Reference") == turned
}

test "a flick keeps the pebbles turning for a while, and then they rest" {
  set_time_limit(120s)
  tab = open_twins()
  tab.point_at(css(left_stage), 200.0, 150.0)
  tab.pointer_down()
  tab.point_at(css(left_stage), 300.0, 150.0)
  tab.pointer_up()
  wait(1s)
  early = colors_of(tab, "Reference")
  let_pebbles_settle()
  late = colors_of(tab, "Reference")
  wait(2s)
  expect early != late and late == colors_of(tab, "Reference")
}

test "an interrupted touch leaves the pebbles where they were" {
  set_time_limit(120s)
  tab = open_twins()
  before = colors_of(tab, "Reference")
  tab.finger_down(css(left_stage), 200.0, 100.0)
  tab.finger_move(css(left_stage), 200.0, 200.0)
  tab.cancel_touch()
  wait(1s)
  turned = colors_of(tab, "Reference")
  wait(2s)
  expect turned != before and turned == colors_of(tab, "Reference")
}

test "the keys turn the pebbles" {
  set_time_limit(120s)
  tab = open_twins()
  before = colors_of(tab, "Reference")
  tab.press("d")
  wait(1s)
  expect colors_of(tab, "Reference") != before
}
