import shading { cos, sin }
import test_tabs { BrowserTab, css, open_tab, wait }
import ../helpers {
  answer, colors_of, let_pebbles_settle, open_after, shows_picture, tumbler, whole_game,
}
import ../render/studio { Scene }
import ../rules/looks { Look }

with test_tabs

const left_stage = ".stage:first-child .scene"

// Once the control round is matched, the two drawings are alike for as long as their poses are.
fn open_twins() -> BrowserTab {
  tab = open_after([16, 11])
  answer(tab, 10)
  let_pebbles_settle()
  tab
}

test "whatever is on top follows the drag, however the pebble is already turned" {
  start = rolled(Quat.identity(), vec2(2, -1))
  top = start.inverse().rotate(vec3(0, 0, 1))
  angle = each(vec2(0.1, 0), vec2(0, 0.1))
  expect (rolled(start, angle).rotate(top).xy() - angle).length() < 0.001
}

test "a drag turns both pebbles alike, and a pointer that has let go doesn't" {
  set_time_limit(120s)
  tab = open_twins()
  before = colors_of(tab, "Reference")
  expect tab.is_visible("Drag a pebble to turn both")
  tab.point_at(css(left_stage), 200.0, 150.0)
  tab.pointer_down()
  tab.point_at(css(left_stage), 300.0, 190.0)
  wait(2s)
  turned = colors_of(tab, "Reference")
  expect turned != before and turned == colors_of(tab, "Your pebble")
  expect not tab.is_visible("Drag a pebble to turn both")

  tab.pointer_up()
  tab.point_at(css(left_stage), 120.0, 100.0)
  wait(2s)
  expect colors_of(tab, "Reference") == turned
}

test "a flick keeps the pebbles turning for a while, and then they rest" {
  set_time_limit(120s)
  tab = open_twins()
  tab.point_at(css(left_stage), 200.0, 150.0)
  tab.pointer_down()
  tab.point_at(css(left_stage), 300.0, 150.0)
  tab.pointer_up()
  wait(1s)
  early = colors_of(tab, "Reference")
  let_pebbles_settle()
  late = colors_of(tab, "Reference")
  wait(2s)
  expect early != late and late == colors_of(tab, "Reference")
}

test "an interrupted touch leaves the pebbles where they were" {
  set_time_limit(120s)
  tab = open_twins()
  before = colors_of(tab, "Reference")
  tab.finger_down(css(left_stage), 200.0, 100.0)
  tab.finger_move(css(left_stage), 200.0, 200.0)
  tab.cancel_touch()
  wait(1s)
  turned = colors_of(tab, "Reference")
  wait(2s)
  expect turned != before and turned == colors_of(tab, "Reference")
}

test "a pebble that was held as the bench closed doesn't follow the mouse afterward" {
  set_time_limit(120s)
  tab = open_after(whole_game[..11])
  tab.type(tumbler, "7")
  tab.point_at(css(left_stage), 200.0, 150.0)
  tab.pointer_down()
  if each(true, false) {
    for _ in 0..2 { tab.press("enter") }
  } else {
    answer(open_tab("/"), 7)
  }

  expect tab.is_visible("Your tray is full")
  tab.pointer_up()
  tab.click(css(".tray li:first-child button"))
  tab.point_at(css(left_stage), 120.0, 100.0)
  expect tab.is_visible("Drag a pebble to turn both")
}

test "the keys turn the pebbles" {
  set_time_limit(120s)
  tab = open_twins()
  before = colors_of(tab, "Reference")
  tab.press("d")
  wait(1s)
  expect colors_of(tab, "Reference") != before
}

// Opens a trial of cloudy light, with your pebble at step 14 and neither of them turned.
fn open_still_trial() -> BrowserTab {
  tab = open_after([16, 11, 10, 7, 12])
  tab.set_reduced_motion(true)
  tab.reload()
  tab.type(tumbler, "14")
  tab
}

// Whether both of that trial's pebbles are drawn with their tops rolled by `angle`, whose x is to
// the right and whose y is down the screen.
fn are_rolled(tab: BrowserTab, angle: Vec2) -> Bool {
  aside = angle.normalize_or_zero() * sin(angle.length())
  top = vec3(aside.x, aside.y, cos(angle.length()))
  turn = Quat.rotation_between(vec3(0, 0, 1), top) else panic("neither is zero")
  var opened = studio.open()
  for (name, look, step) in [
    ("Reference", Look { shape: :bumpy, color: :red, light: :overcast }, 16),
    ("Your pebble", Look { shape: :bumpy, color: :red, light: :noon }, 14),
  ] {
    frame = studio.photograph(edit opened, Scene { ..studio.still(look, step), pose: turn }, 880)
    if not shows_picture(tab, "canvas[aria-label='{name}']", frame.pebble) { return false }
  }

  true
}

test "W, A, S and D turn both pebbles up, left, down and right" {
  set_time_limit(120s)
  (key, angle) =
    each(("w", vec2(0, -0.12)), ("a", vec2(-0.12, 0)), ("s", vec2(0, 0.12)), ("d", vec2(0.12, 0)))

  tab = open_still_trial()
  tab.press(key)
  wait(600ms)
  expect are_rolled(tab, angle)
}

test "a drag on either pebble rolls both the way that the pointer went" {
  set_time_limit(120s)
  tab = open_still_trial()
  stage = css(".stage:nth-child({each(1, 2)}) .scene")
  tab.point_at(stage, 200.0, 150.0)
  tab.pointer_down()
  tab.point_at(stage, 260.0, 130.0)
  tab.pointer_up()
  wait(600ms)
  expect are_rolled(tab, vec2(60, -20) * F32(3.0 / tab.bounding_box(stage).height))
}
