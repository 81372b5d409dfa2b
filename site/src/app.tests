import json
import test_tabs { BoundingBox, BrowserTab, css, open_blank_tab, wait }
import ./helpers { answer, brief, colors_of, let_pebbles_settle, open_after, tumbler, whole_game }
import ./rules/tray { Tray }

with test_tabs

test "a round keeps its answer hidden until the player has given theirs" {
  tab = open_after([])
  expect brief(tab)[..2] == ["Round 1 of 12", "Match the shine"]
  expect tab.texts(css(".look"))
    == ["Smooth red jasper, noon window", "Rippled black basalt, skylight"]
  expect tab.texts(css(".step")) == ["Step ?", "Step 1"]
  expect tab.count(css(".scale .target")) == 0 and tab.is_disabled("They match")

  answer(tab, 13)
  expect brief(tab) == [
    "Round 1 of 12",
    "Stopped 3 steps early",
    "You chose step 13, and the reference is at step 16.",
  ]
  expect tab.texts(css(".look"))
    == ["Smooth red jasper, noon window", "Smooth red jasper, noon window"]
  expect tab.texts(css(".step")) == ["Step 16", "Step 13"]
  expect tab.texts(css(".scale .target")) == ["16"] and tab.texts(css(".scale .answer")) == ["13"]

  tab.click("On to round 2")
  expect tab.texts(css(".step")) == ["Step ?", "Step 20"]
  expect tab.value(tumbler) == "20" and tab.is_focused(tumbler) and tab.is_disabled("They match")
}

test "the buttons and the slider reach every step, and stop at the ends" {
  tab = open_after([])
  tab.click("Rewind")
  for step in 1..=20 {
    expect tab.value(tumbler) == "{step}"
    tab.click("Advance")
  }

  tab.click("Rewind")
  expect tab.value(tumbler) == "19"
  for step in 1..=20 {
    tab.type(tumbler, "{step}")
    expect tab.texts(css(".step"))[1] == "Step {step}"
  }
}

test "a trial names its one difference" {
  tab = open_after([16, 11, 10, 7, 12])
  expect brief(tab) == [
    "Round 6 of 12",
    "Only the lighting differs",
    "The suspect is cloudy light, on the reference. Can you see past it?",
  ]
  expect tab.texts(css(".look"))
    == ["Bumpy red jasper, overcast sky", "Bumpy red jasper, noon window"]
}

test "after the reveal, the two drawings are identical at the matching step and not beside it" {
  set_time_limit(120s)
  tab = open_after([])
  tab.type(tumbler, "16")
  let_pebbles_settle()
  reference = colors_of(tab, "Reference")
  expect reference[7].r > reference[7].g + 20 and reference[7].a == 255
  expect colors_of(tab, "Your pebble") != reference

  tab.click("They match")
  let_pebbles_settle()
  expect colors_of(tab, "Your pebble") == reference

  tab.click("Advance")
  let_pebbles_settle()
  expect colors_of(tab, "Your pebble") != reference and colors_of(tab, "Reference") == reference
  expect brief(tab)[1] == "An exact match"
}

test "each difference can be put back after the answer, and taken off again" {
  set_time_limit(120s)
  tab = open_after([])
  expect not tab.is_visible(css(".disguises"))
  answer(tab, 16)
  expect tab.texts(css(".disguises button")) == ["Shape", "Color", "Lighting"]
  for (button, look) in [
    ("Shape", "Rippled red jasper, noon window"),
    ("Color", "Smooth black basalt, noon window"),
    ("Lighting", "Smooth red jasper, skylight"),
  ] {
    tab.click(button)
    let_pebbles_settle()
    expect tab.texts(css(".look"))[1] == look and tab.attribute(button, "aria-pressed") == "true"
    expect colors_of(tab, "Your pebble") != colors_of(tab, "Reference")
    tab.click(button)
  }

  let_pebbles_settle()
  expect colors_of(tab, "Your pebble") == colors_of(tab, "Reference")
}

test "the polish isn't called unchanged once the tumbler has left the answer" {
  tab = open_after([])
  answer(tab, 13)
  tab.click("Shape")
  tab.type(tumbler, "18")
  expect tab.texts(css(".disguises p")) == ["Press again to undo:"]
  tab.type(tumbler, "13")
  expect tab.texts(css(".disguises p")) == ["The polish is unchanged. Press again to undo:"]
}

test "only a round's own differences are offered" {
  tab = open_after([16, 11])
  answer(tab, 10)
  expect not tab.is_visible(css(".disguises"))
  tab.click("On to round 4")
  answer(tab, 10)
  expect tab.texts(css(".disguises button")) == ["Shape"]
}

test "a double click doesn't skip the answer" {
  tab = open_after([])
  tab.type(tumbler, "17")
  tab.double_click("They match")
  expect brief(tab)[1] == "Overpolished by 1 step"
}

test "both pebbles and the controls fit on one screen" {
  set_time_limit(120s)
  tab = open_after([16, 14, 9, 8])
  for (width, height) in [(360, 700), (390, 760), (600, 900), (820, 1100), (1280, 650)] {
    tab.resize(width, height)
    button = tab.bounding_box("They match")
    expect button.y + button.height <= F64(height)
    expect not tab.overflows_horizontally(css("html"))
  }
}

fn encloses(outer: BoundingBox, inner: BoundingBox) -> Bool {
  outer.x <= inner.x
    and outer.y <= inner.y
    and inner.x + inner.width <= outer.x + outer.width
    and inner.y + inner.height <= outer.y + outer.height
}

// A pebble's canvas is a square that holds it however it's turned.
fn expect_whole_bench(tab: BrowserTab, width: Int, height: Int) {
  screen = BoundingBox { x: 0, y: 0, width: F64(width), height: F64(height) }
  for part in tab.bounding_boxes(css(".pebble, .tumbler, .controls > button")) {
    expect encloses(screen, part)
  }

  (pebbles, scenes) = (tab.bounding_boxes(css(".pebble")), tab.bounding_boxes(css(".scene")))
  labels = tab.bounding_boxes(css(".stage figcaption > *, .drag-hint, .brief, .disguises, .alert"))
  expect (pebbles[0].width, pebbles[0].height) == (pebbles[1].width, pebbles[1].height)
  for i, pebble in pebbles {
    expect encloses(scenes[i], pebble) and not labels.any(label => label.overlaps(pebble))
    expect (pebble.width - pebble.height).abs() < 1 and pebble.height > screen.height / 3
  }

  expect not tab.overflows_horizontally(css("html"))
}

// A touch screen has larger text and buttons than a narrow window on a desk.
fn open_sideways() -> (BrowserTab, Int, Int) {
  (width, height, has_touch) = each(
    (800, 380, false),
    (800, 380, true),
    (667, 375, false),
    (667, 375, true),
    (640, 330, true),
    (932, 430, true),
  )

  tab = open_blank_tab()
  if has_touch { tab.add_touch_screen() }
  tab.resize(width, height)
  tab.set_frame_rate(4)
  tab.set_reduced_motion(true)
  tab.visit("/")
  (tab, width, height)
}

test "a phone held sideways shows both pebbles and the controls, before and after the answer" {
  set_time_limit(120s)
  (tab, width, height) = open_sideways()
  tab.store(:unsent, "tray", json.encode(Tray(7)))
  for position, step in whole_game {
    expect_whole_bench(tab, width, height)
    answer(tab, step)
    expect_whole_bench(tab, width, height)
    if tab.count(css(".disguises")) > 0 { tab.click(css(".disguises button:last-child")) }
    expect_whole_bench(tab, width, height)

    // The tray's next well goes on too, and has to be scrolled to.
    tab.click(
      if position % 2 == 0 { "Play round {position + 2}" } else { css(".controls > button") }
    )
  }

  tab.click(css(".tray li:last-child button"))
  expect_whole_bench(tab, width, height)
}

test "a phone held sideways also has room to say that the save couldn't be read" {
  set_time_limit(120s)
  (tab, width, height) = open_sideways()
  for key in ["tray", "notebook"] {
    tab.store(:unsent, key, "gravel")
    tab.reload()
    expect_whole_bench(tab, width, height)
    expect tab.bounding_box(css(".alert")).y >= 0
  }

  expect tab.count(css(".alert p")) == 2
}

test "the grit labels don't touch, however wide the window is" {
  set_time_limit(120s)
  tab = open_after([])
  height = each(640, 375)
  for width in 320..=900 by 20 {
    tab.resize(width, height)
    grits = tab.bounding_boxes(css(".grits span"))
    for i in 1..4 {
      expect grits[i].x - (grits[i - 1].x + grits[i - 1].width) >= 3
    }
  }
}

test "with reduced motion, the reveal is immediate, for the window's picture too" {
  set_time_limit(120s)
  tab = open_after([])
  tab.set_reduced_motion(true)
  tab.reload()
  wait(500ms)
  (left, right) = (css(".stage:nth-child(1) .window"), css(".stage:nth-child(2) .window"))
  expect tab.color_at(left, 20.0, 10.0) != tab.color_at(right, 20.0, 10.0)

  answer(tab, 16)
  wait(600ms)
  expect tab.color_at(left, 20.0, 10.0) == tab.color_at(right, 20.0, 10.0)
  expect colors_of(tab, "Your pebble") == colors_of(tab, "Reference")
}

test "each table is lit by its own window" {
  set_time_limit(120s)
  tab = open_after([])
  wait(500ms)
  noon = tab.color_at(css(".stage:nth-child(1) .tabletop"), 80.0, 80.0)
  skylight = tab.color_at(css(".stage:nth-child(2) .tabletop"), 80.0, 80.0)
  expect noon.r > noon.b and skylight.r < skylight.b
}

test "the page survives a player who presses things at random" {
  set_time_limit(300s)
  open_after(whole_game[..10]).run_random_steps(30)
}
