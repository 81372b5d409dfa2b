import test_tabs { css }
import ../helpers { answer, brief, colors_of, let_pebbles_settle, open_after, tumbler }

with test_tabs

test "a round keeps its answer hidden until the player has given theirs" {
  tab = open_after([])
  expect brief(tab)[..2] == ["Round 1 of 12", "Match the shine"]
  expect tab.texts(css(".look"))
    == ["Smooth red jasper, noon window", "Rippled black basalt, skylight"]
  expect tab.texts(css(".step")) == ["Step ?", "Step 1"]
  expect tab.count(css(".scale .target")) == 0 and tab.is_disabled("They match")

  answer(tab, 13)
  expect brief(tab) == [
    "Round 1 of 12",
    "Stopped 3 steps early",
    "You chose step 13, and the reference is at step 16.",
  ]
  expect tab.texts(css(".look"))
    == ["Smooth red jasper, noon window", "Smooth red jasper, noon window"]
  expect tab.texts(css(".step")) == ["Step 16", "Step 13"]
  expect tab.texts(css(".scale .target")) == ["16"] and tab.texts(css(".scale .answer")) == ["13"]

  tab.click("On to round 2")
  expect tab.texts(css(".step")) == ["Step ?", "Step 20"]
  expect tab.value(tumbler) == "20" and tab.is_focused(tumbler) and tab.is_disabled("They match")
}

test "a trial names its one difference" {
  tab = open_after([16, 11, 10, 7, 12])
  expect brief(tab) == [
    "Round 6 of 12",
    "Only the lighting differs",
    "The suspect is cloudy light, on the reference. Can you see past it?",
  ]
  expect tab.texts(css(".look"))
    == ["Bumpy red jasper, overcast sky", "Bumpy red jasper, noon window"]
}

test "a double click doesn't skip the answer" {
  tab = open_after([])
  tab.type(tumbler, "17")
  tab.double_click("They match")
  expect brief(tab)[1] == "Overpolished by 1 step"
}

test "each difference can be put back after the answer, and taken off again" {
  set_time_limit(120s)
  tab = open_after([])
  expect not tab.is_visible(css(".disguises"))
  answer(tab, 16)
  expect tab.texts(css(".disguises button")) == ["Shape", "Color", "Lighting"]
  for (button, look) in [
    ("Shape", "Rippled red jasper, noon window"),
    ("Color", "Smooth black basalt, noon window"),
    ("Lighting", "Smooth red jasper, skylight"),
  ] {
    tab.click(button)
    let_pebbles_settle()
    expect tab.texts(css(".look"))[1] == look and tab.attribute(button, "aria-pressed") == "true"
    expect colors_of(tab, "Your pebble") != colors_of(tab, "Reference")
    tab.click(button)
  }

  let_pebbles_settle()
  expect colors_of(tab, "Your pebble") == colors_of(tab, "Reference")
}

test "only a round's own differences are offered" {
  tab = open_after([16, 11])
  answer(tab, 10)
  expect not tab.is_visible(css(".disguises"))
  tab.click("On to round 4")
  answer(tab, 10)
  expect tab.texts(css(".disguises button")) == ["Shape"]
}

test "the polish isn't called unchanged once the tumbler has left the answer" {
  tab = open_after([])
  answer(tab, 13)
  tab.click("Shape")
  tab.type(tumbler, "18")
  expect tab.texts(css(".disguises p")) == ["Press again to undo:"]
  tab.type(tumbler, "13")
  expect tab.texts(css(".disguises p")) == ["The polish is unchanged. Press again to undo:"]
}

test "whatever is put back, and wherever the tumbler is, the line over the differences is true" {
  tab = open_after([13])
  tab.click(css(".tray li:first-child button"))

  // These presses go through every set of differences.
  for pressed in ["Shape", "Color", "Shape", "Lighting", "Shape", "Color", "Shape", "Lighting"] {
    tab.click(pressed)
    for step in [1, 12, 16, 14, 20, 13] {
      tab.type(tumbler, "{step}")
      line = if tab.count(css(".disguises [aria-pressed=true]")) == 0 {
        "Only their polish can differ now. Put back:"
      } else if step == 13 {
        "The polish is unchanged. Press again to undo:"
      } else {
        "Press again to undo:"
      }

      expect tab.texts(css(".disguises p")) == [line]
    }
  }
}
