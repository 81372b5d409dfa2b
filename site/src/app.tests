// These test the page as a whole. The tests of each part are beside it, in state/ and views/.
import json
import test_tabs { BoundingBox, BrowserTab, css, open_blank_tab }
import ./helpers { answer, open_after, whole_game }
import ./rules/tray { Tray }

with test_tabs

test "both pebbles and the controls fit on one screen" {
  set_time_limit(120s)
  tab = open_after([16, 14, 9, 8])
  for (width, height) in [(360, 700), (390, 760), (600, 900), (820, 1100), (1280, 650)] {
    tab.resize(width, height)
    button = tab.bounding_box("They match")
    expect button.y + button.height <= F64(height)
    expect not tab.overflows_horizontally(css("html"))
  }
}

fn encloses(outer: BoundingBox, inner: BoundingBox) -> Bool {
  outer.x <= inner.x
    and outer.y <= inner.y
    and inner.x + inner.width <= outer.x + outer.width
    and inner.y + inner.height <= outer.y + outer.height
}

// A pebble's canvas is a square that holds it however it's turned.
fn expect_whole_bench(tab: BrowserTab, width: Int, height: Int) {
  screen = BoundingBox { x: 0, y: 0, width: F64(width), height: F64(height) }
  for part in tab.bounding_boxes(css(".pebble, .tumbler, .controls > button")) {
    expect encloses(screen, part)
  }

  (pebbles, scenes) = (tab.bounding_boxes(css(".pebble")), tab.bounding_boxes(css(".scene")))
  labels = tab.bounding_boxes(css(".stage figcaption > *, .drag-hint, .brief, .disguises, .alert"))
  expect (pebbles[0].width, pebbles[0].height) == (pebbles[1].width, pebbles[1].height)
  for i, pebble in pebbles {
    expect encloses(scenes[i], pebble) and not labels.any(label => label.overlaps(pebble))
    expect (pebble.width - pebble.height).abs() < 1 and pebble.height > screen.height / 3
  }

  expect not tab.overflows_horizontally(css("html"))
}

// A touch screen has larger text and buttons than a narrow window on a desk.
fn open_sideways() -> (BrowserTab, Int, Int) {
  (width, height, has_touch) = each(
    (800, 380, false),
    (800, 380, true),
    (667, 375, false),
    (667, 375, true),
    (640, 330, true),
    (932, 430, true),
  )

  tab = open_blank_tab()
  if has_touch { tab.add_touch_screen() }
  tab.resize(width, height)
  tab.set_frame_rate(4)
  tab.set_reduced_motion(true)
  tab.visit("/")
  (tab, width, height)
}

test "a phone held sideways shows both pebbles and the controls, before and after the answer" {
  set_time_limit(120s)
  (tab, width, height) = open_sideways()
  tab.store(:unsent, "tray", json.encode(Tray(7)))
  for position, step in whole_game {
    expect_whole_bench(tab, width, height)
    answer(tab, step)
    expect_whole_bench(tab, width, height)
    if tab.count(css(".disguises")) > 0 { tab.click(css(".disguises button:last-child")) }
    expect_whole_bench(tab, width, height)

    // The tray's next well goes on too, and has to be scrolled to.
    tab.click(
      if position % 2 == 0 { "Play round {position + 2}" } else { css(".controls > button") }
    )
  }

  tab.click(css(".tray li:last-child button"))
  expect_whole_bench(tab, width, height)
}

test "a phone held sideways also has room to say that the save couldn't be read" {
  set_time_limit(120s)
  (tab, width, height) = open_sideways()
  for key in ["tray", "notebook"] {
    tab.store(:unsent, key, "gravel")
    tab.reload()
    expect_whole_bench(tab, width, height)
    expect tab.bounding_box(css(".alert")).y >= 0
  }

  expect tab.count(css(".alert p")) == 2
}

test "the page survives a player who presses things at random" {
  set_time_limit(300s)
  open_after(whole_game[..10]).run_random_steps(30)
}
