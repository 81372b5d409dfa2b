import test_tabs { css, wait }
import ../helpers {
  answered, brief, exact_game, exact_tray, open_after, open_link, open_with_notebook, play,
  pulled_tray, tray_numbers, tumbler, whole_game,
}
import ../rules/tray { Tray }

with test_tabs

test "the game's keys do nothing while the notebook is open, and closing it leaves the round" {
  tab = open_after(whole_game[..8])
  tab.type(tumbler, "13")
  tab.click("Notebook")
  for key in ["left", "enter", "d"] { tab.press(key) }
  if each(false, true) { tab.click("Close") } else { tab.press("escape") }
  expect tab.count(css(".notebook")) == 0 and tab.is_visible("Drag a pebble to turn both")
  expect brief(tab)[0] == "Round 9 of 12" and tab.texts(css(".step")) == ["Step ?", "Step 13"]

  tab.click("Start over")
  expect tab.is_visible("A new tray replaces this one and its results.")
  tab.click("Start a new tray")
  expect tray_numbers(tab) == []
}

test "the game's keys still do nothing once the button that had the focus has been disabled" {
  set_time_limit(120s)
  tab = open_with_notebook([exact_tray(8)], Tray(7))
  tab.type(tumbler, "13")
  tab.click("Notebook")
  if each(false, true) {
    tab.click("Clear notebook")
    tab.click("Clear it")
  } else {
    tab.focus("Clear notebook")
    tab.store(:unsent, "notebook", none)
  }

  wait(1s)
  for key in ["left", "enter"] { tab.press(key) }
  tab.press("escape")
  expect tab.texts(css(".step")) == ["Step ?", "Step 13"]
}

test "Clear notebook is disabled until a tray is finished" {
  tab = open_link("#tray=usual-7")
  for step in exact_game {
    tab.type(tumbler, "{step}")
    tab.click("Notebook")
    expect tab.is_disabled("Clear notebook")
    tab.click("Close")
    play(tab, [step])
  }

  tab.click("Notebook")
  expect tab.is_enabled("Clear notebook")
}

test "a full notebook fits the window's width, and can be closed from its far end" {
  set_time_limit(120s)
  filed = List.filled_by(130, i => pulled_tray(100 + i, :darkness, [8, 5]))
  tab = open_with_notebook(filed, answered(Tray(7), whole_game))
  tab.click("Notebook")
  for (width, height) in [(320, 640), (390, 760), (600, 900), (667, 375), (960, 700), (1280, 650)] {
    tab.resize(width, height)
    tab.scroll_by(css(".notebook"), 0.0, 9000.0)
    wait(1s)
    expect not tab.overflows_horizontally(css(".notebook"))
    for box in tab.bounding_boxes(css(".notebook :is(article, .chart, td)")) {
      expect box.x >= 0 and box.x + box.width <= F64(width)
    }

    expect tab.bounding_box(css("tbody tr:last-child")).y < F64(height)
    expect 0 <= tab.bounding_box("Close").y < 60
  }

  tab.resize(320, 560)
  tab.click("Clear notebook")
  tab.click("Clear it")
  expect 60 < tab.bounding_box(css(".blank")).y < 500
}
