import test_tabs { css }
import ../helpers {
  answered, brief, exact_tray, open_after, open_with_notebook, read_notebook, tray_numbers, tumbler,
  whole_game,
}
import ../rules/tray { Tray }

with test_tabs

test "the game's keys do nothing while the notebook is open, and closing it leaves the round" {
  tab = open_after(whole_game[..8])
  tab.type(tumbler, "13")
  tab.click("Notebook")
  for key in ["left", "enter", "d"] { tab.press(key) }
  if each(false, true) { tab.click("Close") } else { tab.press("escape") }
  expect tab.count(css(".notebook")) == 0 and tab.is_visible("Drag a pebble to turn both")
  expect brief(tab)[0] == "Round 9 of 12" and tab.texts(css(".step")) == ["Step ?", "Step 13"]

  tab.click("Start over")
  expect tab.is_visible("A new tray replaces this one and its results.")
  tab.click("Start a new tray")
  expect tray_numbers(tab) == []
}

test "the list has the newest tray first, with each one's own suspects and totals" {
  unusual = answered(Tray(8, lineup: :unusual), [1; 12])
  tab = open_with_notebook([exact_tray(9), unusual], answered(Tray(7), whole_game))
  expect read_notebook(tab, "th") == ["Tray", "Suspects", "Exact matches", "Average miss"]
  expect read_notebook(tab, "td").chunks(4).map(row => row.join(" | ")) == [
    "3 | Bumps, dark color and cloudy light | 2 | 1.9",
    "2 | Facets, speckles and sunset light | 0 | {unusual.average_miss().to_fixed(1)}",
    "1 | Bumps, dark color and cloudy light | 12 | 0.0",
  ]
}
