import test_tabs { css }
import ../helpers {
  answered, exact_game, exact_tray, open_with_notebook, pulled_tray, read_notebook, whole_game,
}
import ../rules/tray { Tray }

with test_tabs

test "the list has the newest tray first, with each one's own suspects and totals" {
  unusual = answered(Tray(8, lineup: :unusual), [1; 12])
  tab = open_with_notebook([exact_tray(9), unusual], answered(Tray(7), whole_game))
  expect read_notebook(tab, "th") == ["Tray", "Suspects", "Exact matches", "Average miss"]
  expect read_notebook(tab, "td").chunks(4).map(row => row.join(" | ")) == [
    "3 | Bumps, dark color and cloudy light | 2 | 1.9",
    "2 | Facets, speckles and sunset light | 0 | {unusual.average_miss().to_float().to_fixed(1)}",
    "1 | Bumps, dark color and cloudy light | 12 | 0.0",
  ]
}

test "the chart has a bar for each tray's average miss, oldest first" {
  set_time_limit(120s)

  // These miss by 23, 12 and 0 steps in their twelve rounds.
  filed = [answered(Tray(7), whole_game), pulled_tray(8, :bumps, [6, 6])]
  tab = open_with_notebook(filed, exact_tray(9))
  tab.click("Notebook")
  expect tab.texts(css(".axis span")) == ["2.0", "1.0", "0.0"]
  expect tab.texts(css(".tray-bar span")) == ["1", "2", "3"]

  full = tab.bounding_box(css(".tray-bar:first-child")).height
  bars = tab.bounding_boxes(css(".tray-bar .bar"))
  expect bars[..2].map(bar => (24.0 * bar.height / full).round()) == [23.0, 12.0]
  expect bars[2].height == 2 and bars[0].x < bars[1].x < bars[2].x
}

test "the chart's axis reaches 1 for exact trays, and over ten bars share out their numbers" {
  (count, numbered): (Int, List<Int>) =
    each((1, [1]), (10, [1, 2, 3, 4, 5, 6, 7, 8, 9, 10]), (11, [1, 6, 11]))

  filed = List.filled_by(count - 1, i => exact_tray(100 + i))
  tab = open_with_notebook(filed, answered(Tray(7), exact_game))
  tab.click("Notebook")
  expect tab.texts(css(".axis span")) == ["1.0", "0.5", "0.0"]
  expect tab.count(css(".tray-bar .bar")) == count
  expect tab.texts(css(".tray-bar span")) == numbered.map(number => "{number}")
}
