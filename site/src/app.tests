import test_tabs { css, open_tab, wait }

test "the page draws a pebble on a table" with test_tabs {
  tab = open_tab("/")
  wait(1s)
  expect tab.color_at(css(".pebble"), 150.0, 150.0).a == 255
  expect tab.color_at(css(".pebble"), 5.0, 5.0).a == 0
  expect tab.color_at(css(".tabletop"), 5.0, 5.0).a == 255
}
