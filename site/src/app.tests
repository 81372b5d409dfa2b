import test_tabs { css, open_tab }

test "the page draws a pebble" with test_tabs {
  tab = open_tab("/")
  tab.type("Step", "3")
  tab.type("Step", "12")
  tab.type("Step", "20")
  expect tab.color_at(css("canvas"), 300.0, 300.0).a == 255
  expect tab.color_at(css("canvas"), 5.0, 5.0).a == 0
}
