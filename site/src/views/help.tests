import test_tabs { css }
import ../helpers { open_after }

with test_tabs

test "the help explains the notebook" {
  tab = open_after([])
  tab.click("How to play")
  expect tab.has_text(css(".help"), "filed in your Notebook, which adds up the newest 30.")
}

test "the help mentions the link" {
  tab = open_after([])
  tab.click("How to play")
  expect tab.has_text(css(".help"), "They end with a link that starts the same tray")
}
