import json
import test_tabs
import ../helpers { exact_game, open_link, play, read_notebook }
import ../rules/tray { Tray }

type AlwaysSeven {}

AlwaysSeven is Seeds {
  fn draw(self) -> u32 { 7 }
}

test "a new tray that draws a filed seed gets the next one" with test_tabs, Seeds = AlwaysSeven {} {
  set_time_limit(120s)
  tab = open_link("#tray=usual-7")
  play(tab, exact_game)
  tab.click("Try these suspects again")
  tab.click("Start a new tray")
  expect tab.stored(:unsent, "tray") == json.encode(Tray(8))

  play(tab, [10; 12])
  expect read_notebook(tab, "td.number") == ["2", "2", "3.2", "1", "12", "0.0"]
}
