import test_tabs { css, wait }
import ../helpers {
  answer, answered, brief, exact_tray, lost_notebook, lost_tray, open_after, open_link,
  open_with_notebook, outcomes, tray_numbers, whole_game,
}
import ../rules/tray { Tray }

with test_tabs

test "an unreadable notebook doesn't cost the tray, nor an unreadable tray the notebook" {
  (spoiled, round, notices, listed): (List<Text>, Int, List<Text>, List<Text>) = each(
    (["notebook"], 5, [lost_notebook], []),
    (["tray"], 1, [lost_tray], ["2", "1"]),
    (["tray", "notebook"], 1, [lost_tray, lost_notebook], []),
  )

  tab = open_with_notebook([exact_tray(8), exact_tray(9)], answered(Tray(7), whole_game[..4]))
  for key in spoiled { tab.store(:unsent, key, "gravel") }
  tab.reload()
  expect brief(tab)[0] == "Round {round} of 12" and tab.texts(css(".alert p")) == notices
  expect tray_numbers(tab) == listed

  answer(tab, 9)
  expect tab.count(css(".alert")) == 0
  tab.reload()
  expect tab.count(css(".alert")) == 0 and tray_numbers(tab) == listed
  for key in spoiled { expect tab.stored(:unsent, "{key}.unread") == "gravel" }
}

test "a full tray starts the new notebook, and the page still says that the old one was lost" {
  tab = open_with_notebook([exact_tray(8)], answered(Tray(7), whole_game))
  tab.store(:unsent, "notebook", "gravel")
  tab.reload()
  expect tab.texts(css(".alert")) == [lost_notebook] and tray_numbers(tab) == ["1"]

  tab.click("Try these suspects again")
  tab.click("Start a new tray")
  expect tab.is_visible(lost_notebook)
  answer(tab, 9)
  expect not tab.is_visible(lost_notebook) and tray_numbers(tab) == ["1"]
}

test "a link doesn't hide that the saved tray couldn't be read" {
  first = open_after([16])
  first.store(:unsent, "tray", "gravel")
  first.close()
  tab = open_link("#tray=usual-0")
  expect tab.texts(css(".alert")) == [lost_tray]
  answer(tab, 9)
  expect outcomes(tab) == ["Exact"] and tab.count(css(".alert")) == 0
}

test "the notice stays in sight when the page is scrolled down" {
  set_time_limit(120s)
  tab = open_after([16])
  tab.resize(390, 760)
  tab.store(:unsent, "tray", "gravel")
  tab.reload()
  tab.scroll_by(css(".brief"), 0.0, 600.0)
  wait(1s)
  expect tab.bounding_box(css(".masthead")).y < -500 and tab.bounding_box(css(".alert")).y >= 0
}
