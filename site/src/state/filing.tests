import test_tabs { BrowserTab, css, open_blank_tab, open_tab }
import ../helpers {
  answer, answered, exact_tray, finished, lost_notebook, notebook_of, open_after, open_tray,
  open_with_notebook, play, read_notebook, tray_numbers, whole_game,
}

with test_tabs

test "a tray is filed at its twelfth answer, and not again by a reload, a tab or a second look" {
  tab = open_after(whole_game[..10])
  answer(tab, 4)
  expect read_notebook(tab, ".blank") == ["Finish a tray to start your notebook."]
  expect tray_numbers(tab) == []

  tab.click("On to round 12")
  answer(tab, 7)
  listed: List<Text> = ["1", "Bumps, dark color and cloudy light", "2", "1.9"]
  expect read_notebook(tab, "td") == listed and read_notebook(tab, ".blank") == []

  tab.reload()
  other = open_tab("/")
  tab.click(css(".tray li:last-child button"))
  tab.click("Advance")
  tab.click("See what fooled you")
  expect read_notebook(tab, "td") == listed and read_notebook(other, "td") == listed
}

test "a full tray from before the notebook is filed when the page opens on it" {
  tab = open_blank_tab()
  tab.visit("/")
  tab.store(each(:unsent, :local), "tray", json.encode(exact_tray(7)), is_heard: false)
  for _ in 0..2 {
    tab.reload()
    expect tray_numbers(tab) == ["1"]
  }
}

test "a tray that's given up unfinished isn't filed" {
  tab = open_after(whole_game[..11])
  tab.click("Start over")
  tab.click("Start a new tray")
  expect tray_numbers(tab) == []
}

test "an open notebook shows the tray that another tab finishes" {
  tab = open_after(whole_game[..11])
  other = open_tab("/")
  other.click("Notebook")
  answer(tab, 7)
  expect other.texts(css("tbody td:first-child")) == ["1"] and tray_numbers(tab) == ["1"]
}

test "a tab that hasn't heard of the twelfth answer doesn't file its own" {
  tab = open_after(whole_game[..11])
  finished = answered(Tray(7), whole_game)
  tab.store(:unsent, "tray", json.encode(finished), is_heard: false)
  if each(false, true) {
    tab.store(:unsent, "notebook", json.encode(notebook_of([finished])), is_heard: false)
  }

  answer(tab, 20)
  expect read_notebook(tab, "td") == ["1", "Bumps, dark color and cloudy light", "2", "1.9"]
}

test "filing keeps the trays that this tab hasn't heard of" {
  tab = open_after(whole_game[..11])
  tab.store(:unsent, "notebook", json.encode(notebook_of([exact_tray(8)])), is_heard: false)
  answer(tab, 7)
  expect read_notebook(tab, "td:last-child") == ["1.9", "0.0"]
}

test "a tray that's finished in a tab of the version before the notebook is filed" {
  tab = open_after(whole_game[..11])
  tab.store(:unsent, "tray", json.encode(answered(Tray(7), whole_game)))
  expect tray_numbers(tab) == ["1"]
}

test "a notebook that couldn't be saved is saved with the tray's next change" {
  tab = open_after(whole_game[..11])
  tab.set_storage_full(true)
  answer(tab, 7)
  tab.click("Start over")
  tab.click("Start a new tray")
  answer(tab, 9)
  tab.click("On to round 2")
  expect tray_numbers(tab) == ["1"]

  tab.set_storage_full(false)
  answer(tab, 9)
  tab.reload()
  expect tray_numbers(tab) == ["1"]
}

fn ask_to_clear(tab: BrowserTab) {
  tab.click("Notebook")
  tab.click("Clear notebook")
}

test "clearing asks first, keeps the tray without filing it again, and restarts the numbers" {
  set_time_limit(120s)
  tab = open_tray(answered(Tray(7), whole_game))
  ask_to_clear(tab)
  tab.click("Cancel")
  expect tab.texts(css("tbody td:first-child")) == ["1"]

  tab.click("Clear notebook")
  tab.click("Clear it")
  expect tab.is_visible("Finish a tray to start your notebook.")
  tab.reload()
  expect tab.texts(css(".report dd")) == ["2", "6", "4", "1.9"]
  expect read_notebook(tab, ".blank") == ["Finish a tray to start your notebook."]
  expect tray_numbers(open_tab("/")) == []

  tab.click("Try these suspects again")
  expect tab.is_visible("A new tray replaces this one and its results.")
  tab.click("Start a new tray")
  play(tab, [10; 12])
  expect tray_numbers(tab) == ["1"]
  expect read_notebook(tab, "td:last-child") == [tab.texts(css(".report dd"))[3]]
}

test "nothing is cleared if another tab files a tray while the player is being asked" {
  set_time_limit(120s)
  tab = open_with_notebook([exact_tray(8)], answered(Tray(7), whole_game[..11]))
  ask_to_clear(tab)
  if each(false, true) {
    answer(open_tab("/"), 7)
  } else {
    newer = notebook_of([exact_tray(8), answered(Tray(7), whole_game)])
    tab.store(:unsent, "notebook", json.encode(newer), is_heard: false)
  }

  tab.click("Clear it")
  expect tab.is_visible("Another tab has filed a tray, so nothing was cleared.")
  expect tab.texts(css("tbody td:first-child")) == ["2", "1"]
  tab.reload()
  expect tray_numbers(tab) == ["2", "1"]
}

test "an answer in another tab that files nothing doesn't stop the clearing" {
  tab = open_with_notebook([exact_tray(8)], Tray(7))
  other = open_tab("/")
  ask_to_clear(tab)
  answer(other, 7)
  tab.click("Clear it")
  expect tray_numbers(other) == [] and tab.count(css(".toast")) == 0
}

test "a notebook that's spoiled while the page is open is saved again from the page's copy" {
  tab = open_with_notebook([exact_tray(8)], answered(Tray(7), whole_game[..11]))
  tab.store(:unsent, "notebook", "gravel", is_heard: each(false, true))
  expect not tab.is_visible(lost_notebook)
  answer(tab, 7)
  expect not tab.is_visible(lost_notebook)
  tab.reload()
  expect tray_numbers(tab) == ["2", "1"]
}

test "an earlier version's tray isn't filed again when it stands in for an unreadable one" {
  tab = open_tab("/")
  tab.store(:local, "tray", json.encode(exact_tray(7)), is_heard: false)
  tab.reload()
  tab.store(:unsent, "tray", json.encode(exact_tray(8)), is_heard: false)
  tab.reload()
  expect tray_numbers(tab) == ["2", "1"]

  is_cleared = each(false, true)
  if is_cleared {
    ask_to_clear(tab)
    tab.click("Clear it")
  }

  tab.store(:unsent, "tray", "gravel")
  tab.reload()
  expect tab.is_visible("Your saved tray couldn't be read, so this is an earlier one.")
  expect tray_numbers(tab).size == if is_cleared { 0 } else { 2 }
}
