import json
import test_tabs { BrowserTab, css, open_tab }
import ../helpers {
  answer, brief, exact_game, exact_tray, follow_link, notebook_of, open_after, open_link, outcomes,
  play, question, read_notebook, tray_numbers, tumbler, whole_game,
}

with test_tabs

const refusal = "That link isn't a tray."

fn retrial(tab: BrowserTab) -> List<Text> {
  tab.texts(css(".tray small"))[9..11].map(words => words.words().list().join(" "))
}

test "a friend gets my pebbles from the link that I copied, and a retrial of their own" {
  set_time_limit(120s)
  mine = open_after(whole_game)
  mine.click("Copy results")
  ending = (mine.copied() else "").cut('#').1 else panic("no link was copied")

  friend = open_link("#{ending}", browser: "friend")
  expect not friend.is_visible(question) and friend.address() == "/"
  expect brief(friend)[0] == "Round 1 of 12" and friend.texts(css(".step")) == ["Step ?", "Step 1"]

  play(friend, exact_game)
  expect outcomes(friend) == List.filled(12, "Exact")
  expect retrial(friend) == ["Bumps on reference", "Bumps on yours"]
  expect retrial(mine) == ["Dark color on reference", "Dark color on yours"]
  expect read_notebook(friend, "td") == ["1", "Bumps, dark color and cloudy light", "12", "0.0"]
}

test "a linked tray carries on after a reload" {
  tab = open_link("#tray=unusual-4294967295")
  play(tab, [5, 9, 7])
  tab.reload()
  expect outcomes(tab) == ["Exact", "Exact", "Exact"] and not tab.is_visible(question)
  expect brief(tab) == [
    "Round 4 of 12",
    "Only the shape differs",
    "The suspect is facets, on the reference. Can you see past it?",
  ]
  expect tab.texts(css(".step")) == ["Step ?", "Step 20"]
}

test "a link that isn't a tray is refused and dropped, and changes nothing" {
  tab = open_after([16, 11])
  tab.type(tumbler, "6")
  name = each("", "usual", "shiny-8", "usual--8", "usual-8.5", "usual-8-9", "usual-4294967296")
  tab.visit("/#tray={name}")
  expect tab.is_visible(refusal) and not tab.is_visible(question) and tab.address() == "/"
  expect brief(tab)[0] == "Round 3 of 12" and tab.value(tumbler) == "6"
  expect open_link("#tray={name}").is_visible(refusal)
}

test "any other ending is left alone" {
  tab = follow_link(open_after([16, 11]), "#hello")
  expect tab.count(css(".toast, dialog")) == 0 and tab.address() == "/#hello"
  expect brief(tab)[0] == "Round 3 of 12"
}

test "only the ending leaves the address" {
  query = each("?from=a%20b&c", `?a\b`)
  expect open_link("{query}#tray={each("usual-7", "shiny")}").address() == "/{query}"
}

test "Back and Forward don't open a link again" {
  tab = open_after([])
  tab.visit("/#tray=usual-0")
  play(tab, [9])
  tab.back()
  tab.forward()
  expect outcomes(tab) == ["Exact"] and not tab.is_visible(question)
}

test "a link to a seed that's been filed is filed as another tray, once" {
  set_time_limit(120s)
  tab = open_after(whole_game)
  tab.visit("/#tray={each("usual", "unusual")}-7")
  tab.click("Start a new tray")
  play(tab, whole_game[..6])
  tab.reload()
  play(tab, whole_game[6..])
  tab.reload()
  expect tray_numbers(tab) == ["2", "1"] and tray_numbers(open_tab("/")) == ["2", "1"]
}

test "it's filed even if this tab hadn't heard that the seed was" {
  set_time_limit(120s)
  tab = open_after([])
  tab.store(:unsent, "notebook", json.encode(notebook_of([exact_tray(0)])), is_heard: false)
  tab.visit("/#tray=usual-0")
  play(tab, whole_game)
  expect tray_numbers(tab) == ["2", "1"]
}

test "a link works when nothing can be saved, and doesn't cost the notebook its unsaved tray" {
  set_time_limit(120s)
  tab = open_after(whole_game[..11])
  tab.set_storage_full(true)
  answer(tab, 7)
  tab.visit("/#tray=usual-7")
  tab.click("Start a new tray")
  play(tab, whole_game)
  expect tray_numbers(tab) == ["2", "1"]
}

test "the keys play a linked tray at once" {
  tab = follow_link(open_after(whole_game[..each(2, 12)]), "#tray=usual-0")
  tab.click("Start a new tray")
  for key in ["right", "enter"] { tab.press(key) }
  expect outcomes(tab) == ["7 early"]
}
