import json
import test_tabs { BrowserTab, css, open_tab }
import ../helpers {
  answer, answered, brief, exact_tray, follow_link, notebook_of, open_after, open_link, open_tray,
  outcomes, play, question, read_notebook, tray_numbers, tumbler, whole_game,
}

with test_tabs

const promise = "This one's results stay in your notebook."
const warning = "This one's results couldn't be saved, and may be lost."
const replacement = "A new tray replaces this one and its results."
const kept_instead = "Another tab has changed the tray, so it's been kept."

test "Start over is disabled until the first answer" {
  tab = open_link("#tray=usual-7")
  tab.type(tumbler, "16")
  expect tab.is_disabled("Start over")
  tab.click("They match")
  expect tab.is_enabled("Start over")
}

test "starting over asks first, and then clears the bench in every tab" {
  tab = open_after([16, 11])
  other = open_tab("/")
  other.click(css(".tray li:first-child button"))
  tab.type(tumbler, "6")
  tab.click("Start over")
  tab.press("escape")
  expect tab.count(css(".tray strong")) == 2 and tab.value(tumbler) == "6"

  tab.click("Start over")
  tab.click("Start a new tray")
  for cleared in [tab, other] {
    expect cleared.count(css(".tray strong")) == 0
    expect cleared.texts(css(".step")) == ["Step ?", "Step 1"]
  }
}

test "the next tray has three other suspects" {
  tab = open_after(whole_game)
  tab.click("Try three other suspects")
  tab.click("Start a new tray")
  expect brief(tab)[0] == "Round 1 of 12" and tab.count(css(".tray strong")) == 0
  expect tab.texts(css(".findings h3")) == ["Facets", "Speckles", "Sunset light"]
}

test "the same suspects can be tried again, and the old tray stays in every tab's notebook" {
  (lineup, suspects): (Lineup, List<Text>) = each(
    (:usual, ["Bumps", "Dark color", "Cloudy light"]),
    (:unusual, ["Facets", "Speckles", "Sunset light"]),
  )

  tab = open_tray(answered(Tray(7, lineup: lineup), whole_game))
  other = open_tab("/")
  tab.click(css(".tray li:last-child button"))
  tab.click("See what fooled you")
  tab.click("Try these suspects again")
  expect tab.is_visible(promise)
  tab.click("Start a new tray")
  expect brief(tab)[0] == "Round 1 of 12" and tab.texts(css(".findings h3")) == suspects
  expect tray_numbers(tab) == ["1"] and tray_numbers(other) == ["1"]
}

test "every way to start a tray says that a filed one stays in the notebook" {
  tab = open_after(whole_game)
  tab.click(each("Start over", "Try three other suspects"))
  expect tab.is_visible(promise)
}

test "a question that was left open doesn't erase a tray that another tab has begun since" {
  tab = open_after(whole_game)
  tab.click("Try three other suspects")
  other = open_tab("/")
  other.click("Try three other suspects")
  other.click("Start a new tray")
  answer(other, 9)

  tab.click("Start a new tray")
  expect other.count(css(".tray strong")) == 1 and tab.count(css(".tray strong")) == 1
}

test "a new tray replaces only the tray that was showing when the player was asked" {
  newer = answered(Tray(each(7, 8)), [16, 11, 10])
  (is_heard, is_before_question) = (each(false, true), each(false, true))
  tab = open_after([16, 11])
  if not is_before_question { tab.click("Start over") }
  tab.store(:unsent, "tray", json.encode(newer), is_heard: is_heard)
  if is_before_question { tab.click("Start over") }
  tab.click("Start a new tray")

  was_showing = is_heard and is_before_question
  expect tab.count(css(".tray strong")) == if was_showing { 0 } else { 3 }
  expect tab.is_visible(kept_instead) != was_showing
  tab.reload()
  expect tab.count(css(".tray strong")) == if was_showing { 0 } else { 3 }
}

test "a link asks before it replaces any answers, and Cancel keeps them" {
  first = open_after([16, 11])
  other = open_tab("/")
  tab = follow_link(first, "#tray=usual-0")
  expect tab.is_visible(question) and tab.is_visible(replacement)
  tab.click("Cancel")
  expect tab.address() == "/"
  if each(false, true) { tab.reload() }
  expect brief(tab)[0] == "Round 3 of 12" and not tab.is_visible(question)

  tab.visit("/#tray=usual-0")
  tab.click("Start a new tray")
  expect brief(tab)[0] == "Round 1 of 12" and brief(other)[0] == "Round 1 of 12"
  answer(tab, 9)
  expect outcomes(other) == ["Exact"] and tab.address() == "/"
}

test "a full tray stays in the notebook, and the linked one joins it" {
  set_time_limit(120s)
  tab = follow_link(open_after(whole_game), "#tray=usual-0")
  expect tab.is_visible(promise)
  tab.click("Start a new tray")
  play(tab, [9, 6, 10, 8, 15, 16, 8, 16, 16, 15, 13, 6])
  expect read_notebook(tab, "td:is(:first-child, :last-child)") == ["2", "0.0", "1", "1.9"]
}

test "a link to the tray that's open starts it again" {
  tab = open_after([])
  tab.type(tumbler, "13")
  tab.visit("/#tray=usual-7")
  expect tab.texts(css(".step")) == ["Step ?", "Step 1"] and not tab.is_visible(question)

  answer(tab, 13)
  tab.visit("/#tray=usual-7")
  tab.click("Start a new tray")
  expect tab.texts(css(".step")) == ["Step ?", "Step 1"] and outcomes(tab) == []
}

test "a link asks about answers that this tab hadn't heard of" {
  tab = open_after([])
  tab.store(:unsent, "tray", json.encode(answered(Tray(7), [16])), is_heard: false)
  tab.visit("/#tray=usual-0")
  tab.click("Cancel")
  expect outcomes(tab) == ["Exact"]
}

test "a link asks about answers that are only in this tab's memory" {
  tab = open_after([])
  is_full = each(false, true)
  tab.set_storage_full(is_full)
  answer(tab, 16)
  if not is_full { tab.store(:unsent, "tray", "gravel", is_heard: false) }
  tab.visit("/#tray=usual-0")
  tab.click("Cancel")
  expect outcomes(tab) == ["Exact"]
}

test "a link keeps an answer that another tab gives while the player is being asked" {
  tab = open_after([16, 11])
  tab.visit("/#tray=usual-0")
  answer(open_tab("/"), 10)
  tab.click("Start a new tray")
  expect tab.is_visible(kept_instead)
  expect outcomes(tab) == ["Exact", "Exact", "Exact"]
}

test "a link takes the place of a question that's already open" {
  tab = open_after([16, 11])
  if each(false, true) { tab.click("Start over") } else { tab.visit("/#tray=unusual-7") }
  tab.visit("/#tray=usual-0")
  tab.click("Start a new tray")
  answer(tab, 9)
  expect outcomes(tab) == ["Exact"] and not tab.is_visible(question)
}

test "the question for a new tray doesn't promise to keep results that couldn't be saved" {
  set_time_limit(120s)
  is_full = each(true, false)
  tab = open_after(whole_game[..6])
  tab.set_storage_full(is_full)
  play(tab, whole_game[6..])

  for way in ["Try these suspects again", "Try three other suspects", "Start over", "a link"] {
    if way == "a link" { tab.visit("/#tray=usual-0") } else { tab.click(way) }
    expect tab.is_visible(question)
    expect (tab.is_visible(warning), tab.is_visible(promise)) == (is_full, not is_full)
    tab.click("Cancel")
  }

  expect tab.is_visible("Your changes couldn't be saved on this device.") == is_full
  tab.set_storage_full(false)
  tab.click("Try these suspects again")
  tab.click("Start a new tray")
  tab.reload()
  expect read_notebook(tab, "td:is(:first-child, :last-child)") == ["1", "1.9"]
}

type Mishap = nothing | never_saved | spoiled | erased | overwritten | cleared
type Timing = unheard | heard | while_asked

fn befall(tab: BrowserTab, mishap: Mishap, is_heard: Bool) {
  var emptied = notebook_of([answered(Tray(7), whole_game)])
  _ = emptied.clear(copy emptied)
  left: Text? = match mishap {
    :nothing | :never_saved => return
    :spoiled => "gravel"
    :erased => none
    :overwritten => json.encode(notebook_of([exact_tray(8)]))
    :cleared => json.encode(emptied)
  }

  tab.store(:unsent, "notebook", left, is_heard: is_heard)
}

test "the question says that results stay exactly when a reload finds them, whatever has happened" {
  set_time_limit(120s)
  mishap = each(Mishap.all)
  timing: Timing = if mishap is :nothing | :never_saved { :heard } else { each(Timing.all) }
  tab = open_after(whole_game[..11])
  tab.set_storage_full(mishap == :never_saved)
  answer(tab, 7)
  tab.set_storage_full(each(false, true))

  if timing != :while_asked { befall(tab, mishap, timing == :heard) }
  if each(false, true) { tab.click("Start over") } else { tab.visit("/#tray=usual-0") }
  if timing == :while_asked { befall(tab, mishap, true) }
  said = [promise, warning].filter(words => tab.is_visible(words))
  tab.click("Start a new tray")
  expect brief(tab)[0] == "Round 1 of 12"

  // A new tray is smaller than the old one, so there may be room for it even in a full storage.
  tab.store(:unsent, "tray", json.encode(Tray(0)), is_heard: false)
  tab.reload()
  is_found = read_notebook(tab, "td:last-child").has("1.9")
  expect said == if is_found { [promise] } else if mishap == :cleared { [] } else { [warning] }
}
