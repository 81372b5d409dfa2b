import test_tabs { css }
import ../helpers {
  answer, answered, brief, exact_game, exact_tray, notebook_of, open_after, open_link,
  open_with_notebook, play, pulled_tray, read_notebook, whole_game,
}

with test_tabs

const page = "https://page.test/"

test "a whole game ends in a report of what fooled the player" {
  tab = open_after([])
  for position, step in whole_game {
    answer(tab, step)
    tab.click(if position < 11 { "On to round {position + 2}" } else { "See what fooled you" })
  }

  headline = "You may have mistaken dark color for shine, and missed the shine behind cloudy light."
  expect tab.texts(css(".report h2")) == [headline]
  expect tab.texts(css(".report dd")) == ["2", "6", "4", "1.9"]

  tab.click("Copy results")
  expect (tab.copied() else "").lines() == [
    "How Polished Is That Pebble?",
    "🟢🟠🔵🟠🔵🔵🟠🟠🟠🟠🔵🟢",
    "2 exact, and 1.9 steps off on average.",
    "“{headline}”",
    "Try my tray: {page}#tray=usual-7",
  ]

  tab.click(css(".tray li:nth-child(5) button"))
  expect brief(tab)[..2] == ["Round 5 of 12", "Stopped 4 steps early"]
  tab.reload()
  expect tab.texts(css(".report h2")) == [headline]
}

test "a report on the unusual suspects names all three, and a second go adds the notebook's word" {
  set_time_limit(120s)
  answers = [16, 11, 10, 5, 9, 14, 10, 13, 17, 10, 4, 7]
  tab = open_link("#tray=unusual-7")
  play(tab, answers)
  expect tab.texts(css(".report h2")) == [
    "You may have mistaken facets and speckles for shine, and missed the shine behind sunset light.",
  ]
  expect tab.texts(css(".report dd")) == ["4", "4", "4", "1.7"]
  expect tab.texts(css(".verdict")) == [
    "Facets passed for about 2.0 steps of polish.",
    "Speckles passed for about 3.0 steps of polish.",
    "Sunset light hid about 2.0 steps of polish.",
  ]
  expect tab.texts(css(".from-notebook")) == []

  tab.visit("/#tray=unusual-7")
  tab.click("Start a new tray")
  play(tab, answers)
  expect tab.texts(css(".from-notebook")) == ["Your notebook says: You mistake speckles for shine."]
}

// test/refused_copy.mjs has a browser that won't copy them.
test "the page says that the results are copied" {
  tab = open_after(exact_game)
  tab.click("Copy results")
  expect tab.texts(css(".toast span")) == ["Your results are copied."]
}

test "a tray's halves are rounded up wherever they're shown" {
  // These miss by 27 steps in twelve rounds, and bumps pull by 13 in four trials.
  tab = open_after([2, 11, 10, 4, 12, 16, 12, 10, 15, 10, 4, 7])
  expect tab.texts(css(".guilty .verdict")) == ["Bumps passed for about 3.3 steps of polish."]
  expect tab.texts(css(".report dd"))[3] == "2.3" and read_notebook(tab, "td:last-child") == ["2.3"]
  expect read_notebook(tab, ".axis span") == ["3.0", "1.5", "0.0"]
  tab.click("Copy results")
  expect (tab.copied() else "").lines()[2] == "7 exact, and 2.3 steps off on average."
}

test "the headline blames only what the trials show" {
  (answers, headline) = each(
    ([19, 14, 13, 10, 15, 19, 11, 13, 18, 10, 10, 10], "No disguise clearly fooled you."),
    ([16, 11, 10, 7, 12, 16, 13, 10, 15, 8, 7, 7], "You may have mistaken bumps for shine."),
    (
      [16, 11, 10, 5, 9, 16, 10, 13, 15, 10, 4, 7],
      "You may have mistaken bumps and dark color for shine.",
    ),
    ([16, 11, 10, 9, 12, 16, 6, 10, 15, 5, 9, 7], "You may have missed the shine behind bumps."),
  )

  expect open_after(answers).texts(css(".report h2")) == [headline]
}

test "the headline blames nothing that only one pair of trials out of two supports" {
  answers = each(
    [16, 11, 10, 7, 12, 16, 20, 10, 15, 7, 7, 7],
    [16, 11, 10, 7, 12, 16, 8, 10, 15, 19, 7, 7],
    [16, 11, 10, 7, 12, 16, 20, 10, 15, 6, 12, 7],
  )

  expect open_after(answers).texts(css(".report h2")) == ["No disguise clearly fooled you."]
}

test "a player who gives every pebble the same step isn't told that a disguise moved them" {
  tab = open_after([10; 12])
  expect tab.texts(css(".report h2")) == ["No disguise clearly fooled you."]
}

test "the report and the copied results quote the notebook once it blames something" {
  second = pulled_tray(2, :darkness, [4, 6])
  headline = "You may have mistaken dark color for shine."
  (first, quoted): (Tray, List<Text>) = each(
    (pulled_tray(1, :darkness, [6, 4]), ["Your notebook says: You mistake dark color for shine."]),
    (exact_tray(1), []),
  )

  tab = open_with_notebook([first], second)
  expect tab.texts(css(".report h2")) == [headline] and tab.texts(css(".from-notebook")) == quoted
  tab.click("Copy results")
  copied = (tab.copied() else "").lines()
  expect copied[3] == "“{headline}”"
    and copied[4..].join("\n") == (quoted + ["Try my tray: {page}#tray=usual-2"]).join("\n")
}

test "the copied link is the same whatever the answers, the notebook and the address's end" {
  answers = each(whole_game, [1; 12])
  book = notebook_of(if each(false, true) { [exact_tray(7)] } else { [] })
  tab = open_with_notebook(book.trays, answered(book.fresh_tray(7, :unusual), answers))
  tab.visit(each("/", "/?from=me#hello"))
  tab.click("Copy results")
  expect (tab.copied() else "").lines().last() == "Try my tray: {page}#tray=unusual-7"
}
