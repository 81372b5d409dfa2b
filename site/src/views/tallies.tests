import test_tabs { BrowserTab, css }
import ../helpers {
  answer, answered, exact_game, exact_tray, finished, open_after, open_with_notebook, pulled_tray,
  read_notebook, tray_numbers, whole_game,
}
import ../rules/rounds { Suspect }
import ../rules/tray { Tray }

with test_tabs

const bumps = "article:nth-child(1)"
const darkness = "article:nth-child(3)"
const cloud = "article:nth-child(5)"
const nothing_known = "Nothing is known to fool you yet."

test "each card says how many more pairs it needs" {
  tab = open_after(whole_game[..11])
  expect read_notebook(tab, "article h3")
    == ["Bumps", "Facets", "Dark color", "Speckles", "Cloudy light", "Sunset light"]
  expect read_notebook(tab, ".ruling") == List.filled(6, "Needs 4 more pairs of trials.")
  expect read_notebook(tab, ".tallies circle") == []

  answer(tab, 7)
  expect read_notebook(tab, ".ruling")
    == [3, 4, 2, 4, 3, 4].map(pairs => "Needs {pairs} more pairs of trials.")
  expect read_notebook(tab, "h2") == [nothing_known]
  expect read_notebook(tab, "{darkness} figcaption") == ["2 pairs · average +3.0 · margin 1.5"]
  expect read_notebook(tab, "{cloud} figcaption") == ["1 pair · average −2.5"]
}

test "a card that needs one more pair says so" {
  tab = open_with_notebook([exact_tray(8)], answered(Tray(7), whole_game))
  expect read_notebook(tab, "{bumps} .ruling") == ["Needs 1 more pair of trials."]
}

test "a suspect that pulls steadily one way is blamed, unless its margin is as large" {
  (suspect, gaps, card, ruling, headline): (Suspect, List<Int>, Str, Str, Str) = each(
    (
      :darkness,
      [6, 4, 4, 6],
      darkness,
      "Passes for 2.5 steps of polish, give or take 0.9.",
      "You mistake dark color for shine.",
    ),
    (
      :cloud,
      [-3, -3, -3, -3],
      cloud,
      "Hides 1.5 steps of polish, give or take 0.0.",
      "You miss the shine behind cloudy light.",
    ),
    (:cloud, [-6, -6, -6, 0], cloud, "Not settled yet.", nothing_known),
  )

  tab = open_with_notebook([pulled_tray(1, suspect, gaps[..2])], pulled_tray(2, suspect, gaps[2..]))
  expect read_notebook(tab, "{card} .ruling") == [ruling] and read_notebook(tab, "h2") == [headline]
  expect read_notebook(tab, ".guilty h3").size == if headline == nothing_known { 0 } else { 1 }
}

test "a small slip counts as little sway, and a larger one leaves the suspect unsettled" {
  (slip, ruling) = each(
    (0, "This sways you little, if at all."),
    (2, "This sways you little, if at all."),
    (3, "Not settled yet."),
    (12, "Not settled yet."),
  )

  slipped = answered(Tray(7), [16, 11, 10, 7, 12, 16, 8 + slip, 10, 15, 7, 7, 7])
  tab = open_with_notebook([exact_tray(8)], slipped)
  expect read_notebook(tab, "{bumps} .ruling") == [ruling]
  expect read_notebook(tab, "h2") == [nothing_known]
}

test "a player who answers 10 in every round is told only that a suspect sways them little" {
  trays = List.filled_by(3, i => answered(Tray(u32(i + 1)), [10; 12]))
  tab = open_with_notebook(trays[..2], trays[2])
  expect read_notebook(tab, ":is({bumps}, {darkness}, {cloud}) .ruling") == [
    "This sways you little, if at all.",
    "This sways you little, if at all.",
    "Needs 1 more pair of trials.",
  ]
}

// In the trays of seeds 1 to 5, these make nine pairs for bumps pull by 2, and one by 1.5.
const five_games = [
  [9, 16, 12, 8, 15, 12, 12, 16, 11, 3, 8, 12],
  [13, 13, 16, 3, 7, 5, 8, 6, 6, 14, 9, 12],
  [11, 16, 13, 14, 15, 16, 10, 13, 16, 8, 11, 11],
  [16, 5, 13, 10, 16, 12, 4, 15, 14, 6, 9, 15],
  [14, 16, 11, 11, 6, 11, 7, 7, 11, 10, 13, 6],
]

test "an average of 1.95 and a margin of 0.15 are both rounded away from zero" {
  set_time_limit(120s)
  (way, verb, average) = each((1, "Passes for", "+2.0"), (-1, "Hides", "−2.0"))
  trays = List.filled_by(5, i => {
    finished(Tray(u32(i + 1)), (round, position) => {
      round.target + way * (five_games[i][position] - round.target)
    })
  })

  tab = open_with_notebook(trays[..4], trays[4])
  expect read_notebook(tab, "{bumps} :is(.ruling, figcaption)") == [
    "{verb} 2.0 steps of polish, give or take 0.2.",
    "10 pairs · average {average} · margin 0.2",
  ]
}

// The pull that something on the bumps card is drawn at, on a scale that reaches 4.
fn drawn_at(tab: BrowserTab, part: Str, attribute: Str) -> F64 {
  y = tab.attribute(css(".tallies {bumps} {part}"), attribute)?.to_float() else panic("it's drawn")
  (60.0 - y) / 10.5
}

test "a card draws each pair at its pull, with their average and margin" {
  tab = open_with_notebook([pulled_tray(1, :bumps, [6, 4])], pulled_tray(2, :bumps, [-1, 3]))
  tab.click("Notebook")
  expect [1, 2, 3, 4].map(n => drawn_at(tab, "circle:nth-of-type({n})", "cy"))
    == [3.0, 2.0, -0.5, 1.5]
  expect drawn_at(tab, ".average", "y1") == 1.5 and drawn_at(tab, ".zero", "y1") == 0.0

  // The margin is 3 × √(6.5 / 3) / 2, or 2.208, and the band spans twice that.
  expect drawn_at(tab, ".margin", "y").to_fixed(3) == "3.708"
  expect tab.attribute(css(".tallies {bumps} .margin"), "height")?.first_bytes(5) == "46.36"
}

// test/dot_colors.mjs reads the colors that these classes give.
test "a pull of over 4 shrinks the scale to fit, and each dot has the tone of its pull" {
  set_time_limit(120s)
  tab = open_after([16, 11, 10, 1, 12, 16, 20, 10, 15, 5, 9, 7])
  tab.click("Notebook")
  expect tab.texts(css(".tallies {bumps} figcaption")) == ["2 pairs · average +3.5 · margin 16.5"]

  // These dots are pulls of 9, -2 and 0.
  expect drawn_at(tab, "circle:nth-of-type(1)", "cy") == 4.0
  expect tab.bounding_box(css(".tallies {bumps} svg")).height == 120
  expect tab.count(css(".tallies {darkness} circle")) == 1
  for (card, place, tone) in [(bumps, 1, "over"), (bumps, 2, "early"), (darkness, 1, "exact")] {
    expect tab.attribute(css(".tallies {card} circle:nth-of-type({place})"), "class") == tone
  }
}

test "the thirty-first tray takes the first one's pairs out of the notebook" {
  set_time_limit(120s)
  filed = [pulled_tray(100, :bumps, [8, 8])] + List.filled_by(29, i => exact_tray(101 + i))
  tab = open_with_notebook(filed, answered(Tray(7), exact_game[..11]))
  expect read_notebook(tab, "{bumps} circle").size == 60
  expect read_notebook(tab, "{bumps} circle[cy='18']").size == 2

  answer(tab, 7)
  expect tray_numbers(tab) == List.filled_by(30, i => "{31 - i}")
  expect read_notebook(tab, "{bumps} circle").size == 60
  expect read_notebook(tab, "{bumps} circle[cy='60']").size == 60
}
