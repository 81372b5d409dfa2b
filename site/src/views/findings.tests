import test_tabs { css, wait }
import ../helpers { open_after, open_tray, shows_picture, whole_game }
import ../render/studio
import ../rules/looks { Look }

with test_tabs

test "each card gives its suspect's trials and their verdict" {
  tab = open_after(whole_game)
  expect tab.texts(css(".findings h3")) == ["Bumps", "Dark color", "Cloudy light"]
  expect tab.texts(css(".guilty h3")) == ["Dark color", "Cloudy light"]
  expect tab.texts(css(".verdict")) == [
    "No clear sign that this fooled you.",
    "Dark color passed for about 3.0 steps of polish.",
    "Cloudy light hid about 2.5 steps of polish.",
  ]

  dark = ".findings article:nth-child(2)"
  expect tab.texts(css("{dark} .wearer"))
    == ["On your pebble", "On the reference", "On the reference", "On your pebble"]
  expect tab.texts(css("{dark} strong")) == ["4 early", "3 over", "2 over", "3 early"]
  expect tab.texts(css("{dark} .over strong")) == ["3 over", "2 over"]
}

test "a slip counts against a suspect only until its retrial is matched exactly" {
  answers = [16, 11, 10, 7, 12, 16, 20, 10, 15, 7, 7, 7]
  (played, card) = each(
    (9, "Bumps passed for about 6.0 steps of polish."),
    (10, "Bumps passed for about 6.0 steps of polish."),
    (11, "No clear sign that this fooled you."),
    (12, "No clear sign that this fooled you."),
  )

  expect open_after(answers[..played]).texts(css(".verdict"))[0] == card
}

test "two pairs that pull the same way are blamed, even if one pulls by only a step" {
  tab = open_after([16, 11, 10, 7, 12, 16, 13, 10, 15, 8, 7, 7])
  expect tab.texts(css(".guilty .verdict")) == ["Bumps passed for about 1.5 steps of polish."]
}

test "a bar runs from the match to the answer, on a scale that fits the worst miss" {
  tab = open_after([16, 11, 10, 20, 8])
  for (card, x, width) in [(1, "0", "13"), (2, "-4", "4")] {
    chart = ".findings article:nth-child({card}) svg"
    expect tab.attribute(css(chart), "viewBox") == "-13 0 26 10"
    expect tab.attribute(css("{chart} rect"), "x") == x
    expect tab.attribute(css("{chart} rect"), "width") == width
  }
}

test "there's no verdict on half a pair of trials" {
  tab = open_after(whole_game[..each(0, 6)])
  expect tab.count(css(".verdict", text: "Still to be tried on both pebbles.")) == 3
}

test "a card shows a pebble without its suspect, and then with it" {
  set_time_limit(120s)
  tab = open_after([])
  wait(200ms)
  samples = ".findings article:nth-child(2) canvas"
  expect tab.color_at(css("{samples}:nth-child(1)"), 55.0, 60.0).r > 130
  expect 0 < tab.color_at(css("{samples}:nth-child(2)"), 55.0, 60.0).r < 80
}

test "a card's two pebbles are both at the step that it names, and differ only in its suspect" {
  set_time_limit(120s)
  tab = open_tray(Tray(7, lineup: :unusual))
  wait(200ms)
  expect tab.count(css(".findings figcaption", text: "Both are at step 11")) == 3
  var opened = studio.open()
  for (card, place, look) in [
    (1, 1, Look { shape: :smooth, color: :green, light: :noon }),
    (1, 2, Look { shape: :faceted, color: :green, light: :noon }),
    (2, 1, Look { shape: :smooth, color: :cream, light: :noon }),
    (2, 2, Look { shape: :smooth, color: :speckled, light: :noon }),
    (3, 1, Look { shape: :smooth, color: :green, light: :noon }),
    (3, 2, Look { shape: :smooth, color: :green, light: :sunset }),
  ] {
    canvas = ".findings article:nth-child({card}) canvas:nth-child({place})"
    frame = studio.photograph(edit opened, studio.still(look, 11), 280)
    expect shows_picture(tab, canvas, frame.pebble)
  }
}
