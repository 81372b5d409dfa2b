import test_tabs { css, wait }
import ../helpers { answer, brief, open_after, tumbler }

with test_tabs

test "each well says how its round went, and what the disguise was" {
  tab = open_after([16, 14, 9, 5, 12])
  answer(tab, 18)
  expect tab.texts(css(".tray strong"))
    == ["Exact", "3 over", "1 early", "2 early", "Exact", "2 over"]
  expect tab.texts(css(".tray small")) == [
    "All three differed",
    "All three differed",
    "No disguise",
    "Bumps on yours",
    "Dark color on yours",
    "Cloudy light on reference",
  ]
  expect tab.count(css(".well")) == 12
}

test "a well holds the player's pebble, as they polished it" {
  set_time_limit(120s)
  (step, is_glossy) = each((2, false), (20, true))
  tab = open_after([step])
  wait(200ms)

  // The player's pebble is black, where the reference is red.
  colors = List.filled_by(10, i => tab.color_at(css(".tray canvas"), 36.0, 16.0 + 3.0 * F64(i)))
  expect colors.all(color => color.a == 255 and color.r <= color.b)
  expect colors.any(color => color.g > 170) == is_glossy
}

test "looking back at a round changes neither its answer nor the round in play" {
  tab = open_after([16, 14, 9])
  tab.type(tumbler, "6")
  tab.click(css(".tray li:nth-child(2) button"))
  expect brief(tab)[..2] == ["Round 2 of 12", "Overpolished by 3 steps"]
  expect tab.texts(css(".step")) == ["Step 11", "Step 14"]
  tab.type(tumbler, "11")
  expect tab.texts(css(".tray strong")) == ["Exact", "3 over", "1 early"]

  tab.click(each("On to round 4", "Play round 4"))
  expect tab.texts(css(".step")) == ["Step ?", "Step 6"] and tab.is_enabled("They match")
}
