import test_tabs { css }
import ../helpers { brief, open_after, tumbler }

with test_tabs

test "rounds can be played by keys alone, and an arrow moves one step wherever the focus is" {
  tab = open_after([])
  for key in ["enter", "right", "right", "right", "left", "enter"] { tab.press(key) }
  expect brief(tab)[2] == "You chose step 3, and the reference is at step 16."
  for key in ["enter", "enter", "left", "enter"] { tab.press(key) }
  expect brief(tab)[2] == "You chose step 19, and the reference is at step 11."
}

test "holding Enter doesn't skip the answer" {
  tab = open_after([])
  tab.type(tumbler, "16")
  tab.focus(each(tumbler, "They match"))
  tab.key_down("enter")
  tab.key_repeat("enter")
  tab.key_up("enter")
  expect brief(tab)[..2] == ["Round 1 of 12", "An exact match"]
}

test "Enter on another button presses only that button" {
  tab = open_after([])
  tab.type(tumbler, "5")
  tab.press_in("Advance", "enter")
  expect tab.texts(css(".step")) == ["Step ?", "Step 6"]
}

test "keys leave the game alone while the help is open" {
  tab = open_after([])
  tab.type(tumbler, "5")
  tab.click("How to play")
  expect tab.is_visible("Judge by the window")
  tab.press("right")
  tab.press("enter")
  tab.click("Back to the pebbles")
  expect tab.texts(css(".step")) == ["Step ?", "Step 5"]
}
