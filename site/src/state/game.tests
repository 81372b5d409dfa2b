import test_tabs { open_tab }
import ../helpers { answer, brief, open_after, tumbler }

with test_tabs

test "two tabs play one tray" {
  first = open_after([])
  second = open_tab("/")
  second.type(tumbler, "4")
  answer(first, 16)
  expect brief(second)[0] == "Round 2 of 12" and second.value(tumbler) == "20"
  answer(second, 12)
  expect brief(first)[..2] == ["Round 1 of 12", "An exact match"]
  first.click("On to round 3")
  expect brief(first)[1] == "No disguise this time"
}

test "an answer to a tray that has been replaced unnoticed is dropped" {
  tab = open_after([16])
  tab.store(:unsent, "tray", `{"seed":8,"lineup":"usual","attempts":[]}`, is_heard: false)
  answer(tab, 11)
  expect brief(tab)[..2] == ["Round 1 of 12", "Match the shine"]
}
