import test_tabs { css }
import ../helpers { open_after, tumbler }

with test_tabs

test "the buttons and the slider reach every step, and stop at the ends" {
  tab = open_after([])
  tab.click("Rewind")
  for step in 1..=20 {
    expect tab.value(tumbler) == "{step}"
    tab.click("Advance")
  }

  tab.click("Rewind")
  expect tab.value(tumbler) == "19"
  for step in 1..=20 {
    tab.type(tumbler, "{step}")
    expect tab.texts(css(".step"))[1] == "Step {step}"
  }
}

test "the grit labels don't touch, however wide the window is" {
  set_time_limit(120s)
  tab = open_after([])
  height = each(640, 375)
  for width in 320..=900 by 20 {
    tab.resize(width, height)
    grits = tab.bounding_boxes(css(".grits span"))
    for i in 1..4 {
      expect grits[i].x - (grits[i - 1].x + grits[i - 1].width) >= 3
    }
  }
}
