import test_tabs { BrowserTab, css, wait }
import ../helpers {
  answer, answered, brief, colors_of, let_pebbles_settle, next_round_of, open_after, open_tray,
  shows_picture, tumbler, whole_game,
}
import ../rules/looks { Look }
import ../rules/plan { Lineup }
import ../rules/tray { Tray }

with test_tabs

const reference = ".stage:nth-child(1)"
const yours = ".stage:nth-child(2)"

fn is_drawn(tab: BrowserTab, edit opened: Studio, stage: Str, look: Look, step: Step) -> Bool {
  frame = studio.photograph(edit opened, studio.still(look, step), full_size)
  shows_picture(tab, "{stage} .pebble", frame.pebble)
    and shows_picture(tab, "{stage} .window", studio.photograph_window(look.light, 128))
}

test "in every round, each stage draws its own pebble, before the answer and after it" {
  set_time_limit(300s)
  var tray = Tray(7, lineup: each(Lineup.usual, :unusual)), opened = studio.open()
  tab = open_tray(tray)

  // This keeps the pebbles in the pose of a still.
  tab.set_reduced_motion(true)
  tab.reload()
  for step in whole_game {
    round = next_round_of(tray)
    wait(600ms)
    expect is_drawn(tab, edit opened, reference, round.reference, round.target)
    expect is_drawn(tab, edit opened, yours, round.yours, round.start.step)

    answer(tab, step)
    wait(600ms)
    expect is_drawn(tab, edit opened, reference, round.reference, round.target)
    expect is_drawn(tab, edit opened, yours, round.reference, step)

    tab.press("enter")
    tray = answered(tray, [step])
  }
}

test "nothing of one round's looks lingers into the next" {
  set_time_limit(120s)
  tab = open_after([16])
  answer(tab, 11)
  tab.click("On to round 3")

  // This is the control, at its matching step. The key stops the opening spin.
  tab.type(tumbler, "10")
  tab.press("d")
  wait(600ms)
  expect colors_of(tab, "Your pebble") == colors_of(tab, "Reference")
}

test "a disguise melts away, and doesn't just vanish" {
  set_time_limit(120s)
  tab = open_after([16, 11, 10, 7])
  tab.type(tumbler, "12")
  tab.press("d")
  wait(1s)
  dark = colors_of(tab, "Your pebble")[7]
  tab.click("They match")
  wait(300ms)
  midway = colors_of(tab, "Your pebble")[7]
  let_pebbles_settle()
  expect dark.r < midway.r < colors_of(tab, "Your pebble")[7].r - 5
}

fn drawn_size(tab: BrowserTab, stage: Str) -> Int {
  tab.attribute(css("{stage} .pebble"), "width")?.to_int() else panic("it has been drawn")
}

test "while they move, one pebble is never more than a notch coarser than the other" {
  set_time_limit(120s)
  tab = open_after([])
  tab.set_frame_rate(30)
  tab.reload()

  // A test's workers are so quick that the drafts grow to full size soon after this.
  for _ in 0..5 {
    wait(40ms)
    expect drawn_size(tab, yours) < full_size
    expect (drawn_size(tab, yours) - drawn_size(tab, reference)).abs() <= 16
  }
}

test "a pebble whose canvas is slow to come back says so, until it has" {
  set_time_limit(120s)
  tab = open_after([])
  wait(600ms)
  tab.fire_event(css("{reference} .pebble"), "contextlost")
  wait(2s)
  expect tab.texts(css(".stage [role=alert]")) == []
  wait(2s)
  expect tab.texts(css("{reference} [role=alert]"))
    == ["The pebble couldn't be drawn. Try reloading the page."]

  tab.fire_event(css("{reference} .pebble"), "contextrestored")
  expect tab.texts(css(".stage [role=alert]")) == []
}

test "after the reveal, the two drawings are identical at the matching step and not beside it" {
  set_time_limit(120s)
  tab = open_after([])
  tab.type(tumbler, "16")
  let_pebbles_settle()
  to_match = colors_of(tab, "Reference")
  expect to_match[7].r > to_match[7].g + 20 and to_match[7].a == 255
  expect colors_of(tab, "Your pebble") != to_match

  tab.click("They match")
  let_pebbles_settle()
  expect colors_of(tab, "Your pebble") == to_match

  tab.click("Advance")
  let_pebbles_settle()
  expect colors_of(tab, "Your pebble") != to_match and colors_of(tab, "Reference") == to_match
  expect brief(tab)[1] == "An exact match"
}

test "with reduced motion, the reveal is immediate, for the window's picture too" {
  set_time_limit(120s)
  tab = open_after([])
  tab.set_reduced_motion(true)
  tab.reload()
  wait(500ms)
  (left, right) = (css(".stage:nth-child(1) .window"), css(".stage:nth-child(2) .window"))
  expect tab.color_at(left, 20.0, 10.0) != tab.color_at(right, 20.0, 10.0)

  answer(tab, 16)
  wait(600ms)
  expect tab.color_at(left, 20.0, 10.0) == tab.color_at(right, 20.0, 10.0)
  expect colors_of(tab, "Your pebble") == colors_of(tab, "Reference")
}

test "each table is lit by its own window" {
  set_time_limit(120s)
  tab = open_after([])
  wait(500ms)
  noon = tab.color_at(css(".stage:nth-child(1) .tabletop"), 80.0, 80.0)
  skylight = tab.color_at(css(".stage:nth-child(2) .tabletop"), 80.0, 80.0)
  expect noon.r > noon.b and skylight.r < skylight.b
}
