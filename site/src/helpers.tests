// Shared by the tests: first the trays that imagined players fill, and then steps in a tab.
import json
import random { Rng }
import test_tabs { BrowserTab, TestColor, css, open_blank_tab, wait }
import ./render/picture { Picture }
import ./rules/notebook { Notebook }
import ./rules/plan { Lineup }
import ./rules/polish { Step }
import ./rules/rounds { Attempt, Round, Suspect }
import ./rules/tray { Tray }

// Most tests play the usual tray of seed 7. Its rounds and their matching steps are:
//     1  mixed, 16                      7  bumps on the reference, 8
//     2  mixed, 11                      8  darkness on the reference, 10
//     3  control, 10                    9  cloud on yours, 15
//     4  bumps on yours, 7             10  retrial on the reference, 7
//     5  darkness on yours, 12         11  retrial on yours, 7
//     6  cloud on the reference, 16    12  mixed, 7
pub const exact_game = [16, 11, 10, 7, 12, 16, 8, 10, 15, 7, 7, 7]

// These miss by 0, +3, -1, +1, -4, -2, +1, +3, +3, +2, -3 and 0.
pub const whole_game = [16, 14, 9, 8, 8, 14, 9, 13, 18, 9, 4, 7]

pub fn answered(take tray: Tray, answers: [Int]) -> Tray {
  for answer in answers { tray.record(Attempt { round: next_round_of(tray), answer }) }
  tray
}

pub fn next_round_of(tray: Tray) -> Round { tray.next_round() else panic("the tray is full") }

// Plays a tray to its end. `player` is given each round and its position, and returns the answer.
pub fn finished(take tray: Tray, player: fn(Round, Int) -> Int) -> Tray {
  while tray.next_round() is some(round) {
    tray.record(Attempt { round, answer: player(round, tray.attempts.size) })
  }

  tray
}

pub fn exact_tray(seed: Int) -> Tray { finished(Tray(u32(seed)), (round, _) => round.target) }

// A full tray that's exact but for one suspect's two pairs, which have these gaps.
pub fn pulled_tray(seed: Int, suspect: Suspect, gaps: [Int], lineup: Lineup = :usual) -> Tray {
  finished(Tray(u32(seed), lineup: lineup), (round, position) => {
    gap = gaps[if position < 9 { 0 } else { 1 }]
    miss = match round.kind {
      :trial(tried, :reference) if tried == suspect => gap - gap / 2
      :trial(tried, :yours) if tried == suspect => -gap / 2
      else => 0
    }

    round.target + miss
  })
}

// A full tray that's exact but for the answer `slip` at one position.
pub fn slipped_tray(seed: Int, lineup: Lineup, slipped_at: Int, slip: Step) -> Tray {
  finished(Tray(u32(seed), lineup: lineup), (round, position) => {
    if position == slipped_at { slip } else { round.target }
  })
}

// This player is off at random by about `spread` steps, and takes the first suspect for `bias`.
pub fn noisy_tray(edit rng: Rng, seed: Int, lineup: Lineup, spread: F64, bias: F64 = 0.0) -> Tray {
  finished(Tray(u32(seed), lineup: lineup), (round, _) => {
    lean = match round.kind {
      :trial(suspect, :reference) if suspect == lineup.suspects[0] => bias
      :trial(suspect, :yours) if suspect == lineup.suspects[0] => -bias
      else => 0.0
    }

    miss = (lean + spread * rng.normal()).round().to_int() else panic("it's finite")
    polish.nearest_step(round.target + miss)
  })
}

pub fn notebook_of(trays: [Tray]) -> Notebook {
  var book = Notebook()
  for tray in trays { book.file(tray) }
  book
}

pub const tumbler = "Time in the tumbler"
pub const question = "Start a new tray?"
pub const lost_notebook = "Your notebook couldn't be read, so this is a new one."
pub const lost_tray = "Your saved tray couldn't be read, so this is a new one."

// Opens the usual tray of seed 7, with its first rounds already answered.
pub fn open_after(answers: [Int]) -> BrowserTab { open_tray(answered(Tray(7), answers)) }

pub fn open_tray(saved: Tray) -> BrowserTab {
  tab = open_blank_tab()
  tab.set_frame_rate(4)

  // A test can only reach this area once the page is open.
  tab.visit("/")
  tab.store(:unsent, "tray", json.encode(saved), is_heard: false)
  tab.reload()
  tab
}

pub fn open_link(ending: Str, browser: Str = "tab") -> BrowserTab {
  tab = open_blank_tab(browser: browser)
  tab.set_frame_rate(4)
  tab.visit("/{ending}")
  tab
}

// Goes to the link in the same tab, or opens it in a new one.
pub fn follow_link(tab: BrowserTab, ending: Str) -> BrowserTab {
  if each(false, true) { return open_link(ending) }
  tab.visit("/{ending}")
  tab
}

// Opens the page on a saved tray, with other trays already in the notebook.
pub fn open_with_notebook(filed: [Tray], current: Tray) -> BrowserTab {
  tab = open_tray(Tray(7))
  tab.store(:unsent, "notebook", json.encode(notebook_of(filed)), is_heard: false)
  tab.store(:unsent, "tray", json.encode(current), is_heard: false)
  tab.reload()
  tab
}

// Opens the notebook for long enough to read these parts of it.
pub fn read_notebook(tab: BrowserTab, selector: Str) -> List<Text> {
  tab.click("Notebook")
  texts = tab.texts(css(".notebook {selector}"))
  tab.click("Close")
  texts
}

pub fn tray_numbers(tab: BrowserTab) -> List<Text> { read_notebook(tab, "tbody td:first-child") }

pub fn answer(tab: BrowserTab, step: Int) {
  tab.type(tumbler, "{step}")
  tab.click("They match")
}

// Gives these answers, and goes on from each.
pub fn play(tab: BrowserTab, answers: [Int]) {
  for step in answers {
    answer(tab, step)
    tab.click(css(".controls > button"))
  }
}

pub fn outcomes(tab: BrowserTab) -> List<Text> { tab.texts(css(".tray strong")) }

pub fn brief(tab: BrowserTab) -> List<Text> { tab.texts(css(".brief > *")) }

// Samples a pebble along a diagonal that runs through the noon window's highlight.
pub fn colors_of(tab: BrowserTab, name: Str) -> List<TestColor> {
  canvas = css("canvas[aria-label='{name}']")
  List.filled_by(8, i => tab.color_at(canvas, 110.0 + 14.0 * F64(i), 95.0 + 14.0 * F64(i)))
}

pub fn let_pebbles_settle() { wait(5s) }

// Whether a canvas has this picture's colors, at nine points around its middle.
pub fn shows_picture(tab: BrowserTab, selector: Str, picture: Picture) -> Bool {
  box = tab.bounding_box(css(selector))
  for i in 0..9 {
    (x, y) = (picture.width * (3 + i % 3) / 8, picture.height * (5 + 2 * (i / 3)) / 16)
    seen = tab.color_at(
      css(selector),
      (F64(x) + 0.5) * box.width / F64(picture.width),
      (F64(y) + 0.5) * box.height / F64(picture.height),
    )

    at = 4 * (y * picture.width + x)
    if [seen.r, seen.g, seen.b] != picture.bytes[at..at + 3].map(byte => Int(byte)) { return false }
  }

  true
}
