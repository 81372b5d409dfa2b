import test_tabs { css, open_blank_tab, open_tab }
import ../helpers { answer, answered, brief, lost_tray, open_after }

with test_tabs

test "a reload after an answer goes on to the next round" {
  tab = open_tab("/")
  answer(tab, 9)
  tab.reload()
  expect brief(tab)[0] == "Round 2 of 12"
}

test "a tray that an earlier version saved goes on, and doesn't come back once it's replaced" {
  tab = open_blank_tab()
  tab.store(:local, "tray", json.encode(answered(Tray(7), [16, 14])))
  tab.visit("/")
  answer(tab, 9)
  tab.reload()
  expect tab.texts(css(".tray strong")) == ["Exact", "3 over", "1 early"]

  tab.click("Start over")
  tab.click("Start a new tray")
  tab.reload()
  expect tab.count(css(".tray strong")) == 0
}

test "the game goes on when nothing can be saved" {
  tab = open_after([])
  tab.set_storage_full(true)
  answer(tab, 16)
  tab.click("On to round 2")
  answer(tab, 12)
  expect brief(tab)[..2] == ["Round 2 of 12", "Overpolished by 1 step"]

  tab.click("Start over")
  tab.click("Start a new tray")
  expect brief(tab)[0] == "Round 1 of 12"
}

test "a save that can't be read gives a fresh tray, and the page says so" {
  tab = open_after([16])
  tab.store(:unsent, "tray", "gravel")
  tab.reload()
  expect brief(tab)[0] == "Round 1 of 12" and tab.is_visible(lost_tray)

  answer(tab, 9)
  tab.reload()
  expect brief(tab)[0] == "Round 2 of 12" and not tab.is_visible(lost_tray)
  expect not open_tab("/", browser: "first visit").is_visible(lost_tray)
}

type Save = missing | readable | damaged(Text)

fn any_save() -> Save {
  whole = json.encode(answered(Tray(7), [16]))
  each(
    Save.missing,
    :readable,
    :damaged(""),
    :damaged(whole.first_bytes(whole.size - 1)),
    :damaged(whole.replace(`"answer":16`, `"answer":21`)),
  )
}

fn Save.text(self, answers: [Int]) -> Text? {
  match self {
    :missing => none
    :readable => json.encode(answered(Tray(7), answers))
    :damaged(text) => text
  }
}

// Earlier versions saved the tray in :local, and it's still there after this one has saved.
test "the page opens the newest tray that it can read, and says if a newer one was lost" {
  (newer, older) = (any_save(), any_save())
  tab = open_tab("/")
  tab.store(:unsent, "tray", newer.text([16, 11]), is_heard: false)
  tab.store(:local, "tray", older.text([16]), is_heard: false)
  tab.reload()

  (kept, notices): (Int, List<Text>) = match (newer, older) {
    (:readable, _) => (2, [])
    (:missing, :readable) => (1, [])
    (:missing, :missing) => (0, [])
    (_, :readable) => (1, ["Your saved tray couldn't be read, so this is an earlier one."])
    else => (0, [lost_tray])
  }

  expect tab.count(css(".tray strong")) == kept and tab.texts(css(".alert")) == notices
  answer(tab, 9)
  expect tab.count(css(".alert")) == 0
  tab.reload()
  expect tab.count(css(".tray strong")) == kept + 1 and tab.count(css(".alert")) == 0
}
