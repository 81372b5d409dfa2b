// Starts a new tray, once the player has agreed to give up the current one.
import widgets/dialog
import ../rules/plan { Lineup }
import ../rules/tray { Tray }
import ./filing { Fate }
import ./game

pub fn start(lineup: Lineup) {
  unwanted = game.results
  if await agrees_to_give_up(unwanted) {
    game.replace_tray(unwanted, Tray(filing.new_seed(), lineup: lineup))
  }
}

pub fn start_linked(seed: u32, lineup: Lineup) {
  // A link may wake a tab that hasn't yet heard what the others have saved.
  game.read_tray_again()

  unwanted = game.results
  if unwanted.attempts.is_empty() or await agrees_to_give_up(unwanted) {
    // A link saves over an unreadable tray as the page opens, and the player still has to be told.
    game.saved.hold_notice()
    game.replace_tray(unwanted, filing.fresh_tray(seed, lineup))
  }
}

// The question is asked afresh if another tab makes its words untrue.
fn agrees_to_give_up(unwanted: Tray) -> Bool {
  loop {
    // There may be room by now for results that couldn't be saved, and then they need no warning.
    filing.file_or_retry_save(unwanted)
    fate = filing.fate_of(unwanted)
    answer: Bool? = await race(
      () => some(await ask(fate)),
      () => {
        while filing.fate_of(unwanted) == fate { await Window.wait_for(["storage"]) }
        none
      },
    )

    if answer is some(agrees) { return agrees }
  }
}

fn ask(fate: Fate) -> Bool {
  detail = match fate {
    :kept => "This one's results stay in your notebook."
    :unsaved => "This one's results couldn't be saved, and may be lost."
    :dropped => "A new tray replaces this one and its results."
  }

  await dialog.confirm("Start a new tray?", detail: detail, accept: "Start a new tray")
}
