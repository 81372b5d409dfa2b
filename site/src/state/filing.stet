// The saved notebook. It has a slot of its own, so that it and the tray can't spoil each other.
import json
import storage
import widgets/dialog
import widgets/toasts
import ../rules/notebook { Notebook }
import ../rules/plan { Lineup }
import ../rules/tray { Tray }
import ./loss_notice { loss_notice }
import ./seeds { Seeds }

const save_key = "notebook"

live saved = storage.slot(save_key, Notebook(), area: :unsent)
pub live book = @saved.value
pub live tallies = @book.tallies()

// A page that has already read the notebook keeps its copy if the save is spoiled.
live is_lost = @saved.is_unreadable and @saved.found is none
live notice = loss_notice(if @is_lost { :new_one } else { none })
pub live stand_in = @notice.stand_in

// Files a full tray that's new to the notebook. With any other tray, this still saves the notebook
// if its last save failed.
pub fn file_or_retry_save(tray: Tray) {
  if not @book.is_missing(tray) and not @saved.has_failed { return }

  // A full tray goes into a new notebook as the page opens, and the player still has to be told.
  @notice.hold()
  @saved.change(it => it.file(tray))
}

// What would become of a tray's results if it were replaced. They're `dropped` if it's unfinished,
// or if the notebook has let it go.
pub type Fate = kept | unsaved | dropped

// The page's copy of the notebook may have trays that the browser hasn't stored, so this reads what
// a reload would.
pub fn fate_of(tray: Tray) -> Fate {
  @saved.read_again()
  if not @book.trays.has(tray) and not @book.is_missing(tray) { return :dropped }
  if stored_book() is some(stored) and stored.trays.has(tray) { :kept } else { :unsaved }
}

fn stored_book() -> Notebook? {
  json.try_decode<Notebook>(try Storage.get(:unsent, save_key))
}

// This is a random seed that hasn't been filed.
pub fn new_seed() -> u32 { @book.unused_id(Seeds.draw()) }

// This goes by the newest save, since another tab may have just filed a tray with the same seed.
pub fn fresh_tray(seed: u32, lineup: Lineup) -> Tray {
  @saved.read_again()
  @book.fresh_tray(seed, lineup)
}

// Once the player has played on, an unreadable notebook is saved over, and its message goes.
pub fn accept_loss() {
  @notice.release()
  @saved.read_again()
  if not @saved.is_unreadable { return }

  // A slot doesn't write a value that hasn't changed, so this does what its next save would.
  _ = Storage.set(:unsent, "{save_key}.unread", Storage.get(:unsent, save_key))
  _ = Storage.set(:unsent, save_key, json.encode(@book))
}

pub fn clear() {
  seen = @book
  is_sure = await dialog.confirm(
    "Clear your notebook?",
    detail: "Its trays and verdicts will be gone for good. The tray that you have open stays.",
    accept: "Clear it",
    is_destructive: true,
  )

  if is_sure and not @saved.change(it => it.clear(seen)) {
    toasts.show("Another tab has filed a tray, so nothing was cleared.")
  }
}
