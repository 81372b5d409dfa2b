// The saved notebook. It has a slot of its own, so that it and the tray can't spoil each other.
import storage
import widgets/dialog
import widgets/toasts
import ../rules/notebook { Notebook }
import ../rules/tray { Tray }

live saved = storage.slot("notebook", Notebook(), area: :unsent)
pub live book = @saved.value
pub live tallies = @book.tallies()

// The game calls this at each change to the tray, so a save that failed is tried again then.
pub fn file(tray: Tray) {
  if @book.is_missing(tray) or @saved.has_failed { @saved.change(it => it.file(tray)) }
}

pub fn clear() {
  seen = @book
  is_sure = await dialog.confirm(
    "Clear your notebook?",
    detail: "Its trays and verdicts will be gone for good. The tray that you have open stays.",
    accept: "Clear it",
    is_destructive: true,
  )

  if is_sure and not @saved.change(it => it.clear(seen)) {
    toasts.show("Another tab has filed a tray, so nothing was cleared.")
  }
}
