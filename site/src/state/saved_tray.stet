// Keeps the current tray in the browser, and finds another if that save is missing or unreadable.
import json
import storage
import ../rules/rounds { Attempt }
import ../rules/tray { Tray }
import ./filing
import ./loss_notice { StandIn, loss_notice }

// `on.outside_change` runs when another tab's save arrives, or one that a crash had taken.
pub helper saved_tray(on.outside_change) {
  // Earlier versions of the page saved the tray here.
  var older_save = Storage.get(:local, "tray")
  var first_tray = older_tray() else Tray(filing.new_seed())

  // This area is the one that outlasts a crash of the browser.
  live slot = storage.slot("tray", @first_tray, area: :unsent, on.outside_change: hear_change())
  pub live value = @slot.value

  live notice = loss_notice(find_stand_in())
  pub live stand_in = @notice.stand_in

  fn older_tray() -> Tray? { json.try_decode<Tray>(try @older_save) }

  fn find_stand_in() -> StandIn? {
    if @slot.found is not none { return none }
    if older_tray() is not none {
      return if @slot.is_unreadable { :earlier_one } else { none }
    }

    if @slot.is_unreadable or @older_save is not none { :new_one } else { none }
  }

  pub fn record(attempt: Attempt) {
    @slot.change(it => it.record(attempt))
    release_notice_if_answered()
  }

  // Returns false if the saved tray is no longer `unwanted`.
  pub fn replace(unwanted: Tray, fresh: Tray) -> Bool {
    is_replaced = @slot.change(it => it.replace(unwanted, fresh))
    release_notice_if_answered()
    is_replaced
  }

  pub fn read_again() {
    @slot.read_again()
    release_notice_if_answered()
  }

  fn hear_change() {
    release_notice_if_answered()
    on.outside_change()
  }

  // Keeps any notice of an unreadable save up until the tray has an answer, from any tab.
  pub fn hold_notice() { @notice.hold() }

  fn release_notice_if_answered() {
    if not @value.attempts.is_empty() { @notice.release() }
  }
}
