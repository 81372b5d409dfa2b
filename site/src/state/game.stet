// Runs the bench, where the current tray's rounds are played and looked over.
import widgets/toasts
import ../rules/bench { Bench }
import ../rules/looks { Factor }
import ../rules/tray { Tray }
import ./filing
import ./saved_tray { saved_tray }

pub live saved = saved_tray(on.outside_change: follow_tray())
pub live results = @saved.value

// `unanswered` is none until the player touches the next round. While an answer is being shown, it
// waits behind `revealed`.
var unanswered: Bench? = none
var revealed: Bench? = none

live untouched = @results.next_round().map(round => Bench(round))

// This is none once the tray is full and its last answer has been put away.
pub live shown: Bench? = @revealed else @unanswered else @untouched

// The place in the tray of the round that's shown.
pub live position = position_of_revealed() else @results.attempts.size

fn position_of_revealed() -> Size? { @results.attempts.find(try @revealed?.attempt()) }

task file_opening_tray { filing.file_or_retry_save(@results) }

// The notebook and the bench keep up with each change to the tray, whichever tab made it.
fn follow_tray() {
  filing.file_or_retry_save(@results)
  drop_stale_rounds()
}

fn drop_stale_rounds() {
  if @unanswered?.round != @results.next_round() { @unanswered = none }
  if position_of_revealed() is none { @revealed = none }
}

pub fn tumble_to(step: Int) {
  var changed = @shown else return
  changed.tumble_to(step)
  if changed.answer is none { @unanswered = changed } else { @revealed = changed }
}

pub fn tumble_by(steps: Int) {
  if @shown is some(shown) { tumble_to(shown.yours.step + steps) }
}

fn call_match() {
  var changed = @shown else return
  attempt = changed.call_match() else return
  @saved.record(attempt)
  @revealed = changed
  filing.accept_loss()
  follow_tray()
}

pub fn toggle(factor: Factor) {
  if edit @revealed is some(revealed) { revealed.toggle(factor) }
}

pub fn move_on() {
  @revealed = none
  if not @results.is_full() { Window.focus("tumbler") }
}

pub fn proceed() {
  if @revealed is none { call_match() } else { move_on() }
}

pub fn review(position: Int) { @revealed = Bench.revealing(@results.attempts[position]) }

pub fn read_tray_again() {
  @saved.read_again()
  follow_tray()
}

pub fn replace_tray(unwanted: Tray, fresh: Tray) {
  if @saved.replace(unwanted, fresh) {
    // A link may bring the very round that's on the bench.
    @unanswered = none
  } else {
    toasts.show("Another tab has changed the tray, so it's been kept.")
  }

  follow_tray()
}
