// The game in progress: the saved tray, and what's on the bench.
import json
import storage
import widgets/dialog
import widgets/toasts
import ../rules/bench { Bench }
import ../rules/looks { Factor }
import ../rules/plan { Lineup }
import ../rules/tray { Tray }
import ./filing { Fate }
import ./loss_notice { StandIn, loss_notice }
import ./seeds { Seeds }

fn new_seed() -> u32 { filing.book.unused_id(Seeds.draw()) }

// Earlier versions of the page saved the tray here.
var older_save = Storage.get(:local, "tray")

fn older_tray() -> Tray? { json.try_decode<Tray>(try @older_save) }

var first_tray = older_tray() else Tray(new_seed())

// This area is the one that outlasts a crash of the browser.
live saved = storage.slot("tray", @first_tray, area: :unsent, on.outside_change: follow_tray())
pub live results = @saved.value

live notice = loss_notice(find_stand_in())
pub live stand_in = @notice.stand_in

fn find_stand_in() -> StandIn? {
  if @saved.found is not none { return none }
  if older_tray() is not none {
    return if @saved.is_unreadable { :earlier_one } else { none }
  }

  if @saved.is_unreadable or @older_save is not none { :new_one } else { none }
}

// `unanswered` is none until the player touches the next round. While an answer is being shown, it
// waits behind `revealed`.
var unanswered: Bench? = none
var revealed: Bench? = none

live untouched = @results.next_round().map(round => Bench(round))

// This is none once the tray is full and its last answer has been put away.
pub live shown: Bench? = @revealed else @unanswered else @untouched

// The place in the tray of the round that's shown.
pub live position = position_of_revealed() else @results.attempts.size

fn position_of_revealed() -> Size? { @results.attempts.find(try @revealed?.attempt()) }

task file_opening_tray { filing.file_or_retry_save(@results) }

// Files the tray if it's full, and drops whatever no longer belongs to it. Another tab may have
// changed it.
fn follow_tray() {
  filing.file_or_retry_save(@results)
  if not @results.attempts.is_empty() { @notice.release() }
  if @unanswered?.round != @results.next_round() { @unanswered = none }
  if position_of_revealed() is none { @revealed = none }
}

pub fn tumble_to(step: Int) {
  var changed = @shown else return
  changed.tumble_to(step)
  if changed.answer is none { @unanswered = changed } else { @revealed = changed }
}

pub fn tumble_by(steps: Int) {
  if @shown is some(shown) { tumble_to(shown.yours.step + steps) }
}

fn call_match() {
  var changed = @shown else return
  attempt = changed.call_match() else return
  @saved.change(it => it.record(attempt))
  @revealed = changed
  filing.accept_loss()
  follow_tray()
}

pub fn toggle(factor: Factor) {
  if edit @revealed is some(revealed) { revealed.toggle(factor) }
}

pub fn move_on() {
  @revealed = none
  if not @results.is_full() { Window.focus("tumbler") }
}

pub fn proceed() {
  if @revealed is none { call_match() } else { move_on() }
}

pub fn review(position: Int) { @revealed = Bench.revealing(@results.attempts[position]) }

pub fn start_tray(lineup: Lineup) {
  unwanted = @results
  if await agrees_to_give_up(unwanted) { replace_tray(unwanted, Tray(new_seed(), lineup: lineup)) }
}

pub fn start_linked_tray(seed: u32, lineup: Lineup) {
  // A link may wake a tab that hasn't yet heard what the others have saved.
  @saved.read_again()
  follow_tray()

  unwanted = @results
  if unwanted.attempts.is_empty() or await agrees_to_give_up(unwanted) {
    @notice.hold()
    replace_tray(unwanted, filing.fresh_tray(seed, lineup))
  }
}

// The question is asked afresh if another tab makes its words untrue.
fn agrees_to_give_up(unwanted: Tray) -> Bool {
  loop {
    // There may be room by now for results that couldn't be saved, and then they need no warning.
    filing.file_or_retry_save(unwanted)
    fate = filing.fate_of(unwanted)
    answer: Bool? = await race(
      () => some(await ask(fate)),
      () => {
        while filing.fate_of(unwanted) == fate { await Window.wait_for(["storage"]) }
        none
      },
    )

    if answer is some(agrees) { return agrees }
  }
}

fn ask(fate: Fate) -> Bool {
  detail = match fate {
    :kept => "This one's results stay in your notebook."
    :unsaved => "This one's results couldn't be saved, and may be lost."
    :dropped => "A new tray replaces this one and its results."
  }

  await dialog.confirm("Start a new tray?", detail: detail, accept: "Start a new tray")
}

fn replace_tray(unwanted: Tray, fresh: Tray) {
  if @saved.change(it => it.replace(unwanted, fresh)) {
    // A link may bring the very round that's on the bench.
    @unanswered = none
  } else {
    toasts.show("Another tab has changed the tray, so it's been kept.")
  }

  follow_tray()
}
