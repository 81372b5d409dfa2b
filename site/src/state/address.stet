// Opens the tray that a link in the page's address names.
import browser
import widgets/toasts
import ../rules/links
import ../rules/plan { Lineup }
import ./new_tray

// Going to a link declines any open question. "hashchange" comes after that, so ours is spared.
pub fn watch() {
  loop {
    if links.ending_of(window.location.href) is :tray(..) { await wait_for_saves() }

    // A page can't change its address's user name or password, and `location.href` leaves them out.
    follow(document.url)
    await Window.wait_for(["hashchange"])
  }
}

// Answers that a crash took are put back a moment after the page opens, and a link mustn't take the
// tray for an empty one meanwhile. A read of any file waits for that, as test/crash.mjs checks.
fn wait_for_saves() { _ = await Storage.get_file("none") }

fn follow(address: Str) {
  match links.ending_of(address) {
    :tray(seed, lineup) => open_tray(seed, lineup)
    :not_a_tray => toasts.show("That link isn't a tray.", kind: :error)
    :other => return
  }

  window.history.replace_state(window.history.state, "", address.cut('#').0)
}

action open_tray(seed: u32, lineup: Lineup) {
  restart if running

  await new_tray.start_linked(seed, lineup)
}
