// The summary that takes the bench's place once the tray is full.
import browser
import icons { Icon }
import widgets/toasts
import ../rules/tray { Tray }
import ../state/filing
import ../state/new_tray
import ./conclusions

fn copy_summary(results: Tray) {
  if await Clipboard.write(conclusions.summary(results, filing.tallies, window.location.href)) {
    toasts.show("Your results are copied.", kind: :success)
  } else {
    toasts.show("This browser wouldn't copy them.", kind: :error)
  }
}

pub view Report(results: Tray) {
  <section class="report" aria-label="Your results">
    <span class="eyebrow">"Your tray is full"</span>
    <h2 tabindex="-1" autofocus>{conclusions.tray_headline(results.findings())}</h2>
    if conclusions.notebook_line(filing.tallies) is some(line) {
      <p class="from-notebook">{line}</p>
    }
    <dl>
      <div class="exact"><dt>"Exact matches"</dt><dd>"{results.exact_matches()}"</dd></div>
      <div class="over"><dt>"Overpolished"</dt><dd>"{results.overpolished()}"</dd></div>
      <div class="early"><dt>"Stopped early"</dt><dd>"{results.stopped_early()}"</dd></div>
      <div><dt>"Average miss, in steps"</dt><dd>"{results.average_miss().rounded()}"</dd></div>
    </dl>
    <div class="row">
      <button class="primary" on.click={await new_tray.start(results.lineup.next)}>
        "Try three other suspects"
      </button>
      <button on.click={await new_tray.start(results.lineup)}>"Try these suspects again"</button>
      <button on.click={await copy_summary(results)}>
        <Icon name={icons.clipboard}/>"Copy results"
      </button>
    </div>
    <p>
      "A few trials are a hint, and not a measurement. Pick any pebble in the tray for another look."
    </p>
  </section>
}
