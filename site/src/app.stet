// A game of matching the gloss of two pebbles, which shows what the player mistakes for shine.
import icons { Icon }
import site
import widgets/dialog
import widgets/toasts
import ./state/address
import ./state/filing
import ./state/game
import ./state/keys
import ./state/loss_notice { StandIn }
import ./state/new_tray
import ./state/seeds { RandomSeeds, Seeds }
import ./views/findings { Findings }
import ./views/help { HelpButton }
import ./views/notebook { NotebookButton }
import ./views/report { Report }
import ./views/wells { Wells }
import ./views/workbench { Workbench }

const config = site.Config { base: "./", wasm: ["site/src/render/studio"] }

with Seeds = RandomSeeds {}

view Page() {
  task open_links { await address.watch() }

  <main class="dark" on.keydown={keys.press_on_page(event)}>
    <header class="masthead">
      <h1>"How " <em>"Polished"</em> " Is That Pebble?"</h1>
      <NotebookButton/>
      <HelpButton/>
      <button
        class="ghost"
        aria-label="Start over"
        disabled={game.results.attempts.is_empty()}
        on.click={await new_tray.start(game.results.lineup)}
      >
        <Icon name={icons.rotate_ccw}/><span class="wide-only">"Start over"</span>
      </button>
    </header>
    if game.saved.stand_in is not none or filing.stand_in is not none {
      <div class="alert warning" role="alert">
        <LostSave name="saved tray" stand_in={game.saved.stand_in}/>
        <LostSave name="notebook" stand_in={filing.stand_in}/>
      </div>
    }
    if game.shown is some(shown) {
      <Workbench shown={shown}/>
    } else {
      <Report results={game.results}/>
    }
    <Wells/>
    <Findings results={game.results}/>
    <dialog.ConfirmDialog/>
    <toasts.ToastList/>
  </main>
}

view LostSave(name: Str, stand_in: StandIn?) {
  noun = stand_in?.noun else return

  <p>"Your {name} couldn't be read, so this is {noun}."</p>
}
