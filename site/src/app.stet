// A game of matching the gloss of two pebbles, which shows what the player mistakes for shine.
import site
import ./state/game
import ./views/findings { Findings }
import ./views/wells { Wells }
import ./views/workbench { Workbench }

const config = site.Config { base: "./", wasm: ["site/src/render/studio"] }

view Page() {
  <main class="dark">
    <header class="masthead">
      <h1>"How " <em>"Polished"</em> " Is That Pebble?"</h1>
    </header>
    if game.shown is some(shown) { <Workbench shown={shown}/> }
    <Wells/>
    <Findings results={game.results}/>
  </main>
}
