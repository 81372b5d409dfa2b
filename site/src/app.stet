import site
import ./rules/bench { Pebble }
import ./rules/polish { Step }
import ./rules/rounds { plain_look }
import ./views/stage { Stage }

const config = site.Config { base: "./", wasm: ["site/src/render/studio"] }

var step: Step = 10

view Page() {
  <main class="dark">
    <Stage name="Your pebble" pebble={Pebble { look: plain_look, step: @step }} shows_step={true}/>
    <input type="range" aria-label="Step" min="1" max="20" value={edit @step}/>
  </main>
}
