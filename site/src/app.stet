import browser
import site
import extra/space { Quat }
import ./render/studio { Scene }
import ./rules/polish { Step }
import ./rules/rounds { plain_look }

const config = site.Config { base: "./", wasm: ["site/src/render/studio"] }

var step: Step = 10

fn keep_painted(canvas: HTMLCanvasElement) {
  pen = canvas.get_context("2d") else return
  opened = studio.open()
  loop {
    scene = Scene { look: plain_look, former: plain_look, step: @step, pose: Quat.identity() }
    picture = studio.photograph(opened, scene, 600)
    pen.put_image_data(ImageData(Uint8ClampedArray(picture.bytes), 600), 0, 0)
    await until @step != scene.step
  }
}

view Page() {
  <canvas
    width="600"
    height="600"
    role="img"
    aria-label="A pebble"
    on.mount={await keep_painted(element)}
  ></canvas>
  <input type="range" aria-label="Step" min="1" max="20" value={edit @step}/>
}
