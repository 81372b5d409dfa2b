// Puts the studio's pictures on canvases.
import browser
import worker
import ../render/picture { Picture }
import ../render/studio
import ../rules/looks { Light, Look }
import ../rules/polish { Step }

// The canvas takes the picture's size in pixels, and the style sheet stretches it to fit.
pub fn show(canvas: HTMLCanvasElement, picture: Picture) {
  if canvas.width != picture.width { canvas.width = picture.width }
  if canvas.height != picture.height { canvas.height = picture.height }
  pen = canvas.get_context("2d") else return
  pen.put_image_data(ImageData(Uint8ClampedArray(picture.bytes), picture.width), 0, 0)
}

fn paint_window(canvas: HTMLCanvasElement, light: Light) {
  picture = await worker.run(() => studio.photograph_window(light, 128)) else return
  show(canvas, picture)
}

pub view WindowPicture(light: Light) {
  <canvas
    class="window"
    key={light}
    aria-hidden="true"
    on.mount={await paint_window(element, light)}
  ></canvas>
}

fn paint_thumbnail(canvas: HTMLCanvasElement, look: Look, step: Step) {
  picture = await worker.run(() => {
    var opened = studio.open()
    studio.photograph(edit opened, studio.still(look, step), 280).pebble
  }) else return

  show(canvas, picture)
}

pub view Thumbnail(look: Look, step: Step) {
  <canvas
    class="thumbnail"
    key={(look, step)}
    aria-hidden="true"
    on.mount={await paint_thumbnail(element, look, step)}
  ></canvas>
}
