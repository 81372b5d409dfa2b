// The studio's small pictures, which are each taken once.
import browser
import worker
import ../render/studio
import ../rules/looks { Light, Look }
import ../rules/polish { Step }
import ./easel { easel }

pub view WindowPicture(light: Light) {
  live stand = easel()

  fn paint(canvas: HTMLCanvasElement, wanted: Light) {
    @stand.hold(canvas)
    picture = await worker.run(() => studio.photograph_window(wanted, 128)) else return
    @stand.show(picture)
  }

  <canvas
    class="window"
    key={light}
    aria-hidden="true"
    on.mount={await paint(element, light)}
  ></canvas>
}

pub view Thumbnail(look: Look, step: Step) {
  live stand = easel()

  fn paint(canvas: HTMLCanvasElement, wanted: studio.Scene) {
    @stand.hold(canvas)
    picture = await worker.run(() => {
      var opened = studio.open()
      studio.photograph(edit opened, wanted, 280).pebble
    }) else return

    @stand.show(picture)
  }

  <canvas
    class="thumbnail"
    key={(look, step)}
    aria-hidden="true"
    on.mount={await paint(element, studio.still(look, step))}
  ></canvas>
}
