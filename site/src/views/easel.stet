// Keeps a picture on a canvas. A browser wipes its canvases when its graphics restart, and gives
// them back blank, so the page draws only through an easel.
import browser
import ../render/picture { Picture }

// Chromium gives a canvas back in half a second, if it can.
const longest_restart = 3s

pub helper easel() {
  var canvas: HTMLCanvasElement? = none
  var image: ImageData? = none
  var is_restarting = false

  // Whether the canvas can't be drawn on, or has been gone for longer than a restart takes.
  pub var has_failed = false

  // Call this from the canvas's on.mount, so that the listeners last as long as it does.
  pub fn hold(element: HTMLCanvasElement) {
    @canvas = element
    @image = none
    element.on_contextlost(_ => @is_restarting = true)
    element.on_contextrestored(_ => restore())
  }

  pub fn show(picture: Picture) {
    @image = ImageData(Uint8ClampedArray(picture.bytes), picture.width)
    draw()
  }

  fn restore() {
    @is_restarting = false
    draw()
  }

  // The canvas takes the picture's size in pixels, and the style sheet stretches it to fit.
  fn draw() {
    (some(held), some(shown)) = (@canvas, @image) else return
    if held.width != shown.width { held.width = shown.width }
    if held.height != shown.height { held.height = shown.height }
    context = held.get_context("2d")
    if context is some(pen) { pen.put_image_data(shown, 0, 0) }
    if not @is_restarting { @has_failed = context is none }
  }

  task give_up {
    run while @is_restarting

    await sleep(longest_restart)
    @has_failed = true
  }
}
