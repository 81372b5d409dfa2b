// One pebble on its table. Each stage has a worker of its own, so two can be drawn at once.
import browser
import shading { smoothstep }
import worker
import ../render/studio { Scene, Studio }
import ../rules/bench { Pebble }
import ../rules/morph { Morph }
import ../rules/polish { Step }
import ../rules/rounds { Round }
import ../state/frames
import ../state/turntable
import ./easel { easel }
import ./pictures { WindowPicture }

// A moving pebble is drawn as large as the device can manage at 30 to 40 frames a second, and then
// again at full size once it has come to rest.
const full_size = 880
const smallest_draft = 320
const settling_time = 150ms

// The stages share this, since a coarser picture on one of them would look like less polish.
var draft_size: Size = 400

fn next_draft_size(size: Size, took: Duration) -> Size {
  change = if took > 33ms { -16 } else if took < 24ms { 16 } else { 0 }
  (size + change).clamp(smallest_draft, full_size)
}

pub view Stage(name: Str, round: Round, pebble: Pebble, labeled_step: Step?) {
  var lacks_worker = false
  var change = Morph(pebble.look)
  var last_round = round

  live pebble_easel = easel()
  live table_easel = easel()
  live scene = Scene {
    look: @change.look,
    former: @change.former,
    lingering: smoothstep(0, 1, @change.remaining),
    step: pebble.step,
    pose: turntable.pose,
  }

  // Within a round the pebble melts into each new look, but another round brings another pebble.
  task follow_look {
    restart on round, pebble.look

    if round != @last_round or frames.prefers_stillness() { @change = Morph(pebble.look) }
    @last_round = round
    var ticker = await frames.start()
    while not @change.has_reached(pebble.look) {
      seconds = await ticker.next()
      @change.advance(pebble.look, seconds)
    }
  }

  fn paint(edit kept: worker.Kept<Studio>, wanted: Scene, size: Size) {
    frame = await kept.run((edit opened) => studio.photograph(edit opened, wanted, size))
    @pebble_easel.show(frame.pebble)
    @table_easel.show(frame.tabletop)
  }

  fn keep_painted(canvas: HTMLCanvasElement) {
    @pebble_easel.hold(canvas)
    var kept = await worker.keep(() => studio.open()) else {
      @lacks_worker = true
      return
    }

    loop {
      (wanted, started) = (@scene, Clock.monotonic())
      await paint(edit kept, wanted, @draft_size)
      @draft_size = next_draft_size(@draft_size, Clock.monotonic() - started)
      while @scene == wanted and Clock.monotonic() - started < settling_time {
        _ = await Window.next_frame()
      }

      if @scene == wanted { await paint(edit kept, wanted, full_size) }
      await until @scene != wanted
    }
  }

  <figure class="stage">
    <div
      class="scene"
      on.pointerdown={turntable.grab(event)}
      on.pointermove={turntable.drag(event)}
      on.pointerup={turntable.release(event)}
      on.pointercancel={turntable.cancel(event)}
    >
      <canvas class="tabletop" aria-hidden="true" on.mount={@table_easel.hold(element)}></canvas>
      <canvas
        class="pebble"
        role="img"
        aria-label={name}
        on.mount={await keep_painted(element)}
      ></canvas>
      if @lacks_worker or @pebble_easel.has_failed {
        <p role="alert">"The pebble couldn't be drawn. Try reloading the page."</p>
      }
    </div>
    <figcaption>
      <strong>{name}</strong>
      <span class="step">
        if labeled_step is some(step) { "Step {step}" } else { "Step ?" }
      </span>
      <span class="look">{pebble.look.description()}</span>
      <WindowPicture light={pebble.look.light}/>
    </figcaption>
  </figure>
}

expect [5ms, 30ms, 40ms].map(took => next_draft_size(400, took)) == [416, 400, 384]
expect next_draft_size(smallest_draft, 1s) == smallest_draft
