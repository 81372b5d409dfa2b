import icons { Icon }
import widgets/dialog
import widgets/shortcuts
import ../rules/looks { Look }
import ../state/keys
import ./pictures { Thumbnail }

const sample_look = Look { shape: :smooth, color: :red, light: :noon }

pub view HelpButton() {
  var is_open = false

  <button class="ghost" aria-label="How to play" on.click={@is_open = true}>
    <Icon name={icons.book_open}/><span class="wide-only">"How to play"</span>
  </button>
  if @is_open { <Help on.close={@is_open = false}/> }
}

view Help(on.close) {
  <dialog.Dialog aria-labelledby="help-title" on.close={on.close()}>
    <div class="help">
      <h2 id="help-title" tabindex="-1" autofocus>"Judge by the window"</h2>
      <p>
        "A polished stone reflects the window with crisp edges, and a dull one smears it. A step means the very same surface on every pebble."
      </p>
      <div class="samples">
        for step in [1, 7, 13, 20] {
          <figure>
            <Thumbnail look={sample_look} step={step}/><figcaption>"Step {step}"</figcaption>
          </figure>
        }
      </div>
      <p>
        "Turn the pebbles, and run the tumbler until their finishes seem equal. Then both get the same shape, color and light. Most rounds change just one thing, so the tray can tell what fooled you."
      </p>
      <p>
        "One tray is only a hint, so each full one is filed in your " <strong>"Notebook"</strong>
        ", which adds up the newest 30. It takes four pairs of trials to judge a suspect, so try the same suspects again to learn what really fools you."
      </p>
      <p>
        "To compare scores with a friend, finish a tray and press " <strong>"Copy results"</strong>
        ". They end with a link that starts the same tray, and carries none of your answers."
      </p>
      <shortcuts.Sheet commands={keys.commands} class="wide-only"/>
      <button class="primary" on.click={on.close()}>"Back to the pebbles"</button>
    </div>
  </dialog.Dialog>
}
