// The keyboard's shortcuts.
import browser
import shading { vec2 }
import widgets/shortcuts { Command }
import ./game
import ./turntable

pub type Action = rewind | advance | proceed | turn_left | turn_right | turn_up | turn_down

pub const commands: List<Command<Action>> = [
  Command { id: :rewind, label: "Rewind the tumbler", keys: "left" },
  Command { id: :advance, label: "Advance the tumbler", keys: "right" },
  Command { id: :proceed, label: "Answer, or go on", keys: "enter" },
  Command { id: :turn_left, label: "Turn the pebbles left", keys: "a" },
  Command { id: :turn_right, label: "Turn them right", keys: "d" },
  Command { id: :turn_up, label: "Turn them up", keys: "w" },
  Command { id: :turn_down, label: "Turn them down", keys: "s" },
]

const radians_per_press: F32 = 0.12

var listener = shortcuts.Listener()

// Marks count as letters, since Hindi's vowels are marks, but accents that any script uses don't.
const non_latin_letter = `(?![\p{Script=Latin}\p{Script=Inherited}])[\p{Letter}\p{Mark}]`

// A letter of another alphabet stands for the Latin one that has its place on the keyboard.
fn latin_key(event: KeyEvent) -> Text {
  place = event.code.strip_prefix("Key") else return event.key
  if RegExp(non_latin_letter, "u").test(event.key) { place.lower_ascii() } else { event.key }
}

// Enter belongs to whichever button has the focus, if one has.
pub fn press_on_page(event: KeyEvent) {
  if event.key == "Enter" and event.repeat { event.prevent_default() }
  if event.key != "Enter" or event.target_is_self { press(event) }
}

pub fn press(event: KeyEvent) {
  if game.shown is none { return }
  pressed = @listener.press(KeyEvent { ..event, key: latin_key(event) }, commands) else return
  match pressed {
    :rewind => game.tumble_by(-1)
    :advance => game.tumble_by(1)
    :proceed => if not event.repeat { game.proceed() }
    :turn_left => turntable.turn_by_hand(vec2(-radians_per_press, 0))
    :turn_right => turntable.turn_by_hand(vec2(radians_per_press, 0))
    :turn_up => turntable.turn_by_hand(vec2(0, -radians_per_press))
    :turn_down => turntable.turn_by_hand(vec2(0, radians_per_press))
  }

  // After an arrow key, Enter should answer, and not press a button that was clicked earlier.
  if pressed is :rewind | :advance { Window.focus("tumbler") }
}
