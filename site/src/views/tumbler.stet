// The control that advances and rewinds the player's pebble.
import icons { Icon }
import ../rules/bench { Bench }
import ../rules/polish { Step, first_step, last_step }
import ../state/game
import ../state/keys

const grits = ["Coarse grit", "Fine grit", "Pre-polish", "Polish"]

pub view Tumbler(shown: Bench) {
  step = shown.yours.step

  <div class="tumbler">
    <Barrel step={step}/>
    <button class="icon" aria-label="Rewind" on.click={game.tumble_by(-1)}>
      <Icon name={icons.rewind}/>
    </button>
    <div class="dial">
      <div class="grits" aria-hidden="true">
        for grit in grits { <span>{grit}</span> }
      </div>
      <input
        type="range"
        id="tumbler"
        aria-label="Time in the tumbler"
        aria-valuetext="Step {step}"
        min={first_step}
        max={last_step}
        value={Int(step)}
        on.input={game.tumble_to(value)}
        on.keydown.enter={keys.press(event)}
      />
      <Scale shown={shown}/>
    </div>
    <button class="icon" aria-label="Advance" on.click={game.tumble_by(1)}>
      <Icon name={icons.fast_forward}/>
    </button>
  </div>
}

view Scale(shown: Bench) {
  <div class="scale" aria-hidden="true">
    for step in first_step..=last_step {
      <span
        class.current={step == shown.yours.step}
        class.answer={shown.answer == step}
        class.target={shown.disclosed_target() == step}
      >
        "{step}"
      </span>
    }
  </div>
}

// The barrel rolls forward as time is advanced, and backward as it's rewound.
view Barrel(step: Step) {
  <svg viewBox="-30 -28 60 60" aria-hidden="true">
    <circle cx="-17" cy="26" r="5" fill="#6f675c"/>
    <circle cx="17" cy="26" r="5" fill="#6f675c"/>
    <g class="barrel" style.rotate="{step * 50}deg">
      <circle r="24" fill="#151311" stroke="#c9a050" stroke-width="3"/>
      <circle r="20.5" fill="none" stroke="#c9a050" stroke-width="4" stroke-dasharray="2 19.47"/>
      <ellipse cx="-7" cy="8" rx="8" ry="6" fill="#b5482f"/>
      <ellipse cx="9" cy="3" rx="5.5" ry="7.5" fill="#3f9470"/>
      <ellipse cx="-3" cy="-9" rx="7" ry="5.5" fill="#dcd0ba"/>
    </g>
  </svg>
}
