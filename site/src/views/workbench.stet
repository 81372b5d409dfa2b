// The round that's being played or looked over: its brief, its two pebbles and its controls.
import icons { Icon }
import ../rules/bench { Bench }
import ../rules/looks { Factor }
import ../rules/tray { well_count }
import ../state/game
import ../state/turntable
import ./stage { Stage }
import ./tumbler { Tumbler }
import ./wording

pub view Workbench(shown: Bench) {
  live round = shown.round

  task present_round {
    restart on @round

    turntable.roll_in()

    // On a phone, the round may have been picked from a tray that's far below the bench.
    Window.scroll_into_view("brief")
  }

  <section class="workbench" aria-label="The bench">
    <Brief shown={shown}/>
    if shown.answer is not none { <Disguises shown={shown}/> }
    <div class="stages">
      <Stage
        name="Reference"
        round={shown.round}
        pebble={shown.reference()}
        labeled_step={shown.disclosed_target()}
      />
      <Stage
        name="Your pebble"
        round={shown.round}
        pebble={shown.yours}
        labeled_step={shown.yours.step}
      />
      if not turntable.has_been_turned {
        <p class="drag-hint"><Icon name={icons.rotate_3d}/>"Drag a pebble to turn both"</p>
      }
    </div>
    <div class="controls">
      <Tumbler shown={shown}/>
      <MainButton shown={shown}/>
    </div>
  </section>
}

view Brief(shown: Bench) {
  <div class="brief" id="brief" aria-live="polite">
    <span class="eyebrow">"Round {game.position + 1} of {well_count}"</span>
    if shown.attempt() is some(attempt) {
      <h2 class={wording.tone(attempt.miss()).name}>{wording.outcome(attempt.miss())}</h2>
      <p>{wording.comparison(attempt)}</p>
    } else {
      <h2>{wording.challenge(shown.round.kind)}</h2>
      <p>{wording.hint(shown.round.kind)}</p>
    }
  </div>
}

view Disguises(shown: Bench) {
  differences =
    Factor.all.filter(factor => shown.round.yours.differs_in(shown.round.reference, factor))

  if differences.is_empty() { return }

  <div class="disguises" role="group" aria-label="Differences to put back">
    <p>
      if shown.yours.look == shown.round.reference {
        "Only their polish can differ now. Put back:"
      } else if shown.answer == shown.yours.step {
        "The polish is unchanged. Press again to undo:"
      } else {
        "Press again to undo:"
      }
    </p>
    for factor in differences {
      <button aria-pressed={shown.is_wearing(factor)} on.click={game.toggle(factor)}>
        {factor.label}
      </button>
    }
  </div>
}

view MainButton(shown: Bench) {
  fn press(event: PointerEvent) {
    // The second half of a double click would skip the answer that the first half asked for.
    if event.click_count <= 1 { game.proceed() }
  }

  <button
    class="primary"
    disabled={shown.answer is none and not shown.can_answer()}
    on.click={press(event)}
  >
    if shown.answer is none {
      "They match"
    } else if game.results.is_full() {
      "See what fooled you"
    } else {
      "On to round {game.results.attempts.size + 1}"
    }
  </button>
}
