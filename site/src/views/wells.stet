// The tray of results, with a well for each round's pebble.
import ../rules/rounds { Attempt }
import ../rules/tray { well_count }
import ../state/game
import ./pictures { Thumbnail }
import ./wording

pub view Wells() {
  <ol class="tray" aria-label="Your tray">
    for position in 0..well_count {
      <li class.shown={position == game.position}>
        if game.results.attempts.get(position) is some(attempt) {
          <FilledWell position={position} attempt={attempt}/>
        } else if position == game.results.attempts.size {
          <button class="plain" aria-label="Play round {position + 1}" on.click={game.move_on()}>
            <span class="well">"{position + 1}"</span>
          </button>
        } else {
          <span class="well">"{position + 1}"</span>
        }
      </li>
    }
  </ol>
}

view FilledWell(position: Int, attempt: Attempt) {
  <button class="plain" on.click={game.review(position)}>
    <span class="well"><Thumbnail look={attempt.round.yours} step={attempt.answer}/></span>
    <span class="sr-only">"Round {position + 1}: "</span>
    <strong class={wording.tone(attempt.miss()).name}>
      {wording.short_outcome(attempt.miss())}
    </strong>
    <small>{wording.disguise(attempt.round.kind)}</small>
  </button>
}
