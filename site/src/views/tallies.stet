// The notebook's card for each suspect.
import ../rules/blame { telling_gap }
import ../rules/tally { Tally }
import ./conclusions
import ./samples { SuspectPebble }
import ./wording

pub view Tallies(tallies: List<Tally>) {
  // Every card has the same scale, which fits the strongest pull.
  reach = max(tallies.flat_map(found => found.pulls()).map(pull => pull.abs()).max() else 0.0, 4.0)

  <section class="tallies" aria-label="What your trays add up to">
    for found in tallies {
      <article class.guilty={found.is_blamed()}>
        <header>
          <div>
            <h3>{found.suspect.label}</h3>
            <p class="ruling" class.exact={found.verdict() == :sways_little}>
              {conclusions.notebook_verdict(found)}
            </p>
          </div>
          <SuspectPebble suspect={found.suspect}/>
        </header>
        if not found.gaps.is_empty() { <Pulls found={found} reach={reach}/> }
      </article>
    }
  </section>
  if tallies.any(found => not found.gaps.is_empty()) {
    <p class="key">
      "Each dot is a pair of trials, oldest first, and shows how many steps of polish the suspect passed for or hid. The gold line is their average, and the band is its margin. With four pairs or more, a suspect is blamed when its line reaches a dashed one, at a step and a half, and its band is clear of zero."
    </p>
  }
}

const telling_pull = F64(telling_gap) / 2.0

// These are in pixels. No dot is drawn in the strip at the top or the bottom, which holds a label.
const chart_height = 120.0
const label_strip = 18.0

// How far down the chart a pull is drawn. Zero is in the middle, and `reach` touches the top strip.
fn depth(pull: F64, reach: F64) -> F64 {
  middle = chart_height / 2.0
  middle - (middle - label_strip) * pull / reach
}

view Pulls(found: Tally, reach: F64) {
  pulls = found.pulls()
  (known_average, known_margin) = (found.average()?.to_float(), found.margin()?.to_float())

  <figure>
    <svg style.height="{chart_height}px" aria-hidden="true">
      if known_average is some(average) and known_margin is some(margin) {
        (top, bottom) = (depth(average + margin, reach), depth(average - margin, reach))
        <rect class="margin" y={top} width="100%" height={bottom - top}/>
      }
      for i, level in [-telling_pull, 0.0, telling_pull] key i {
        y = depth(level, reach)
        <line class={if level == 0.0 { "zero" } else { "telling" }} x2="100%" y1={y} y2={y}/>
      }
      if known_average is some(average) {
        <line class="average" x2="100%" y1={depth(average, reach)} y2={depth(average, reach)}/>
      }
      for i, pull in pulls key i {
        <circle
          class={wording.tone(found.gaps[i]).name}
          cx="{100.0 * (F64(i) + 0.5) / F64(pulls.size)}%"
          cy={depth(pull, reach)}
          r={if pulls.size > 24 { 2.3 } else { 4.0 }}
        />
      }
      <text x="6" y="12">"↑ passes for shine"</text>
      <text x="6" y={chart_height - 5.0}>"↓ hides shine"</text>
    </svg>
    <figcaption>{conclusions.caption(found)}</figcaption>
  </figure>
}
