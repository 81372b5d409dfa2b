// A card for each suspect, with its trials and what they add up to.
import ../rules/evidence { Finding }
import ../rules/rounds { Attempt, Side, Suspect }
import ../rules/tray { Tray }
import ./conclusions
import ./samples { PlainPebble, SuspectPebble, sample_step }
import ./wording

pub view Findings(results: Tray) {
  <section class="findings" aria-label="The suspects">
    for found in results.findings() {
      <article class.guilty={found.is_blamed()}>
        <header>
          <div>
            <span class="eyebrow">"{found.suspect.factor.label} suspect"</span>
            <h3>{found.suspect.label}</h3>
          </div>
          <Sample suspect={found.suspect}/>
        </header>
        <p class="verdict">{conclusions.tray_verdict(found)}</p>
        <Trials suspect={found.suspect} attempts={results.attempts}/>
      </article>
    }
  </section>
}

view Sample(suspect: Suspect) {
  <figure>
    <PlainPebble suspect={suspect}/>
    <SuspectPebble suspect={suspect}/>
    <figcaption>"Both are at step {sample_step}"</figcaption>
  </figure>
}

view Trials(suspect: Suspect, attempts: [Attempt]) {
  // Every card has the same scale, which fits the tray's worst trial.
  worst = attempts.filter(it => it.round.kind is :trial(_, _)).map(it => it.miss().abs()).max()
  widest = max(worst else 0, 5)

  <ul>
    for position, attempt in attempts key position {
      if attempt.round.kind is :trial(tried, wearer) and tried == suspect {
        <Trial wearer={wearer} miss={attempt.miss()} widest={widest}/>
      }
    }
  </ul>
}

// The bar starts at the match, and runs left for stopping early or right for overpolishing.
view Trial(wearer: Side, miss: Int, widest: Int) {
  <li class={wording.tone(miss).name}>
    <span class="wearer">"On {wording.wearer_name(wearer)}"</span>
    <svg viewBox="{-widest} 0 {2 * widest} 10" preserveAspectRatio="none" aria-hidden="true">
      <rect x={min(miss, 0)} y="3" width={miss.abs()} height="4"/>
      <line x1="0" y1="0" x2="0" y2="10"/>
    </svg>
    <strong>{wording.short_outcome(miss)}</strong>
  </li>
}
