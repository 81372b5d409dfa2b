// The notebook's trays, as a chart and a list.
import ../rules/figures { Ratio }
import ../rules/notebook { Entry }

// This table is a plain one, since extra/data_table brings an opt-out from the checks on markup.
pub view History(entries: List<Entry>) {
  <section class="history" aria-label="Your trays">
    <Misses entries={entries}/>
    <table aria-label="Your trays, newest first">
      <thead>
        <tr>
          <th scope="col" class="number">"Tray"</th>
          <th scope="col" class="suspects">"Suspects"</th>
          <th scope="col" class="number">"Exact matches"</th>
          <th scope="col" class="number">"Average miss"</th>
        </tr>
      </thead>
      <tbody>
        for entry in entries.reversed() { <Line entry={entry}/> }
      </tbody>
    </table>
  </section>
}

view Line(entry: Entry) {
  [first, second, third] = entry.tray.lineup.suspects

  <tr>
    <td class="number">"{entry.number}"</td>
    <td class="suspects">"{first.label}, {second.noun} and {third.noun}"</td>
    <td class="number">"{entry.tray.exact_matches()}"</td>
    <td class="number">"{entry.tray.average_miss().rounded()}"</td>
  </tr>
}

// A bar for each tray, with the oldest on the left.
view Misses(entries: [Entry]) {
  worst = entries.map(entry => entry.tray.average_miss().to_float()).max() else 0.0
  ceiling = max(worst.ceil().to_int() else panic("a miss is under 20 steps"), 1)

  <figure>
    <figcaption>
      <h3>"Are you improving?"</h3>
      "Each tray's average miss, in steps. Lower is better."
    </figcaption>
    <div class="chart" class.crowded={entries.size > 10} aria-hidden="true">
      <div class="axis">
        for halves in [2, 1, 0] {
          <span>"{Ratio { top: halves * ceiling, bottom: 2 }.rounded()}"</span>
        }
      </div>
      <div class="bars">
        for entry in entries {
          miss = entry.tray.average_miss().to_float()
          <div class="tray-bar">
            <div class="bar" style.height="{100.0 * miss / F64(ceiling)}%"></div>
            <span>"{entry.number}"</span>
          </div>
        }
      </div>
    </div>
  </figure>
}
