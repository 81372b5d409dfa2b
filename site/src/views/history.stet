// The notebook's trays, as a chart and a list.
import fields
import extra/data_table { Query }
import ../rules/notebook { Entry }

data Line { number: Int, suspects: Text, exact_matches: Int, average_miss: Text }

Line is fields.Fields

fn line_for(entry: Entry) -> Line {
  [first, second, third] = entry.tray.lineup.suspects
  Line {
    number: entry.number,
    suspects: "{first.label}, {second.noun} and {third.noun}",
    exact_matches: entry.tray.exact_matches(),
    average_miss: entry.tray.average_miss().to_fixed(1),
  }
}

pub view History(entries: List<Entry>) {
  live columns = [
    data_table.column("number", "Tray", sortable: false),
    data_table.column("suspects", "Suspects", sortable: false, cell_class: "wrap"),
    data_table.column("exact_matches", "Exact matches", sortable: false),
    data_table.column("average_miss", "Average miss", sortable: false, numeric: true),
  ]

  live lines = entries.reversed().map(line_for)
  live one_page = Query { page_size: notebook.capacity }
  live table = data_table.table(@lines, line => "{line.number}", @columns, @one_page)

  <section class="history" aria-label="Your trays">
    <Misses entries={entries}/>
    <data_table.Table table={@table} label="Your trays, newest first" cards={false}/>
  </section>
}

// A bar for each tray, with the oldest on the left.
view Misses(entries: [Entry]) {
  worst = entries.map(entry => entry.tray.average_miss()).max() else 0.0
  top = max(worst.ceil(), 1.0)

  <figure>
    <figcaption>
      <h3>"Are you improving?"</h3>
      "Each tray's average miss, in steps. Lower is better."
    </figcaption>
    <div class="chart" class.crowded={entries.size > 10} aria-hidden="true">
      <div class="axis">
        for i, share in [1.0, 0.5, 0.0] key i { <span>{(top * share).to_fixed(1)}</span> }
      </div>
      <div class="bars">
        for entry in entries {
          <div class="tray-bar">
            <div class="bar" style.height="{100.0 * entry.tray.average_miss() / top}%"></div>
            <span>"{entry.number}"</span>
          </div>
        }
      </div>
    </div>
  </figure>
}
