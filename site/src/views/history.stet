// The notebook's trays.
import fields
import extra/data_table { Query }
import ../rules/notebook { Entry }

data Line { number: Int, suspects: Text, exact_matches: Int, average_miss: Text }

Line is fields.Fields

fn line_for(entry: Entry) -> Line {
  [first, second, third] = entry.tray.lineup.suspects
  Line {
    number: entry.number,
    suspects: "{first.label}, {second.noun} and {third.noun}",
    exact_matches: entry.tray.exact_matches(),
    average_miss: entry.tray.average_miss().to_fixed(1),
  }
}

pub view History(entries: List<Entry>) {
  live columns = [
    data_table.column("number", "Tray", sortable: false),
    data_table.column("suspects", "Suspects", sortable: false, cell_class: "wrap"),
    data_table.column("exact_matches", "Exact matches", sortable: false),
    data_table.column("average_miss", "Average miss", sortable: false, numeric: true),
  ]

  live lines = entries.reversed().map(line_for)
  live one_page = Query { page_size: notebook.capacity }
  live table = data_table.table(@lines, line => "{line.number}", @columns, @one_page)

  <section class="history" aria-label="Your trays">
    <data_table.Table table={@table} label="Your trays, newest first" cards={false}/>
  </section>
}
