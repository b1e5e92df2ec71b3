// The list of hubs that have flown.
import fields
import extra/data_table
import widgets/dialog
import ../logbook
import ../rules/directions { direction_of }
import ../rules/hub { BladeCount, Hub, blade_counts }
import ../rules/marks
import ../workshop/looking_back
import ./frame
import ./shapes { rotation }

data Row {
  number: Int,
  blades: Int,
  start: Text,
  evenness: Int,
  balance: Int,
  braces: Int,
  overall: Int,
}

Row is fields.Fields

const columns = [
  data_table.column("number", "Hub", width: 120),
  data_table.column("blades", "Blades", numeric: true),
  data_table.column("start", "Started"),
  data_table.column("evenness", "Evenness", numeric: true),
  data_table.column("balance", "Balance", numeric: true),
  data_table.column("braces", "Braces", numeric: true),
  data_table.column("overall", "Mark", numeric: true),
]

fn row_of(number: Int, hub: Hub) -> Row {
  earned = marks.marks(hub)
  Row {
    number,
    blades: hub.blade_count(),
    start: direction_of(hub.heading).label,
    evenness: earned.evenness,
    balance: earned.balance,
    braces: earned.braces,
    overall: earned.overall,
  }
}

fn best_mark(hubs: [Hub], blade_count: BladeCount) -> Text {
  best = marks.best(hubs, blade_count) else return "–"
  "{best}"
}

action ask_to_clear() {
  skip if running

  detail = "Every flight is forgotten, and the flower starts again."
  if await dialog.confirm(
    "Clear the logbook?",
    detail: detail,
    accept: "Clear it",
    is_destructive: true,
  ) {
    logbook.clear()
  }
}

fn open(number: Int, hub: Hub) {
  looking_back.open(number, hub)
  frame.start_from_the_top()
}

pub view FlightLog(hubs: [Hub]) {
  live rows = List.filled_by(hubs.size, i => row_of(i + 1, hubs[i]))
  live open_number = looking_back.old_flight?.number
  var query = data_table.Query { page_size: 10 }
  live table = data_table.table(
    @rows,
    it => "{it.number}",
    columns,
    @query,
    default_sort: "-number",
    on.query: @query = value,
  )

  <section class="sheet" aria-labelledby="logbook">
    <header>
      <h2 id="logbook">"Logbook"</h2>
      <button class="ghost" on.click={ask_to_clear()}>"Clear the logbook"</button>
    </header>
    <dl class="stats">
      <div><dt>"Hubs flown"</dt><dd>{hubs.size.with_commas()}</dd></div>
      for count in blade_counts {
        <div><dt>"Best with {count} blades"</dt><dd>{best_mark(hubs, count)}</dd></div>
      }
    </dl>
    <data_table.Table table={@table} label="Flights">
      view cell(row, field) {
        if field == "number" and hubs.get(row.number - 1) is some(hub) {
          <button
            class="hub plain row-link"
            aria-label="Open No. {row.number}"
            aria-current={if @open_number == row.number { "true" } else { none }}
            on.click={open(row.number, hub)}
          >
            <Thumbnail hub={hub}/><span>"No. {row.number}"</span>
          </button>
        } else {
          {@table.cell_text(row, field)}
        }
      }
    </data_table.Table>
    <data_table.Footer table={@table}/>
  </section>
}

view Thumbnail(hub: Hub) {
  <svg viewBox="-20 -20 40 40" aria-hidden="true">
    <circle r="20"/>
    for i, blade in hub.blades key i {
      <path class.first={i == 0} d="M 0 0 V -16" transform={rotation(hub.bearing(blade))}/>
    }
  </svg>
}
