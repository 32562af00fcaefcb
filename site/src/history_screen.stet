// The counselors' table of visits that have closed.
import locale
import extra/data_table { DataTable, FilterOption }
import ../../src/history { Ending }
import ./layout { Shell }

table describe(ending: Ending) -> Str {
  :held     => "Held"
  :lapsed   => "Too few names"
  :canceled => "Canceled"
}

view HistoryScreen() at "/history" in Shell {
  live past = await Server.history.list()
  live endings = Ending.all.map(it => FilterOption { value: it.name, label: describe(it) })
  live columns = [
    data_table.column("site", "Job site", cell_class: "card-top"),
    data_table.column("date", "Date"),
    data_table.column("counselor", "Counselor", filter: true),
    data_table.column("ending", "Outcome", options: @endings),
    data_table.column("count", "Signed up"),
    data_table.column("minimum", "Minimum"),
    data_table.column("attendance.booked", "Booked"),
    data_table.column("attendance.seen", "Seen"),
    data_table.column("attendance.missed", "Missed"),
    data_table.column("attendance.unmarked", "Unmarked"),
  ]
  live table = data_table.table(@past, visit => visit.id, @columns, default_sort: "-date")

  <title>"History"</title>
  <header>
    <hgroup>
      <h1>"History"</h1>
      <p>"Open a visit to see or mark who came, or to propose it again."</p>
    </hgroup>
  </header>
  <DataTable table={@table} label="Past visits" empty="No visit has closed yet.">
    view cell(visit, field) {
      match field {
        "site" => <a class="row-link" href="/visits/{visit.id}">{visit.site}</a>
        "date" => "{locale.date(visit.date)}"
        "ending" => <span
          class="badge"
          class.success={visit.ending is :held}
          class.danger={visit.ending is :canceled}
        >
          {describe(visit.ending)}
        </span>
        else => "{@table.cell_text(visit, field)}"
      }
    }
  </DataTable>
}
