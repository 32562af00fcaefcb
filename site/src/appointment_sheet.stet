// A confirmed visit's times, and who has each.
import fields
import extra/data_table
import ../../share/details { most_appointments }
import ../../src/rounds { Attendee, Roster, Sitting }
import ./when

data Line {
  slot: Int,
  time: Text,
  name: Text = "",
  trade: Text = "",
  phone: Text = "",
  topic: Text = "",
}

Line is fields.Fields

const whole_visit = data_table.Query { page_size: most_appointments }

pub view AppointmentSheet(roster: Roster) {
  live columns = [
    data_table.column("time", "Time", sortable: false, width: 140, cell_class: "card-top"),
    data_table.column("name", "Member", sortable: false, width: 200, cell_class: "card-top wrap"),
    data_table.column("trade", "Trade", sortable: false, width: 160, cell_class: "wrap"),
    data_table.column("phone", "Phone", sortable: false, width: 160, cell_class: "wrap"),
    data_table.column("topic", "Wants to talk about", sortable: false, cell_class: "wrap topic"),
  ]
  live lines = roster.sittings.map(sitting => line_for(roster, sitting))
  live table = data_table.table(@lines, line => "{line.slot}", @columns, whole_visit)

  <data_table.Table table={@table} label="Appointments at {roster.visit.details.occasion.site}">
    view cell(line, field) {
      if field == "name" and line.name.is_empty() {
        <span class="muted">"Open"</span>
      } else {
        {@table.cell_text(line, field)}
      }
    }
  </data_table.Table>
}

fn line_for(roster: Roster, sitting: Sitting) -> Line {
  open = Line { slot: sitting.slot, time: when.slot(roster.visit, sitting.slot) }
  Attendee { name, trade, phone, topic, .. } = sitting.attendee else return open
  Line { ..open, name, trade, phone, topic }
}
