// A confirmed visit's times, who has each, and the buttons for booking, marking and clearing them.
import calls { Seen }
import fields
import icons { Icon }
import extra/data_table
import widgets/dialog
import ../../share/details { most_appointments }
import ../../src/entry { Mark }
import ../../src/rounds { Attendee, Roster, Sitting }
import ../../src/sheet
import ../../src/visits { Listing }
import ./booking_dialog { BookingDialog }
import ./marks { MarkBadge, title_of }
import ./when

// A sitting's text, as the table takes it.
data SittingText {
  slot: Int,
  time: Text,
  name: Text = "",
  trade: Text = "",
  phone: Text = "",
  topic: Text = "",
}

SittingText is fields.Fields

const whole_visit = data_table.Query { page_size: most_appointments }

pub view AppointmentSheet(roster: Roster) {
  live columns = [
    data_table.column("time", "Time", sortable: false, width: 120, cell_class: "card-top wrap"),
    data_table.column("name", "Name", sortable: false, width: 170, cell_class: "card-top wrap"),
    data_table.column("trade", "Trade", sortable: false, width: 130, cell_class: "wrap"),
    data_table.column("phone", "Phone", sortable: false, width: 150, cell_class: "wrap"),
    data_table.column("topic", "Wants to talk about", sortable: false, cell_class: "wrap topic"),
    data_table.column("came", "Who came", width: 220, cell_class: "wrap came", has_data: false),
  ]
  live texts = roster.sittings.map(sitting => text_of(roster, sitting))
  live table = data_table.table(@texts, text => "{text.slot}", @columns, whole_visit)
  var slot_to_book: Size? = none

  <data_table.Table
    class="sheet"
    table={@table}
    label="Appointments at {roster.visit.details.occasion.site}"
  >
    view cell(text, field) {
      sitting = roster.sittings.get(text.slot) else return
      match (field, sitting.attendee) {
        ("name", none) => <span class="muted">
          {if sitting.has_ended { "Unused" } else { "Open" }}
        </span>
        ("name", some(attendee)) if attendee.holder is :guest(_) => <span class="guest">
          "{text.name} "<span class="badge">"Guest"</span>
        </span>
        ("came", _) => {
          if sitting.attendee is some(attendee) {
            <AttendeeButtons visit={roster.visit} sitting={sitting} attendee={attendee}/>
          } else if sitting.can_book {
            <div class="row-buttons screen-only">
              <button
                aria-label="Book {text.time} at {roster.visit.details.occasion.site}"
                on.click={@slot_to_book = sitting.slot}
              >
                <Icon name={icons.user_plus}/>"Book"
              </button>
            </div>
          }
          <TickBoxes marked={sitting.attendee?.mark}/>
        }
        else => "{@table.cell_text(text, field)}"
      }
    }
  </data_table.Table>
  if @slot_to_book is some(slot) {
    <BookingDialog visit={roster.visit} slot={slot} on.close={@slot_to_book = none}/>
  }
}

fn text_of(roster: Roster, sitting: Sitting) -> SittingText {
  free = SittingText { slot: sitting.slot, time: when.slot(roster.visit, sitting.slot) }
  Attendee { name, trade, phone, topic, .. } = sitting.attendee else return free
  SittingText { ..free, name, trade, phone, topic }
}

view AttendeeButtons(visit: Listing, sitting: Sitting, attendee: Attendee) {
  live decision = calls.deciding_on(attendee.holder)
  live who = "{attendee.name} at {when.slot(visit, sitting.slot)}"

  fn remove() {
    is_sure = await dialog.confirm(
      "Remove {@who}?",
      detail: "Guests get no mail, so they won't be told.",
      accept: "Remove the guest",
      is_destructive: true,
    )

    if is_sure {
      await Server.sheet.remove_guest(visit.id, sitting.slot, @decision.seen)
    }
  }

  // Marking the time again wouldn't put their name back on those visits, so this asks first.
  fn clear() {
    cost = attendee.cost_of_clearing
    is_sure = cost == 0
      or await dialog.confirm(
        "Clear the mark for {@who}?",
        detail: "They'll have this appointment again, so they'll come off {cost.with_noun("other visit", "other visits")}. They'll be told.",
        accept: "Clear the mark",
      )

    if is_sure {
      // allow(unchecked-edit): `cost` is the number that was in the question.
      await Server.sheet.clear_mark(visit.id, sitting.slot, @decision.seen, Seen.of(cost))
    }
  }

  <div class="row-buttons screen-only">
    if sitting.can_mark {
      for mark in Mark.all key mark {
        <button
          class={mark.name}
          aria-label="Mark {@who} {title_of(mark)}"
          aria-pressed={attendee.mark == mark}
          on.click={await Server.sheet.mark(visit.id, sitting.slot, @decision.seen, mark)}
        >
          if attendee.mark == mark { <Icon name={icons.check}/> }
          {title_of(mark)}
        </button>
      }
      if attendee.mark is not none {
        <button class="ghost clear" aria-label="Clear {@who}" on.click={await clear()}>
          "Clear"
        </button>
      }
    } else if attendee.mark is some(mark) {
      <MarkBadge mark={mark}/>
    } else if visit.status is not :confirmed {
      <span class="badge">"Unmarked"</span>
    }
    if sitting.can_remove {
      <button class="ghost danger" aria-label="Remove {@who}" on.click={await remove()}>
        "Remove"
      </button>
    }
  </div>
}

// An open time has these too, for a walk-up who is written in by hand.
view TickBoxes(marked: Mark?) {
  <div class="ticks print-only">
    for mark in Mark.all key mark {
      <span>
        <Icon name={if marked == mark { icons.square_check } else { icons.square }}/>
        {title_of(mark)}
      </span>
    }
  </div>
}
