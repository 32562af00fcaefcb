// The parts of a visit's screen that only counselors get.
import avatar { Avatar }
import calls
import icons { Icon }
import widgets/dialog
import ../../src/rounds { Roster }
import ../../src/scheduling
import ../../src/visits { Listing }
import ./appointment_sheet { AppointmentSheet }
import ./handover { HandoverDialog }
import ./layout { Field }

pub view CounselorButtons(visit: Listing) {
  live decision = calls.deciding_on(visit.status)
  var is_canceling = false
  var is_handing_over = false

  <div class="row screen-only">
    if visit.is_open {
      <a class="button" href="/visits/{visit.id}/edit"><Icon name={icons.pencil}/>"Edit"</a>
    }
    <a class="button" href="/propose?like={visit.id}">
      <Icon name={icons.calendar_plus}/>"Propose another date"
    </a>
    if visit.status is :gathering | :confirmed {
      <button on.click={@is_handing_over = true}>
        <Icon name={icons.arrow_right_left}/>"Hand over"
      </button>
      <button on.click={@is_canceling = true}><Icon name={icons.calendar_x}/>"Cancel visit"</button>
    }
  </div>
  if @is_handing_over {
    <HandoverDialog visit={visit} on.close={@is_handing_over = false}/>
  }
  if @is_canceling {
    <dialog.Dialog aria-label="Cancel this visit?" on.close={@is_canceling = false}>
      <form
        on.submit={
          await Server.scheduling.cancel(visit.id, @decision.seen, form)
          @is_canceling = false
        }
      >
        <h2>"Cancel this visit?"</h2>
        <CostOfCanceling id={visit.id}/>
        <Field label="Reason, for members to read (optional)" name="reason" autocomplete="off"/>
        <footer>
          <button type="button" on.click={@is_canceling = false}>"Keep it on"</button>
          <button class="danger">"Call it off"</button>
        </footer>
      </form>
    </dialog.Dialog>
  }
}

view CostOfCanceling(id: Str) {
  live roster = Server.rounds.roster(id)

  <p>
    if @roster is some(loaded) { "{cost_of_canceling(loaded)} " }
    "This can't be undone."
  </p>
}

// A marked appointment has ended already, so it can't be lost.
fn cost_of_canceling(roster: Roster) -> Text {
  visit = roster.visit
  if visit.count == 0 { return "Nobody has signed up for it." }
  if visit.status is not :confirmed {
    return "{visit.count.with_noun("member", "members")} will come off its list."
  }

  waiting = roster.sittings.filter_map(it => it.attendee).filter(it => it.mark is none)
  guests = waiting.count(it => it.holder is :guest(_))
  loss = "{(waiting.size - guests).with_noun("member", "members")} will lose an appointment."
  if guests == 0 {
    loss
  } else {
    "{loss} So will {guests.with_noun("guest", "guests")}, who won't be told."
  }
}

pub view CounselorPanel(id: Str) {
  live loaded = Server.rounds.roster(id)

  roster = @loaded else return

  if roster.visit.status is :gathering {
    <section>
      <h2>"Names down"</h2>
      if roster.names_down.is_empty() { <p class="empty">"Nobody has put their name down yet."</p> }
      <ul class="names">
        for place, name in roster.names_down key place {
          <li><Avatar name={name}/><span class="name">{name}</span></li>
        }
      </ul>
    </section>
  }
  if not roster.sittings.is_empty() {
    <section><h2>"Appointments"</h2><AppointmentSheet roster={roster}/></section>
  }
}
