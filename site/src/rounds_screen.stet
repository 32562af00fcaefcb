// The counselors' confirmed visits, day by day, with everyone's appointment.
import icons { Icon }
import ../../src/rounds { Roster }
import ./appointment_sheet { AppointmentSheet }
import ./handover { NeedsCounselor }
import ./layout { Shell }
import ./visit_card { DateBlock }
import ./when

view RoundsScreen(edit only_mine: Bool = false) at "/rounds" in Shell {
  live confirmed = await Server.rounds.confirmed()
  live shown = @confirmed.filter(roster => roster.is_mine or not @only_mine)

  <title>"Confirmed rounds"</title>
  <header>
    <h1>"Confirmed rounds"</h1>
    <div class="row screen-only">
      <label><input type="checkbox" role="switch" checked={edit @only_mine}/>"Only mine"</label>
      <button on.click={Window.print()}><Icon name={icons.printer}/>"Print"</button>
    </div>
  </header>
  if @shown.is_empty() {
    <p class="empty">"Nothing is confirmed yet. A visit comes here once it has enough names."</p>
  } else {
    <dl class="stats">
      <div><dt>"Visits"</dt><dd>"{@shown.size}"</dd></div>
      <div><dt>"Appointments"</dt><dd>"{@shown.sum(roster => roster.visit.count)}"</dd></div>
      <div>
        <dt>"Open times"</dt>
        <dd>"{@shown.sum(roster => roster.sittings.count(it => it.can_book))}"</dd>
      </div>
    </dl>
  }
  for roster in @shown key roster.visit.id { <Round roster={roster}/> }
}

view Round(roster: Roster) {
  live visit = roster.visit
  live occasion = @visit.details.occasion

  <article class="card stack round">
    <div class="heading">
      <DateBlock date={@visit.timetable.first.date}/>
      <div>
        <h2><a href="/visits/{@visit.id}">{@occasion.site}</a></h2>
        <p class="muted">"{when.hours(@visit)} · {@occasion.address} · {@visit.counselor}"</p>
      </div>
      <div class="row">
        <NeedsCounselor id={@visit.id}/>
        if @visit.count < @visit.details.minimum {
          <span class="badge warning">
            "Under its minimum of {@visit.details.minimum}, and still on"
          </span>
        }
        <span class="badge">"{@visit.count} of {@visit.details.limit} booked"</span>
      </div>
    </div>
    if not @visit.details.directions.is_blank() {
      <p class="directions print-only">{@visit.details.directions}</p>
    }
    <AppointmentSheet roster={roster}/>
  </article>
}
