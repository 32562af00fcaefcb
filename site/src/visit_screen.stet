// One visit. This is the address that members pass around their crew.
import ../../src/account
import ../../src/visits { Listing }
import ./counselor_panel { CounselorButtons, CounselorPanel }
import ./crew_button { CrewButton }
import ./handover { NeedsCounselor }
import ./layout { Shell }
import ./sign_up_button { SignUpButton }
import ./ticket { Ticket }
import ./turnout { Turnout }
import ./when

view VisitScreen(id: Text) at "/visits/{id}" in Shell {
  live visit = await Server.visits.one(id)
  live is_counselor = await Server.account.is_counselor()
  live occasion = @visit.details.occasion

  <title>{@occasion.site}</title>
  <header>
    <hgroup>
      <h1>{@occasion.site}</h1>
      <p>
        "A benefits visit with {@visit.counselor} "
        if @is_counselor { <NeedsCounselor id={id}/> }
      </p>
    </hgroup>
    if @is_counselor { <CounselorButtons visit={@visit}/> }
  </header>
  if @visit.mine is :booked(slot) { <Ticket visit={@visit} slot={slot}/> }
  <div class="columns">
    <Facts visit={@visit}/>
    <div class="card stack">
      <Turnout visit={@visit}/>
      if not @visit.cancel_reason.is_blank() { <p class="directions">{@visit.cancel_reason}</p> }
      if not @is_counselor { <SignUpButton visit={@visit}/> }
      if @visit.status is :gathering { <CrewButton visit={@visit}/> }
    </div>
  </div>
  if @is_counselor { <CounselorPanel id={id}/> }
}

view Facts(visit: Listing) {
  <dl class="card facts">
    <dt>"When"</dt>
    <dd>"{when.day(visit)}, {when.hours(visit)}"</dd>
    <dt>"Where"</dt>
    <dd>{visit.details.occasion.address}</dd>
    if not visit.details.directions.is_blank() {
      <dt>"On site"</dt>
      <dd class="directions">{visit.details.directions}</dd>
    }
    <dt>"Appointments"</dt>
    <dd>"Up to {visit.details.limit}, of {visit.details.occasion.minutes_each} minutes each"</dd>
  </dl>
}
