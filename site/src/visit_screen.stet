// One visit. This is the address that members pass around their crew.
import browser
import icons { Icon }
import widgets/toasts
import ../../src/account
import ../../src/visits { Listing }
import ./counselor_panel { CounselorButtons, CounselorPanel }
import ./layout { Shell }
import ./sign_up_button { SignUpButton }
import ./ticket { Ticket }
import ./turnout { Turnout, names_needed }
import ./when

view VisitScreen(id: Text) at "/visits/{id}" in Shell {
  live visit = await Server.visits.one(id)
  live is_counselor = await Server.account.is_counselor()
  live occasion = @visit.details.occasion

  <title>{@occasion.site}</title>
  <header>
    <hgroup>
      <h1>{@occasion.site}</h1>
      <p>"A benefits visit with {@visit.counselor}"</p>
    </hgroup>
    if @is_counselor { <CounselorButtons visit={@visit}/> }
  </header>
  if @visit.mine is :booked(slot) { <Ticket visit={@visit} slot={slot}/> }
  <div class="columns">
    <Facts visit={@visit}/>
    <div class="card stack">
      <Turnout visit={@visit}/>
      if not @visit.cancel_reason.is_blank() { <p class="directions">{@visit.cancel_reason}</p> }
      if not @is_counselor { <SignUpButton visit={@visit}/> }
      if @visit.status is :gathering {
        <button on.click={await copy_invitation(@visit)}>
          <Icon name={icons.share_2}/>"Copy a message for the crew"
        </button>
      }
    </div>
  </div>
  if @is_counselor { <CounselorPanel id={id}/> }
}

view Facts(visit: Listing) {
  <dl class="card wide facts">
    <dt>"When"</dt>
    <dd>"{when.day(visit)}, {when.hours(visit)}"</dd>
    <dt>"Where"</dt>
    <dd>{visit.details.occasion.address}</dd>
    if not visit.details.directions.is_blank() {
      <dt>"On site"</dt>
      <dd class="directions">{visit.details.directions}</dd>
    }
    <dt>"Appointments"</dt>
    <dd>"Up to {visit.details.limit}, of {visit.details.occasion.minutes_each} minutes each"</dd>
  </dl>
}

fn copy_invitation(visit: Listing) {
  needed = names_needed(visit).with_noun("more name", "more names")
  site = visit.details.occasion.site
  offer = "A benefits counselor will come to {site} on {when.day(visit)} if we get {needed}."
  link = "{window.location.origin}/visits/{visit.id}"
  if await Clipboard.write("{offer} Put yours down: {link}") {
    toasts.show("Copied. Paste it into a text or a group chat.", kind: :success)
  } else {
    toasts.show("That couldn't be copied. Send them this page's address instead.", kind: :error)
  }
}
