// What has happened to someone's visits, which stays until they dismiss it.
import locale
import ../../src/updates { Briefing, OtherVisit, Update }
import ./when

pub view UpdateList(listed: List<Update>) {
  for update in listed {
    words = describe(update) else continue
    <div
      class="alert update"
      class.success={update.news is :confirmed | :booked(_) | :given_back(_, _)}
      class.warning={
        update.news is :canceled(_) | :canceled_by_colleague | :new_directions(_, _) | :edited(_)
      }
      role="status"
    >
      <p>{words}</p>
      <button
        class="small"
        aria-label="Dismiss the update about {update.site}"
        on.click={await Server.updates.dismiss(update.visit_id, update.at)}
      >
        "Got it"
      </button>
    </div>
  }
}

// Returns none if the member's ticket says all that there is to say.
fn describe(update: Update) -> Text? {
  name = "{update.site} on {locale.date(update.date, :month_and_day)}"
  reason = update.reason
  match update.news {
    :confirmed => "Your visit to {name} has enough names, and is now on your rounds."
    :booked(came_off) if came_off.is_empty() and update.booked_by is none => none
    :booked(came_off) => describe_booking(name, came_off, update.booked_by)
    :given_back(begins, came_off) => "You have your appointment at {update.site} on {when.day_and_hour(begins)} again, so your name came off {list_visits(came_off)}."
    :canceled(true) => "The visit to {name} was canceled, so your appointment is off. {reason}"
    :canceled(false) => "The visit to {name} was canceled, so your name came off it. {reason}"
    :lapsed => "The visit to {name} didn't get enough names in time."
    :handed_to_you => "The visit to {name} has been handed over to you."
    :edited(now) => "A colleague has edited your visit to {update.site}. {describe_visit(now)}"
    :handed_away(to) => "Your visit to {name} has been handed over to {to}."
    :canceled_by_colleague => "Your visit to {name} was canceled, so you don't need to go. {reason}"
    :new_directions(directions, none) => "The directions for {name} {describe_change(directions)}"
    :new_directions(directions, some(came_off)) => "{describe_booking(name, came_off, update.booked_by)} Its directions {describe_change(directions)}"
  }
}

fn describe_booking(name: Str, came_off: [OtherVisit], booked_by: Text?) -> Text {
  booked = if booked_by is some(counselor) { "{counselor} booked you" } else { "You're booked" }
  if came_off.is_empty() { return "{booked} at {name}." }
  "{booked} at {name}, so your name came off {list_visits(came_off)}."
}

fn list_visits(visits: [OtherVisit]) -> Text {
  locale.list(visits.map(it => match it.starts {
    some(at) => "{it.site} on {when.day_and_hour(at)}"
    none => it.site
  }))
}

fn describe_visit(visit: Briefing) -> Text {
  progress = if visit.is_confirmed { "confirmed" } else { "still gathering names" }
  day = locale.date(visit.hours.starts.date, :month_and_day)
  directions = if visit.directions.is_blank() {
    "It has no directions."
  } else {
    "Directions: {visit.directions}"
  }

  "It's {progress} for {day} from {when.span(visit.hours)}, at {visit.address}. {directions}"
}

fn describe_change(directions: Str) -> Text {
  if directions.is_blank() { "have been removed." } else { "have changed: {directions}" }
}
