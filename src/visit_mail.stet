// Mail that says that a visit is on, is off or has changed. Most visits are confirmed by someone
// else's sign-up, long after a member has put their phone away.
import error
import smtp
import zone
import server/jobs { Queue }
import server/mail
import server/saved_state { Tx }
import ../share/timetable { ClockTime }
import ./account
import ./mail_settings { Mailer }
import ./notice { LostChoice, MailJob, MailQueue, Notice }
import ./state { database, State }
import ./visit { Visit }

data Letter { subject: Text, text: Text }

// Sends mail until the server stops. account_mail logs what's wrong with the settings.
pub fn send_notices() {
  (mailer, site_url) = (mail_settings.mailer(), mail_settings.site_url()) catch _ { return }

  // A person's mail goes one at a time, so that a cancellation can't overtake its booking, and each
  // is counted before the next is tested against the cap.
  in_turn = jobs.Options { max_concurrent_per_owner: 1 }
  MailQueue {}.run(
    database,
    :one_peer,
    job => send(mailer, site_url, job.value, job.added_at),
    count_if_capped,
    options: in_turn,
  )
}

// Returns whether it sent a mail that counts toward the cap.
fn send(mailer: Mailer, site_url: Href, job: MailJob, queued_at: Moment) -> Bool {
  db = database.state()
  person = database.members().get(job.person_id) else return false
  (notice, slot) = db.notice_to_mail(person, job.visit_id, queued_at, Clock.now()) else return false
  letter = letter_for(db, job.visit_id, notice, slot) else return false
  address = smtp.Address.parse_international(person.name)
    else fail jobs.give_up(error.other("that address can't be mailed"))

  link: Href = "{site_url}/visits/{job.visit_id}"
  message = smtp.Mail {
    sender: smtp.Mailbox { name: "Enough Names", address: mailer.sender },
    to: [smtp.Mailbox { name: "", address }],
    subject: letter.subject,
    text: "{letter.text}\n\n{link}\n",
  }

  with mail.Transport = mailer.relay { jobs.require_sent(mail.try_send("", message)) }
  notice.is_capped
}

fn count_if_capped(edit db: State, edit tx: Tx, job: MailJob, is_capped: Bool) {
  if not is_capped { return }
  tx.allow_when_full()  // If this change failed, the mail would be sent again.
  db.count_capped_mail(job.person_id, tx.now)
}

// Returns none if there's nothing to say.
fn letter_for(db: State, visit_id: Str, notice: Notice, slot: Size?) -> Letter? {
  about = db.visit(visit_id) catch _ { panic("a notice's visit is never removed") }
  booker = notice.booked_by.map(id => account.name_of(db, id))
  match notice.event {
    :confirmed => confirmed_letter(about)
    :booked(_) => booked_letter(about, try slot, booker)
    :given_back(came_off) => given_back_letter(about, try slot, came_off)
    :canceled(had_appointment) =>
      canceled_letter(about, had_appointment, db.cancel_reason(visit_id))
    :lapsed => none
    :handed_to_you => handed_to_you_letter(about)
    :edited(and_confirmed) => edited_letter(about, and_confirmed)
    :handed_away => handed_away_letter(about, account.name_of(db, about.counselor_id))
    :canceled_by_colleague => canceled_by_colleague_letter(about, db.cancel_reason(visit_id))
    :new_directions(_) => new_directions_letter(about, try slot, booker)
  }
}

fn confirmed_letter(about: Visit) -> Letter {
  starts = day_and_hour(about.clock_at(0))
  Letter {
    subject: "Your visit on {day_of(about.clock_at(0))} is confirmed",
    text: "The visit to {about.site()} has enough names. It starts on {starts}. Here's who is coming:",
  }
}

fn booked_letter(about: Visit, slot: Int, booker: Text?) -> Letter {
  opening = if booker is some(name) {
    "{name} has booked you an appointment at {about.site()}."
  } else {
    "The visit to {about.site()} has enough names, and it's on."
  }

  Letter {
    subject: "Your benefits appointment is on {day_of(about.clock_at(slot))}",
    text: appointment_text(opening, about, slot),
  }
}

fn given_back_letter(about: Visit, slot: Int, came_off: [LostChoice]) -> Letter {
  named = came_off.map(lost => {
    then = lost.heading else panic("no earlier release saved this event")
    at = then.clock_at_start()
    "{then.site} on {zone.format("%B %-d", at.date.start_of_day())} at {hour_of(at)}"
  })

  Letter {
    subject: "You have your benefits appointment on {day_of(about.clock_at(slot))} again",
    text: appointment_text(
      "You have your appointment at {about.site()} again, so your name came off {named.join(", and ")}.",
      about,
      slot,
    ),
  }
}

// This says all that a booking's mail does, since it takes the place of one that's still waiting.
fn new_directions_letter(about: Visit, slot: Int, booker: Text?) -> Letter {
  booking = if booker is some(name) { "{name} has booked you an appointment. " } else { "" }
  change = if about.details.directions.is_blank() { "been removed" } else { "changed" }
  day = day_of(about.clock_at(slot))
  Letter {
    subject: "New directions for your benefits appointment on {day}",
    text: appointment_text(
      "{booking}The visit to {about.site()} is on, and its directions have {change}.",
      about,
      slot,
    ),
  }
}

fn appointment_text(opening: Str, about: Visit, slot: Int) -> Text {
  paragraphs([
    opening,
    "Your appointment: {day_and_hour(about.clock_at(slot))}",
    "Where: {about.details.occasion.address}",
    about.details.directions,
    "Your name is off any other visits. To change your time, or if you can't make it, go here:",
  ])
}

fn canceled_letter(about: Visit, had_appointment: Bool, reason: Str) -> Letter {
  day = day_of(about.clock_at(0))
  loss = if had_appointment { "your appointment is off" } else { "your name is off its list" }
  Letter {
    subject: "The benefits visit on {day} is canceled",
    text: paragraphs([
      "The visit to {about.site()} on {day} has been canceled, so {loss}.",
      reason,
      "You can put your name down for other visits.",
    ]),
  }
}

fn canceled_by_colleague_letter(about: Visit, reason: Str) -> Letter {
  day = day_of(about.clock_at(0))
  Letter {
    subject: "Your visit on {day} is canceled",
    text: paragraphs([
      "A colleague has canceled your visit to {about.site()} on {day}, so you don't need to go.",
      reason,
    ]),
  }
}

// This says all that the mail of a confirmation or a handover does, since it may take one's place.
fn edited_letter(about: Visit, and_confirmed: Bool) -> Letter {
  (starts, ends) = (about.clock_at(0), about.clock_at(about.details.limit))
  Letter {
    subject: "Your visit on {day_of(starts)} {if and_confirmed { "is confirmed" } else { "has been edited" }}",
    text: counselor_text(
      "A colleague has edited your visit to {about.site()}.",
      about,
      "{day_of(starts)} from {hour_of(starts)} to {hour_of(ends)}",
    ),
  }
}

fn handed_to_you_letter(about: Visit) -> Letter {
  Letter {
    subject: "The visit on {day_of(about.clock_at(0))} is now yours",
    text: counselor_text(
      "The visit to {about.site()} has been handed over to you.",
      about,
      day_and_hour(about.clock_at(0)),
    ),
  }
}

fn counselor_text(opening: Str, about: Visit, when: Str) -> Text {
  progress = if about.status is :confirmed { "confirmed" } else { "still gathering names" }
  paragraphs([
    "{opening} It's {progress}.",
    "When: {when}",
    "Where: {about.details.occasion.address}",
    about.details.directions,
    "Here's who has signed up:",
  ])
}

fn handed_away_letter(about: Visit, successor: Str) -> Letter {
  day = day_of(about.clock_at(0))
  Letter {
    subject: "Your visit on {day} has been handed over",
    text: "The visit to {about.site()} on {day} has been handed over to {successor}, so you don't need to go.",
  }
}

fn paragraphs(texts: List<Text>) -> Text { texts.filter(it => not it.is_blank()).join("\n\n") }

fn day_of(at: ClockTime) -> Text { zone.format("%A, %B %-d", at.date.start_of_day()) }

fn hour_of(at: ClockTime) -> Text {
  hour = zone.format("%-I:%M %p", at.date.at(at.time))
  if at.label is some(label) { "{hour} {label}" } else { hour }
}

fn day_and_hour(at: ClockTime) -> Text { "{day_of(at)} at {hour_of(at)}" }
