// How counselors propose, edit and cancel visits. An export's address has its module's name, so the
// parts stay in this module, where the pages that are open expect them.
part handovers
part zone_lookup

import calls { Edit, Seen }
import time
import tzdata
import unicode
import server/backend { Now, Staff, Tx, User }
import ../share/details { Details, Headcount, Minutes, Occasion, time_before_slot }
import ../share/timetable { Hours }
import ../share/zones
import ./account
import ./site_clock
import ./state { database, State }
import ./visit { Reason, Status, Visit }
import ./visits { Listing }

// These catch a slip of the keyboard, such as the wrong year.
const furthest_ahead = 24h * 366
const longest_visit = 12h

// What a new proposal starts from, if it's to be like another visit.
export query template(_staff: Staff, db: State, like: Text?) -> Details? {
  db.visit(try like).details
}

// What the edit form works from.
pub data Editable { visit: Listing, least_limit: Int }

export query editable(staff: Staff, db: State, now: Now, id: Text) -> Editable {
  Editable {
    visit: visits.listing(db, User.of_staff(staff), now, id),
    least_limit: db.limit_to_keep(staff, id),
  }
}

// Returns the new visit's id.
export mutation propose(_staff: Staff, edit db: State, edit tx: Tx, details: Details) -> Text {
  claim db.has_same_counselors(old db) and db.has_same_entries(old db)

  // `Staff` is from when the request began, so this reads the account.
  if not state.is_current_counselor(tx.members.get(tx.user_id)) {
    fail calls.forbidden("Only a counselor can propose a visit.")
  }

  proposed = Visit { details, counselor_id: tx.user_id, starts: start_of(details.occasion) }
  id = tx.new_id()
  check_start(proposed, tx.now)
  check_fits(db, id, proposed)
  db.add_visit(id, proposed)
  id
}

// Any counselor may edit any visit, so that they can cover for each other.
export mutation update(
  _staff: Staff,
  edit db: State,
  edit tx: Tx,
  id: Text,
  change: Edit<Details>,
) -> Details {
  claim db.has_same_counselors(old db) and db.has_same_entries(old db)

  saved = db.visit(id)
  details = change.over(saved.details)
  is_moved = details.occasion != saved.details.occasion
  starts = if is_moved { start_of(details.occasion) } else { saved.starts }
  db.revise_visit(edit tx, id, details, starts)

  // If either of these refuses, the revision isn't saved.
  check_start(db.visit(id), tx.now)
  check_fits(db, id, db.visit(id))
  details
}

// `seen` is the status that the counselor was shown. Calling off a visit that has just been
// confirmed is a bigger decision than the one that they made.
export mutation cancel(
  staff: Staff,
  edit db: State,
  edit tx: Tx,
  id: Text,
  seen: Seen<Status>,
  reason: Reason,
) {
  claim db.has_same_counselors(old db) and db.has_same_entries(old db)

  status = db.visit(id).status
  if status is :confirmed {
    seen.check_unchanged(
      status,
      message: "That visit has just been confirmed. Do you still want to cancel it?",
    )
  }

  db.cancel_visit(staff, edit tx, id, reason)
}

fn start_of(occasion: Occasion) -> Moment {
  site_zone = tzdata.load(occasion.zone)
    else fail calls.invalid("Choose a time zone from the list.", field: "occasion.zone")

  if zones.city_for(occasion.zone) is some(city) {
    fail calls.invalid(
      "{occasion.zone} ignores summer time. Choose a city, such as {city}.",
      field: "occasion.zone",
    )
  }

  site_clock.first_showing(site_zone, occasion.date, occasion.first_time) else fail calls.invalid(
    "The clocks go forward then, so there's no such time that day.",
    field: "occasion.first_time",
  )
}

fn check_start(proposed: Visit, now: Moment) {
  if proposed.starts <= now {
    fail calls.invalid("That date and time have already passed.", field: "occasion.date")
  }

  if proposed.starts > now + furthest_ahead {
    fail calls.invalid("Choose a date within the next year.", field: "occasion.date")
  }
}

fn check_fits(db: State, id: Str, proposed: Visit) {
  claim if succeeds { db.has_room_for(id, proposed) }

  if proposed.ends() - proposed.starts > longest_visit {
    fail calls.invalid("That many appointments would take over 12 hours.", field: "limit")
  }

  check_no_overlap(db, id, proposed)
}

// Any two proposals may both be confirmed, so a counselor's can't overlap.
fn check_no_overlap(db: State, id: Str, proposed: Visit) {
  claim if succeeds { db.has_room_for(id, proposed) }
  claim if proposed.is_active() and db.has_room_for(id, proposed) { succeeds }

  for other_id in db.active_visit_ids() {
    other = db.visit(other_id)
    if other_id == id or other.counselor_id != proposed.counselor_id { continue }
    if other.starts < proposed.ends() and proposed.starts < other.ends() {
      fail calls.invalid(
        "That overlaps the visit to {other.site()}, and a counselor can't be at both."
      )
    }
  }
}
