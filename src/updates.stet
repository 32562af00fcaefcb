// What has happened to someone's visits while they weren't looking. An update is a notice as the
// board is sent it, which notice.stet explains.
import time
import server/backend { User }
import ../share/timetable { ClockTime, Hours }
import ./account
import ./notice { LostChoice }
import ./state { State }
import ./visits

// A visit that a member came off. An update that an earlier release saved doesn't have its start.
pub data OtherVisit { site: Text, starts: ClockTime? }

// What a counselor needs in order to turn up at their visit, as it is now.
pub data Briefing { is_confirmed: Bool, hours: Hours, address: Text, directions: Text }

// `came_off` and `unread_booking` have the member's other choices, and `to` is a counselor's name.
pub type News =
  | confirmed
  | booked(came_off: List<OtherVisit>)
  | canceled(had_appointment: Bool)
  | lapsed
  | handed_to_you
  | handed_away(to: Text)
  | canceled_by_colleague
  | new_directions(directions: Text, unread_booking: List<OtherVisit>?)
  | given_back(begins: ClockTime, came_off: List<OtherVisit>)
  | edited(Briefing)

pub data Update {
  key visit_id: Text,
  site: Text,
  date: time.Date,  // the appointment's if they have one, since a visit may run past midnight
  news: News,
  booked_by: Text?,  // the name of the counselor who made the booking that it tells of
  reason: Text,
  at: Moment,
}

// Gives the newest first.
export query mine(user: User, db: State) -> List<Update> {
  var found = List<Update>()
  for id, saved in db.own_notices(user) {
    about = db.visit(id)
    slot = if visits.standing(db.own_plan(user), id) is :booked(held) { held } else { 0 }
    begins = about.clock_at(slot)
    news: News = match saved.event {
      :confirmed => :confirmed
      :booked(came_off) => :booked(other_visits(db, came_off))
      :given_back(came_off) => :given_back(begins, other_visits(db, came_off))
      :canceled(had_appointment) => :canceled(had_appointment)
      :lapsed => :lapsed
      :handed_to_you => :handed_to_you
      :handed_away => :handed_away(account.name_of(db, about.counselor_id))
      :canceled_by_colleague => :canceled_by_colleague
      :edited(_) => :edited(Briefing {
        is_confirmed: about.status is :confirmed,
        hours: Hours { starts: about.clock_at(0), ends: about.clock_at(about.details.limit) },
        address: about.details.occasion.address,
        directions: about.details.directions,
      })
      :new_directions(unread_booking) => :new_directions(
        about.details.directions,
        unread_booking.map(lost => other_visits(db, lost)),
      )
    }

    found.push(Update {
      visit_id: id,
      site: about.site(),
      date: begins.date,
      news,
      booked_by: saved.booked_by.map(counselor_id => account.name_of(db, counselor_id)),
      reason: db.cancel_reason(id),
      at: saved.at,
    })
  }

  found.sorted_by(update => update.at).reversed()
}

fn other_visits(db: State, came_off: [LostChoice]) -> List<OtherVisit> {
  came_off.map(lost => match lost.heading {
    some(then) => OtherVisit { site: then.site, starts: then.clock_at_start() }
    none => OtherVisit { site: db.visit(lost.visit_id).site(), starts: none }
  })
}

// `at` says which update they read, so that a newer one about the same visit stays.
export mutation dismiss(user: User, edit db: State, id: Text, at: Moment) {
  claim db.has_same_plans(old db) and db.has_same_visits(old db) and db.has_same_entries(old db)

  if db.own_notices(user).get(id)?.at == at { db.remove_own_notice(user, id) }
}
