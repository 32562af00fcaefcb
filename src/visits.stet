// The visits as everyone sees them, which is with counts and no names.
import server/backend { Now, User }
import ../share/details { Details }
import ../share/timetable { Timetable }
import ./account
import ./entry { Mark }
import ./plan { Plan }
import ./state { State }
import ./visit { Status }

// The user's own part in a visit.
pub type Standing = not_down | name_down | booked(slot: Size) | booked_elsewhere

// `count` is of the names that are down, or of the booked times once the visit is confirmed.
pub data Listing {
  key id: Text,
  details: Details,
  counselor: Text,
  starts: Moment,
  ends: Moment,
  timetable: Timetable,
  status: Status,
  is_open: Bool,  // See `Visit.is_open`.
  count: Int,
  places_left: Int,  // The free times that haven't begun, if it's confirmed.
  mine: Standing,
  cancel_reason: Text,
}

pub fn listing(db: State, user: User, now: Moment, id: Str) -> Listing {
  (saved, count) = (db.visit(id), db.headcount(id))
  places_left = match saved.status {
    // Only a visit that's under way needs each of its times looked at.
    :confirmed if now < saved.starts => saved.details.limit - count
    :confirmed => db.offered_slots(id, now).size
    else => 0
  }

  Listing {
    id,
    details: saved.details,
    counselor: account.name_of(db, saved.counselor_id),
    starts: saved.starts,
    ends: saved.ends(),
    timetable: saved.timetable(),
    status: saved.status,
    is_open: saved.is_open(now),
    count,
    places_left,
    mine: standing(db.own_plan(user), id),
    cancel_reason: db.cancel_reason(id),
  }
}

pub fn standing(own_plan: Plan, visit_id: Str) -> Standing {
  match own_plan {
    :appointment(held) if held.visit_id == visit_id => :booked(held.slot)
    :appointment(_) => :booked_elsewhere
    :choices(chosen) => if chosen.has(visit_id) { :name_down } else { :not_down }
  }
}

export query upcoming(user: User, db: State, now: Now) -> List<Listing> {
  // The list has just what `one` shows of each visit, which privacy.stet has a proof about.
  spec ids = db.active_visit_ids()
  claim succeeds
    and result.size == ids.size
    and every i, id in ids { identical(result[i], one(user, db, now, id)) }

  db.active_visit_ids().map(id => listing(db, user, now, id))
}

export query one(user: User, db: State, now: Now, id: Text) -> Listing {
  claim if succeeds and db.is_valid() { db.is_turnout(id, result.count) }
  claim if succeeds and db.is_valid() and result.status is :confirmed {
    result.places_left == db.places_at(id, now)
  }

  proof db.places_fill_limit(id, now)
  listing(db, user, now, id)
}

// The user's own marks at a visit, by slot.
export query my_marks(user: User, db: State, id: Text) -> Map<Size, Mark> { db.own_marks(user, id) }
