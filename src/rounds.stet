// What counselors see of who is coming.
import server/backend { Now, Staff, User }
import ./account
import ./entry { Entry, Holder, Mark }
import ./plan { Appointment }
import ./state { Profile, State }
import ./visits { Listing }

pub data Attendee {
  holder: Holder,
  mark: Mark?,
  name: Text,
  trade: Text = "",
  phone: Text = "",
  topic: Text = "",
  cost_of_clearing: Int = 0,  // how many visits they'd come off, were their mark cleared
}

// A row of a visit's sheet. It's one of the visit's times, which is free if it has no attendee, and
// what a counselor can do there now. The `Entry` that it's made from says only who has the time.
pub data Sitting {
  slot: Size,
  attendee: Attendee?,
  has_ended: Bool,
  can_book: Bool,
  can_mark: Bool,
  can_remove: Bool,
}

// A visit has `names_down` while it's gathering them, and `sittings` once it's confirmed.
pub data Roster { visit: Listing, is_mine: Bool, names_down: List<Text>, sittings: List<Sitting> }

export query confirmed(staff: Staff, db: State, now: Now) -> List<Roster> {
  ids = db.active_visit_ids().filter(id => db.visit(id).status is :confirmed)
  ids.map(id => roster_of(db, staff, now, id))
}

export query roster(staff: Staff, db: State, now: Now, id: Text) -> Roster {
  roster_of(db, staff, now, id)
}

fn roster_of(db: State, staff: Staff, now: Moment, id: Str) -> Roster {
  Roster {
    visit: visits.listing(db, User.of_staff(staff), now, id),
    is_mine: db.visit(id).counselor_id == staff.id,
    names_down: db.names_down(staff, id).map(member_id => account.name_of(db, member_id)),
    sittings: sittings_of(db, staff, now, id),
  }
}

fn sittings_of(db: State, staff: Staff, now: Moment, id: Str) -> List<Sitting> {
  // Everyone who has an appointment is on the sheet, at their time.
  claim every member_id: Text {
    every slot: Size {
      if db.is_valid() and db.holds(member_id, id, slot) {
        succeeds
          and slot < result.size
          and result[slot].slot == slot
          and result[slot].attendee is some(it)
          and it.name == (db.names.row(member_id) else "")
      }
    }
  }

  // So is every guest, and everyone who is marked, even once the visit has closed.
  claim every slot: Size {
    if db.is_valid() and db.entry_at(id, slot) is some(entry) {
      succeeds
        and slot < result.size
        and result[slot].slot == slot
        and result[slot].attendee is some(it)
        and it.holder == entry.holder
        and it.mark == entry.mark
    }
  }

  saved = db.visit(id)
  booked = db.booked_times(staff, id)
  if saved.status is not :confirmed and booked.is_empty() { return [] }
  List.filled_by(saved.details.limit, slot => {
    entry = booked.get(slot)
    is_unmarked_guest = entry is some(it) and it.holder is :guest(_) and it.mark is none
    Sitting {
      slot,
      attendee: entry.map(it => Attendee {
        ..attendee(db, staff, Appointment { visit_id: id, slot }, it),
        cost_of_clearing: db.cost_of_clearing(staff, saved, it, now),
      }),
      has_ended: saved.time_of(slot + 1) <= now,
      can_book: entry is none and saved.can_book(slot, now),
      can_mark: entry is not none and saved.can_mark(slot, now),
      can_remove: is_unmarked_guest and saved.is_live(now),
    }
  })
}

fn attendee(db: State, staff: Staff, at: Appointment, entry: Entry) -> Attendee {
  Entry { holder, mark } = entry
  match holder {
    :guest(name) => Attendee { holder, mark, name }
    :member(member_id) => {
      Profile { trade, phone, topic } = db.attendee_profile(staff, at, member_id)
      Attendee { holder, mark, name: account.name_of(db, member_id), trade, phone, topic }
    }
  }
}
