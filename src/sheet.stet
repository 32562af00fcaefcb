// What counselors do from the rows of a visit's sheet.
//
// A sheet may be out of date, so a request says what the counselor was shown. The parameters that
// carry that are sent by name, as `seen` and `told`, so go by their types to tell which is which.
import calls { Seen }
import text_search
import unicode
import server/backend { Staff, Tx }
import ./account
import ./entry { Entry, GuestName, Holder, Mark }
import ./plan { Appointment }
import ./state { database, State }

const most_matches = 8

// Who the counselor was shown at that time.
pub type ShownHolder = Seen<Holder>

// How many other visits the counselor was told that the member would come off.
pub type ShownCost = Seen<Int>

// `choices` is how many visits their name is down for.
pub data Candidate { key id: Text, name: Text, email: Text, choices: Int }

// The first few members whose name or address has this in it. An exact match comes first, so that
// longer ones can't crowd it out.
export query find_members(staff: Staff, typed: Text) -> List<Candidate> {
  (db, wanted) = (database.state(), unicode.trim(typed))
  if wanted.is_empty() { return [] }
  var found = List<Candidate>()
  for person in database.members().list().items {
    if not state.can_be_booked(person) { continue }
    (name, email) = (account.name_of(db, person.id), person.name)
    if text_search.contains(name, wanted) or text_search.contains(email, wanted) {
      found.push(Candidate {
        id: person.id,
        name,
        email,
        choices: db.choices_held(staff, person.id),
      })
    }
  }

  found.sort_by(it => {
    is_exact =
      text_search.equals_no_case(it.name, wanted) or text_search.equals_no_case(it.email, wanted)
    (not is_exact, unicode.name_key(it.name))
  })

  found.truncate(most_matches)
  found
}

export mutation book_member(
  staff: Staff,
  edit db: State,
  edit tx: Tx,
  id: Text,
  slot: Size,
  member_id: Text,
  seen: ShownCost,
) {
  claim db.has_same_visits(old db) and db.has_same_entries(old db)

  cost = db.choices_held(staff, member_id)
  db.book_member(edit tx, member_id, Appointment { visit_id: id, slot })

  // If this refuses, the booking isn't saved. It comes last, since the other refusals say more.
  seen.check_unchanged(
    cost,
    message: "Their name is now down for {cost.with_noun("other visit", "other visits")}. Do you still want to book them?",
  )
}

export mutation book_guest(
  _staff: Staff,
  edit db: State,
  edit tx: Tx,
  id: Text,
  slot: Size,
  name: GuestName,
) {
  claim db.has_same_plans(old db) and db.has_same_visits(old db)

  db.book_guest(tx, id, slot, name)
}

export mutation remove_guest(
  staff: Staff,
  edit db: State,
  edit tx: Tx,
  id: Text,
  slot: Size,
  seen: ShownHolder,
) {
  claim db.has_same_plans(old db) and db.has_same_visits(old db)

  _ = checked_entry(db, staff, id, slot, seen)
  db.remove_guest(tx, id, slot)
}

export mutation mark(
  staff: Staff,
  edit db: State,
  edit tx: Tx,
  id: Text,
  slot: Size,
  seen: ShownHolder,
  mark: Mark,
) {
  claim db.has_same_visits(old db)

  _ = checked_entry(db, staff, id, slot, seen)
  db.mark(tx, id, slot, mark)
}

export mutation clear_mark(
  staff: Staff,
  edit db: State,
  edit tx: Tx,
  id: Text,
  slot: Size,
  seen: ShownHolder,
  told: ShownCost,
) {
  claim db.has_same_visits(old db)

  entry = checked_entry(db, staff, id, slot, seen)
  cost = db.cost_of_clearing(staff, db.visit(id), entry, tx.now)
  db.clear_mark(edit tx, id, slot)

  // As in `book_member`, this comes last, and nothing is saved if it refuses.
  if cost > 0 {
    told.check_unchanged(
      cost,
      message: "Their name is now down for {cost.with_noun("other visit", "other visits")}. Press Clear again if you still want to.",
    )
  }
}

// A time can change hands while a sheet is on the screen.
fn checked_entry(db: State, staff: Staff, id: Str, slot: Size, shown: ShownHolder) -> Entry {
  entry = db.booked_times(staff, id).get(slot) else fail calls.invalid("Nobody has that time.")
  shown.check_unchanged(entry.holder, message: "Someone else has that time now. Check the sheet.")
  entry
}
