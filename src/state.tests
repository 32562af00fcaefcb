// What the tests of the rules share. Those are beside each rules file, and break each rule on
// purpose. The mutations never do, so nothing else would notice if a rule were weakened or removed.
import ./fake_accounts { accept_invitation, disable, id_of, promote, tx_of }
import ./office { details_for }

pub const counselor = "carmen"
pub const start = Moment.epoch() + 24h

pub const consent_rule =
  "only you can put your name down, and only you or a counselor can book you, in time"

// ## The sample

// Each visit needs 2 names and takes 3, in the same hour. Ann's name is down for the pier and the
// mill, and Bo has an appointment at the yard. Carmen's are the pier, and the canceled shaft.
pub fn sample_state() -> State {
  var sample = State {}
  sample.visits.insert("pier", visit_with(:gathering))
  sample.visits.insert("mill", Visit { ..visit_with(:gathering), counselor_id: "dev" })
  sample.visits.insert("yard", Visit { ..visit_with(:confirmed), counselor_id: "eva" })
  sample.visits.insert("shaft", visit_with(:canceled))
  sample.outcomes.insert("shaft", outcome_with(0))
  choose(edit sample, "ann", ["pier", "mill"])
  appoint(edit sample, "bo", "yard", 0)
  sample
}

// The sample, with Gus at the yard's last time.
pub fn state_with_guest() -> State {
  var sample = sample_state()
  seat_guest(edit sample, "yard", 2)
  sample
}

// The sample, once Bo is marked at the yard's first time, and Gus at its last.
pub fn state_with_marks() -> State {
  var sample = sample_state()
  mark_bo(edit sample)
  sample.entries.put(("yard", 2), Entry { holder: :guest("Gus"), mark: :seen })
  sample
}

pub fn visit_with(status: Status) -> Visit {
  Visit {
    details: details_for("Pier", 2, 3),
    counselor_id: id_of(counselor),
    starts: start,
    status,
  }
}

// `booked` has whoever had each of the first times.
pub fn outcome_with(count: Int, booked: List<Text> = []) -> Outcome {
  var by_slot = Map<Size, Text>()
  for slot, name in booked { by_slot[slot] = id_of(name) }
  Outcome { count, booked: by_slot, reason: "" }
}

// ## Running the rules

// Returns the name of the first rule that this person breaks by this edit of the sample.
pub fn broken_by(name: Str, now: Moment = Moment.epoch(), make_edit: fn(edit State)) -> Text? {
  broken_in(sample_state(), tx_of(name, now), make_edit)
}

pub fn broken_in(before: State, take tx: Tx, make_edit: fn(edit State)) -> Text? {
  var after = copy before, checked = tx
  make_edit(edit after)
  saved_state.run_rules(before, after, edit checked)
  checked.broken_rule.map(rule => "{rule.text()}")
}

// ## Who makes the change

// A change by Carmen, once Flo is a counselor too.
pub fn with_flo(now: Moment = Moment.epoch()) -> Tx {
  var tx = tx_of(counselor, now)
  accept_invitation(edit tx, id_of("flo"))
  tx
}

// A change by this person, once Cy has accepted his invitation.
pub fn with_cy(name: Str, now: Moment = Moment.epoch()) -> Tx {
  var tx = tx_of(name, now)
  accept_invitation(edit tx, id_of("cy"))
  tx
}

// A change in which this person stops being a member, in either way.
pub fn unseating(name: Str, by: Str = counselor) -> Tx {
  var tx = tx_of(by, Moment.epoch())
  if each(true, false) { disable(edit tx, id_of(name)) } else { promote(edit tx, id_of(name)) }
  tx
}

// ## Edits of one row

pub fn choose(edit db: State, name: Str, visit_ids: List<Text>) {
  db.plans.put(id_of(name), :choices(Map.of(visit_ids, id => (id, Moment.epoch()))))
}

pub fn appoint(edit db: State, name: Str, visit_id: Str, slot: Size) {
  db.plans.put(id_of(name), :appointment(Appointment { visit_id, slot }))
}

pub fn set_status(edit db: State, id: Str, status: Status) {
  _ = db.visits.update(id, it => { it.status = status })
}

pub fn seat_guest(edit db: State, visit_id: Str, slot: Int, name: GuestName = "Gus") {
  db.entries.put((visit_id, slot), Entry { holder: :guest(name) })
}

// Leaves any appointment as it is.
pub fn write_mark(edit db: State, name: Str, slot: Int, mark: Mark? = :seen) {
  db.entries.put(("yard", slot), Entry { holder: :member(id_of(name)), mark })
}

pub fn tell(edit db: State, name: Str, visit_id: Str, event: Event) {
  db.notices.put((id_of(name), visit_id), Notice { event, at: Moment.epoch() })
}

pub fn mark_started(edit db: State, at: Moment = Moment.epoch()) { db.started.put(at, true) }

// ## Edits of several

// Gives someone a new appointment, and tells them.
pub fn book_in(edit db: State, name: Str, visit_id: Str, slot: Size) {
  came_off = db.other_choices(id_of(name), visit_id)
  appoint(edit db, name, visit_id, slot)
  tell(edit db, name, visit_id, :booked(came_off))
}

pub fn book_cy(edit db: State, visit_id: Str = "yard", by: Text? = "carmen") {
  appoint(edit db, "cy", visit_id, 1)
  db.notices.put((id_of("cy"), visit_id), Notice {
    event: :booked([]),
    at: start,
    booked_by: by.map(name => id_of(name)),
  })
}

pub fn confirm_pier(edit db: State) {
  set_status(edit db, "pier", :confirmed)
  book_in(edit db, "ann", "pier", 0)
  tell(edit db, counselor, "pier", :confirmed)
}

pub fn end_pier(edit db: State, status: Status) {
  choose(edit db, "ann", ["mill"])
  set_status(edit db, "pier", status)
  db.outcomes.put("pier", outcome_with(1))
  tell(edit db, "ann", "pier", if status is :canceled { :canceled(false) } else { :lapsed })
}

// The yard is Eva's, so this tells her.
pub fn edit_yard(edit db: State, change: fn(edit Details), now: Moment = Moment.epoch()) {
  _ = db.visits.update("yard", it => change(edit it.details))
  db.notices.put(("eva", "yard"), Notice { event: :edited(false), at: now })
}

pub fn end_yard(edit db: State, status: Status) {
  db.plans.remove(id_of("bo"))
  set_status(edit db, "yard", status)
  db.outcomes.put("yard", outcome_with(1, booked: ["bo"]))
  if status is :canceled { cancel_yard(edit db) }
}

// Leaves Bo's appointment as it is.
pub fn cancel_yard(edit db: State) {
  set_status(edit db, "yard", :canceled)
  tell(edit db, "bo", "yard", :canceled(true))
  db.notices.put(("eva", "yard"), Notice { event: :canceled_by_colleague, at: Moment.epoch() })
}

pub fn hand_to_flo(edit db: State, id: Str) {
  saved = db.visits.get(id) else panic("it's in the sample")
  db.visits.put(id, Visit { ..saved, counselor_id: id_of("flo") })
  db.notices.put((saved.counselor_id, id), Notice { event: :handed_away, at: Moment.epoch() })
  tell(edit db, "flo", id, :handed_to_you)
}

pub fn mark_bo(edit db: State) {
  db.plans.remove(id_of("bo"))
  write_mark(edit db, "bo", 0)
}

pub fn give_back_to(edit db: State, name: Str, slot: Size = 0) {
  db.entries.remove(("yard", 0))
  appoint(edit db, name, "yard", slot)
}
