// These tests break each rule on purpose. The mutations never do, so nothing else would notice if a
// rule were weakened or removed.
import ./fake_accounts { accept_invitation, demote, disable, id_of, promote, tx_of }
import ./office { details_for }
import ./visit { Heading }

const counselor = "carmen"
const start = Moment.epoch() + 24h

fn visit_with(status: Status) -> Visit {
  Visit {
    details: details_for("Pier", 2, 3),
    counselor_id: id_of(counselor),
    starts: start,
    status,
  }
}

// Each visit needs 2 names and takes 3, in the same hour. Ann's name is down for the pier and the
// mill, and Bo has an appointment at the yard. Carmen's are the pier, and the canceled shaft.
fn sample_state() -> State {
  var sample = State {}
  sample.visits.insert("pier", visit_with(:gathering))
  sample.visits.insert("mill", Visit { ..visit_with(:gathering), counselor_id: "dev" })
  sample.visits.insert("yard", Visit { ..visit_with(:confirmed), counselor_id: "eva" })
  sample.visits.insert("shaft", visit_with(:canceled))
  sample.outcomes.insert("shaft", outcome_with(0))
  choose(edit sample, "ann", ["pier", "mill"])
  appoint(edit sample, "bo", "yard", 0)
  sample
}

// `booked` has whoever had each of the first times.
fn outcome_with(count: Int, booked: List<Text> = []) -> Outcome {
  var by_slot = Map<Size, Text>()
  for slot, name in booked { by_slot[slot] = id_of(name) }
  Outcome { count, booked: by_slot, reason: "" }
}

fn choose(edit db: State, name: Str, visit_ids: List<Text>) {
  db.plans.put(id_of(name), :choices(Map.of(visit_ids, id => (id, Moment.epoch()))))
}

fn appoint(edit db: State, name: Str, visit_id: Str, slot: Size) {
  db.plans.put(id_of(name), :appointment(Appointment { visit_id, slot }))
}

// Gives someone a new appointment, and tells them.
fn book_in(edit db: State, name: Str, visit_id: Str, slot: Size) {
  came_off = db.other_choices(id_of(name), visit_id)
  appoint(edit db, name, visit_id, slot)
  tell(edit db, name, visit_id, :booked(came_off))
}

fn set_status(edit db: State, id: Str, status: Status) {
  _ = db.visits.update(id, it => { it.status = status })
}

// Returns the name of the first rule that this person breaks by this edit of the sample.
fn broken_by(name: Str, now: Moment = Moment.epoch(), make_edit: fn(edit State)) -> Text? {
  broken_in(sample_state(), tx_of(name, now), make_edit)
}

fn broken_in(before: State, take tx: Tx, make_edit: fn(edit State)) -> Text? {
  var after = copy before, checked = tx
  make_edit(edit after)
  saved_state.run_rules(before, after, edit checked)
  checked.broken_rule.map(rule => "{rule.text()}")
}

test "only a counselor can set someone else's name" {
  expect broken_by(each("ann", counselor), db => db.names.put(id_of("ann"), "Ann")) is none
  expect broken_by("bo", db => db.names.put(id_of("ann"), "Ann"))
    == "only a counselor can set someone else's name"
}

test "only you can change your profile" {
  profile = Private(id_of("ann"), Profile { topic: "Pension" })
  expect broken_by("ann", db => db.profiles.put(id_of("ann"), profile)) is none
  expect broken_by(each("bo", counselor), db => db.profiles.put(id_of("ann"), profile))
    == "only you can change your profile"
}

test "only a counselor proposes or edits a visit" {
  id = each("pier", "new")
  starts = if id == "new" { start + 1h } else { start }
  edited = Visit { ..visit_with(:gathering), details: details_for("Pier", 3, 3), starts }
  expect broken_by(counselor, db => db.visits.put(id, edited)) is none
  expect broken_by("ann", db => db.visits.put(id, edited))
    == "only a counselor proposes or edits a visit"
}

test "a visit begins in its proposer's name, and only changes hands while it's live" {
  rule = "a visit begins in its proposer's name, and only changes hands while it's live"
  expect broken_by(counselor, db => db.visits.put("new", Visit {
    ..visit_with(:gathering),
    counselor_id: "flo",
  })) == rule

  // The pier's names are too late at its start, and the yard's visit is over an hour after.
  for (id, closes) in [("pier", start), ("yard", start + 1h)] {
    for now in [closes - 1ms, closes] {
      expect broken_in(sample_state(), with_flo(now), db => hand_to_flo(edit db, id))
        == if now < closes { none } else { some(rule) }
    }
  }
}

// A change by Carmen, once Flo is a counselor too.
fn with_flo(now: Moment = Moment.epoch()) -> Tx {
  var tx = tx_of(counselor, now)
  accept_invitation(edit tx, id_of("flo"))
  tx
}

fn hand_to_flo(edit db: State, id: Str) {
  saved = db.visits.get(id) else panic("it's in the sample")
  db.visits.put(id, Visit { ..saved, counselor_id: id_of("flo") })
  db.notices.put((saved.counselor_id, id), Notice { event: :handed_away, at: Moment.epoch() })
  tell(edit db, "flo", id, :handed_to_you)
}

test "a visit isn't handed to someone who is only invited, is disabled or is a member" {
  var (disabled, demoted) = (with_flo(), with_flo())
  disable(edit disabled, id_of("flo"))
  demote(edit demoted, id_of("flo"))
  for tx in [tx_of(counselor, Moment.epoch()), disabled, demoted] {
    expect broken_in(sample_state(), copy tx, db => hand_to_flo(edit db, "yard"))
      == "a live visit is only given to a current counselor"
  }
}

test "a handover doesn't give a counselor two visits at once" {
  expect broken_in(sample_state(), with_flo(), db => {
    for id in ["pier", "yard"] { hand_to_flo(edit db, id) }
  }) == "one counselor's visits don't overlap"
}

test "both counselors are told of a handover, unless they made it" {
  (id, untold) = each(("yard", "eva"), ("yard", id_of("flo")), ("pier", id_of(counselor)))
  expect broken_in(sample_state(), with_flo(), db => {
    hand_to_flo(edit db, id)
    db.notices.remove((untold, id))
  })
    == if id == "pier" {
      none
    } else {
      some("both counselors are told of a handover, unless they made it")
    }
}

test "a live visit is only given to a current counselor" {
  proposed = Visit { ..visit_with(:gathering), starts: start + 1h }
  var tx = tx_of(counselor, Moment.epoch())
  if each(true, false) { disable(edit tx, tx.user_id) } else { demote(edit tx, tx.user_id) }
  expect broken_in(sample_state(), tx, db => db.visits.put("new", proposed))
    == "a live visit is only given to a current counselor"
}

test "a visit isn't moved once it's confirmed or has a name on it" {
  rule = "a visit isn't moved once it's confirmed or has a name on it"
  id = each("pier", "yard")
  saved = sample_state().visit(id)
  later = Visit { ..saved, starts: start + 1h }
  elsewhere = Visit { ..saved, details: details_for("Depot", 2, 3) }
  expect broken_by(counselor, db => db.visits.put(id, each(later, elsewhere))) == rule
}

test "a confirmed visit stays on unless a counselor cancels it" {
  rule = "a confirmed visit stays on unless a counselor cancels it"
  expect broken_by("bo", db => db.plans.remove(id_of("bo"))) is none
  expect broken_by(counselor, db => end_yard(edit db, :canceled)) is none
  expect broken_by("bo", db => end_yard(edit db, each(:gathering, :canceled, :lapsed))) == rule
  expect broken_by(counselor, db => end_yard(edit db, :gathering)) == rule
  expect broken_by("", now: start + 59m, db => end_yard(edit db, :finished)) == rule
  expect broken_by("", now: start + 60m, db => end_yard(edit db, :finished)) is none
}

fn end_yard(edit db: State, status: Status) {
  db.plans.remove(id_of("bo"))
  set_status(edit db, "yard", status)
  db.outcomes.put("yard", outcome_with(1, booked: ["bo"]))
  if status is :canceled { cancel_yard(edit db) }
}

// Leaves Bo's appointment as it is.
fn cancel_yard(edit db: State) {
  set_status(edit db, "yard", :canceled)
  tell(edit db, "bo", "yard", :canceled(true))
  db.notices.put(("eva", "yard"), Notice { event: :canceled_by_colleague, at: Moment.epoch() })
}

test "a visit that's canceled or over stays that way" {
  expect broken_by(counselor, db => set_status(edit db, "shaft", :gathering))
    == "a visit that's canceled or over stays that way"
}

test "a visit only lapses at its start, and only a counselor cancels it before" {
  expect broken_by("", now: start, db => end_pier(edit db, :lapsed)) is none
  expect broken_by(counselor, db => end_pier(edit db, :canceled)) is none
  expect broken_by("ann", db => end_pier(edit db, each(:lapsed, :canceled, :finished)))
    == "a visit only lapses at its start, and only a counselor cancels it before"
}

fn end_pier(edit db: State, status: Status) {
  choose(edit db, "ann", ["mill"])
  set_status(edit db, "pier", status)
  db.outcomes.put("pier", outcome_with(1))
  tell(edit db, "ann", "pier", if status is :canceled { :canceled(false) } else { :lapsed })
}

test "a visit isn't confirmed with fewer than its minimum" {
  expect broken_by("cy", db => {
    confirm_pier(edit db)
    book_in(edit db, "cy", "pier", 1)
  }) is none

  expect broken_by("ann", confirm_pier) == "a visit isn't confirmed with fewer than its minimum"
}

fn confirm_pier(edit db: State) {
  set_status(edit db, "pier", :confirmed)
  book_in(edit db, "ann", "pier", 0)
  tell(edit db, counselor, "pier", :confirmed)
}

const consent_rule =
  "only you can put your name down, and only you or a counselor can book you, in time"

test "only you can put your name down or take a time, and only before it begins" {
  rule = consent_rule
  expect broken_by("cy", db => book_in(edit db, "cy", "yard", 1)) is none
  for name in ["bo", "cy"] {  // Bo moves, and Cy signs up.
    expect broken_by(name, now: start + 20m - 1ms, db => book_in(edit db, name, "yard", 1)) is none
    expect broken_by(name, now: start + 20m, db => book_in(edit db, name, "yard", 1)) == rule
  }

  expect broken_by("cy", now: start, db => choose(edit db, "cy", ["pier"])) == rule
  expect broken_by(each("bo", counselor), db => appoint(edit db, "ann", "yard", 1)) == rule
  expect broken_by("bo", db => choose(edit db, "cy", ["pier"])) == rule
  expect broken_by(counselor, db => appoint(edit db, counselor, "yard", 1)) == rule
  expect broken_in(
    sample_state(),
    unseating("cy", by: "cy"),
    db => appoint(edit db, "cy", "yard", 1),
  ) == rule
}

// A change by this person, once Cy has accepted his invitation.
fn with_cy(name: Str, now: Moment = Moment.epoch()) -> Tx {
  var tx = tx_of(name, now)
  accept_invitation(edit tx, id_of("cy"))
  tx
}

fn book_cy(edit db: State, visit_id: Str = "yard", by: Text? = "carmen") {
  appoint(edit db, "cy", visit_id, 1)
  db.notices.put((id_of("cy"), visit_id), Notice {
    event: :booked([]),
    at: start,
    booked_by: by.map(name => id_of(name)),
  })
}

test "a counselor can book a member, but only at a confirmed visit and until the time ends" {
  booking_by = each(counselor, "ann", "")
  now = each(start - 1h, start + 40m - 1ms, start + 40m)
  expect broken_in(sample_state(), with_cy(booking_by, now: now), db => book_cy(edit db))
    == if booking_by == counselor and now < start + 40m { none } else { some(consent_rule) }

  expect broken_in(sample_state(), with_cy(counselor), db => choose(edit db, "cy", ["pier"]))
    == consent_rule
  expect broken_in(sample_state(), with_cy(counselor), db => {
    confirm_pier(edit db)
    book_cy(edit db, visit_id: "pier")
  }) == consent_rule
}

test "a member is told which counselor booked them, and later news keeps that" {
  wrong = each<Text?>(none, some("flo"))
  expect broken_in(sample_state(), with_cy(counselor), db => book_cy(edit db, by: wrong))
    == "a member is told which counselor booked them, whatever the cap"

  var before = sample_state()
  book_cy(edit before)
  expect broken_in(before, with_cy(counselor), db => book_cy(edit db, by: wrong))
    == "later news doesn't replace unread news of a booking"
}

test "nobody else can take your appointment, not even a counselor" {
  rule = "nobody else can take your unmarked appointment while you're a member and its visit is on"
  expect broken_by("bo", db => appoint(edit db, "bo", "yard", 2)) is none
  for other in ["ann", counselor, ""] {
    expect broken_by(other, db => appoint(edit db, "bo", "yard", 2)) == rule
    expect broken_by(other, db => db.plans.remove(id_of("bo"))) == rule
  }

  expect broken_by("bo", db => {
    confirm_pier(edit db)
    appoint(edit db, "bo", "pier", 1)
  }) == rule

  expect broken_by(counselor, db => {
    end_pier(edit db, :canceled)
    db.plans.remove(id_of("bo"))
  }) == rule
}

test "nobody else can take your name off, not even a counselor" {
  rule = "nobody else can take your name off an open visit, except by getting you an appointment"
  expect broken_by("ann", db => choose(edit db, "ann", ["mill"])) is none
  expect broken_by(each("bo", counselor, ""), db => choose(edit db, "ann", ["mill"])) == rule
  expect broken_by(counselor, db => {
    end_pier(edit db, :canceled)
    db.plans.remove(id_of("ann"))
  }) == rule
}

// A change in which this person stops being a member, in either way.
fn unseating(name: Str, by: Str = counselor) -> Tx {
  var tx = tx_of(by, Moment.epoch())
  if each(true, false) { disable(edit tx, id_of(name)) } else { promote(edit tx, id_of(name)) }
  tx
}

test "a counselor or the server's start can take off someone who is no longer a member" {
  (name, by) = (each("ann", "bo"), each(counselor, ""))
  expect broken_in(sample_state(), unseating(name, by: by), db => {
    if by == "" { mark_started(edit db) }
    db.plans.remove(id_of(name))
  }) is none
}

fn mark_started(edit db: State, at: Moment = Moment.epoch()) { db.started.put(at, true) }

test "no other change can pass for the server's start" {
  by = each("", "cy")
  var before = sample_state()
  if by == "" { mark_started(edit before) }
  expect broken_in(before, unseating("ann", by: by), db => {
    mark_started(edit db, at: start)
    db.plans.remove(id_of("ann"))
  }) == "nobody else can take your name off an open visit, except by getting you an appointment"
}

test "the server only starts once" {
  var before = sample_state()
  mark_started(edit before)
  expect broken_in(before, tx_of("", start), db => db.started.remove(Moment.epoch()))
    == "the server only starts once"
}

test "a member can't take a disabled member's name off a visit" {
  var before = sample_state(), tx = tx_of("ann", Moment.epoch())
  choose(edit before, "ann", ["mill"])
  choose(edit before, "cy", ["pier"])
  disable(edit tx, id_of("cy"))
  expect broken_in(before, tx, db => db.plans.remove(id_of("cy")))
    == "nobody else can take your name off an open visit, except by getting you an appointment"
}

// The name "" is that of a job or a visitor.
test "just they and a counselor can take someone off a visit, and a counselor only once they've left" {
  (name, by) = (each("ann", "bo"), each("ann", "bo", "cy", counselor, ""))
  has_left = each(false, true)
  tx = if has_left { unseating(name, by: by) } else { tx_of(by, Moment.epoch()) }
  expect (broken_in(sample_state(), tx, db => db.plans.remove(id_of(name))) is none)
    == (by == name or (has_left and by == counselor))
}

test "only its owner can remove an update that's still true, whatever their account" {
  (name, by) = (each("bo", counselor), each("ann", "bo", counselor, "flo", ""))
  var before = sample_state(), tx = tx_of(by, Moment.epoch())
  tell(
    edit before,
    name,
    "shaft",
    if name == "bo" { :canceled(false) } else { :canceled_by_colleague },
  )
  if each(false, true) { disable(edit tx, id_of(name)) }
  before.plans.remove(id_of("bo"))
  expect broken_in(before, tx, db => db.notices.remove((id_of(name), "shaft")))
    == if by == name {
      none
    } else {
      some("a notice goes to someone on its visit, and nobody else can dismiss it")
    }
}

test "only a current member's name is on a visit" {
  rule = "only a current member's name is on a visit"
  name = each("ann", "bo")
  expect broken_in(sample_state(), unseating(name, by: each(counselor, name)), _ => {}) == rule
}

test "a former member's name doesn't count toward a minimum" {
  expect broken_in(sample_state(), unseating("ann", by: "cy"), db => {
    confirm_pier(edit db)
    appoint(edit db, "cy", "pier", 1)
  }) == "only a current member's name is on a visit"
}

test "a visit's names and appointments fit its status, minimum and limit" {
  rule = "a visit's names and appointments fit its status, minimum and limit"
  expect broken_by("cy", db => choose(edit db, "cy", ["pier"])) == rule  // It has its minimum.
  expect broken_by("cy", db => choose(edit db, "cy", ["yard"])) == rule
  expect broken_by("cy", db => book_in(edit db, "cy", "pier", 0)) == rule
  expect broken_by(counselor, db => set_status(edit db, "pier", :canceled)) == rule
  expect broken_by(counselor, db => cancel_yard(edit db)) == rule
}

test "a visit can't be given more appointments than its limit" {
  var db = sample_state()
  for slot, member_id in ["cy", "di"] { appoint(edit db, member_id, "yard", slot + 1) }
  expect db.has_fitting_counts("yard")
  appoint(edit db, "ed", "yard", 3)
  expect not db.has_fitting_counts("yard")
}

test "a booked time is one of its visit's times" {
  rule = "a booked time is one of its visit's times"
  expect broken_by("bo", db => appoint(edit db, "bo", "yard", 2)) is none
  expect broken_by("bo", db => appoint(edit db, "bo", "yard", 3)) == rule

  // One appointment is within a limit of 2 as a count, but not if it has the third time.
  for slot in [1, 2] {
    var before = sample_state()
    appoint(edit before, "bo", "yard", slot)
    expect broken_in(before, tx_of(counselor, Moment.epoch()), db => {
      edit_yard(edit db, it => { it.limit = 2 })
    }) == if slot == 2 { some(rule) } else { none }
  }
}

// The yard is Eva's, so this tells her.
fn edit_yard(edit db: State, change: fn(edit Details), now: Moment = Moment.epoch()) {
  _ = db.visits.update("yard", it => change(edit it.details))
  db.notices.put(("eva", "yard"), Notice { event: :edited(false), at: now })
}

fn seat_guest(edit db: State, visit_id: Str, slot: Int, name: GuestName = "Gus") {
  db.entries.put((visit_id, slot), Entry { holder: :guest(name) })
}

// The sample, with Gus at the yard's last time.
fn state_with_guest() -> State {
  var sample = sample_state()
  seat_guest(edit sample, "yard", 2)
  sample
}

test "only a counselor books a guest, until the time ends, or removes one, until the visit does" {
  rule = "only a counselor books a guest, until the time ends, or removes one, until the visit does"
  (by, now) = (each(counselor, "ann", ""), start + each(40m - 1ms, 40m, 60m - 1ms, 60m))
  expect broken_by(by, now: now, db => seat_guest(edit db, "yard", 1))
    == if by == counselor and now < start + 40m { none } else { some(rule) }
  expect broken_in(state_with_guest(), tx_of(by, now), db => db.entries.remove(("yard", 2)))
    == if by == counselor and now < start + 60m { none } else { some(rule) }

  expect broken_in(
    state_with_guest(),
    tx_of(by, now),
    db => seat_guest(edit db, "yard", 2, name: "Hal"),
  ) == rule
  for id in ["pier", "shaft", "nowhere"] {
    expect broken_by(by, db => seat_guest(edit db, id, 1)) == rule
  }
}

test "a guest's time is one of the visit's, isn't given twice, and is in its outcome's count" {
  rule = "a booked time is one of its visit's times"
  expect broken_by(counselor, db => seat_guest(edit db, "yard", 3)) == rule
  expect broken_in(state_with_guest(), tx_of(counselor, Moment.epoch()), db => {
    edit_yard(edit db, it => { it.limit = 2 })
  }) == rule

  expect broken_by(counselor, db => seat_guest(edit db, "yard", 0)) == "no time is given twice"
  expect broken_in(state_with_guest(), tx_of("bo", start), db => appoint(edit db, "bo", "yard", 2))
    == "no time is given twice"
  expect broken_in(state_with_guest(), tx_of(counselor, start), db => end_yard(edit db, :canceled))
    == "an outcome has who was on its visit at the close, and never changes"
}

// Leaves any appointment as it is.
fn write_mark(edit db: State, name: Str, slot: Int, mark: Mark? = :seen) {
  db.entries.put(("yard", slot), Entry { holder: :member(id_of(name)), mark })
}

fn mark_bo(edit db: State) {
  db.plans.remove(id_of("bo"))
  write_mark(edit db, "bo", 0)
}

const marking_rule =
  "only a counselor marks whoever has a time, from when it begins until marking stops"

test "only a counselor marks a time, from when it begins until 168 hours after the visit" {
  (by, now) = (each(counselor, "bo", "ann", ""), start + each(-1ms, 0ms, 169h - 1ms, 169h))
  status = each(Status.confirmed, :finished, :canceled)
  var before = sample_state()
  if status is not :confirmed { end_yard(edit before, status) }
  is_allowed = by == counselor and start <= now < start + 169h and status is not :canceled
  expect broken_in(before, tx_of(by, now), mark_bo)
    == if is_allowed { none } else { some(marking_rule) }
}

test "a mark is of whoever has that time, and ends their appointment" {
  expect broken_by(counselor, now: start + 1h, db => write_mark(edit db, each("bo", "cy"), 1))
    == marking_rule
  expect broken_by(counselor, now: start, db => write_mark(edit db, "cy", 0)) == marking_rule
  expect broken_in(
    state_with_guest(),
    tx_of(counselor, start + 1h),
    db => write_mark(edit db, "cy", 2),
  ) == marking_rule
  expect broken_by(counselor, now: start, db => write_mark(edit db, "bo", 0))
    == "no time is given twice"
}

test "a mark can be switched, but whoever is marked stays on the record" {
  var before = sample_state()
  mark_bo(edit before)
  tx = tx_of(counselor, start)
  expect broken_in(before, copy tx, db => write_mark(edit db, "bo", 0, mark: :missed)) is none
  expect broken_in(before, copy tx, db => write_mark(edit db, "cy", 0)) == marking_rule

  expect broken_in(before, copy tx, db => write_mark(edit db, "bo", 0, mark: none)) == keeping_rule
  expect broken_in(before, copy tx, db => db.entries.remove(("yard", 0))) == keeping_rule
}

const keeping_rule =
  "whoever is marked keeps that time, as an appointment if it's cleared at a live visit"

// The sample, once Bo is marked at the yard's first time, and Gus at its last.
fn state_with_marks() -> State {
  var sample = sample_state()
  mark_bo(edit sample)
  sample.entries.put(("yard", 2), Entry { holder: :guest("Gus"), mark: :seen })
  sample
}

fn give_back_to(edit db: State, name: Str, slot: Size = 0) {
  db.entries.remove(("yard", 0))
  appoint(edit db, name, "yard", slot)
}

test "only a counselor clears a mark, and only while it could be switched" {
  (by, now) = (each(counselor, "bo", ""), start + each(40m - 1ms, 40m, 169h - 1ms, 169h))
  status = each(Status.confirmed, :finished, :canceled)
  var before = state_with_marks()
  set_status(edit before, "yard", status)
  is_allowed = by == counselor and start + 40m <= now < start + 169h and status is not :canceled
  expect broken_in(before, tx_of(by, now), db => seat_guest(edit db, "yard", 2))
    == if is_allowed {
      none
    } else {
      some("only a counselor clears a mark, and only while it could be switched")
    }
}

test "clearing leaves the same name at that time, and in the record alone once the visit is over" {
  (before, tx) = (state_with_marks(), tx_of(counselor, start + 1h))
  expect broken_in(before, copy tx, db => write_mark(edit db, "bo", 0, mark: none)) is none
  expect broken_in(before, copy tx, db => write_mark(edit db, "cy", 0, mark: none)) == keeping_rule
  expect broken_in(before, copy tx, db => seat_guest(edit db, "yard", 2, name: "Hal"))
    == keeping_rule
  expect broken_in(before, copy tx, db => db.entries.remove(("yard", each(0, 2)))) == keeping_rule
}

test "only a counselor gives a marked time back, to the member who had it, while the visit is live" {
  (by, now) = (each(counselor, "bo", ""), start + each(1h - 1ms, 1h))
  (name, slot) = each(("bo", 0), ("bo", 1), ("cy", 0))
  is_allowed = by == counselor and now < start + 1h and (name, slot) == ("bo", 0)
  expect broken_in(
    state_with_marks(),
    tx_of(by, now),
    db => give_back_to(edit db, name, slot: slot),
  ) == if is_allowed { none } else { some(consent_rule) }
}

test "a marked time isn't given back to a former member, or in place of another appointment" {
  var before = state_with_marks(), tx = unseating("bo")
  before.visits.put("yard", Visit { ..before.visit("yard"), starts: Moment.epoch() })
  expect broken_in(before, tx, db => give_back_to(edit db, "bo")) == consent_rule

  appoint(edit before, "bo", "yard", 1)
  expect broken_in(before, tx_of(counselor, Moment.epoch()), db => give_back_to(edit db, "bo"))
    == "nobody else can take your unmarked appointment while you're a member and its visit is on"
}

test "one counselor's visits don't overlap" {
  rule = "one counselor's visits don't overlap"
  for gap in [-60m, -59m, 0m, 59m, 60m] {
    proposed = Visit { ..visit_with(:gathering), starts: start + gap }
    expect broken_by(counselor, db => db.visits.put("new", proposed))
      == if -60m < gap < 60m { some(rule) } else { none }
  }

  var before = sample_state()
  before.visits.put("next", Visit {
    ..visit_with(each(:gathering, :confirmed)),
    starts: start + 1h,
  })

  longer = Visit { ..visit_with(:gathering), details: details_for("Pier", 2, 4) }
  expect broken_in(before, tx_of(counselor, Moment.epoch()), db => db.visits.put("pier", longer))
    == rule
}

test "an outcome has who was on its visit at the close, and never changes" {
  rule = "an outcome has who was on its visit at the close, and never changes"
  for wrong in [
    outcome_with(2, booked: ["bo"]),
    outcome_with(1),
    outcome_with(1, booked: ["cy"]),
    outcome_with(1, booked: ["bo", "cy"]),
  ] {
    expect broken_by(counselor, db => {
      end_yard(edit db, :canceled)
      db.outcomes.put("yard", wrong)
    }) == rule
  }

  reworded = Outcome { ..outcome_with(0), reason: "Rain" }
  expect broken_by(counselor, db => db.outcomes.put("shaft", reworded)) == rule
  expect broken_by(counselor, db => db.outcomes.remove("shaft")) == rule
}

test "a visit has an outcome just if it has closed" {
  rule = "a visit has an outcome just if it has closed"
  expect broken_by(counselor, db => db.outcomes.put("pier", outcome_with(1))) == rule
  expect broken_by(counselor, db => db.outcomes.put("nowhere", outcome_with(0))) == rule
  expect broken_by(counselor, db => {
    end_pier(edit db, :canceled)
    db.outcomes.remove("pier")
  }) == rule
}

fn tell(edit db: State, name: Str, visit_id: Str, event: Event) {
  db.notices.put((id_of(name), visit_id), Notice { event, at: Moment.epoch() })
}

test "a notice is only kept while it's true" {
  rule = "a notice is only kept while it's true"
  event = each(
    Event.confirmed,
    :booked([]),
    :given_back([]),
    :canceled(false),
    :lapsed,
    :handed_to_you,
    :edited(false),
    :canceled_by_colleague,
  )
  expect broken_by("ann", db => tell(edit db, "ann", "pier", event)) == rule
  expect broken_by("bo", db => tell(edit db, "bo", "yard", event))
    == if event is :booked(_) | :given_back(_) { none } else { some(rule) }
  expect broken_by(counselor, db => tell(edit db, counselor, "pier", :handed_away)) == rule
}

test "news of an appointment or a confirmation doesn't outlast it" {
  rule = "a notice is only kept while it's true"
  var before = sample_state()
  tell(edit before, "bo", "yard", :booked([]))
  expect broken_in(before, tx_of("bo", Moment.epoch()), db => db.plans.remove(id_of("bo"))) == rule

  before = sample_state()
  before.notices.put(("eva", "yard"), Notice { event: :confirmed, at: Moment.epoch() })
  expect broken_in(before, tx_of("", start + 1h), db => end_yard(edit db, :finished)) == rule
}

test "everyone on a visit is told when it's confirmed, is canceled or lapses" {
  rule = "everyone on a visit is told when it's confirmed, is canceled or lapses"
  for untold in ["ann", "cy", counselor] {
    expect broken_by("cy", db => {
      confirm_pier(edit db)
      book_in(edit db, "cy", "pier", 1)
      db.notices.remove((id_of(untold), "pier"))
    }) == rule
  }

  for status in [Status.canceled, :lapsed] {
    expect broken_by(counselor, now: start, db => {
      end_pier(edit db, status)
      db.notices.remove((id_of("ann"), "pier"))
    }) == rule
  }

  expect broken_by(counselor, db => {
    end_yard(edit db, :canceled)
    db.notices.remove(("eva", "yard"))
  }) == rule

  // He has to be told that it's an appointment that he has lost.
  expect broken_by(counselor, db => {
    end_yard(edit db, :canceled)
    tell(edit db, "bo", "yard", :canceled(false))
  }) == rule
}

test "a member who comes off visits by getting an appointment is told which" {
  named = each<List<Text>>([], ["pier"], ["pier", "mill"], ["pier", "mill", "shaft"])
  expect broken_by("ann", db => {
    appoint(edit db, "ann", "yard", 1)
    tell(edit db, "ann", "yard", :booked(as_lost(named)))
  }) == if named.size == 2 { none } else { some(naming_rule) }

  pier = sample_state().visit("pier").heading()
  for heading in [
    none,
    some(Heading { ..pier, site: "Dock" }),
    some(Heading { ..pier, starts: start + 1h }),
  ] {
    expect broken_by("ann", db => {
      appoint(edit db, "ann", "yard", 1)
      named_wrongly = as_lost(["mill"]) + [LostChoice { visit_id: "pier", heading }]
      tell(edit db, "ann", "yard", :booked(named_wrongly))
    }) == naming_rule
  }

  var before = state_with_marks()
  choose(edit before, "ann", ["pier"])
  choose(edit before, "bo", ["mill"])
  expect broken_in(before, tx_of(counselor, start), db => give_back_to(edit db, "bo"))
    == naming_rule
  expect broken_in(before, tx_of(counselor, start), db => {
    give_back_to(edit db, "bo")
    tell(edit db, "bo", "yard", :given_back(as_lost(["mill"])))
  }) is none
}

fn as_lost(ids: List<Text>) -> List<LostChoice> {
  ids.map(id => LostChoice { visit_id: id, heading: sample_state().visit(id).heading() })
}

const naming_rule = "a member who comes off visits by getting an appointment is told which"

test "everyone who is booked is told of new directions, and keeps unread news of their booking" {
  var before = sample_state()
  tell(edit before, "bo", "yard", :booked(as_lost(["mill"])))
  now = Moment.epoch() + 1s
  (event, rule) = each<(Event?, Text?)>(
    (some(Event.new_directions(as_lost(["mill"]))), none),
    (none, some("everyone who is booked is told of new directions")),
    (some(Event.new_directions(none)), some("later news doesn't replace unread news of a booking")),
  )

  expect broken_in(before, tx_of(counselor, now), db => {
    edit_yard(edit db, it => { it.directions = "Use gate 4" }, now: now)
    if event is some(told) {
      db.notices.put((id_of("bo"), "yard"), Notice { event: told, at: now })
    }
  }) == rule
}

test "a counselor is told whenever someone else edits their visit" {
  now = Moment.epoch() + 1s
  (event, at) = (each(Event.edited(false), :handed_to_you), each(now, Moment.epoch()))
  expect broken_by(counselor, now: now, db => {
    _ = db.visits.update("mill", it => { it.details.limit = 4 })
    db.notices.put(("dev", "mill"), Notice { event, at })
  })
    == if event is :edited(_) and at == now {
      none
    } else {
      some("a counselor is told whenever someone else edits their visit")
    }
}

test "later news doesn't replace unread news of an edit" {
  var before = sample_state()
  tell(edit before, counselor, "pier", :edited(false))
  event = each(Event.confirmed, :edited(true))
  expect broken_in(before, tx_of("cy", Moment.epoch()), db => {
    confirm_pier(edit db)
    book_in(edit db, "cy", "pier", 1)
    tell(edit db, counselor, "pier", event)
  })
    == if event is :edited(_) {
      none
    } else {
      some("later news doesn't replace unread news of an edit")
    }
}

test "a notice goes to someone on its visit, and nobody else can dismiss it" {
  rule = "a notice goes to someone on its visit, and nobody else can dismiss it"
  expect broken_by(counselor, db => tell(edit db, "cy", "shaft", :canceled(false))) == rule

  var before = sample_state()
  tell(edit before, "bo", "yard", :booked([]))
  name = each("bo", "ann", counselor, "")
  expect broken_in(
    before,
    tx_of(name, Moment.epoch()),
    db => db.notices.remove((id_of("bo"), "yard")),
  ) == if name == "bo" { none } else { some(rule) }
}
