// These tests break each rule on purpose. The mutations never do, so nothing else would notice if a
// rule were weakened or removed.
import ./office { details_for }

const counselor = "carmen"
const start = Moment.epoch() + 24h

fn visit_with(status: Status) -> Visit {
  Visit { details: details_for("Pier", 2, 3), counselor_id: counselor, starts: start, status }
}

// Each visit needs 2 names and takes 3. Ann's name is down for the pier and the mill, and Bo has an
// appointment at the yard. The shaft's visit was canceled.
fn sample_state() -> State {
  var sample = State {}
  for id in ["pier", "mill"] { sample.visits.insert(id, visit_with(:gathering)) }
  sample.visits.insert("yard", visit_with(:confirmed))
  sample.visits.insert("shaft", visit_with(:canceled))
  choose(edit sample, "ann", ["pier", "mill"])
  appoint(edit sample, "bo", "yard", 0)
  sample
}

fn choose(edit db: State, member_id: Str, visit_ids: List<Text>) {
  db.plans.put(member_id, :choices(Map.of(visit_ids, id => (id, Moment.epoch()))))
}

fn appoint(edit db: State, member_id: Str, visit_id: Str, slot: Size) {
  db.plans.put(member_id, :appointment(Appointment { visit_id, slot }))
}

fn set_status(edit db: State, id: Str, status: Status) { db.visits.put(id, visit_with(status)) }

// Returns the name of the first rule that `user_id` breaks by this edit of the sample.
fn broken_by(user_id: Str, now: Moment = Moment.epoch(), make_edit: fn(edit State)) -> Text? {
  role = if user_id == counselor { Role.counselor } else { Role.member }
  before = sample_state()
  var after = copy before, tx = saved_state.fake_tx(user_id, now, role.rank())
  make_edit(edit after)
  saved_state.run_rules(before, after, edit tx)
  tx.broken_rule.map(rule => "{rule.text()}")
}

test "only a counselor can set someone else's name" {
  expect broken_by(each("ann", counselor), db => db.names.put("ann", "Ann")) is none
  expect broken_by("bo", db => db.names.put("ann", "Ann"))
    == "only a counselor can set someone else's name"
}

test "only you can change your profile" {
  profile = Private("ann", Profile { topic: "Pension" })
  expect broken_by("ann", db => db.profiles.put("ann", profile)) is none
  expect broken_by(each("bo", counselor), db => db.profiles.put("ann", profile))
    == "only you can change your profile"
}

test "only a counselor proposes or edits a visit" {
  id = each("pier", "new")
  edited = Visit { ..visit_with(:gathering), details: details_for("Pier", 3, 3) }
  expect broken_by(counselor, db => db.visits.put(id, edited)) is none
  expect broken_by("ann", db => db.visits.put(id, edited))
    == "only a counselor proposes or edits a visit"
}

test "a visit isn't moved once it's confirmed or has a name on it" {
  rule = "a visit isn't moved once it's confirmed or has a name on it"
  id = each("pier", "yard")
  saved = sample_state().visit(id)
  later = Visit { ..saved, starts: start + 1h }
  elsewhere = Visit { ..saved, details: details_for("Depot", 2, 3) }
  expect broken_by(counselor, db => db.visits.put(id, each(later, elsewhere))) == rule
}

test "a confirmed visit stays on unless a counselor cancels it" {
  rule = "a confirmed visit stays on unless a counselor cancels it"
  expect broken_by("bo", db => db.plans.remove("bo")) is none
  expect broken_by(counselor, db => end_yard(edit db, :canceled)) is none
  expect broken_by("bo", db => end_yard(edit db, each(:gathering, :canceled, :lapsed))) == rule
  expect broken_by(counselor, db => end_yard(edit db, :gathering)) == rule
  expect broken_by("", now: start + 59m, db => end_yard(edit db, :finished)) == rule
  expect broken_by("", now: start + 60m, db => end_yard(edit db, :finished)) is none
}

fn end_yard(edit db: State, status: Status) {
  db.plans.remove("bo")
  set_status(edit db, "yard", status)
}

test "a visit that's canceled or over stays that way" {
  expect broken_by(counselor, db => set_status(edit db, "shaft", :gathering))
    == "a visit that's canceled or over stays that way"
}

test "a visit only lapses at its start, and only a counselor cancels it before" {
  expect broken_by("", now: start, db => end_pier(edit db, :lapsed)) is none
  expect broken_by(counselor, db => end_pier(edit db, :canceled)) is none
  expect broken_by("ann", db => end_pier(edit db, each(:lapsed, :canceled, :finished)))
    == "a visit only lapses at its start, and only a counselor cancels it before"
}

fn end_pier(edit db: State, status: Status) {
  choose(edit db, "ann", ["mill"])
  set_status(edit db, "pier", status)
}

test "a visit isn't confirmed with fewer than its minimum" {
  expect broken_by("cy", db => {
    confirm_pier(edit db)
    appoint(edit db, "cy", "pier", 1)
  }) is none

  expect broken_by("ann", confirm_pier) == "a visit isn't confirmed with fewer than its minimum"
}

fn confirm_pier(edit db: State) {
  set_status(edit db, "pier", :confirmed)
  appoint(edit db, "ann", "pier", 0)
}

test "only you can put your name on a visit, and only before it starts" {
  rule = "only you can put your name on a visit, and only before it starts"
  expect broken_by("cy", db => appoint(edit db, "cy", "yard", 1)) is none
  expect broken_by("cy", now: start, db => appoint(edit db, "cy", "yard", 1)) == rule
  expect broken_by("cy", now: start, db => choose(edit db, "cy", ["pier"])) == rule
  expect broken_by(each("bo", counselor), db => appoint(edit db, "ann", "yard", 1)) == rule
  expect broken_by("bo", db => choose(edit db, "cy", ["pier"])) == rule
}

test "no other member or visit can take your appointment" {
  rule = "no other member or visit can take your appointment"
  expect broken_by("bo", db => appoint(edit db, "bo", "yard", 2)) is none
  expect broken_by("ann", db => appoint(edit db, "bo", "yard", 2)) == rule
  expect broken_by("ann", db => db.plans.remove("bo")) == rule
  expect broken_by("bo", db => {
    confirm_pier(edit db)
    appoint(edit db, "bo", "pier", 1)
  }) == rule
}

test "no other member can take your name off" {
  expect broken_by("ann", db => choose(edit db, "ann", ["mill"])) is none
  expect broken_by("bo", db => choose(edit db, "ann", ["mill"]))
    == "no other member can take your name off, except by getting you an appointment"
}

test "a visit's names and appointments fit its status, minimum and limit" {
  rule = "a visit's names and appointments fit its status, minimum and limit"
  expect broken_by("cy", db => choose(edit db, "cy", ["pier"])) == rule  // It has its minimum.
  expect broken_by("cy", db => choose(edit db, "cy", ["yard"])) == rule
  expect broken_by("cy", db => appoint(edit db, "cy", "pier", 0)) == rule
  expect broken_by(counselor, db => set_status(edit db, each("pier", "yard"), :canceled)) == rule
}

test "a visit can't be given more appointments than its limit" {
  var db = sample_state()
  for slot, member_id in ["cy", "di"] { appoint(edit db, member_id, "yard", slot + 1) }
  expect db.has_fitting_counts("yard")
  appoint(edit db, "ed", "yard", 3)
  expect not db.has_fitting_counts("yard")
}

test "a booked time is one of its visit's times" {
  rule = "a booked time is one of its visit's times"
  expect broken_by("bo", db => appoint(edit db, "bo", "yard", 2)) is none
  expect broken_by("bo", db => appoint(edit db, "bo", "yard", 3)) == rule

  // One appointment is within a limit of 2 as a count, but not if it has the third time.
  for slot in [1, 2] {
    var before = sample_state(), tx = saved_state.fake_tx(counselor, Moment.epoch(), 1)
    appoint(edit before, "bo", "yard", slot)
    var after = copy before
    after.visits.put("yard", Visit { ..visit_with(:confirmed), details: details_for("Pier", 2, 2) })
    saved_state.run_rules(before, after, edit tx)
    expect tx.broken_rule.map(it => "{it.text()}") == if slot == 2 { some(rule) } else { none }
  }
}
