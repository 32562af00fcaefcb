// These break the rules about members' names and appointments on purpose. state.tests has their
// sample.
import ./fake_accounts { disable, id_of, tx_of }
import ./state {
  appoint, book_cy, book_in, broken_by, broken_in, choose, confirm_pier, consent_rule, counselor,
  edit_yard, end_pier, mark_started, sample_state, start, unseating, with_cy,
}

test "only you can put your name down or take a time, and only before it begins" {
  rule = consent_rule
  expect broken_by("cy", db => book_in(edit db, "cy", "yard", 1)) is none
  for name in ["bo", "cy"] {  // Bo moves, and Cy signs up.
    expect broken_by(name, now: start + 20m - 1ms, db => book_in(edit db, name, "yard", 1)) is none
    expect broken_by(name, now: start + 20m, db => book_in(edit db, name, "yard", 1)) == rule
  }

  expect broken_by("cy", now: start, db => choose(edit db, "cy", ["pier"])) == rule
  expect broken_by(each("bo", counselor), db => appoint(edit db, "ann", "yard", 1)) == rule
  expect broken_by("bo", db => choose(edit db, "cy", ["pier"])) == rule
  expect broken_by(counselor, db => appoint(edit db, counselor, "yard", 1)) == rule
  expect broken_in(
    sample_state(),
    unseating("cy", by: "cy"),
    db => appoint(edit db, "cy", "yard", 1),
  ) == rule
}

test "a counselor can book a member, but only at a confirmed visit and until the time ends" {
  booking_by = each(counselor, "ann", "")
  now = each(start - 1h, start + 40m - 1ms, start + 40m)
  expect broken_in(sample_state(), with_cy(booking_by, now: now), db => book_cy(edit db))
    == if booking_by == counselor and now < start + 40m { none } else { some(consent_rule) }

  expect broken_in(sample_state(), with_cy(counselor), db => choose(edit db, "cy", ["pier"]))
    == consent_rule
  expect broken_in(sample_state(), with_cy(counselor), db => {
    confirm_pier(edit db)
    book_cy(edit db, visit_id: "pier")
  }) == consent_rule
}

test "nobody else can take your appointment, not even a counselor" {
  rule = "nobody else can take your unmarked appointment while you're a member and its visit is on"
  expect broken_by("bo", db => appoint(edit db, "bo", "yard", 2)) is none
  for other in ["ann", counselor, ""] {
    expect broken_by(other, db => appoint(edit db, "bo", "yard", 2)) == rule
    expect broken_by(other, db => db.plans.remove(id_of("bo"))) == rule
  }

  expect broken_by("bo", db => {
    confirm_pier(edit db)
    appoint(edit db, "bo", "pier", 1)
  }) == rule

  expect broken_by(counselor, db => {
    end_pier(edit db, :canceled)
    db.plans.remove(id_of("bo"))
  }) == rule
}

test "nobody else can take your name off, not even a counselor" {
  rule = "nobody else can take your name off an open visit, except by getting you an appointment"
  expect broken_by("ann", db => choose(edit db, "ann", ["mill"])) is none
  expect broken_by(each("bo", counselor, ""), db => choose(edit db, "ann", ["mill"])) == rule
  expect broken_by(counselor, db => {
    end_pier(edit db, :canceled)
    db.plans.remove(id_of("ann"))
  }) == rule
}

test "a booked time is one of its visit's times" {
  rule = "a booked time is one of its visit's times"
  expect broken_by("bo", db => appoint(edit db, "bo", "yard", 2)) is none
  expect broken_by("bo", db => appoint(edit db, "bo", "yard", 3)) == rule

  // One appointment is within a limit of 2 as a count, but not if it has the third time.
  for slot in [1, 2] {
    var before = sample_state()
    appoint(edit before, "bo", "yard", slot)
    expect broken_in(before, tx_of(counselor, Moment.epoch()), db => {
      edit_yard(edit db, it => { it.limit = 2 })
    }) == if slot == 2 { some(rule) } else { none }
  }
}

// ## Former members

test "only a current member's name is on a visit" {
  rule = "only a current member's name is on a visit"
  name = each("ann", "bo")
  expect broken_in(sample_state(), unseating(name, by: each(counselor, name)), _ => {}) == rule
}

test "a former member's name doesn't count toward a minimum" {
  expect broken_in(sample_state(), unseating("ann", by: "cy"), db => {
    confirm_pier(edit db)
    appoint(edit db, "cy", "pier", 1)
  }) == "only a current member's name is on a visit"
}

test "a counselor or the server's start can take off someone who is no longer a member" {
  (name, by) = (each("ann", "bo"), each(counselor, ""))
  expect broken_in(sample_state(), unseating(name, by: by), db => {
    if by == "" { mark_started(edit db) }
    db.plans.remove(id_of(name))
  }) is none
}

test "no other change can pass for the server's start" {
  by = each("", "cy")
  var before = sample_state()
  if by == "" { mark_started(edit before) }
  expect broken_in(before, unseating("ann", by: by), db => {
    mark_started(edit db, at: start)
    db.plans.remove(id_of("ann"))
  }) == "nobody else can take your name off an open visit, except by getting you an appointment"
}

test "a member can't take a disabled member's name off a visit" {
  var before = sample_state(), tx = tx_of("ann", Moment.epoch())
  choose(edit before, "ann", ["mill"])
  choose(edit before, "cy", ["pier"])
  disable(edit tx, id_of("cy"))
  expect broken_in(before, tx, db => db.plans.remove(id_of("cy")))
    == "nobody else can take your name off an open visit, except by getting you an appointment"
}

// The name "" is that of a job or a visitor.
test "just they and a counselor can take someone off a visit, and a counselor only once they've left" {
  (name, by) = (each("ann", "bo"), each("ann", "bo", "cy", counselor, ""))
  has_left = each(false, true)
  tx = if has_left { unseating(name, by: by) } else { tx_of(by, Moment.epoch()) }
  expect (broken_in(sample_state(), tx, db => db.plans.remove(id_of(name))) is none)
    == (by == name or (has_left and by == counselor))
}
