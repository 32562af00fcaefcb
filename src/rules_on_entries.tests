// These break the rules about guests and marks on purpose. state.tests has their sample.
import ./fake_accounts { tx_of }
import ./state {
  appoint, broken_by, broken_in, consent_rule, counselor, edit_yard, end_yard, give_back_to,
  mark_bo, sample_state, seat_guest, set_status, start, state_with_guest, state_with_marks,
  unseating, write_mark,
}

const marking_rule =
  "only a counselor marks whoever has a time, from when it begins until marking stops"

const keeping_rule =
  "whoever is marked keeps that time, as an appointment if it's cleared at a live visit"

// ## Guests

test "only a counselor books a guest, until the time ends, or removes one, until the visit does" {
  rule = "only a counselor books a guest, until the time ends, or removes one, until the visit does"
  (by, now) = (each(counselor, "ann", ""), start + each(40m - 1ms, 40m, 60m - 1ms, 60m))
  expect broken_by(by, now: now, db => seat_guest(edit db, "yard", 1))
    == if by == counselor and now < start + 40m { none } else { some(rule) }
  expect broken_in(state_with_guest(), tx_of(by, now), db => db.entries.remove(("yard", 2)))
    == if by == counselor and now < start + 60m { none } else { some(rule) }

  expect broken_in(
    state_with_guest(),
    tx_of(by, now),
    db => seat_guest(edit db, "yard", 2, name: "Hal"),
  ) == rule
  for id in ["pier", "shaft", "nowhere"] {
    expect broken_by(by, db => seat_guest(edit db, id, 1)) == rule
  }
}

test "a guest's time is one of the visit's, isn't given twice, and is in its outcome's count" {
  rule = "a booked time is one of its visit's times"
  expect broken_by(counselor, db => seat_guest(edit db, "yard", 3)) == rule
  expect broken_in(state_with_guest(), tx_of(counselor, Moment.epoch()), db => {
    edit_yard(edit db, it => { it.limit = 2 })
  }) == rule

  expect broken_by(counselor, db => seat_guest(edit db, "yard", 0)) == "no time is given twice"
  expect broken_in(state_with_guest(), tx_of("bo", start), db => appoint(edit db, "bo", "yard", 2))
    == "no time is given twice"
  expect broken_in(state_with_guest(), tx_of(counselor, start), db => end_yard(edit db, :canceled))
    == "an outcome has who was on its visit at the close, and never changes"
}

// ## Marks

test "only a counselor marks a time, from when it begins until 168 hours after the visit" {
  (by, now) = (each(counselor, "bo", "ann", ""), start + each(-1ms, 0ms, 169h - 1ms, 169h))
  status = each(Status.confirmed, :finished, :canceled)
  var before = sample_state()
  if status is not :confirmed { end_yard(edit before, status) }
  is_allowed = by == counselor and start <= now < start + 169h and status is not :canceled
  expect broken_in(before, tx_of(by, now), mark_bo)
    == if is_allowed { none } else { some(marking_rule) }
}

test "a mark is of whoever has that time, and ends their appointment" {
  expect broken_by(counselor, now: start + 1h, db => write_mark(edit db, each("bo", "cy"), 1))
    == marking_rule
  expect broken_by(counselor, now: start, db => write_mark(edit db, "cy", 0)) == marking_rule
  expect broken_in(
    state_with_guest(),
    tx_of(counselor, start + 1h),
    db => write_mark(edit db, "cy", 2),
  ) == marking_rule
  expect broken_by(counselor, now: start, db => write_mark(edit db, "bo", 0))
    == "no time is given twice"
}

test "a mark can be switched, but whoever is marked stays on the record" {
  var before = sample_state()
  mark_bo(edit before)
  tx = tx_of(counselor, start)
  expect broken_in(before, copy tx, db => write_mark(edit db, "bo", 0, mark: :missed)) is none
  expect broken_in(before, copy tx, db => write_mark(edit db, "cy", 0)) == marking_rule

  expect broken_in(before, copy tx, db => write_mark(edit db, "bo", 0, mark: none)) == keeping_rule
  expect broken_in(before, copy tx, db => db.entries.remove(("yard", 0))) == keeping_rule
}

// ## Clearing

test "only a counselor clears a mark, and only while it could be switched" {
  (by, now) = (each(counselor, "bo", ""), start + each(40m - 1ms, 40m, 169h - 1ms, 169h))
  status = each(Status.confirmed, :finished, :canceled)
  var before = state_with_marks()
  set_status(edit before, "yard", status)
  is_allowed = by == counselor and start + 40m <= now < start + 169h and status is not :canceled
  expect broken_in(before, tx_of(by, now), db => seat_guest(edit db, "yard", 2))
    == if is_allowed {
      none
    } else {
      some("only a counselor clears a mark, and only while it could be switched")
    }
}

test "clearing leaves the same name at that time, and in the record alone once the visit is over" {
  (before, tx) = (state_with_marks(), tx_of(counselor, start + 1h))
  expect broken_in(before, copy tx, db => write_mark(edit db, "bo", 0, mark: none)) is none
  expect broken_in(before, copy tx, db => write_mark(edit db, "cy", 0, mark: none)) == keeping_rule
  expect broken_in(before, copy tx, db => seat_guest(edit db, "yard", 2, name: "Hal"))
    == keeping_rule
  expect broken_in(before, copy tx, db => db.entries.remove(("yard", each(0, 2)))) == keeping_rule
}

test "only a counselor gives a marked time back, to the member who had it, while the visit is live" {
  (by, now) = (each(counselor, "bo", ""), start + each(1h - 1ms, 1h))
  (name, slot) = each(("bo", 0), ("bo", 1), ("cy", 0))
  is_allowed = by == counselor and now < start + 1h and (name, slot) == ("bo", 0)
  expect broken_in(
    state_with_marks(),
    tx_of(by, now),
    db => give_back_to(edit db, name, slot: slot),
  ) == if is_allowed { none } else { some(consent_rule) }
}

test "a marked time isn't given back to a former member, or in place of another appointment" {
  var before = state_with_marks(), tx = unseating("bo")
  before.visits.put("yard", Visit { ..before.visit("yard"), starts: Moment.epoch() })
  expect broken_in(before, tx, db => give_back_to(edit db, "bo")) == consent_rule

  appoint(edit before, "bo", "yard", 1)
  expect broken_in(before, tx_of(counselor, Moment.epoch()), db => give_back_to(edit db, "bo"))
    == "nobody else can take your unmarked appointment while you're a member and its visit is on"
}
