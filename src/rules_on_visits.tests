// These break the rules about visits on purpose. state.tests has their sample.
import ./fake_accounts { demote, disable, id_of, tx_of }
import ./office { details_for }
import ./state {
  appoint, book_in, broken_by, broken_in, cancel_yard, choose, confirm_pier, counselor, end_pier,
  end_yard, hand_to_flo, sample_state, set_status, start, with_flo,
}

test "only a counselor proposes or edits a visit" {
  id = each("pier", "new")
  starts = if id == "new" { start + 1h } else { start }
  edited = Visit { ..visit_with(:gathering), details: details_for("Pier", 3, 3), starts }
  expect broken_by(counselor, db => db.visits.put(id, edited)) is none
  expect broken_by("ann", db => db.visits.put(id, edited))
    == "only a counselor proposes or edits a visit"
}

test "a visit isn't moved once it's confirmed or has a name on it" {
  rule = "a visit isn't moved once it's confirmed or has a name on it"
  id = each("pier", "yard")
  saved = sample_state().visit(id)
  later = Visit { ..saved, starts: start + 1h }
  elsewhere = Visit { ..saved, details: details_for("Depot", 2, 3) }
  expect broken_by(counselor, db => db.visits.put(id, each(later, elsewhere))) == rule
}

test "a confirmed visit stays on unless a counselor cancels it" {
  rule = "a confirmed visit stays on unless a counselor cancels it"
  expect broken_by("bo", db => db.plans.remove(id_of("bo"))) is none
  expect broken_by(counselor, db => end_yard(edit db, :canceled)) is none
  expect broken_by("bo", db => end_yard(edit db, each(:gathering, :canceled, :lapsed))) == rule
  expect broken_by(counselor, db => end_yard(edit db, :gathering)) == rule
  expect broken_by("", now: start + 59m, db => end_yard(edit db, :finished)) == rule
  expect broken_by("", now: start + 60m, db => end_yard(edit db, :finished)) is none
}

test "a visit that's canceled or over stays that way" {
  expect broken_by(counselor, db => set_status(edit db, "shaft", :gathering))
    == "a visit that's canceled or over stays that way"
}

test "a visit only lapses at its start, and only a counselor cancels it before" {
  expect broken_by("", now: start, db => end_pier(edit db, :lapsed)) is none
  expect broken_by(counselor, db => end_pier(edit db, :canceled)) is none
  expect broken_by("ann", db => end_pier(edit db, each(:lapsed, :canceled, :finished)))
    == "a visit only lapses at its start, and only a counselor cancels it before"
}

test "a visit isn't confirmed with fewer than its minimum" {
  expect broken_by("cy", db => {
    confirm_pier(edit db)
    book_in(edit db, "cy", "pier", 1)
  }) is none

  expect broken_by("ann", confirm_pier) == "a visit isn't confirmed with fewer than its minimum"
}

test "a visit's names and appointments fit its status, minimum and limit" {
  rule = "a visit's names and appointments fit its status, minimum and limit"
  expect broken_by("cy", db => choose(edit db, "cy", ["pier"])) == rule  // It has its minimum.
  expect broken_by("cy", db => choose(edit db, "cy", ["yard"])) == rule
  expect broken_by("cy", db => book_in(edit db, "cy", "pier", 0)) == rule
  expect broken_by(counselor, db => set_status(edit db, "pier", :canceled)) == rule
  expect broken_by(counselor, db => cancel_yard(edit db)) == rule
}

test "a visit can't be given more appointments than its limit" {
  var db = sample_state()
  for slot, member_id in ["cy", "di"] { appoint(edit db, member_id, "yard", slot + 1) }
  expect db.has_fitting_counts("yard")
  appoint(edit db, "ed", "yard", 3)
  expect not db.has_fitting_counts("yard")
}

// ## Counselors

test "a visit begins in its proposer's name, and only changes hands while it's live" {
  rule = "a visit begins in its proposer's name, and only changes hands while it's live"
  expect broken_by(counselor, db => db.visits.put("new", Visit {
    ..visit_with(:gathering),
    counselor_id: "flo",
  })) == rule

  // The pier's names are too late at its start, and the yard's visit is over an hour after.
  for (id, closes) in [("pier", start), ("yard", start + 1h)] {
    for now in [closes - 1ms, closes] {
      expect broken_in(sample_state(), with_flo(now), db => hand_to_flo(edit db, id))
        == if now < closes { none } else { some(rule) }
    }
  }
}

test "a live visit is only given to a current counselor" {
  proposed = Visit { ..visit_with(:gathering), starts: start + 1h }
  var tx = tx_of(counselor, Moment.epoch())
  if each(true, false) { disable(edit tx, tx.user_id) } else { demote(edit tx, tx.user_id) }
  expect broken_in(sample_state(), tx, db => db.visits.put("new", proposed))
    == "a live visit is only given to a current counselor"
}

test "a visit isn't handed to someone who is only invited, is disabled or is a member" {
  var (disabled, demoted) = (with_flo(), with_flo())
  disable(edit disabled, id_of("flo"))
  demote(edit demoted, id_of("flo"))
  for tx in [tx_of(counselor, Moment.epoch()), disabled, demoted] {
    expect broken_in(sample_state(), copy tx, db => hand_to_flo(edit db, "yard"))
      == "a live visit is only given to a current counselor"
  }
}

test "one counselor's visits don't overlap" {
  rule = "one counselor's visits don't overlap"
  for gap in [-60m, -59m, 0m, 59m, 60m] {
    proposed = Visit { ..visit_with(:gathering), starts: start + gap }
    expect broken_by(counselor, db => db.visits.put("new", proposed))
      == if -60m < gap < 60m { some(rule) } else { none }
  }

  var before = sample_state()
  before.visits.put("next", Visit {
    ..visit_with(each(:gathering, :confirmed)),
    starts: start + 1h,
  })

  longer = Visit { ..visit_with(:gathering), details: details_for("Pier", 2, 4) }
  expect broken_in(before, tx_of(counselor, Moment.epoch()), db => db.visits.put("pier", longer))
    == rule
}

test "a handover doesn't give a counselor two visits at once" {
  expect broken_in(sample_state(), with_flo(), db => {
    for id in ["pier", "yard"] { hand_to_flo(edit db, id) }
  }) == "one counselor's visits don't overlap"
}
