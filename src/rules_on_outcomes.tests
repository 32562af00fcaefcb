// These break the rules about a closed visit's record on purpose. state.tests has their sample.
import ./state { broken_by, counselor, end_pier, end_yard, outcome_with }

test "an outcome has who was on its visit at the close, and never changes" {
  rule = "an outcome has who was on its visit at the close, and never changes"
  for wrong in [
    outcome_with(2, booked: ["bo"]),
    outcome_with(1),
    outcome_with(1, booked: ["cy"]),
    outcome_with(1, booked: ["bo", "cy"]),
  ] {
    expect broken_by(counselor, db => {
      end_yard(edit db, :canceled)
      db.outcomes.put("yard", wrong)
    }) == rule
  }

  reworded = Outcome { ..outcome_with(0), reason: "Rain" }
  expect broken_by(counselor, db => db.outcomes.put("shaft", reworded)) == rule
  expect broken_by(counselor, db => db.outcomes.remove("shaft")) == rule
}

test "a visit has an outcome just if it has closed" {
  rule = "a visit has an outcome just if it has closed"
  expect broken_by(counselor, db => db.outcomes.put("pier", outcome_with(1))) == rule
  expect broken_by(counselor, db => db.outcomes.put("nowhere", outcome_with(0))) == rule
  expect broken_by(counselor, db => {
    end_pier(edit db, :canceled)
    db.outcomes.remove("pier")
  }) == rule
}
