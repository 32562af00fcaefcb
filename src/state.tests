// These tests break each rule on purpose. The mutations never do, so nothing else would notice if a
// rule were weakened or removed.
import ./office { details_for }

const counselor = "carmen"
const start = Moment.epoch() + 24h

fn visit_with(status: visit.Status) -> Visit {
  Visit { details: details_for("Pier", 2, 3), counselor_id: counselor, starts: start, status }
}

fn sample_state() -> State {
  var sample = State {}
  sample.visits.insert("pier", visit_with(:gathering))
  sample
}

// Returns the name of the first rule that `user_id` breaks by this edit of the sample.
fn broken_by(user_id: Str, now: Moment = Moment.epoch(), make_edit: fn(edit State)) -> Text? {
  role = if user_id == counselor { Role.counselor } else { Role.member }
  before = sample_state()
  var after = copy before, tx = saved_state.fake_tx(user_id, now, role.rank())
  make_edit(edit after)
  saved_state.run_rules(before, after, edit tx)
  tx.broken_rule.map(rule => "{rule.text()}")
}

test "only a counselor can set someone else's name" {
  expect broken_by(each("ann", counselor), db => db.names.put("ann", "Ann")) is none
  expect broken_by("bo", db => db.names.put("ann", "Ann"))
    == "only a counselor can set someone else's name"
}

test "only a counselor proposes or edits a visit" {
  id = each("pier", "new")
  edited = Visit { ..visit_with(:gathering), details: details_for("Pier", 3, 3) }
  expect broken_by(counselor, db => db.visits.put(id, edited)) is none
  expect broken_by("ann", db => db.visits.put(id, edited))
    == "only a counselor proposes or edits a visit"
}
