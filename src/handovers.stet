// How a counselor hands a visit over, and finds those that have to be.
part of scheduling

// Two counselors may have the same name, so each has their address too.
pub data Colleague { key id: Text, name: Text, email: Text }

// The current counselors, by name, but for the one who has this visit.
export query successors(_staff: Staff, id: Text) -> List<Colleague> {
  db = database.state()
  holder_id = db.visit(id).counselor_id
  others = database.members()
    .list().items
    .filter(it => state.is_current_counselor(it) and it.id != holder_id)
  found =
    others.map(it => Colleague { id: it.id, name: account.name_of(db, it.id), email: it.name })
  found.sorted_by(it => unicode.name_key(it.name))
}

// The ids of the live visits whose counselor has left, which only an earlier release could save.
export query needing_a_counselor(_staff: Staff, now: Now) -> List<Text> {
  (db, accounts) = (database.state(), database.members())
  db.live_visit_ids(now).filter(id => {
    not state.is_current_counselor(accounts.get(db.visit(id).counselor_id))
  })
}

export mutation hand_over(staff: Staff, edit db: State, edit tx: Tx, id: Text, counselor_id: Text) {
  claim succeeds == old db.can_be_handed(id, counselor_id, tx)
  claim if succeeds { db.has_handed(old db, id, counselor_id) }
  claim db.has_same_plans(old db) and db.has_same_entries(old db)

  db.hand_over(staff, edit tx, id, counselor_id)
  check_no_overlap(db, id, db.visit(id))  // If this refuses, the handover isn't saved.
}
