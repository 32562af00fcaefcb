// How each live visit keeps a counselor.
part of state

// Call this when someone is disabled or made a member.
pub fn State.check_may_leave(self, person_id: Text, now: Moment) {
  claim succeeds == not @has_live_visit(person_id, now)

  theirs = @live_visit_ids(now).filter(id => @visits.get(id)?.counselor_id == person_id)
  if theirs.is_empty() { return }
  named = theirs.map(id => @visit(id).site_and_day())
  fail calls.invalid("Hand over or cancel their visits first: {named.join("; ")}.")
}

// The caller has to check that it doesn't overlap another of the new counselor's.
pub fn State.hand_over(edit self, _staff: Staff, edit tx: Tx, id: Str, counselor_id: Text) {
  saved = @visit(id)
  if not saved.is_live(tx.now) {
    fail calls.invalid("That visit is no longer on the schedule, so there's nothing to hand over.")
  }

  if not is_current_counselor(tx.members.get(counselor_id)) {
    fail calls.invalid(
      "Choose a counselor who has accepted their invitation, and isn't disabled.",
      field: "counselor_id",
    )
  }

  if counselor_id == saved.counselor_id { return }
  @visits.put(id, Visit { ..saved, counselor_id })
  @tell_of_handover(edit tx, saved.counselor_id, id, :handed_away)
  @tell_of_handover(edit tx, counselor_id, id, :handed_to_you)
}
