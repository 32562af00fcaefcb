// How each live visit keeps a counselor.
part of state

// Call this when someone is disabled or made a member.
pub fn State.check_may_leave(self, person_id: Text, now: Moment) {
  claim succeeds == not @has_live_visit(person_id, now)

  theirs = @live_visit_ids(now).filter(id => @visits.get(id)?.counselor_id == person_id)
  if theirs.is_empty() { return }
  named = theirs.map(id => @visit(id).site_and_day())
  fail calls.invalid("Hand over or cancel their visits first: {named.join("; ")}.")
}

// The caller has to check that it doesn't overlap another of the new counselor's.
pub fn State.hand_over(edit self, _staff: Staff, edit tx: Tx, id: Str, counselor_id: Text) {
  saved = @visit(id)
  if not saved.is_live(tx.now) {
    fail calls.invalid("That visit is no longer on the schedule, so there's nothing to hand over.")
  }

  if not is_current_counselor(tx.members.get(counselor_id)) {
    fail calls.invalid(
      "Choose a counselor who has accepted their invitation, and isn't disabled.",
      field: "counselor_id",
    )
  }

  if counselor_id == saved.counselor_id { return }
  @visits.put(id, Visit { ..saved, counselor_id })
  @tell_of_handover(edit tx, saved.counselor_id, id, :handed_away)
  @tell_of_handover(edit tx, counselor_id, id, :handed_to_you)
}

fn State.tell_of_handover(edit self, edit tx: Tx, person_id: Str, visit_id: Str, event: Event) {
  // A counselor who was made a member under an earlier release may be booked at their own visit.
  is_booked = @plan_of(person_id).has_appointment(visit_id)
  if person_id != tx.user_id and not is_booked {
    @notify(edit tx, person_id, visit_id, event)
  } else if @notices.get((person_id, visit_id))?.event.is_for_counselors() == true {
    @notices.remove((person_id, visit_id))
  }
}
