// How each live visit keeps a counselor.
part of state

// Call this when someone is disabled or made a member.
pub fn State.check_may_leave(self, person_id: Text, now: Moment) {
  claim succeeds == not @has_live_visit(person_id, now)

  theirs = @live_visit_ids(now).filter(id => @visits.get(id)?.counselor_id == person_id)
  if theirs.is_empty() { return }
  named = theirs.map(id => {
    it = @visit(id)
    "{it.site()} on {it.site_zone().format("%B %-d", it.starts)}"
  })

  fail calls.invalid("Hand over or cancel their visits first: {named.join("; ")}.")
}
