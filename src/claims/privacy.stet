// The words that the claim in privacy.stet uses. None of this runs.
part of state

// Whether two states agree on all that this member may know of visits: the visits themselves, their
// counselors' names, their counts of people and of places left, why any was canceled, and the
// member's own plan.
pub spec fn State.looks_like(self, other: State, member_id: Text, now: Moment) -> Bool {
  identical(@visits, other.visits)
    and identical(@plans.row(member_id), other.plans.row(member_id))
    and every id: Text {
      @names_on(id) == other.names_on(id)
        and @times_booked(id) == other.times_booked(id)
        and @places_at(id, now) == other.places_at(id, now)
        and @outcomes.row(id)?.count == other.outcomes.row(id)?.count
        and @outcomes.row(id)?.reason == other.outcomes.row(id)?.reason
        and if @visits.row(id) is some(it) {
          @names.row(it.counselor_id) == other.names.row(it.counselor_id)
        }
    }
}

// Only the sum, so that a member can't tell a guest or a marked time from an appointment.
spec fn State.times_booked(self, visit_id: Str) -> Int {
  min(@booked_at(visit_id), largest_count) + min(@entries_at(visit_id), largest_count)
}
