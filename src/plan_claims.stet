// The words that the claims about plans use. None of this runs.
part of state

// The store counts an index's rows only up to here.
const largest_count = 1 << 50

spec fn State.has_chosen(self, member_id: Text, visit_id: Str) -> Bool {
  @plans.row(member_id) is some(:choices(chosen)) and chosen.has(visit_id)
}

spec fn State.is_booked(self, member_id: Text, visit_id: Str) -> Bool {
  @plans.row(member_id) is some(:appointment(held)) and held.visit_id == visit_id
}

// Whether this member's plan is as it `was`, but that their name has come off one visit.
spec fn State.has_dropped(self, was: State, member_id: Text, visit_id: Str) -> Bool {
  if was.has_chosen(member_id, visit_id) {
    @plans.row(member_id) is not some(:appointment(_)) and every id: Text {
      @has_chosen(member_id, id) == (was.has_chosen(member_id, id) and id != visit_id)
    }
  } else {
    identical(@plans.row(member_id), was.plans.row(member_id))
  }
}

spec fn State.names_on(self, visit_id: Str) -> Int { @plans.count_by(it => it.choice, visit_id) }

spec fn State.booked_at(self, visit_id: Str) -> Int {
  @plans.count_by(it => it.appointment, visit_id)
}

// Whether the caller is a member with no appointment, and the visit is still gathering names.
spec fn State.may_add_name(self, tx: Tx, visit_id: Str) -> Bool {
  is_current_member(tx, tx.user_id)
    and @plans.row(tx.user_id) is not some(:appointment(_))
    and @visits.row(visit_id) is some(it)
    and it.status is :gathering
    and tx.now < it.starts
}
