// The words that the claims about plans use. None of this runs.
part of state

spec fn State.has_chosen(self, member_id: Text, visit_id: Str) -> Bool {
  @plans.row(member_id) is some(:choices(chosen)) and chosen.has(visit_id)
}

spec fn State.is_booked(self, member_id: Text, visit_id: Str) -> Bool {
  @plans.row(member_id) is some(:appointment(held)) and held.visit_id == visit_id
}

pub spec fn State.holds(self, member_id: Text, visit_id: Str, slot: Int) -> Bool {
  @plans.row(member_id) is some(:appointment(held))
    and held.visit_id == visit_id
    and held.slot == slot
}

// This is -1 for someone who has no appointment.
spec fn State.slot_of(self, member_id: Text) -> Int {
  if @plans.row(member_id) is some(:appointment(held)) { held.slot } else { -1 }
}

// Whether this member's plan is as it `was`, but that their name has come off one visit.
spec fn State.has_dropped(self, was: State, member_id: Text, visit_id: Str) -> Bool {
  if was.has_chosen(member_id, visit_id) {
    @plans.row(member_id) is not some(:appointment(_)) and every id: Text {
      @has_chosen(member_id, id) == (was.has_chosen(member_id, id) and id != visit_id)
    }
  } else {
    identical(@plans.row(member_id), was.plans.row(member_id))
  }
}

// Whether the caller is a member with no appointment.
spec fn State.may_choose(self, tx: Tx) -> Bool {
  is_current_member(tx, tx.user_id) and @plans.row(tx.user_id) is not some(:appointment(_))
}
