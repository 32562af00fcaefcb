// The words that the claims about visits and their handovers use. None of this runs.
part of state

// Whether the visit has this status and hasn't started, which is to be open if it's an active one.
spec fn State.is_open_as(self, status: Status, visit_id: Str, now: Moment) -> Bool {
  @visits.row(visit_id) is some(it) and it.status == status and now < it.starts
}

pub spec fn State.has_live_visit(self, person_id: Text, now: Moment) -> Bool {
  any id: Text {
    @visits.row(id) is some(it) and it.counselor_id == person_id and it.is_live(now)
  }
}

// Whether one visit has gone to this counselor, and the visits are otherwise as they were.
pub spec fn State.has_handed(self, was: State, id: Text, counselor_id: Text) -> Bool {
  @visits.differs_only_at(was.visits, id)
    and was.visits.row(id) is some(it)
    and @visits.row(id) == Visit { ..it, counselor_id }
}

pub spec fn State.can_be_handed(self, id: Text, counselor_id: Text, tx: Tx) -> Bool {
  @visits.row(id) is some(it)
    and it.is_live(tx.now)
    and tx.members.get(counselor_id) is some(person)
    and person.role >= Role.counselor.rank()
    and not person.invited
    and not person.disabled
    and @has_room_for(id, Visit { ..it, counselor_id })
}
