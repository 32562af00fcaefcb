// The rules go by who makes a change, so they'd let any request of a member's give up their place,
// and any of a counselor's cancel a visit, hand it over, or change its guests and marks. A
// mutation that's about something else claims these. None of this runs.
part of state

pub spec fn State.has_same_plans(self, was: State) -> Bool { identical(@plans, was.plans) }
pub spec fn State.has_same_entries(self, was: State) -> Bool { identical(@entries, was.entries) }
pub spec fn State.has_same_visits(self, was: State) -> Bool { identical(@visits, was.visits) }

pub spec fn State.has_same_counselors(self, was: State) -> Bool {
  every id: Text {
    if was.visits.row(id) is some(it) { @visits.row(id)?.counselor_id == it.counselor_id }
  }
}
