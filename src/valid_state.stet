// What's true of the saved rows after every change. rules.stet has that proved.
part of state

spec fn State.is_valid(self) -> Bool { @plans_match_statuses() and @has_none_ready() }

// A name only waits on a visit that's gathering them, so confirming one leaves nobody behind. And
// an appointment is only held at a visit that's on, so a visit that closes keeps nobody from
// another.
spec fn State.plans_match_statuses(self) -> Bool {
  every member_id: Text {
    every id: Text {
      (if @has_chosen(member_id, id) { @visits.row(id)?.status == :gathering })
        and (if @is_booked(member_id, id) { @visits.row(id)?.status == :confirmed })
    }
  }
}

// No visit is left gathering names once it has its minimum.
spec fn State.has_none_ready(self) -> Bool {
  every id: Text {
    if @visits.row(id) is some(it) and it.status is :gathering {
      @names_on(id) < it.details.minimum
    }
  }
}

pub proof fn new_state_is_valid() { claim State {}.is_valid() }
