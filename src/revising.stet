// How a visit's details may change once people have signed up for it.
part of state

// If the new minimum has been reached already, this confirms the visit.
pub fn State.revise_visit(edit self, edit tx: Tx, id: Str, details: Details, starts: Moment) {
  claim if succeeds and old @is_valid() { @is_valid() }

  saved = @visit(id)
  saved.check_is_open(tx.now)
  is_moved = details.occasion != saved.details.occasion or starts != saved.starts
  if is_moved and (saved.status is :confirmed or @choice_count(id) > 0) {
    fail calls.invalid(
      "Members have signed up for this place and time. To move the visit, cancel it and propose another."
    )
  }

  if saved.status is :confirmed and details.minimum != saved.details.minimum {
    fail calls.invalid("The visit has been confirmed, so its minimum can't change.")
  }

  least = @least_limit(id)
  if details.limit < least {
    fail calls.invalid(
      "The limit has to be at least {least}, to keep everyone's place.",
      field: "limit",
    )
  }

  @visits.put(id, Visit { ..saved, details, starts })
  prove if old @is_valid() { @is_valid_but_for(id) }
  @confirm_if_ready(edit tx, id)
}

// A lower limit drops the last slots, so it has to reach the latest one that's booked.
fn State.least_limit(self, id: Str) -> Int {
  claim result >= min(@names_on(id), largest_count)
  claim every member_id: Text {
    if @is_booked(member_id, id) { @slot_of(member_id) < result }
  }

  var least = max(@choice_count(id), @appointment_count(id))
  booked = @members_by_slot(id)
  for slot, _ in booked {
    invariant least >= min(@names_on(id), largest_count)
    invariant every earlier, _ in booked { _rest.has(earlier) or earlier < least }

    least = max(least, slot + 1)
  }

  least
}
