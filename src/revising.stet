// How a visit's details may change once people have signed up for it.
part of state

// If the new minimum has been reached already, this confirms the visit.
pub fn State.revise_visit(edit self, edit tx: Tx, id: Str, details: Details, starts: Moment) {
  // A visit that's gathering names can be given any minimum, and is confirmed just if it has that
  // many.
  spec is_gathering = old (@is_valid() and @is_open_as(:gathering, id, tx.now))
  claim if is_gathering
      and old @visits.row(id) is some(was)
      and starts == was.starts
      and details.occasion == was.details.occasion
      and details.limit >= was.details.limit {
    succeeds
  }

  claim if succeeds and is_gathering {
    (@visits.row(id)?.status == :confirmed) == (old @names_on(id) >= details.minimum)
  }

  // An edit never calls a visit off.
  claim @visits.differs_only_at(old @visits, id)
  claim if succeeds {
    @visits.row(id) is some(it) and it.status is :gathering | :confirmed
  }

  // New directions are told to just those who are booked, and no other edit is told to a member.
  spec has_new_directions = old @visits.row(id)?.details.directions != details.directions
  claim every member_id: Text {
    if succeeds and old @is_valid() {
      if old @has_chosen(member_id, id) and @is_booked(member_id, id) {
        @has_new_booking(member_id, id, tx.now)
      } else if @is_booked(member_id, id) and has_new_directions {
        @has_new_directions(old self, member_id, id, tx.now)
      } else if member_id != old @visits.row(id)?.counselor_id {
        identical(@notices.row((member_id, id)), old @notices.row((member_id, id)))
      }
    }
  }

  // Unless it confirms the visit, a counselor's own edit isn't told to them, and nor is a save that
  // changes nothing.
  claim if old @visits.row(id) is some(was)
      and (was.counselor_id == tx.user_id or was.details == details)
      and @visits.row(id)?.status == was.status
      and not @is_booked(was.counselor_id, id) {
    identical(@notices.row((was.counselor_id, id)), old @notices.row((was.counselor_id, id)))
  }

  claim if succeeds and old @is_valid() { @is_valid() }

  saved = @visit(id)
  @check_can_revise(id, details, starts, tx.now)
  @visits.put(id, Visit { ..saved, details, starts })
  prove if old @is_valid() { @is_valid_but_for(id) }

  // Anyone whom this edit goes on to book gets the new directions with their booking.
  if details.directions != saved.details.directions { @tell_of_directions(edit tx, id) }
  is_edited = details != saved.details and saved.counselor_id != tx.user_id
  is_confirmed = @is_ready(id)
  @tell_of_edit_or_confirmation(edit tx, id, is_edited, is_confirmed)
  if is_confirmed { @confirm(edit tx, id) }
}

// Refuses an edit that comes too late, or that would go back on what people have signed up for.
fn State.check_can_revise(self, id: Str, details: Details, starts: Moment, now: Moment) {
  saved = @visit(id)
  saved.check_is_open(now)
  is_moved = details.occasion != saved.details.occasion or starts != saved.starts
  if is_moved and (saved.status is :confirmed or @choice_count(id) > 0) {
    fail calls.invalid(
      "Members have signed up for this place and time. To move the visit, cancel it and propose another."
    )
  }

  if saved.status is :confirmed and details.minimum != saved.details.minimum {
    fail calls.invalid("The visit has been confirmed, so its minimum can't change.")
  }

  proof has_no_more(@booked_rows(id), SpecMap<Text, Plan>())
  proof @counts_no_entries(id)
  least = @least_limit(id)
  if details.limit < least {
    fail calls.invalid(
      "The limit has to be at least {least}, to keep everyone's place.",
      field: "limit",
    )
  }
}
