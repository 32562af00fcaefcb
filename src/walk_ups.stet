// How a counselor books someone who has phoned or walked up.
part of state

pub fn State.book_member(edit self, edit tx: Tx, member_id: Str, wanted: Appointment) {
  claim succeeds
    == old (can_be_booked(tx.members.get(member_id))
      and @plans.row(member_id) is not some(:appointment(_))
      and @is_bookable(wanted.visit_id, wanted.slot, tx.now))

  claim if succeeds { @holds(member_id, wanted.visit_id, wanted.slot) }
  claim @plans.differs_only_at(old @plans, member_id)

  if not can_be_booked(tx.members.get(member_id)) {
    fail calls.invalid("Choose a member who has accepted any invitation, and isn't disabled.")
  }

  if @plan_of(member_id) is :appointment(held) {
    at = @visit(held.visit_id).site_and_day()
    fail calls.invalid("They already have an appointment at {at}, and can only hold one.")
  }

  @check_can_book(wanted.visit_id, wanted.slot, tx.now)
  @book(edit tx, member_id, wanted, booked_by: copy tx.user_id)
}

fn State.check_can_book(self, visit_id: Str, slot: Size, now: Moment) {
  claim succeeds == @is_bookable(visit_id, slot, now)

  saved = @visit(visit_id)
  saved.check_is_live(now)
  if saved.status is :gathering {
    fail calls.invalid(
      "The visit to {saved.site()} is still gathering names, which only members can put down."
    )
  }

  if slot >= saved.details.limit or @is_taken(visit_id, slot) {
    fail calls.invalid("That time is no longer free. Please choose another.")
  }

  if not saved.can_book(slot, now) {
    fail calls.invalid("That time has ended. Please choose a later one.")
  }
}

pub fn State.book_guest(edit self, tx: Tx, visit_id: Str, slot: Size, name: GuestName) {
  claim succeeds == old @is_bookable(visit_id, slot, tx.now)
  claim if succeeds {
    @entries.row((visit_id, slot)) == Entry { holder: :guest(name) }
  }

  claim @entries.differs_only_at(old @entries, (visit_id, slot))

  @check_can_book(visit_id, slot, tx.now)
  @entries.put((visit_id, slot), Entry { holder: :guest(name) })
}

pub fn State.remove_guest(edit self, tx: Tx, visit_id: Str, slot: Size) {
  claim succeeds
    == old (@visits.row(visit_id)?.is_live(tx.now) == true
      and @entries.row((visit_id, slot)) is some(it)
      and it.holder is :guest(_)
      and it.mark is none)
  claim if succeeds { not @has_entry(visit_id, slot) }
  claim @entries.differs_only_at(old @entries, (visit_id, slot))

  @visit(visit_id).check_is_live(tx.now)
  match @entries.get((visit_id, slot)) {
    some(it) if it.mark is not none =>
      fail calls.invalid("That time has been marked, so it stays on the record.")
    some(it) if it.holder is :guest(_) => @entries.remove((visit_id, slot))
    else => fail calls.invalid("No guest has that time.")
  }
}
