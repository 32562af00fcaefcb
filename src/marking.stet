// How a counselor records who came.
part of state

// A mark ends a member's appointment, but its entry keeps the time taken.
pub fn State.mark(edit self, tx: Tx, visit_id: Str, slot: Size, mark: Mark) {
  claim if old @is_valid() {
    succeeds
      == old (@holder_at(visit_id, slot) is not none and @is_markable(visit_id, slot, tx.now))
  }

  claim if succeeds {
    @entries.row((visit_id, slot)) is some(it)
      and it.mark == mark
      and it.holder == old @holder_at(visit_id, slot)
  }

  claim @entries.differs_only_at(old @entries, (visit_id, slot))
  claim @adds_no_names(old self)

  // It ends the appointment at that time, and no other.
  claim every id: Text {
    if succeeds and old @is_valid() {
      identical(
        @plans.row(id),
        if old @holds(id, visit_id, slot) { none } else { old @plans.row(id) },
      )
    }
  }

  saved = @visit(visit_id)
  holder = @holder_at(visit_id, slot) else fail calls.invalid("Nobody has that time.")
  saved.check_can_mark(slot, tx.now)

  // A member who was marked before, or whose visit has closed, may have another appointment by now.
  if holder is :member(member_id)
      and @plan_of(member_id).appointment_held() == Appointment { visit_id, slot } {
    @remove_plan(member_id)
  }

  @entries.put((visit_id, slot), Entry { holder, mark })
}

// While the visit is live, a member gets their appointment back. Otherwise just the entry changes.
pub fn State.clear_mark(edit self, edit tx: Tx, visit_id: Str, slot: Size) {
  spec member = old @member_to_get_back(visit_id, slot, tx.now)
  claim succeeds
    == old (@entries.row((visit_id, slot))?.mark is not none
      and @is_markable(visit_id, slot, tx.now)
      and if member is some(id) {
        is_current_member(tx, id) and @plans.row(id) is not some(:appointment(_))
      })

  // The same person has that time, unmarked, and nobody else's place changes.
  claim if succeeds {
    if member is some(id) {
      @holds(id, visit_id, slot)
        and not @has_entry(visit_id, slot)
        and @plans.differs_only_at(old @plans, id)
    } else {
      old @entries.row((visit_id, slot)) is some(marked)
        and @entries.row((visit_id, slot)) == Entry { holder: marked.holder }
        and identical(@plans, old @plans)
    }
  }

  claim @entries.differs_only_at(old @entries, (visit_id, slot))
  claim if succeeds {
    @booked_at(visit_id) + @entries_at(visit_id)
      == old (@booked_at(visit_id) + @entries_at(visit_id))
  }

  claim @adds_no_names(old self)

  // It costs nobody an appointment.
  claim every id: Text {
    if old @plans.row(id) is some(:appointment(_)) { identical(@plans.row(id), old @plans.row(id)) }
  }

  // Only a member who comes off other visits is sent an update, and the cap doesn't apply to it.
  claim every person_id: Text {
    every id: Text {
      if succeeds
          and member == person_id
          and id == visit_id
          and any other_id: Text { other_id != id and old @has_chosen(person_id, other_id) } {
        @notices.row((person_id, id)) is some(told)
          and told.event is :given_back(_)
          and told.at == tx.now
          and not told.is_capped
      } else {
        @notices.row((person_id, id)) is none
          or identical(@notices.row((person_id, id)), old @notices.row((person_id, id)))
      }
    }
  }

  spec was = self
  saved = @visit(visit_id)
  some(Entry { holder, mark: some(_) }) =
    @entries.get((visit_id, slot)) else fail calls.invalid("That time has no mark.")
  saved.check_can_mark(slot, tx.now)
  match holder {
    :member(member_id) if saved.is_live(tx.now) =>
      @give_back(edit tx, member_id, Appointment { visit_id, slot })
    else => @entries.put((visit_id, slot), Entry { holder })
  }

  // An appointment that's given back is one more of those, and one entry fewer.
  proof if member is some(id) {
    has_one_more(@booked_rows(visit_id), was.booked_rows(visit_id), id)
    has_one_more(was.entry_rows(visit_id), @entry_rows(visit_id), (visit_id, slot))
  }
}

// As with any appointment, the member's name comes off other visits. They're only told if it does.
fn State.give_back(edit self, edit tx: Tx, member_id: Str, marked: Appointment) {
  claim @adds_no_names(old self)

  if not is_current_member(tx, member_id) {
    fail calls.invalid(
      "They're no longer a member, so they can't have the appointment back. You can clear the mark once the visit is over."
    )
  }

  if @plan_of(member_id) is :appointment(held) {
    at = @visit(held.visit_id).site_and_day()
    fail calls.invalid(
      "They now have another appointment, at {at}, and can only hold one. You can clear the mark once this visit is over."
    )
  }

  @entries.remove((marked.visit_id, marked.slot))

  // They may have been this visit's counselor since the mark, and been told that they needn't go.
  if @notices.get((member_id, marked.visit_id))?.event == :handed_away {
    @notices.remove((member_id, marked.visit_id))
  }

  came_off = @appoint(member_id, marked)
  if not came_off.is_empty() {
    @notify(edit tx, member_id, marked.visit_id, :given_back(came_off))
  }
}
