// How a visit's names become appointments.
part of state

// Whether a visit is gathering names and has reached its minimum, and so has to be confirmed.
fn State.is_ready(self, visit_id: Str) -> Bool {
  @visits.get(visit_id) is some(it)
    and it.status is :gathering
    and @choice_count(visit_id) >= it.details.minimum
}

// Everyone on the visit is booked and told. The caller tells its counselor.
fn State.confirm(edit self, edit tx: Tx, visit_id: Str) {
  spec has_minimum = old (@visits.row(visit_id) is some(it)
    and it.status is :gathering
    and @names_on(visit_id) >= it.details.minimum)
  claim if succeeds and has_minimum and old @is_valid_but_for(visit_id) { @is_valid() }

  proof has_no_more(@booked_rows(visit_id), SpecMap<Text, Plan>())
  @visits.put(visit_id, Visit { ..@visit(visit_id), status: :confirmed })
  @book_names(edit tx, visit_id)
}

// Turns each of a visit's names into an appointment, in the order that they were put down.
fn State.book_names(edit self, edit tx: Tx, visit_id: Str) {
  claim every id: Text {
    if old @has_chosen(id, visit_id) {
      @is_booked(id, visit_id)
    } else {
      identical(@plans.row(id), old @plans.row(id))
    }
  }

  claim if old (@booked_at(visit_id) == 0 and @names_on(visit_id) <= largest_count) {
    every id: Text {
      if @is_booked(id, visit_id) { @slot_of(id) < old @names_on(visit_id) }
    } and (if old @times_differ() { @times_differ() })
  }

  claim every person_id: Text {
    every id: Text {
      if id == visit_id and old @has_chosen(person_id, id) {
        @has_new_booking(person_id, id, tx.now)
      } else {
        identical(@notices.row((person_id, id)), old @notices.row((person_id, id)))
      }
    }
  }

  claim every id: Text {
    if old @has_chosen(id, visit_id) { @names_lost_choices(old self, id, visit_id) }
  }

  claim @booked_at(visit_id) >= old @names_on(visit_id)
  claim @adds_no_names(old self)

  spec was = self
  member_ids = @names_in_order(visit_id)

  // The visit has no appointments yet, so the count so far is the next free slot.
  var next_slot = @appointment_count(visit_id)
  for done, member_id in member_ids {
    invariant @booked_at(visit_id) == was.booked_at(visit_id) + done
    invariant if was.booked_at(visit_id) == 0 and done <= largest_count {
      every id: Text {
        if @is_booked(id, visit_id) { @slot_of(id) < done }
      } and (if was.times_differ() { @times_differ() })
    }

    invariant every person_id: Text {
      every id: Text {
        if id == visit_id and member_ids[..done].has(person_id) {
          @has_new_booking(person_id, id, tx.now)
        } else {
          identical(@notices.row((person_id, id)), was.notices.row((person_id, id)))
        }
      }
    }

    invariant every id: Text {
      if member_ids[..done].has(id) { @names_lost_choices(was, id, visit_id) }
    }

    invariant next_slot == min(@booked_at(visit_id), largest_count)
    invariant @adds_no_names(was)
    invariant every id: Text {
      if member_ids[..done].has(id) {
        @is_booked(id, visit_id)
      } else {
        identical(@plans.row(id), was.plans.row(id))
      }
    }

    prove not member_ids[..done].has(member_id) and @has_chosen(member_id, visit_id)
    @book(edit tx, member_id, Appointment { visit_id, slot: next_slot })
    next_slot = @appointment_count(visit_id)
  }
}

// The visits that a member would come off by getting an appointment at this one, as they are now.
fn State.other_choices(self, member_id: Str, visit_id: Str) -> List<LostChoice> {
  claim every id: Text {
    if id != visit_id and @has_chosen(member_id, id) { result.has(@as_lost_choice(id)) }
  }

  claim every lost in result {
    lost.visit_id != visit_id and @has_chosen(member_id, lost.visit_id)
  }

  ids = @plan_of(member_id).choice_ids().filter(id => id != visit_id)
  ids.map(id => LostChoice { visit_id: id, heading: @visits.get(id)?.heading() })
}

// The appointment takes the place of the member's choices. Returns the visits that they came off.
fn State.appoint(edit self, member_id: Str, appointment: Appointment) -> List<LostChoice> {
  came_off = @other_choices(member_id, appointment.visit_id)
  @plans.put(member_id, :appointment(appointment))
  came_off
}

// Gives a member a new appointment, and tells them.
fn State.book(
  edit self,
  edit tx: Tx,
  member_id: Str,
  appointment: Appointment,
  booked_by: Text? = none,
) {
  claim @plans.differs_only_at(old @plans, member_id)
  claim identical(@plans.row(member_id), some(:appointment(appointment)))
  claim @notices.differs_only_at(old @notices, (member_id, appointment.visit_id))
  claim @has_new_booking(member_id, appointment.visit_id, tx.now)
  claim @names_lost_choices(old self, member_id, appointment.visit_id)
  claim @notices.row((member_id, appointment.visit_id)) is some(saved)
    and saved.booked_by == booked_by
    and (member_id == tx.user_id or not saved.is_capped)

  claim @adds_no_names(old self)
  claim if not old @is_booked(member_id, appointment.visit_id) {
    @booked_at(appointment.visit_id) == old @booked_at(appointment.visit_id) + 1
  }

  spec booked = @booked_rows(appointment.visit_id)
  came_off = @appoint(member_id, appointment)
  proof has_one_more(@booked_rows(appointment.visit_id), booked, member_id)
  @notify(edit tx, member_id, appointment.visit_id, :booked(came_off), booked_by: booked_by)
}
