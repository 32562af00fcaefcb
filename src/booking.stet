// How names go down, and become appointments. Each call is part of one transaction, and the store
// runs those one at a time, so of two sign-ups that race, the second sees all that the first did.
part of state

fn State.plan_of(self, member_id: Str) -> Plan { @plans.get(member_id) else :choices(Map()) }

// How many names are down for a visit that's still gathering them.
pub fn State.choice_count(self, visit_id: Str) -> Int { @plans.count_by(it => it.choice, visit_id) }

pub fn State.appointment_count(self, visit_id: Str) -> Int {
  @plans.count_by(it => it.appointment, visit_id)
}

// The slots of a confirmed visit that nobody has, earliest first.
pub fn State.free_slots(self, visit_id: Str) -> List<Size> {
  var free = List<Size>()
  for slot in 0..@visit(visit_id).details.limit {
    if @plans.count_by(it => it.slot, (visit_id, slot)) == 0 { free.push(slot) }
  }

  free
}

// Puts the caller's name down. If the visit is confirmed already, or this confirms it, they get an
// appointment.
pub fn State.sign_up(edit self, edit tx: Tx, visit_id: Str) {
  // The rules would all hold if every sign-up were refused, or if no visit were ever confirmed.
  claim if old @may_add_name(tx, visit_id) { succeeds }
  claim if succeeds {
    @has_chosen(tx.user_id, visit_id) or @is_booked(tx.user_id, visit_id)
  }

  claim if succeeds and @has_chosen(tx.user_id, visit_id) {
    @visits.row(visit_id) is some(it) and @names_on(visit_id) < it.details.minimum
  }

  check_is_member(tx)
  wanted = @visit(visit_id)
  wanted.check_is_open(tx.now)
  match @plan_of(tx.user_id) {
    :appointment(held) if held.visit_id == visit_id => return
    :appointment(held) => fail calls.invalid(
      "You already have an appointment at {@visit(held.visit_id).site()}, and can only hold one."
    )
    :choices(chosen) if wanted.status is :gathering => {
      var more = copy chosen
      if not more.has(visit_id) { more[visit_id] = tx.now }
      @plans.put(tx.user_id, :choices(more))
      @confirm_if_ready(edit tx, visit_id)
    }
    :choices(_) => {
      slot = @free_slots(visit_id).first()
        else fail calls.invalid("Sorry, the last appointment at {wanted.site()} has been taken.")
      @book(edit tx, copy tx.user_id, Appointment { visit_id, slot })
    }
  }
}

// Confirms a visit that has reached its minimum.
fn State.confirm_if_ready(edit self, edit tx: Tx, visit_id: Str) {
  wanted = @visit(visit_id)
  if wanted.status is not :gathering or @choice_count(visit_id) < wanted.details.minimum { return }

  @visits.put(visit_id, Visit { ..wanted, status: :confirmed })
  @notify(edit tx, wanted.counselor_id, visit_id, :confirmed)
  @book_names(edit tx, visit_id)
}

// Turns each of a visit's names into an appointment, in the order that they were put down.
fn State.book_names(edit self, edit tx: Tx, visit_id: Str) {
  claim every id: Text {
    if old @has_chosen(id, visit_id) {
      @is_booked(id, visit_id)
    } else {
      identical(@plans.row(id), old @plans.row(id))
    }
  }

  claim @booked_at(visit_id) >= old @names_on(visit_id)

  spec was = self
  member_ids = @names_in_order(visit_id)
  var next_slot = @appointment_count(visit_id)
  for done, member_id in member_ids {
    invariant next_slot == @booked_at(visit_id) and next_slot >= done
    invariant every id: Text {
      if member_ids[..done].has(id) {
        @is_booked(id, visit_id)
      } else {
        identical(@plans.row(id), was.plans.row(id))
      }
    }

    prove not member_ids[..done].has(member_id) and @has_chosen(member_id, visit_id)
    @book(edit tx, member_id, Appointment { visit_id, slot: next_slot })
    next_slot = @appointment_count(visit_id)
  }
}

fn State.names_in_order(self, visit_id: Str) -> List<Text> {
  claim every id: Text { result.has(id) == @has_chosen(id, visit_id) }
  claim every i in 0..result.size { not result[..i].has(result[i]) }
  claim result.size == @names_on(visit_id)

  member_ids = @plans.all_with_key(it => it.choice, visit_id).keys()
  member_ids.sorted_by(id => @plan_of(id).chosen_at(visit_id) else Moment.epoch())
}

// The appointment takes the place of the member's choices, so their name comes off all the others.
fn State.book(edit self, edit tx: Tx, member_id: Str, appointment: Appointment) {
  claim @plans.differs_only_at(old @plans, member_id)
  claim identical(@plans.row(member_id), some(:appointment(appointment)))
  claim if not old @is_booked(member_id, appointment.visit_id) {
    @booked_at(appointment.visit_id) > old @booked_at(appointment.visit_id)
      or @booked_at(appointment.visit_id) == largest_count
  }

  came_off = @plan_of(member_id).choice_ids().filter(id => id != appointment.visit_id)
  @plans.put(member_id, :appointment(appointment))
  @notify(edit tx, member_id, appointment.visit_id, :booked(came_off))
}

// Takes the caller's name off a visit that's gathering names. If it was confirmed while their
// screen was out of date, they're told so, and don't lose an appointment that they haven't seen.
pub fn State.take_name_off(edit self, tx: Tx, visit_id: Str) {
  if @plan_of(tx.user_id).has_appointment(visit_id) {
    fail calls.invalid(
      "That visit has just been confirmed, and you have an appointment. If you can't make it, give the appointment up."
    )
  }

  @remove_choice(tx.user_id, visit_id)
}

fn State.remove_choice(edit self, member_id: Str, visit_id: Str) {
  claim @has_dropped(old self, member_id, visit_id)
  claim @plans.differs_only_at(old @plans, member_id)

  some(:choices(chosen)) = @plans.get(member_id) else return
  var rest = copy chosen
  if rest.swap_remove(visit_id) is none { return }
  if rest.is_empty() { @plans.remove(member_id) } else { @plans.put(member_id, :choices(rest)) }
}

// The visit stays on, even if this leaves it under its minimum.
pub fn State.give_up_appointment(edit self, tx: Tx, visit_id: Str) {
  if not @plan_of(tx.user_id).has_appointment(visit_id) { return }
  @plans.remove(tx.user_id)
  @notices.remove((tx.user_id, visit_id))
}

pub fn State.change_time(edit self, tx: Tx, wanted: Appointment) {
  held = @plan_of(tx.user_id).appointment_held()
  if held?.visit_id != wanted.visit_id {
    fail calls.invalid("You don't have an appointment at that visit.")
  }

  if held == wanted { return }
  @visit(wanted.visit_id).check_is_open(tx.now)
  if not @free_slots(wanted.visit_id).has(wanted.slot) {
    fail calls.invalid("That time is no longer free. Please choose another.")
  }

  @plans.put(tx.user_id, :appointment(wanted))
}

// For someone who is no longer a member, whose name mustn't count toward a minimum or hold a time.
pub fn State.remove_member_from_visits(edit self, _staff: Staff, member_id: Str) {
  if @plan_of(member_id) is :appointment(held) { @notices.remove((member_id, held.visit_id)) }
  @plans.remove(member_id)
}
