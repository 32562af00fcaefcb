// How a member signs up, and picks a time. Each call is part of one transaction, and the store
// runs those one at a time, so of two sign-ups that race, the second sees all that the first did.
part of state

// Puts the caller's name down. If the visit is confirmed already, or this confirms it, they get an
// appointment.
pub fn State.sign_up(edit self, edit tx: Tx, visit_id: Str) {
  // The rules would all hold if every sign-up were refused, or if no visit were ever confirmed.
  claim if old (@may_choose(tx) and @is_open_as(:gathering, visit_id, tx.now)) { succeeds }
  spec is_latecomer = old (@may_choose(tx) and @visits.row(visit_id)?.status == :confirmed)
  claim if is_latecomer {
    succeeds == any slot: Size { old @is_offered(visit_id, slot, tx.now) }
  }

  // A latecomer gets the earliest free time that hasn't begun.
  claim if succeeds and is_latecomer {
    @plans.row(tx.user_id) is some(:appointment(held))
      and old @is_offered(visit_id, held.slot, tx.now)
      and every slot: Size {
        slot >= held.slot or not old @is_offered(visit_id, slot, tx.now)
      }
  }

  claim if succeeds {
    @has_chosen(tx.user_id, visit_id) or @is_booked(tx.user_id, visit_id)
  }

  claim if succeeds and @has_chosen(tx.user_id, visit_id) {
    @visits.row(visit_id) is some(it) and @names_on(visit_id) < it.details.minimum
  }

  // The rules let a member give up their own place, but signing up never costs them one.
  claim every id: Text {
    if succeeds and old @is_booked(tx.user_id, id) { identical(@plans, old @plans) }
  }

  claim every id: Text {
    if succeeds and old @has_chosen(tx.user_id, id) {
      @has_chosen(tx.user_id, id) or @is_booked(tx.user_id, visit_id)
    }
  }

  claim if succeeds and old @is_valid() { @is_valid() }

  check_is_member(tx)
  wanted = @visit(visit_id)
  wanted.check_is_live(tx.now)
  match @plan_of(tx.user_id) {
    :appointment(held) if held.visit_id == visit_id => return
    :appointment(held) => fail calls.invalid(
      "You already have an appointment at {@visit(held.visit_id).site()}, and can only hold one."
    )
    :choices(_) if wanted.status is :gathering => {
      @add_choice(tx.user_id, visit_id, tx.now)
      prove if old @is_valid() { @is_valid_but_for(visit_id) }
      if not @is_ready(visit_id) { return }
      @tell_of_edit_or_confirmation(edit tx, visit_id, is_edited: false, is_confirmed: true)
      @confirm(edit tx, visit_id)
    }
    :choices(_) => {
      slot = @offered_slots(visit_id, tx.now).first() else {
        loss = if tx.now < wanted.starts { "has been taken" } else { "has begun or been taken" }
        fail calls.invalid("Sorry, the last appointment at {wanted.site()} {loss}.")
      }

      @book(edit tx, copy tx.user_id, Appointment { visit_id, slot })
    }
  }
}

// A name that's down already keeps its place in line.
fn State.add_choice(edit self, member_id: Str, visit_id: Str, now: Moment) {
  proved require @plans.row(member_id) is not some(:appointment(_))
  claim @plans.differs_only_at(old @plans, member_id)
  claim every id: Text {
    @has_chosen(member_id, id) == (old @has_chosen(member_id, id) or id == visit_id)
  }

  claim every id: Text { id == visit_id or @names_on(id) <= old @names_on(id) }
  claim @names_on(visit_id) <= old @names_on(visit_id) + 1

  spec was = self
  var chosen = if @plan_of(member_id) is :choices(saved) { copy saved } else { Map<Text, Moment>() }
  if not chosen.has(visit_id) { chosen[visit_id] = now }
  @plans.put(member_id, :choices(chosen))

  proof has_one_more(@name_rows(visit_id), was.name_rows(visit_id), member_id)
  proof has_no_more(@name_rows(visit_id), was.name_rows(visit_id))
  prove every id: Text { id == visit_id or @names_on(id) <= was.names_on(id) } by {
    has_no_more(@name_rows(id), was.name_rows(id))
  }
}

pub fn State.change_time(edit self, tx: Tx, wanted: Appointment) {
  spec may_move = old (@is_booked(tx.user_id, wanted.visit_id)
    and @visits.row(wanted.visit_id)?.status == :confirmed
    and @is_offered(wanted.visit_id, wanted.slot, tx.now))
  claim if may_move { succeeds }
  claim if succeeds { @holds(tx.user_id, wanted.visit_id, wanted.slot) }
  claim @adds_no_names(old self)

  held = @plan_of(tx.user_id).appointment_held()
  if held?.visit_id != wanted.visit_id {
    fail calls.invalid("You don't have an appointment at that visit.")
  }

  if held == wanted { return }
  saved = @visit(wanted.visit_id)
  saved.check_is_live(tx.now)
  if wanted.slot < saved.details.limit and saved.time_of(wanted.slot) <= tx.now {
    fail calls.invalid("That time has already begun. Please choose a later one.")
  }

  if not @offered_slots(wanted.visit_id, tx.now).has(wanted.slot) {
    fail calls.invalid("That time is no longer free. Please choose another.")
  }

  @plans.put(tx.user_id, :appointment(wanted))
}
