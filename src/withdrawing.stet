// How one member's name comes off a visit.
part of state

// Takes the caller's name off a visit that's gathering names. If it was confirmed while their
// screen was out of date, they're told so, and don't lose an appointment that they haven't seen.
pub fn State.take_name_off(edit self, tx: Tx, visit_id: Str) {
  claim succeeds == not old @is_booked(tx.user_id, visit_id)
  claim if succeeds { @has_dropped(old self, tx.user_id, visit_id) }

  if @plan_of(tx.user_id).has_appointment(visit_id) {
    fail calls.invalid(
      "That visit has just been confirmed, and you have an appointment. If you can't make it, give the appointment up."
    )
  }

  @remove_choice(tx.user_id, visit_id)
}

fn State.remove_choice(edit self, member_id: Str, visit_id: Str) {
  claim @has_dropped(old self, member_id, visit_id)
  claim @plans.differs_only_at(old @plans, member_id)
  claim @adds_no_names(old self)

  some(:choices(chosen)) = @plans.get(member_id) else return
  var rest = copy chosen
  if rest.swap_remove(visit_id) is none { return }
  if rest.is_empty() { @plans.remove(member_id) } else { @plans.put(member_id, :choices(rest)) }
}

// The visit stays on, even if this leaves it under its minimum.
pub fn State.give_up_appointment(edit self, tx: Tx, visit_id: Str) fails nothing {
  claim identical(
    @plans.row(tx.user_id),
    if old @is_booked(tx.user_id, visit_id) { none } else { old @plans.row(tx.user_id) },
  )
  claim identical(@visits, old @visits)
  claim @adds_no_names(old self)
  claim every slot: Size {
    if old (@is_valid() and @holds(tx.user_id, visit_id, slot)) { @is_free(visit_id, slot) }
  }

  claim if old @is_booked(tx.user_id, visit_id) {
    @booked_at(visit_id) == old @booked_at(visit_id) - 1
  }

  if not @plan_of(tx.user_id).has_appointment(visit_id) { return }
  spec booked = @booked_rows(visit_id)
  @plans.remove(tx.user_id)
  proof has_one_more(booked, @booked_rows(visit_id), tx.user_id)
  @notices.remove((tx.user_id, visit_id))
}

// Call this after changing an account. If they're no longer a member, their name mustn't count
// toward a minimum or hold a time.
pub fn State.remove_former_member(edit self, tx: Tx, member_id: Str) {
  claim is_current_member(tx, member_id) or @plans.row(member_id) is none
  claim @adds_no_names(old self)

  if not is_current_member(tx, member_id) { @remove_plan(member_id) }
}

// Any notice of their appointment goes with it, and so does mail of that which is still waiting.
fn State.remove_plan(edit self, member_id: Str) {
  claim @adds_no_names(old self)

  if @plan_of(member_id) is :appointment(held)
      and @notices.get((member_id, held.visit_id))?.event.is_for_counselors() == false {
    @notices.remove((member_id, held.visit_id))
  }

  @plans.remove(member_id)
}

// The server's first change. The rules refuse most changes while a former member is on a visit, and
// the saved rows may be from a release that didn't have them.
pub fn State.start(edit self, tx: Tx) {
  if tx.user_id != "" or @has_started() { panic("only main starts the server, and only once") }
  @started.put(tx.now, true)
  @remove_former_members(tx)
}

fn State.has_started(self) -> Bool { @started.size() > 0 }

fn State.remove_former_members(edit self, tx: Tx) {
  claim every id: Text {
    identical(@plans.row(id), if is_current_member(tx, id) { old @plans.row(id) } else { none })
  }

  spec was = self
  member_ids = @plans.all().keys()
  for done, member_id in member_ids {
    invariant every id: Text {
      identical(
        @plans.row(id),
        if member_ids[..done].has(id) and not is_current_member(tx, id) {
          none
        } else {
          was.plans.row(id)
        },
      )
    }

    invariant every person_id: Text {
      every id: Text {
        identical(
          @notices.row((person_id, id)),
          if was.is_booked(person_id, id)
              and @plans.row(person_id) is none
              and was.event_for(person_id, id)?.is_for_counselors() == false {
            none
          } else {
            was.notices.row((person_id, id))
          },
        )
      }
    }

    @remove_former_member(tx, member_id)
  }
}
