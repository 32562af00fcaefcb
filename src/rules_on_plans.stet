// What the rules in rules.stet ask of the plans that a change has touched.
part of state

// A choice may become an appointment at that same visit by anyone's doing. Otherwise it takes the
// member themselves, or a counselor.
fn sign_ups_are_own_and_in_time(before: State, after: State, tx: Tx) -> Bool {
  after.plans.all_changes(before.plans, (member_id, old_plan, new_plan) => match new_plan {
    some(:choices(chosen)) => chosen.all((id, _) => after.may_be_on(id, member_id, old_plan, tx))
    some(:appointment(held)) => after.may_hold(held, member_id, old_plan, tx)
      or before.may_book(held, member_id, tx)
      or before.may_give_back(held, member_id, tx)
    none => true
  })
}

fn State.may_be_on(self, visit_id: Str, member_id: Str, old_plan: Plan?, tx: Tx) -> Bool {
  if old_plan is some(was) and was.is_on(visit_id) { return true }
  member_id == tx.user_id
    and is_current_member(tx, member_id)
    and @visits.get(visit_id) is some(it)
    and tx.now < it.starts
}

fn State.may_hold(self, held: Appointment, member_id: Str, old_plan: Plan?, tx: Tx) -> Bool {
  if old_plan?.appointment_held() == held { return true }
  at = @visits.get(held.visit_id) else return false
  tx.now < at.time_of(held.slot)
    and (old_plan?.is_on(held.visit_id) == true
      or (member_id == tx.user_id and is_current_member(tx, member_id)))
}

fn State.may_book(self, held: Appointment, member_id: Str, tx: Tx) -> Bool {
  is_counselor(tx)
    and can_be_booked(tx.members.get(member_id))
    and @visits.get(held.visit_id) is some(it)
    and it.status is :confirmed
    and tx.now < it.time_of(held.slot + 1)
}

fn State.may_give_back(self, held: Appointment, member_id: Str, tx: Tx) -> Bool {
  is_counselor(tx)
    and is_current_member(tx, member_id)
    and @has_marked(member_id, held)
    and @visits.get(held.visit_id)?.is_live(tx.now) == true
}

// The store doesn't say whose account has changed. It may be the caller's own, or anyone's if the
// caller is a counselor, so only a counselor's change looks at every plan.
fn plans_are_of_members(before: State, after: State, tx: Tx) -> Bool {
  if is_counselor(tx) {
    return after.plans.all().keys().all(id => is_current_member(tx, id))
  }

  (is_current_member(tx, tx.user_id) or not after.plans.has(tx.user_id))
    and after.plans.all_changes(
      before.plans,
      (id, _, new_plan) => new_plan is none or is_current_member(tx, id),
    )
}

fn appointments_are_kept(before: State, after: State, tx: Tx) -> Bool {
  after.plans.all_changes(before.plans, (member_id, old_plan, new_plan) => {
    some(:appointment(held)) = old_plan else return true
    if new_plan is some(:appointment(now)) {
      return now.visit_id == held.visit_id and (now.slot == held.slot or member_id == tx.user_id)
    }

    may_withdraw(before, after, tx, member_id)
      or after.has_marked(member_id, held)
      or after.has_status(held.visit_id, :finished)
      or after.has_status(held.visit_id, :canceled)
  })
}

fn choices_are_kept(before: State, after: State, tx: Tx) -> Bool {
  after.plans.all_changes(before.plans, (member_id, old_plan, new_plan) => {
    some(:choices(chosen)) = old_plan else return true
    if may_withdraw(before, after, tx, member_id) or new_plan is some(:appointment(_)) {
      return true
    }

    chosen.all((id, _) => {
      new_plan?.has_choice(id) == true
        or after.has_status(id, :lapsed)
        or after.has_status(id, :canceled)
    })
  })
}

// Only a counselor or the server's own start can take someone else off a visit that's still on, and
// only if they're no longer a member.
fn may_withdraw(before: State, after: State, tx: Tx, member_id: Str) -> Bool {
  is_start = tx.user_id == "" and not before.has_started() and after.has_started()
  member_id == tx.user_id
    or ((is_counselor(tx) or is_start) and not is_current_member(tx, member_id))
}

fn State.has_status(self, visit_id: Str, status: Status) -> Bool {
  @visits.get(visit_id)?.status == status
}

// A time can be put past the last one by booking it, or by lowering the visit's limit.
fn times_fit(before: State, after: State) -> Bool {
  after.plans.all_changes(before.plans, (_, _, new_plan) => after.has_its_time(new_plan))
    and after.visits.all_changes(before.visits, (id, _, _) => {
      after.plans.all_with_key(it => it.appointment, id).values().all(it => after.has_its_time(it))
    })
}

fn State.has_its_time(self, of_plan: Plan?) -> Bool {
  some(:appointment(held)) = of_plan else return true
  @visits.get(held.visit_id) is some(it) and held.slot < it.details.limit
}
