// What the rules in rules.stet ask of the visits that a change has touched.
part of state

fn only_statuses_change(before: State, after: State) -> Bool {
  after.visits.all_changes(before.visits, (_, old_visit, new_visit) => {
    old_visit is some(was) and new_visit is some(now) and now == Visit { ..was, status: now.status }
  })
}

fn visits_change_hands_while_live(before: State, after: State, tx: Tx) -> Bool {
  after.visits.all_changes(before.visits, (_, old_visit, new_visit) => {
    now = new_visit else return true
    if old_visit is some(was) {
      now.counselor_id == was.counselor_id or was.is_live(tx.now)
    } else {
      now.counselor_id == tx.user_id
    }
  })
}

// A visit whose counselor left under an earlier release can still take names, and be edited.
fn visits_go_to_current_counselors(before: State, after: State, tx: Tx) -> Bool {
  after.visits.all_changes(before.visits, (_, old_visit, new_visit) => {
    now = new_visit else return true
    was_theirs =
      old_visit is some(was) and was.counselor_id == now.counselor_id and was.is_live(tx.now)
    was_theirs or not now.is_live(tx.now) or is_current_counselor(tx.members.get(now.counselor_id))
  })
}

fn agreed_visits_stay_put(before: State, after: State) -> Bool {
  after.visits.all_changes(before.visits, (id, old_visit, new_visit) => {
    was = old_visit else return true
    now = new_visit else return false
    (was.status is :gathering and before.choice_count(id) == 0)
      or (now.details.occasion == was.details.occasion and now.starts == was.starts)
  })
}

fn confirmed_visits_stay_on(before: State, after: State, tx: Tx) -> Bool {
  after.visits.all_changes(before.visits, (_, old_visit, new_visit) => {
    was = old_visit else return true
    if was.status is not :confirmed { return true }
    match new_visit?.status {
      some(:confirmed) => true
      some(:canceled) => is_counselor(tx)
      some(:finished) => was.ends() <= tx.now
      else => false
    }
  })
}

fn closed_visits_stay_closed(before: State, after: State) -> Bool {
  after.visits.all_old_rows(before.visits, was => was.status is :gathering | :confirmed)
}

fn gathering_visits_get_their_time(before: State, after: State, tx: Tx) -> Bool {
  after.visits.all_changes(before.visits, (_, old_visit, new_visit) => {
    was = old_visit else return true
    if was.status is not :gathering { return true }
    match new_visit?.status {
      some(:gathering) | some(:confirmed) => true
      some(:canceled) => is_counselor(tx)
      some(:lapsed) => was.starts <= tx.now
      else => false
    }
  })
}

fn confirmations_have_minimum(before: State, after: State) -> Bool {
  after.visits.all_changes(before.visits, (id, old_visit, new_visit) => {
    now = new_visit else return true
    is_newly_confirmed = now.status is :confirmed and old_visit?.status != :confirmed
    not is_newly_confirmed or after.appointment_count(id) >= now.details.minimum
  })
}

// A count can be put wrong by a change to the visit, or to the plan of someone who is on it.
fn counts_fit(before: State, after: State) -> Bool {
  after.visits.all_changes(before.visits, (id, _, _) => after.has_fitting_counts(id))
    and after.plans.all_changes(before.plans, (_, _, new_plan) => match new_plan {
      some(:choices(chosen)) => chosen.all((id, _) => after.has_fitting_counts(id))
      some(:appointment(held)) => after.has_fitting_counts(held.visit_id)
      none => true
    })
}

// A visit that reaches its minimum is confirmed at once, and all its names become appointments.
fn State.has_fitting_counts(self, visit_id: Str) -> Bool {
  (names, appointments) = (@choice_count(visit_id), @appointment_count(visit_id))
  match @visits.get(visit_id) {
    some(it) if it.status is :gathering => appointments == 0 and names < it.details.minimum
    some(it) if it.status is :confirmed => names == 0 and appointments <= it.details.limit
    else => names == 0 and appointments == 0
  }
}

// Only a visit whose hours are new is compared with the others, so a sign-up never has to.
fn rounds_fit(before: State, after: State) -> Bool {
  after.visits.all_changes(before.visits, (id, old_visit, new_visit) => {
    now = new_visit else return true
    if not now.is_active() { return true }
    if old_visit is some(was) and was.is_active() and now == Visit { ..was, status: now.status } {
      return true
    }

    after.visits.all_by(it => it.active).keys().all(other_id => {
      other = after.visits.get(other_id) else return true
      other_id == id
        or other.counselor_id != now.counselor_id
        or other.ends() <= now.starts
        or now.ends() <= other.starts
    })
  })
}
