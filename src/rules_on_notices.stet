// What the rules in rules.stet ask of the notices, from which updates are shown and mail is
// written.
part of state

// A notice can be made false by saving it, by ending an appointment, or by closing a visit or
// handing it over.
fn notices_fit(before: State, after: State) -> Bool {
  after.notices.all_changes(
    before.notices,
    ((person_id, id), _, _) => after.has_no_false_notice(person_id, id),
  )
    and after.plans.all_changes(before.plans, (member_id, old_plan, _) => {
      old_plan is not some(:appointment(held))
        or after.has_no_false_notice(member_id, held.visit_id)
    })
    and after.visits.all_changes(before.visits, (id, old_visit, new_visit) => {
      (old_visit is not some(was) or after.has_no_false_notice(was.counselor_id, id))
        and (new_visit is not some(now) or after.has_no_false_notice(now.counselor_id, id))
    })
}

fn State.has_no_false_notice(self, person_id: Str, visit_id: Str) -> Bool {
  saved = @notices.get((person_id, visit_id)) else return true
  @bears_out(person_id, visit_id, saved.event)
}

fn State.bears_out(self, person_id: Str, visit_id: Str, event: Event) -> Bool {
  about = @visits.get(visit_id) else return false
  is_booked = @plan_of(person_id).has_appointment(visit_id)
  match event {
    :confirmed => about.status is :confirmed and about.counselor_id == person_id
    :booked(_) | :given_back(_) | :new_directions(_) => is_booked
    :canceled(_) => about.status is :canceled
    :lapsed => about.status is :lapsed
    :handed_to_you => about.is_active() and about.counselor_id == person_id
    :edited(and_confirmed) => about.counselor_id == person_id
      and (about.status is :confirmed or (about.status is :gathering and not and_confirmed))
    :handed_away => about.counselor_id != person_id and not is_booked
    :canceled_by_colleague => about.status is :canceled and about.counselor_id == person_id
  }
}

// Most places are won or lost by someone else's doing, so a notice is the only way to find out. An
// appointment that comes back when its mark is cleared needs none in itself.
fn members_are_told(before: State, after: State) -> Bool {
  after.plans.all_changes(before.plans, (member_id, old_plan, new_plan) => {
    if new_plan is some(:appointment(held)) {
      return old_plan is some(:appointment(_))
        or before.has_marked(member_id, held)
        or after.notices.get((member_id, held.visit_id))?.event is some(:booked(_))
    }

    match old_plan {
      some(:appointment(held)) => not after.has_status(held.visit_id, :canceled)
        or after.notices.get((member_id, held.visit_id))?.event is some(:canceled(true))
      some(:choices(chosen)) => chosen.all((id, _) => after.has_told_of_lost_choice(member_id, id))
      none => true
    }
  })
}

// Only a counselor can give someone else an appointment at a visit that their name wasn't on.
fn bookings_name_their_counselor(before: State, after: State, tx: Tx) -> Bool {
  after.plans.all_changes(before.plans, (member_id, old_plan, new_plan) => {
    some(:appointment(held)) = new_plan else return true
    if member_id == tx.user_id or old_plan?.is_on(held.visit_id) == true { return true }
    if before.has_marked(member_id, held) { return true }  // It's given back, and not booked.
    after.notices.get((member_id, held.visit_id)) is some(saved)
      and saved.booked_by == tx.user_id
      and not saved.is_capped
  })
}

// However they got the appointment, its notice names each of their other choices as it was then,
// and no other visit.
fn lost_choices_are_named(before: State, after: State) -> Bool {
  after.plans.all_changes(before.plans, (member_id, old_plan, new_plan) => {
    (some(:choices(_)), some(:appointment(held))) = (old_plan, new_plan) else return true
    after.has_named_choices(before, member_id, held.visit_id)
  })
}

fn State.has_named_choices(self, before: State, member_id: Str, visit_id: Str) -> Bool {
  claim if @names_lost_choices(before, member_id, visit_id) { result }

  some(:choices(chosen)) = before.plans.get(member_id) else return true
  named = @notices.get((member_id, visit_id))?.event.lost_choices() else []
  chosen.all((id, _) => {
    id == visit_id or named.has(LostChoice { visit_id: id, heading: @visits.get(id)?.heading() })
  }) and named.all(lost => lost.visit_id != visit_id and chosen.has(lost.visit_id))
}

fn State.has_told_of_lost_choice(self, member_id: Str, visit_id: Str) -> Bool {
  told = @notices.get((member_id, visit_id))?.event
  match @visits.get(visit_id)?.status {
    some(:canceled) => told is some(:canceled(false))
    some(:lapsed) => told is some(:lapsed)
    else => true
  }
}

// A notice has to be true, so any that's there will do. A counselor who has since become a member
// may be told of their own place instead.
fn counselors_are_told(before: State, after: State, tx: Tx) -> Bool {
  after.visits.all_changes(before.visits, (id, old_visit, new_visit) => {
    now = new_visit else return true
    needs_notice =
      now.status is :confirmed or (now.status is :canceled and now.counselor_id != tx.user_id)
    not needs_notice or old_visit?.status == now.status or after.notices.has((now.counselor_id, id))
  })
}

// A former counselor who is booked there is told as a member.
fn edits_are_told(before: State, after: State, tx: Tx) -> Bool {
  after.visits.all_changes(before.visits, (id, old_visit, new_visit) => {
    (some(was), some(now)) = (old_visit, new_visit) else return true
    was.details == now.details
      or now.counselor_id == tx.user_id
      or (after.notices.get((now.counselor_id, id)) is some(saved)
        and saved.event is :edited(_)
        and saved.at == tx.now)
      or after.plan_of(now.counselor_id).has_appointment(id)
  })
}

// An edit's notice gives all of the visit's details, and no other notice for a counselor does.
fn unread_edits_are_kept(before: State, after: State) -> Bool {
  after.notices.all_changes(before.notices, ((person_id, id), old_notice, new_notice) => {
    (some(was), some(now)) = (old_notice, new_notice) else return true
    was.event is not :edited(_)
      or now.event is :edited(_)
      or not after.bears_out(person_id, id, was.event)
      or after.plan_of(person_id).has_appointment(id)
  })
}

// The place and the time are fixed by then, so the directions are all that can make a booking's
// mail wrong. A notice from before this change may have been mailed already.
fn new_directions_are_told(before: State, after: State, tx: Tx) -> Bool {
  after.visits.all_changes(before.visits, (id, old_visit, new_visit) => {
    old_visit?.details.directions == new_visit?.details.directions
      or after.plans.all_with_key(it => it.appointment, id).keys().all(member_id => {
        after.notices.get((member_id, id)) is some(saved) and saved.at == tx.now
      })
  })
}

fn unread_bookings_are_kept(before: State, after: State) -> Bool {
  after.notices.all_changes(before.notices, ((member_id, id), old_notice, new_notice) => {
    (some(was), some(now)) = (old_notice, new_notice) else return true
    was.event.lost_choices() is none
      or (now.event.lost_choices() == was.event.lost_choices() and now.booked_by == was.booked_by)
      or not after.plan_of(member_id).has_appointment(id)
  })
}

fn handovers_are_told(before: State, after: State, tx: Tx) -> Bool {
  after.visits.all_changes(before.visits, (id, old_visit, new_visit) => {
    (some(was), some(now)) = (old_visit, new_visit) else return true
    was.counselor_id == now.counselor_id
      or (after.counselor_knows(was.counselor_id, id, :handed_away, tx)
        and after.counselor_knows(now.counselor_id, id, :handed_to_you, tx))
  })
}

// Nobody is told what they did themselves, and a former counselor who is booked there is still
// going.
fn State.counselor_knows(self, person_id: Str, visit_id: Str, event: Event, tx: Tx) -> Bool {
  person_id == tx.user_id
    or @notices.get((person_id, visit_id))?.event == event
    or @plan_of(person_id).has_appointment(visit_id)
}

fn notices_stay_with_their_people(before: State, after: State, tx: Tx) -> Bool {
  after.notices.all_changes(before.notices, ((person_id, id), old_notice, new_notice) => {
    if new_notice is not none {
      return before.concerns(person_id, id) or after.concerns(person_id, id)
    }

    was = old_notice else return true
    person_id == tx.user_id or not after.bears_out(person_id, id, was.event)
  })
}

fn State.concerns(self, person_id: Str, visit_id: Str) -> Bool {
  @plans.get(person_id)?.is_on(visit_id) == true or @visits.get(visit_id)?.counselor_id == person_id
}
