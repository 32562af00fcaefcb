// What the rules in rules.stet ask of the notices, from which updates are shown and mail is
// written.
part of state

// A notice can be made false by saving it, by ending an appointment, or by closing a confirmed
// visit.
fn notices_fit(before: State, after: State) -> Bool {
  after.notices.all_changes(
    before.notices,
    ((person_id, id), _, _) => after.has_no_false_news(person_id, id),
  )
    and after.plans.all_changes(before.plans, (member_id, old_plan, _) => {
      old_plan is not some(:appointment(held)) or after.has_no_false_news(member_id, held.visit_id)
    })
    and after.visits.all_changes(before.visits, (id, old_visit, _) => {
      old_visit is not some(was) or after.has_no_false_news(was.counselor_id, id)
    })
}

fn State.has_no_false_news(self, person_id: Str, visit_id: Str) -> Bool {
  saved = @notices.get((person_id, visit_id)) else return true
  about = @visits.get(visit_id) else return false
  match saved.event {
    :confirmed => about.status is :confirmed and about.counselor_id == person_id
    :booked(_) => @plans.get(person_id)?.has_appointment(visit_id) == true
    :canceled(_) => about.status is :canceled
    :lapsed => about.status is :lapsed
  }
}
