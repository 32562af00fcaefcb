// What the rules in rules.stet ask of a closed visit's outcome, which is the record of the
// appointments that were unmarked at its close.
part of state

// A listing takes its count from the outcome if there is one, so an active visit mustn't have one.
fn outcomes_fit(before: State, after: State) -> Bool {
  after.visits.all_changes(before.visits, (id, _, _) => after.has_outcome_if_closed(id))
    and after.outcomes.all_changes(before.outcomes, (id, _, _) => after.has_outcome_if_closed(id))
}

fn State.has_outcome_if_closed(self, id: Str) -> Bool {
  @outcomes.has(id) == (@visits.get(id) is some(it) and not it.is_active())
}

fn outcomes_are_true(before: State, after: State) -> Bool {
  after.outcomes.all_changes(before.outcomes, (id, old_outcome, new_outcome) => {
    old_outcome is none and new_outcome is some(it) and before.comes_out_as(id, it)
  })
}

fn State.comes_out_as(self, visit_id: Str, outcome: Outcome) -> Bool {
  outcome.count == @choice_count(visit_id) + @appointment_count(visit_id) + @entry_count(visit_id)
    and outcome.booked.all(
      (slot, id) => @plans.get(id) == some(:appointment(Appointment { visit_id, slot }))
    )
    and @plans.all_with_key(it => it.appointment, visit_id).keys().all(id => {
      @plans.get(id) is some(:appointment(held)) and outcome.booked.get(held.slot) == id
    })
}
