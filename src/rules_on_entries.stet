// What the rules in rules.stet ask of the entries that a change has touched.
part of state

fn guests_come_and_go_in_time(before: State, after: State, tx: Tx) -> Bool {
  after.entries.all_changes(before.entries, ((id, slot), old_entry, new_entry) => {
    at = before.visits.get(id) else return false
    is_counselor(tx) and at.status is :confirmed and match (old_entry, new_entry) {
      (none, some(now)) => now.holder is :guest(_) and tx.now < at.time_of(slot + 1)
      (some(_), none) => tx.now < at.ends()
      else => old_entry == new_entry
    }
  })
}

// An entry can be put out of place by saving it, or by a change to its visit.
fn entries_fit(before: State, after: State) -> Bool {
  after.entries.all_changes(before.entries, ((id, slot), _, new_entry) => {
    new_entry is none or after.has_time_for_entry(id, slot)
  })
    and after.visits.all_changes(before.visits, (id, _, _) => {
      after.entries.all().under(id).keys().all(time => after.has_time_for_entry(id, time.1))
    })
}

fn State.has_time_for_entry(self, visit_id: Str, slot: Int) -> Bool {
  @visits.get(visit_id) is some(it)
    and it.status is :confirmed | :finished | :canceled
    and 0 <= slot < it.details.limit
}

// The plans' index keeps two members from one time, but it doesn't have the entries.
fn times_are_given_once(before: State, after: State) -> Bool {
  after.entries.all_changes(before.entries, (time, _, new_entry) => {
    new_entry is none or after.plans.count_by(it => it.slot, time) == 0
  })
    and after.plans.all_changes(before.plans, (_, _, new_plan) => {
      new_plan is not some(:appointment(held)) or not after.entries.has((held.visit_id, held.slot))
    })
}
