// What the rules in rules.stet ask of the entries that a change has touched.
part of state

// The three rules that follow this cover an entry that has a mark.
fn guests_come_and_go_in_time(before: State, after: State, tx: Tx) -> Bool {
  after.entries.all_changes(before.entries, ((id, slot), old_entry, new_entry) => {
    if old_entry?.mark is not none or new_entry?.mark is not none { return true }
    at = before.visits.get(id) else return false
    is_counselor(tx) and match (old_entry, new_entry) {
      (none, some(now)) =>
        now.holder is :guest(_) and at.status is :confirmed and tx.now < at.time_of(slot + 1)
      (some(_), none) => at.is_live(tx.now)
      else => old_entry == new_entry
    }
  })
}

fn marks_are_made_in_time(before: State, after: State, tx: Tx) -> Bool {
  after.entries.all_changes(before.entries, ((id, slot), _, new_entry) => {
    now = new_entry else return true
    if now.mark is none { return true }
    before.may_change_mark(id, slot, tx) and before.has_on_sheet(id, slot, now.holder)
  })
}

fn marks_are_cleared_in_time(before: State, after: State, tx: Tx) -> Bool {
  after.entries.all_changes(before.entries, ((id, slot), old_entry, new_entry) => {
    old_entry?.mark is none or new_entry?.mark is not none or before.may_change_mark(id, slot, tx)
  })
}

fn State.may_change_mark(self, visit_id: Str, slot: Int, tx: Tx) -> Bool {
  is_counselor(tx)
    and @visits.get(visit_id) is some(at)
    and at.status is :confirmed | :finished
    and at.time_of(slot) <= tx.now
    and tx.now < at.ends() + 168h
}

fn State.has_on_sheet(self, visit_id: Str, slot: Int, holder: Holder) -> Bool {
  if @entries.get((visit_id, slot)) is some(it) { return it.holder == holder }
  (:member(id), some(time)) = (holder, Size.of(slot)) else return false
  @plans.get(id) == some(:appointment(Appointment { visit_id, slot: time }))
    or @outcomes.get(visit_id)?.booked.get(time) == id
}

fn marked_times_are_kept(before: State, after: State, tx: Tx) -> Bool {
  after.entries.all_changes(before.entries, ((id, slot), old_entry, new_entry) => {
    was = old_entry else return true
    if was.mark is none { return true }
    is_live = before.visits.get(id)?.is_live(tx.now) == true
    if was.holder is :member(member_id) and new_entry?.mark is none and is_live {
      return after.plans.get(member_id) is some(:appointment(held))
        and held.visit_id == id
        and held.slot == slot
    }

    new_entry?.holder == was.holder
  })
}

fn State.has_marked(self, member_id: Str, held: Appointment) -> Bool {
  @entries.get((held.visit_id, held.slot)) is some(it)
    and it.holder == :member(member_id)
    and it.mark is not none
}

// An entry can be put out of place by saving it, or by a change to its visit.
fn entries_fit(before: State, after: State) -> Bool {
  after.entries.all_changes(before.entries, ((id, slot), _, new_entry) => {
    new_entry is none or after.has_time_for_entry(id, slot)
  })
    and after.visits.all_changes(before.visits, (id, _, _) => {
      after.entries.all().under(id).keys().all(time => after.has_time_for_entry(id, time.1))
    })
}

fn State.has_time_for_entry(self, visit_id: Str, slot: Int) -> Bool {
  @visits.get(visit_id) is some(it)
    and it.status is :confirmed | :finished | :canceled
    and 0 <= slot < it.details.limit
}

// The plans' index keeps two members from one time, but it doesn't have the entries.
fn times_are_given_once(before: State, after: State) -> Bool {
  after.entries.all_changes(before.entries, (time, _, new_entry) => {
    new_entry is none or after.plans.count_by(it => it.slot, time) == 0
  })
    and after.plans.all_changes(before.plans, (_, _, new_plan) => {
      new_plan is not some(:appointment(held)) or not after.entries.has((held.visit_id, held.slot))
    })
}
