// Who is on a visit, who has each of its times, and how many do. A time is taken by a plan or by an
// entry, and a closed visit's appointments are in its outcome, so ask here and not one table.
part of state

// ## How many

// How many names or booked times a visit has, or had when it closed.
pub fn State.headcount(self, id: Str) -> Int {
  claim if @is_valid() { @is_turnout(id, result) }

  proof has_no_more(@name_rows(id), SpecMap<Text, Plan>())
  proof has_no_more(@booked_rows(id), SpecMap<Text, Plan>())
  proof @counts_no_entries(id)
  proof if @is_valid() and @visits.row(id) is some(it) { @limit_is_kept(id, it.details.limit) }
  @outcomes.get(id)?.count else @choice_count(id) + @appointment_count(id) + @entry_count(id)
}

// How many names are down for a visit that's still gathering them.
pub fn State.choice_count(self, visit_id: Str) -> Int {
  claim result == min(@names_on(visit_id), largest_count)

  @plans.count_by(it => it.choice, visit_id)
}

pub fn State.appointment_count(self, visit_id: Str) -> Int {
  claim result == min(@booked_at(visit_id), largest_count)

  @plans.count_by(it => it.appointment, visit_id)
}

fn State.entry_count(self, visit_id: Str) -> Int {
  claim result == min(@entries_at(visit_id), largest_count)

  @entries.count_by(it => it.visit, visit_id)
}

// ## Who

fn State.plan_of(self, member_id: Str) -> Plan { @plans.get(member_id) else :choices(Map()) }

fn State.names_in_order(self, visit_id: Str) -> List<Text> {
  claim every id: Text { result.has(id) == @has_chosen(id, visit_id) }
  claim every i in 0..result.size { not result[..i].has(result[i]) }
  claim result.size == @names_on(visit_id)

  member_ids = @plans.all_with_key(it => it.choice, visit_id).keys()
  member_ids.sorted_by(id => @plan_of(id).chosen_at(visit_id) else Moment.epoch())
}

// Who has this time, or had it when the visit closed.
fn State.holder_at(self, visit_id: Str, slot: Size) -> Holder? {
  claim if @entries.row((visit_id, slot)) is some(it) { result == it.holder }
  claim every id: Text {
    if @is_valid() and not @has_entry(visit_id, slot) {
      (result == some(:member(id)))
        == (@holds(id, visit_id, slot) or @outcomes.row(visit_id)?.booked.get(slot) == id)
    }
  }

  if @entries.get((visit_id, slot)) is some(it) { return it.holder }
  if @outcomes.get(visit_id) is some(it) { return :member(try it.booked.get(slot)) }
  (member_id, _) = try @plans.find(it => it.slot, (visit_id, slot))
  :member(member_id)
}

// Each booked slot of a visit, with a member's appointment put as an entry too.
fn State.sheet_of(self, id: Str) -> Map<Size, Entry> {
  claim every slot: Size {
    if @entries.row((id, slot)) is some(it) { result.get(slot) == it }
  }

  claim every member_id: Text {
    every slot: Size {
      if @is_valid() and @holds(member_id, id, slot) {
        result.get(slot) == Entry { holder: :member(member_id) }
      }
    }
  }

  var by_slot = Map<Size, Entry>()
  booked = @outcomes.get(id)?.booked else @members_by_slot(id)
  for slot, member_id in booked {
    invariant every earlier, holder_id in booked {
      _rest.has(earlier) or by_slot.get(earlier) == Entry { holder: :member(holder_id) }
    }

    by_slot[slot] = Entry { holder: :member(member_id) }
  }

  spec appointments = by_slot
  times = @entries.all().under(id).keys()
  for done, time in times {
    invariant every slot: Size {
      by_slot.get(slot)
        == if times[..done].has((id, slot)) {
          @entries.row((id, slot))
        } else {
          appointments.get(slot)
        }
    }

    if @entries.get(time) is some(it) { by_slot[time.1] = it }
  }

  by_slot
}

fn State.members_by_slot(self, id: Str) -> Map<Size, Text> {
  claim every slot, member_id in result { @holds(member_id, id, slot) }
  claim every member_id: Text {
    if @plans.row(member_id) is some(:appointment(held)) and held.visit_id == id {
      result.has(held.slot)
    }
  }

  var booked = Map<Size, Text>()
  member_ids = @plans.all_with_key(it => it.appointment, id).keys()
  for done, member_id in member_ids {
    invariant every slot, holder in booked { @holds(holder, id, slot) }
    invariant every earlier in member_ids[..done] {
      if @plans.row(earlier) is some(:appointment(held)) { booked.has(held.slot) }
    }

    if @plans.get(member_id) is some(:appointment(held)) { booked[held.slot] = member_id }
  }

  booked
}

// ## Which times

fn State.is_taken(self, visit_id: Str, slot: Size) -> Bool {
  claim result
    == (@has_entry(visit_id, slot) or any member_id: Text { @holds(member_id, visit_id, slot) })

  @entries.has((visit_id, slot)) or @plans.count_by(it => it.slot, (visit_id, slot)) > 0
}

// The free times that a member could still take, earliest first.
pub fn State.offered_slots(self, visit_id: Str, now: Moment) -> List<Size> {
  claim succeeds == (@visits.row(visit_id) is not none)
  claim if succeeds {
    every slot: Size { result.has(slot) == @is_offered(visit_id, slot, now) }
  }

  claim if succeeds {
    every slot in result { result[0] <= slot }
  }

  claim if succeeds { result.size == @places_at(visit_id, now) }

  saved = @visit(visit_id)
  var offered = List<Size>()
  for slot in 0..saved.details.limit {
    invariant every earlier: Size {
      offered.has(earlier) == (earlier < slot and @is_offered(visit_id, earlier, now))
    }

    invariant every earlier in offered { offered[0] <= earlier }
    invariant offered.size == range_list(0, slot).count(it => @is_offered(visit_id, it, now))

    if saved.is_active() and now < saved.time_of(slot) and not @is_taken(visit_id, slot) {
      offered.push(slot)
    }
  }

  offered
}

// A lower limit drops the last slots, so it has to reach the latest one that's booked.
fn State.least_limit(self, id: Str) -> Int {
  claim result >= min(@names_on(id), largest_count)
  claim every member_id: Text {
    if @is_booked(member_id, id) { @slot_of(member_id) < result }
  }

  claim every slot: Int {
    if @has_entry(id, slot) { slot < result }
  }

  claim if @booked_at(id) == 0 and @entries_at(id) == 0 { result <= @names_on(id) }

  var least = max(@choice_count(id), @appointment_count(id))
  booked = @members_by_slot(id)
  for slot, _ in booked {
    invariant @booked_at(id) > 0 or least <= @names_on(id)
    invariant least >= min(@names_on(id), largest_count)
    invariant every earlier, _ in booked { _rest.has(earlier) or earlier < least }

    least = max(least, slot + 1)
  }

  for (_, slot) in @entries.all().under(id).keys() { least = max(least, slot + 1) }

  least
}
