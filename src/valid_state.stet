// What's true of the saved rows after every change. rules.stet has that proved, and its invariants
// test it of the rows that a new release starts with.
part of state

pub spec fn State.is_valid(self) -> Bool { @rows_agree() and @has_none_ready() }

// The same, partway through a change that may have brought one visit to its minimum.
spec fn State.is_valid_but_for(self, visit_id: Str) -> Bool {
  @rows_agree() and every id: Text {
    if @visits.row(id) is some(it) and it.status is :gathering {
      @names_on(id) < it.details.minimum or (id == visit_id and @names_on(id) <= it.details.limit)
    }
  }
}

spec fn State.rows_agree(self) -> Bool {
  @plans_match_statuses()
    and @times_fit_visits()
    and @times_differ()
    and @entries_fit_visits()
    and @outcomes_match_statuses()
}

// A name only waits on a visit that's gathering them, so confirming one leaves nobody behind. And
// an appointment is only held at a visit that's on, so a visit that closes keeps nobody from
// another.
spec fn State.plans_match_statuses(self) -> Bool {
  every member_id: Text {
    every id: Text {
      (if @has_chosen(member_id, id) { @visits.row(id)?.status == :gathering })
        and (if @is_booked(member_id, id) { @visits.row(id)?.status == :confirmed })
    }
  }
}

// No visit is left gathering names once it has its minimum.
spec fn State.has_none_ready(self) -> Bool {
  every id: Text {
    if @visits.row(id) is some(it) and it.status is :gathering {
      @names_on(id) < it.details.minimum
    }
  }
}

// A booked time is one of its visit's times.
spec fn State.times_fit_visits(self) -> Bool {
  every member_id: Text {
    if @plans.row(member_id) is some(:appointment(held)) {
      @visits.row(held.visit_id) is some(it) and held.slot < it.details.limit
    }
  }
}

spec fn State.times_differ(self) -> Bool {
  every member_id: Text {
    every other_id: Text {
      if @plans.row(member_id) is some(:appointment(held))
          and @holds(other_id, held.visit_id, held.slot) {
        other_id == member_id
      }
    }
  }
}

// An entry is at one of the times of a visit that was confirmed, and no appointment has that time.
spec fn State.entries_fit_visits(self) -> Bool {
  every id: Text {
    every slot: Int {
      if @has_entry(id, slot) {
        @visits.row(id) is some(it)
          and it.status is :confirmed | :finished | :canceled
          and 0 <= slot < it.details.limit
          and every member_id: Text { not @holds(member_id, id, slot) }
      }
    }
  }
}

spec fn State.outcomes_match_statuses(self) -> Bool {
  every id: Text {
    (@outcomes.row(id) is not none)
      == (@visits.row(id) is some(it) and it.status is :finished | :lapsed | :canceled)
  }
}

// Nobody is shown, or mailed, a notice that has stopped being true.
spec fn State.has_true_notices(self) -> Bool {
  every person_id: Text {
    every id: Text {
      if @notices.row((person_id, id)) is some(saved) { @is_true(person_id, id, saved.event) }
    }
  }
}

spec fn State.is_true(self, person_id: Text, visit_id: Text, event: Event) -> Bool {
  @visits.row(visit_id) is some(it) and match event {
    :confirmed => it.status is :confirmed and it.counselor_id == person_id
    :booked(_) | :given_back(_) | :new_directions(_) => @is_booked(person_id, visit_id)
    :canceled(_) => it.status is :canceled
    :lapsed => it.status is :lapsed
    :handed_to_you => it.status is :gathering | :confirmed and it.counselor_id == person_id
    :edited(and_confirmed) => it.counselor_id == person_id
      and (it.status is :confirmed or (it.status is :gathering and not and_confirmed))
    :handed_away => it.counselor_id != person_id and not @is_booked(person_id, visit_id)
    :canceled_by_colleague => it.status is :canceled and it.counselor_id == person_id
  }
}

// No counselor is due at two visits at once, even if all of their proposals are confirmed.
spec fn State.has_no_overlaps(self) -> Bool {
  every id: Text {
    if @visits.row(id) is some(it) { @has_room_for(id, it) }
  }
}

pub spec fn State.has_room_for(self, id: Str, wanted: Visit) -> Bool {
  every other_id: Text {
    if other_id != id and @visits.row(other_id) is some(other) { not clash(wanted, other) }
  }
}

spec fn clash(a: Visit, b: Visit) -> Bool {
  a.counselor_id == b.counselor_id
    and a.status is :gathering | :confirmed
    and b.status is :gathering | :confirmed
    and a.starts < b.ends()
    and b.starts < a.ends()
}

pub proof fn new_state_is_valid() {
  claim State {}.is_valid() and State {}.has_no_overlaps() and State {}.has_true_notices()
}

// No visit has more booked times than its limit, and one that has fewer has a time that's free.
pub proof fn State.limit_is_kept(self, visit_id: Text, limit: Int) {
  require @is_valid() and @visits.row(visit_id)?.details.limit == limit
  claim @booked_at(visit_id) + @entries_at(visit_id) <= limit
  claim (@booked_at(visit_id) + @entries_at(visit_id) < limit)
    == any slot: Size { @is_free(visit_id, slot) }
  claim @booked_at(visit_id)
      + @entries_at(visit_id)
      + range_list(0, limit).count(slot => @is_free(visit_id, slot))
    == limit

  spec held = @booked_rows(visit_id).keys().map(id => @slot_of(id))
  spec entered = @entry_rows(visit_id).keys().map(time => time.1)
  prove held.all_distinct(slot => slot)
    and every slot in held { 0 <= slot < limit and not @has_entry(visit_id, slot) }
  prove every time in @entry_rows(visit_id).keys() {
    time.0 == visit_id and @has_entry(visit_id, time.1)
  }

  prove every slot in entered { @has_entry(visit_id, slot) }
  prove every slot in entered { 0 <= slot < limit } by { prove @has_entry(visit_id, slot) }
  prove entered.all_distinct(slot => slot)
  spec taken = held + entered
  prove taken.all_distinct(slot => slot)
  pigeonhole_in_range(taken, slot => slot, 0, limit)
  if every slot: Size { not @is_free(visit_id, slot) } {
    prove every slot in 0..limit { taken.has(slot) } by { prove not @is_free(visit_id, slot) }
    pigeonhole(range_list(0, limit), slot => slot, taken)
  }

  // With the free times, those make up each of the visit's times once.
  spec free = range_list(0, limit).filter(slot => @is_free(visit_id, slot))
  filter_is(range_list(0, limit), slot => @is_free(visit_id, slot))
  prove every slot in held { not @is_free(visit_id, slot) }
  prove every slot in taken { not @is_free(visit_id, slot) }
  prove free.all_distinct(slot => slot)
  prove (taken + free).all_distinct(slot => slot)
  pigeonhole_in_range(taken + free, slot => slot, 0, limit)
  prove every slot in 0..limit { (taken + free).has(slot) } by {
    prove @is_free(visit_id, slot) or taken.has(slot)
  }

  pigeonhole(range_list(0, limit), slot => slot, taken + free)
}

// Until a confirmed visit starts, a member could take any time that isn't booked.
pub proof fn State.places_fill_limit(self, visit_id: Text, now: Moment) {
  claim if @is_valid()
      and @visits.row(visit_id) is some(it)
      and it.status is :confirmed
      and now < it.starts {
    @places_at(visit_id, now) == it.details.limit - @booked_at(visit_id) - @entries_at(visit_id)
  }

  if @is_valid()
      and @visits.row(visit_id) is some(it)
      and it.status is :confirmed
      and now < it.starts {
    @limit_is_kept(visit_id, it.details.limit)
    count_same(
      range_list(0, it.details.limit),
      slot => @is_free(visit_id, slot),
      slot => @is_offered(visit_id, slot, now),
    )
  }
}
