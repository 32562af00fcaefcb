// The words that the claims about a visit's times, its guests and its marks use. None of this runs.
part of state

pub spec fn State.entry_at(self, visit_id: Text, slot: Int) -> Entry? {
  @entries.row((visit_id, slot))
}

spec fn State.has_entry(self, visit_id: Text, slot: Int) -> Bool {
  @entries.row((visit_id, slot)) is not none
}

pub spec fn State.mark_of(self, member_id: Text, visit_id: Text, slot: Int) -> Mark? {
  if @entries.row((visit_id, slot)) is some(it) and it.holder == :member(member_id) {
    it.mark
  } else {
    none
  }
}

// Whether this is one of the visit's times, and nobody has it.
spec fn State.is_free(self, visit_id: Str, slot: Int) -> Bool {
  @visits.row(visit_id) is some(it)
    and 0 <= slot < it.details.limit
    and not @has_entry(visit_id, slot)
    and every member_id: Text { not @holds(member_id, visit_id, slot) }
}

// Whether this time is free and hasn't begun, at a visit that hasn't closed.
spec fn State.is_offered(self, visit_id: Str, slot: Int, now: Moment) -> Bool {
  @is_free(visit_id, slot)
    and @visits.row(visit_id) is some(it)
    and it.status is :gathering | :confirmed
    and now < it.time_of(slot)
}

// How many times a member could still take.
pub spec fn State.places_at(self, visit_id: Str, now: Moment) -> Int {
  limit = @visits.row(visit_id)?.details.limit else 0
  range_list(0, limit).count(slot => @is_offered(visit_id, slot, now))
}

// Whether this time is free and hasn't ended, at a confirmed visit.
pub spec fn State.is_bookable(self, visit_id: Str, slot: Int, now: Moment) -> Bool {
  @is_free(visit_id, slot)
    and @visits.row(visit_id) is some(it)
    and it.status is :confirmed
    and now < it.time_of(slot + 1)
}

// Whether this time has begun, at a visit that's confirmed or was held, and ended under 168 hours
// ago.
spec fn State.is_markable(self, visit_id: Str, slot: Int, now: Moment) -> Bool {
  @visits.row(visit_id) is some(it)
    and it.status is :confirmed | :finished
    and slot < it.details.limit
    and it.time_of(slot) <= now
    and now < it.ends() + 168h
}

// Who would have an appointment again, were the mark at this time cleared.
spec fn State.member_to_get_back(self, visit_id: Text, slot: Int, now: Moment) -> Text? {
  if @entries.row((visit_id, slot))?.holder is some(:member(id))
      and @visits.row(visit_id)?.is_live(now) == true {
    id
  } else {
    none
  }
}
