// The words that the claims about plans use. None of this runs.
part of state

// The store counts an index's rows only up to here.
const largest_count = 1 << 50

spec fn State.has_chosen(self, member_id: Text, visit_id: Str) -> Bool {
  @plans.row(member_id) is some(:choices(chosen)) and chosen.has(visit_id)
}

spec fn State.is_booked(self, member_id: Text, visit_id: Str) -> Bool {
  @plans.row(member_id) is some(:appointment(held)) and held.visit_id == visit_id
}

pub spec fn State.holds(self, member_id: Text, visit_id: Str, slot: Int) -> Bool {
  @plans.row(member_id) is some(:appointment(held))
    and held.visit_id == visit_id
    and held.slot == slot
}

pub spec fn State.entry_at(self, visit_id: Text, slot: Int) -> Entry? {
  @entries.row((visit_id, slot))
}

spec fn State.has_entry(self, visit_id: Text, slot: Int) -> Bool {
  @entries.row((visit_id, slot)) is not none
}

pub spec fn State.mark_of(self, member_id: Text, visit_id: Text, slot: Int) -> Mark? {
  if @entries.row((visit_id, slot)) is some(it) and it.holder == :member(member_id) {
    it.mark
  } else {
    none
  }
}

// This is -1 for someone who has no appointment.
spec fn State.slot_of(self, member_id: Text) -> Int {
  if @plans.row(member_id) is some(:appointment(held)) { held.slot } else { -1 }
}

// Whether this is one of the visit's times, and nobody has it.
spec fn State.is_free(self, visit_id: Str, slot: Int) -> Bool {
  @visits.row(visit_id) is some(it)
    and 0 <= slot < it.details.limit
    and not @has_entry(visit_id, slot)
    and every member_id: Text { not @holds(member_id, visit_id, slot) }
}

// Whether this time is free and hasn't begun, at a visit that hasn't closed.
spec fn State.is_offered(self, visit_id: Str, slot: Int, now: Moment) -> Bool {
  @is_free(visit_id, slot)
    and @visits.row(visit_id) is some(it)
    and it.status is :gathering | :confirmed
    and now < it.time_of(slot)
}

// Whether this time is free and hasn't ended, at a confirmed visit.
pub spec fn State.is_bookable(self, visit_id: Str, slot: Int, now: Moment) -> Bool {
  @is_free(visit_id, slot)
    and @visits.row(visit_id) is some(it)
    and it.status is :confirmed
    and now < it.time_of(slot + 1)
}

// Whether this time has begun, at a visit that's confirmed or was held, and ended under 168 hours
// ago.
spec fn State.is_markable(self, visit_id: Str, slot: Int, now: Moment) -> Bool {
  @visits.row(visit_id) is some(it)
    and it.status is :confirmed | :finished
    and slot < it.details.limit
    and it.time_of(slot) <= now
    and now < it.ends() + 168h
}

// Who would have an appointment again, were the mark at this time cleared.
spec fn State.member_to_get_back(self, visit_id: Text, slot: Int, now: Moment) -> Text? {
  if @entries.row((visit_id, slot))?.holder is some(:member(id))
      and @visits.row(visit_id)?.is_live(now) == true {
    id
  } else {
    none
  }
}

// How many times a member could still take.
pub spec fn State.places_at(self, visit_id: Str, now: Moment) -> Int {
  limit = @visits.row(visit_id)?.details.limit else 0
  range_list(0, limit).count(slot => @is_offered(visit_id, slot, now))
}

// Whether this member's plan is as it `was`, but that their name has come off one visit.
spec fn State.has_dropped(self, was: State, member_id: Text, visit_id: Str) -> Bool {
  if was.has_chosen(member_id, visit_id) {
    @plans.row(member_id) is not some(:appointment(_)) and every id: Text {
      @has_chosen(member_id, id) == (was.has_chosen(member_id, id) and id != visit_id)
    }
  } else {
    identical(@plans.row(member_id), was.plans.row(member_id))
  }
}

spec fn State.news_for(self, person_id: Text, visit_id: Text) -> Event? {
  @notices.row((person_id, visit_id))?.event
}

spec fn State.has_new_booking(self, member_id: Text, visit_id: Text, now: Moment) -> Bool {
  @notices.row((member_id, visit_id)) is some(saved)
    and saved.at == now
    and saved.event is :booked(_)
}

// Whether their news of this visit names just the other visits that their name `was` on.
spec fn State.names_lost_choices(self, was: State, member_id: Text, visit_id: Text) -> Bool {
  @news_for(member_id, visit_id)?.booking() is some(named)
    and every id: Text {
      if id != visit_id and was.has_chosen(member_id, id) { named.has(@as_lost_choice(id)) }
    }
    and every lost in named {
      lost.visit_id != visit_id and was.has_chosen(member_id, lost.visit_id)
    }
}

spec fn State.as_lost_choice(self, visit_id: Text) -> LostChoice {
  LostChoice { visit_id, heading: @visits.row(visit_id)?.heading() }
}

// Whether they've just been told of new directions, along with any booking that `was` unread.
spec fn State.has_new_directions(
  self,
  was: State,
  member_id: Text,
  visit_id: Text,
  now: Moment,
) -> Bool {
  @notices.row((member_id, visit_id)) is some(saved)
    and saved.at == now
    and saved.event is :new_directions(unread_booking)
    and unread_booking == was.news_for(member_id, visit_id)?.booking()
    and saved.booked_by == was.notices.row((member_id, visit_id))?.booked_by
}

// These go by the rows, and not by the indexes that the code counts.

spec fn State.name_rows(self, visit_id: Str) -> SpecMap<Text, Plan> {
  @plans.contents().filter((_, plan) => plan is :choices(chosen) and chosen.has(visit_id))
}

spec fn State.booked_rows(self, visit_id: Str) -> SpecMap<Text, Plan> {
  @plans.contents().filter((_, plan) => plan is :appointment(held) and held.visit_id == visit_id)
}

spec fn State.entry_rows(self, visit_id: Str) -> SpecMap<(Text, Int), Entry> {
  @entries.contents().filter((time, _) => time.0 == visit_id)
}

spec fn State.entries_at(self, visit_id: Str) -> Int { @entry_rows(visit_id).size() }

spec fn State.names_on(self, visit_id: Str) -> Int { @name_rows(visit_id).size() }

// Whether no visit has more names than it had in `was`. A valid state has no visit that's
// gathering names and has its minimum, and the prover can't follow a count through an edit of the
// plans unaided. So a function that edits them claims this, to show that it leaves none to confirm.
spec fn State.adds_no_names(self, was: State) -> Bool {
  every id: Text { @names_on(id) <= was.names_on(id) }
}

spec fn State.booked_at(self, visit_id: Str) -> Int { @booked_rows(visit_id).size() }

// Whether the visit has this status, and hasn't started.
spec fn State.is_open_as(self, status: Status, visit_id: Str, now: Moment) -> Bool {
  @visits.row(visit_id) is some(it) and it.status == status and now < it.starts
}

pub spec fn State.has_live_visit(self, person_id: Text, now: Moment) -> Bool {
  any id: Text {
    @visits.row(id) is some(it) and it.counselor_id == person_id and it.is_live(now)
  }
}

// Whether this is how many people are on a visit, if it's still gathering names or confirmed.
pub spec fn State.is_turnout(self, visit_id: Str, count: Int) -> Bool {
  match @visits.row(visit_id)?.status {
    some(:gathering) => count == @names_on(visit_id)
    some(:confirmed) => count == @booked_at(visit_id) + @entries_at(visit_id)
    else => true
  }
}

// Whether the caller is a member with no appointment.
spec fn State.may_choose(self, tx: Tx) -> Bool {
  is_current_member(tx, tx.user_id) and @plans.row(tx.user_id) is not some(:appointment(_))
}

// The rules go by who makes a change, so they'd let any request of a member's give up their place,
// and any of a counselor's cancel a visit, hand it over, or change its guests and marks. A
// mutation that's about something else claims these.

pub spec fn State.has_same_plans(self, was: State) -> Bool { identical(@plans, was.plans) }
pub spec fn State.has_same_entries(self, was: State) -> Bool { identical(@entries, was.entries) }
pub spec fn State.has_same_visits(self, was: State) -> Bool { identical(@visits, was.visits) }

pub spec fn State.has_same_counselors(self, was: State) -> Bool {
  every id: Text {
    if was.visits.row(id) is some(it) { @visits.row(id)?.counselor_id == it.counselor_id }
  }
}

// Whether one visit has gone to this counselor, and the visits are otherwise as they were.
pub spec fn State.has_handed(self, was: State, id: Text, counselor_id: Text) -> Bool {
  @visits.differs_only_at(was.visits, id)
    and was.visits.row(id) is some(it)
    and @visits.row(id) == Visit { ..it, counselor_id }
}

pub spec fn State.can_be_handed(self, id: Text, counselor_id: Text, tx: Tx) -> Bool {
  @visits.row(id) is some(it)
    and it.is_live(tx.now)
    and tx.members.get(counselor_id) is some(person)
    and person.role >= Role.counselor.rank()
    and not person.invited
    and not person.disabled
    and @has_room_for(id, Visit { ..it, counselor_id })
}

// Only the sum, so that a member can't tell a guest or a marked time from an appointment.
spec fn State.times_booked(self, visit_id: Str) -> Int {
  min(@booked_at(visit_id), largest_count) + min(@entries_at(visit_id), largest_count)
}

// Whether two states agree on all that this member may know of visits: the visits themselves, their
// counselors' names, their counts of people and of places left, why any was canceled, and the
// member's own plan.
pub spec fn State.looks_like(self, other: State, member_id: Text, now: Moment) -> Bool {
  identical(@visits, other.visits)
    and identical(@plans.row(member_id), other.plans.row(member_id))
    and every id: Text {
      @names_on(id) == other.names_on(id)
        and @times_booked(id) == other.times_booked(id)
        and @places_at(id, now) == other.places_at(id, now)
        and @outcomes.row(id)?.count == other.outcomes.row(id)?.count
        and @outcomes.row(id)?.reason == other.outcomes.row(id)?.reason
        and if @visits.row(id) is some(it) {
          @names.row(it.counselor_id) == other.names.row(it.counselor_id)
        }
    }
}
