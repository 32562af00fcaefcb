// Who may see what. Queries and mutations get their rows from these functions, and don't test the
// user themselves.
part of state

// ## Visits
// Everyone who is signed in may see every visit.

pub fn State.visit(self, id: Str) -> Visit {
  @visits.get(id) else fail calls.not_found("There's no such visit.")
}

// The ids of the visits that are gathering names or confirmed, soonest first.
pub fn State.active_visit_ids(self) -> List<Text> { @visits.all_by(it => it.active).keys() }

pub fn State.live_visit_ids(self, now: Moment) -> List<Text> {
  claim every id: Text {
    result.has(id) == (@visits.row(id) is some(it) and it.is_live(now))
  }

  @active_visit_ids().filter(id => @visits.get(id) is some(it) and it.is_live(now))
}

pub fn State.closed_visit_ids(self) -> List<Text> { @visits.all_by(it => it.closed).keys() }

// Whether someone may be given a visit. This takes their account, if they have one.
pub fn is_current_counselor(person: members.Member?) -> Bool {
  person is some(it) and not it.disabled and not it.invited and it.role >= Role.counselor.rank()
}

// ## Plans
// A member sees only their own. The functions that give other names take a `Staff`, which the
// server only makes for a counselor who is signed in.

pub fn State.own_plan(self, user: User) -> Plan { @plan_of(user.id) }

// Whether this person's name may count toward a minimum. A counselor's would count toward one that
// they set themselves.
fn is_current_member(tx: Tx, person_id: Str) -> Bool {
  tx.members.get(person_id) is some(it) and not it.disabled and it.role < Role.counselor.rank()
}

// Whether a counselor may book someone. One who is only invited couldn't sign in to give the time
// up, and their account may yet be removed.
pub fn can_be_booked(person: members.Member?) -> Bool {
  person is some(it) and not it.disabled and not it.invited and it.role < Role.counselor.rank()
}

// How many visits a member would come off, were they booked.
pub fn State.choices_held(self, _staff: Staff, member_id: Str) -> Int {
  @plan_of(member_id).choice_ids().size
}

// How many visits whoever has this entry would come off, were its mark cleared.
pub fn State.cost_of_clearing(self, staff: Staff, at: Visit, entry: Entry, now: Moment) -> Int {
  match entry.holder {
    :member(id) if entry.mark is not none and at.is_live(now) => @choices_held(staff, id)
    else => 0
  }
}

// This reads the account, since `tx.role` is from when the request began, and may be out of date.
fn check_is_member(tx: Tx) {
  if not is_current_member(tx, tx.user_id) {
    fail calls.forbidden("Only union members can put their names down.")
  }
}

// The ids of the members whose names are down for a visit, earliest first.
pub fn State.names_down(self, _staff: Staff, visit_id: Str) -> List<Text> {
  @names_in_order(visit_id)
}

// ## Entries
// A guest's name and a mark are only for counselors, except that a member sees their own marks.

// Who has, or had, each of a visit's booked slots.
pub fn State.booked_times(self, _staff: Staff, visit_id: Str) -> Map<Size, Entry> {
  claim every member_id: Text {
    every slot: Size {
      if @is_valid() and @holds(member_id, visit_id, slot) {
        result.get(slot)?.holder == :member(member_id)
      }
    }
  }

  claim every slot: Size {
    if @entries.row((visit_id, slot)) is some(it) { result.get(slot) == it }
  }

  @sheet_of(visit_id)
}

// The least limit, for the edit form. That can outlast its visit, whose names and appointments are
// then in its outcome.
pub fn State.limit_to_keep(self, _staff: Staff, visit_id: Str) -> Int {
  least = @least_limit(visit_id)
  outcome = @outcomes.get(visit_id) else return least
  max(least, if outcome.booked.keys().max() is some(last) { last + 1 } else { outcome.count })
}

pub fn State.mark_count(self, _staff: Staff, visit_id: Str, mark: Mark) -> Int {
  @entries.all().under(visit_id).values().count(it => it.mark == mark)
}

// By slot.
pub fn State.own_marks(self, user: User, visit_id: Str) -> Map<Size, Mark> {
  claim every slot: Size { result.get(slot) == @mark_of(user.id, visit_id, slot) }

  var marks = Map<Size, Mark>()
  times = @entries.all().under(visit_id).keys()
  for done, time in times {
    invariant every slot: Size {
      marks.get(slot)
        == if times[..done].has((visit_id, slot)) {
          @mark_of(user.id, visit_id, slot)
        } else {
          none
        }
    }

    if @entries.get(time) is some(it) and it.holder == :member(user.id) and it.mark is some(mark) {
      marks[time.1] = mark
    }
  }

  marks
}

// ## Notices

// A counselor who has been demoted no longer has rounds.
fn is_for_rank(event: Event, rank: Int) -> Bool {
  not event.is_for_counselors() or rank >= Role.counselor.rank()
}

// By visit id.
pub fn State.own_notices(self, user: User) -> Map<Text, Notice> {
  claim every id, saved in result { @notices.row((user.id, id)) == saved }

  var found = Map<Text, Notice>()
  for row in @notices.all().under(user.id) {
    if is_for_rank(row.value().event, user.role) { found[row.key().1] = row.value() }
  }

  found
}

pub fn State.remove_own_notice(edit self, user: User, visit_id: Str) {
  @notices.remove((user.id, visit_id))
}

// What to tell someone by mail, with their slot if they have an appointment. A notice that's newer
// than `queued_at` has a job of its own.
pub fn State.notice_to_mail(
  self,
  person: members.Member,
  visit_id: Str,
  queued_at: Moment,
  now: Moment,
) -> (Notice, Size?)? {
  // The cap drops a capped notice's mail once it's reached, and never any other.
  claim if @notices.row((person.id, visit_id)) is some(saved)
      and saved.at <= queued_at
      and not person.disabled
      and is_for_rank(saved.event, person.role) {
    (result is none) == (saved.is_capped and @is_at_mail_cap(person.id, now))
  }

  saved = try @notices.get((person.id, visit_id))
  if saved.at > queued_at or person.disabled or not is_for_rank(saved.event, person.role) {
    return none
  }

  if saved.is_capped and @is_at_mail_cap(person.id, now) { return none }
  (saved, @plan_of(person.id).appointment_held()?.slot)
}

// ## Profiles

spec fn State.profile_of(self, member_id: Text) -> Profile {
  @profiles.row(member_id)?.read(private_rows.read_as(member_id)) else Profile {}
}

pub fn State.own_profile(self, user: User) -> Profile {
  claim result == @profile_of(user.id)

  @profiles.get(user.id)?.read(private_rows.read_as(user.id)) else Profile {}
}

pub fn State.put_own_profile(edit self, user: User, take profile: Profile) {
  @profiles.put(user.id, Private(user.id, profile))
}

// A counselor gets a blank profile unless the member has this very appointment. So a marked time
// has none, even if they've signed up there again.
pub fn State.attendee_profile(self, _staff: Staff, at: Appointment, member_id: Str) -> Profile {
  claim result
    == if @holds(member_id, at.visit_id, at.slot) { @profile_of(member_id) } else { Profile {} }

  if @plan_of(member_id).appointment_held() != at { return Profile {} }
  @profiles.get(member_id)?.read(private_rows.read_as(member_id)) else Profile {}
}
