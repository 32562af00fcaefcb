// How a visit ends. Everyone's name then comes off it, which frees them to sign up for another.
part of state

pub fn State.cancel_visit(edit self, _staff: Staff, edit tx: Tx, id: Str, reason: Reason) {
  claim @visits.differs_only_at(old @visits, id)

  saved = @visit(id)
  if not saved.is_live(tx.now) {
    fail calls.invalid("That visit is no longer on the schedule, so there's nothing to cancel.")
  }

  @close(edit tx, id, :canceled, reason)
}

// The server runs this for each visit whose time has come.
pub fn close_if_due(edit db: State, edit tx: Tx, id: Str) {
  saved = db.visits.get(id) else return
  if tx.now < saved.closes() { return }
  match saved.status {
    :gathering => db.close(edit tx, id, :lapsed, "")
    :confirmed => db.close(edit tx, id, :finished, "")
    else => {}
  }
}

pub fn State.closing_times(self) -> store.Times<Text> { @visits.times(it => it.closes) }

fn State.close(edit self, edit tx: Tx, id: Str, status: Status, reason: Reason) {
  saved = @visits.get(id) else return
  @outcomes.put(id, Outcome { count: @headcount(id), booked: @members_by_slot(id), reason })
  @visits.put(id, Visit { ..saved, status })
  @notices.remove((saved.counselor_id, id))
  if status is :canceled and saved.counselor_id != tx.user_id {
    @tell_counselor(edit tx, saved.counselor_id, id, :canceled_by_colleague)
  }

  if saved.status is :gathering {
    @release_names(edit tx, id, if status is :canceled { :canceled(false) } else { :lapsed })
  } else {
    @release_appointments(edit tx, id, status is :canceled)
  }
}

fn State.release_names(edit self, edit tx: Tx, visit_id: Str, event: Event) {
  claim every id: Text { @has_dropped(old self, id, visit_id) }
  claim every person_id: Text {
    every id: Text {
      if id == visit_id and old @has_chosen(person_id, id) {
        @event_for(person_id, id) == event
      } else {
        identical(@notices.row((person_id, id)), old @notices.row((person_id, id)))
      }
    }
  }

  claim @adds_no_names(old self)

  spec was = self
  member_ids = @names_in_order(visit_id)
  for done, member_id in member_ids {
    invariant @adds_no_names(was)
    invariant every id: Text {
      if member_ids[..done].has(id) {
        @has_dropped(was, id, visit_id)
      } else {
        identical(@plans.row(id), was.plans.row(id))
      }
    }

    invariant every person_id: Text {
      every id: Text {
        if id == visit_id and member_ids[..done].has(person_id) {
          @event_for(person_id, id) == event
        } else {
          identical(@notices.row((person_id, id)), was.notices.row((person_id, id)))
        }
      }
    }

    @remove_choice(member_id, visit_id)
    @notify(edit tx, member_id, visit_id, event)
  }
}

fn State.release_appointments(edit self, edit tx: Tx, visit_id: Str, is_canceled: Bool) {
  claim every person_id: Text {
    every id: Text {
      if id == visit_id and old @is_booked(person_id, id) {
        @event_for(person_id, id) == if is_canceled { some(Event.canceled(true)) } else { none }
      } else {
        identical(@notices.row((person_id, id)), old @notices.row((person_id, id)))
      }
    }
  }

  claim every id: Text {
    identical(@plans.row(id), if old @is_booked(id, visit_id) { none } else { old @plans.row(id) })
  }

  claim @adds_no_names(old self)

  spec was = self
  member_ids = @plans.all_with_key(it => it.appointment, visit_id).keys()
  for done, member_id in member_ids {
    invariant @adds_no_names(was)
    invariant every id: Text {
      identical(@plans.row(id), if member_ids[..done].has(id) { none } else { was.plans.row(id) })
    }

    invariant every person_id: Text {
      every id: Text {
        if id == visit_id and member_ids[..done].has(person_id) {
          @event_for(person_id, id) == if is_canceled { some(Event.canceled(true)) } else { none }
        } else {
          identical(@notices.row((person_id, id)), was.notices.row((person_id, id)))
        }
      }
    }

    @release_appointment(edit tx, member_id, visit_id, is_canceled)
  }
}

fn State.release_appointment(
  edit self,
  edit tx: Tx,
  member_id: Str,
  visit_id: Str,
  is_canceled: Bool,
) {
  claim @plans.differs_only_at(old @plans, member_id) and @plans.row(member_id) is none
  claim @adds_no_names(old self)
  claim @notices.differs_only_at(old @notices, (member_id, visit_id))
  claim @event_for(member_id, visit_id)
    == if is_canceled { some(Event.canceled(true)) } else { none }

  @plans.remove(member_id)
  @notices.remove((member_id, visit_id))
  if is_canceled { @notify(edit tx, member_id, visit_id, :canceled(true)) }
}

pub fn State.cancel_reason(self, id: Str) -> Text { @outcomes.get(id)?.reason else "" }
