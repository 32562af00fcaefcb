// How a visit ends. Everyone's name then comes off it, which frees them to sign up for another.
part of state

pub fn State.cancel_visit(edit self, _staff: Staff, edit tx: Tx, id: Str, reason: Reason) {
  saved = @visit(id)
  if not saved.is_active() or saved.closes() <= tx.now {
    fail calls.invalid("That visit is no longer on the schedule, so there's nothing to cancel.")
  }

  @close(edit tx, id, :canceled, reason)
}

// The server runs this for each visit whose time has come.
pub fn close_if_due(edit db: State, edit tx: Tx, id: Str) {
  saved = db.visits.get(id) else return
  if tx.now < saved.closes() { return }
  match saved.status {
    :gathering => db.close(edit tx, id, :lapsed, "")
    :confirmed => db.close(edit tx, id, :finished, "")
    else => {}
  }
}

pub fn State.closing_times(self) -> store.Times<Text> { @visits.times(it => it.closes) }

fn State.close(edit self, edit tx: Tx, id: Str, status: Status, reason: Reason) {
  saved = @visits.get(id) else return
  @outcomes.put(id, Outcome { count: @headcount(id), booked: @members_by_slot(id), reason })
  @visits.put(id, Visit { ..saved, status })
  for member_id in @plans.all_with_key(it => it.choice, id).keys() {
    @remove_choice(member_id, id)
    @notify(edit tx, member_id, id, if status is :canceled { :canceled(false) } else { :lapsed })
  }

  for member_id in @plans.all_with_key(it => it.appointment, id).keys() {
    @plans.remove(member_id)
    @notices.remove((member_id, id))
    if status is :canceled { @notify(edit tx, member_id, id, :canceled(true)) }
  }
}

// How many names or appointments a visit has, or had when it closed.
pub fn State.headcount(self, id: Str) -> Int {
  @outcomes.get(id)?.count else @choice_count(id) + @appointment_count(id)
}

pub fn State.cancel_reason(self, id: Str) -> Text { @outcomes.get(id)?.reason else "" }

fn State.members_by_slot(self, id: Str) -> Map<Size, Text> {
  var booked = Map<Size, Text>()
  for row in @plans.all_with_key(it => it.appointment, id) {
    if row.value() is :appointment(held) { booked[held.slot] = row.key() }
  }

  booked
}
