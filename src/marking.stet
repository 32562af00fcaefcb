// How a counselor records who came.
part of state

// A mark ends a member's appointment, but its entry keeps the time taken.
pub fn State.mark(edit self, tx: Tx, visit_id: Str, slot: Size, mark: Mark) {
  claim if old @is_valid() {
    succeeds
      == old (@holder_at(visit_id, slot) is not none and @is_markable(visit_id, slot, tx.now))
  }

  claim if succeeds {
    @entries.row((visit_id, slot)) is some(it)
      and it.mark == mark
      and it.holder == old @holder_at(visit_id, slot)
  }

  claim @entries.differs_only_at(old @entries, (visit_id, slot))
  claim every id: Text { @names_on(id) <= old @names_on(id) }

  // It ends the appointment at that time, and no other.
  claim every id: Text {
    if succeeds and old @is_valid() {
      identical(
        @plans.row(id),
        if old @holds(id, visit_id, slot) { none } else { old @plans.row(id) },
      )
    }
  }

  saved = @visit(visit_id)
  holder = @holder_at(visit_id, slot) else fail calls.invalid("Nobody has that time.")
  if not saved.can_mark(slot, tx.now) {
    fail calls.invalid(
      if saved.status is :canceled {
        "The visit to {saved.site()} has been canceled."
      } else if tx.now < saved.time_of(slot) {
        "That time hasn't begun yet."
      } else {
        "Marks can't be changed once a visit has been over for 7 days."
      }
    )
  }

  // A member who was marked before, or whose visit has closed, may have another appointment by now.
  if holder is :member(member_id)
      and @plan_of(member_id).appointment_held() == Appointment { visit_id, slot } {
    @remove_plan(member_id)
  }

  @entries.put((visit_id, slot), Entry { holder, mark })
}

// Who has this time, or had it when the visit closed.
fn State.holder_at(self, visit_id: Str, slot: Size) -> Holder? {
  claim if @entries.row((visit_id, slot)) is some(it) { result == it.holder }
  claim every id: Text {
    if @is_valid() and not @has_entry(visit_id, slot) {
      (result == some(:member(id)))
        == (@holds(id, visit_id, slot) or @outcomes.row(visit_id)?.booked.get(slot) == id)
    }
  }

  if @entries.get((visit_id, slot)) is some(it) { return it.holder }
  if @outcomes.get(visit_id) is some(it) { return :member(try it.booked.get(slot)) }
  (member_id, _) = try @plans.find(it => it.slot, (visit_id, slot))
  :member(member_id)
}
