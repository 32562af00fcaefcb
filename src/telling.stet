// How a change tells people of itself, by a notice and a mail.
part of state

// Replaces this person's notice of the visit. Each call queues a mail, so a change calls it once
// for each person.
fn State.notify(
  edit self,
  edit tx: Tx,
  person_id: Str,
  visit_id: Str,
  event: Event,
  booked_by: Text? = none,
) {
  claim @notices.differs_only_at(old @notices, (person_id, visit_id))
  claim @event_for(person_id, visit_id) == event
  claim @notices.row((person_id, visit_id))?.at == tx.now
  claim @notices.row((person_id, visit_id)) is some(saved) and saved.booked_by == booked_by
  claim if person_id != tx.user_id { @notices.row((person_id, visit_id))?.is_capped == false }

  is_capped = is_own_booking(tx, person_id, event)
  @notices.put((person_id, visit_id), Notice { event, at: tx.now, is_capped, booked_by })
  queue_mail(edit tx, person_id, visit_id, event)
}

fn queue_mail(edit tx: Tx, person_id: Str, visit_id: Str, event: Event) {
  // A visit lapses at the time that it would have started, which is too late for a mail to help.
  if event is :lapsed { return }
  person = tx.members.get(person_id) else return
  if is_for_rank(event, person.role) {
    MailQueue {}.add(edit tx, person_id, MailJob { person_id, visit_id })
  }
}

// ## Counselors

// A counselor who was made a member under an earlier release may be booked at their own visit.
// They're only told of it as a member.
fn State.tell_counselor(edit self, edit tx: Tx, counselor_id: Str, visit_id: Str, event: Event) {
  if @plan_of(counselor_id).has_appointment(visit_id) { return }
  @notify(edit tx, counselor_id, visit_id, event)
}

// Tells a visit's counselor that a colleague has edited it, that it's being confirmed, or both at
// once. A confirmation is added to an unread edit, since only that gives the visit's details.
fn State.tell_of_edit_or_confirmation(
  edit self,
  edit tx: Tx,
  visit_id: Str,
  is_edited: Bool,
  is_confirmed: Bool,
) {
  if not is_edited and not is_confirmed { return }
  counselor_id = @visit(visit_id).counselor_id
  has_unread_edit = @notices.get((counselor_id, visit_id))?.event is some(:edited(_))
  event: Event = if is_edited or has_unread_edit { :edited(is_confirmed) } else { :confirmed }
  @tell_counselor(edit tx, counselor_id, visit_id, event)
}

// What they were last told as a counselor is out of date, even if they made the handover
// themselves.
fn State.tell_of_handover(edit self, edit tx: Tx, counselor_id: Str, visit_id: Str, event: Event) {
  if @notices.get((counselor_id, visit_id))?.event.is_for_counselors() == true {
    @notices.remove((counselor_id, visit_id))
  }

  if counselor_id != tx.user_id { @tell_counselor(edit tx, counselor_id, visit_id, event) }
}

// ## Members

fn State.tell_of_directions(edit self, edit tx: Tx, visit_id: Str) {
  claim every person_id: Text {
    every id: Text {
      if id == visit_id and @is_booked(person_id, id) {
        @has_new_directions(old self, person_id, id, tx.now)
      } else {
        identical(@notices.row((person_id, id)), old @notices.row((person_id, id)))
      }
    }
  }

  spec was = self
  member_ids = @plans.all_with_key(it => it.appointment, visit_id).keys()
  for done, member_id in member_ids {
    invariant every person_id: Text {
      every id: Text {
        if id == visit_id and member_ids[..done].has(person_id) {
          @has_new_directions(was, person_id, id, tx.now)
        } else {
          identical(@notices.row((person_id, id)), was.notices.row((person_id, id)))
        }
      }
    }

    unread = @notices.get((member_id, visit_id))
    event = Event.new_directions(unread?.event.lost_choices())
    @notify(edit tx, member_id, visit_id, event, booked_by: unread?.booked_by)
  }
}
