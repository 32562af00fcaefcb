// The words that the claims about notices use. None of this runs.
part of state

spec fn State.event_for(self, person_id: Text, visit_id: Text) -> Event? {
  @notices.row((person_id, visit_id))?.event
}

spec fn State.has_new_booking(self, member_id: Text, visit_id: Text, now: Moment) -> Bool {
  @notices.row((member_id, visit_id)) is some(saved)
    and saved.at == now
    and saved.event is :booked(_)
}

// Whether their notice of this visit names just the other visits that their name `was` on.
spec fn State.names_lost_choices(self, was: State, member_id: Text, visit_id: Text) -> Bool {
  @event_for(member_id, visit_id)?.lost_choices() is some(named)
    and every id: Text {
      if id != visit_id and was.has_chosen(member_id, id) { named.has(@as_lost_choice(id)) }
    }
    and every lost in named {
      lost.visit_id != visit_id and was.has_chosen(member_id, lost.visit_id)
    }
}

spec fn State.as_lost_choice(self, visit_id: Text) -> LostChoice {
  LostChoice { visit_id, heading: @visits.row(visit_id)?.heading() }
}

// Whether they've just been told of new directions, along with any booking that `was` unread.
spec fn State.has_new_directions(
  self,
  was: State,
  member_id: Text,
  visit_id: Text,
  now: Moment,
) -> Bool {
  @notices.row((member_id, visit_id)) is some(saved)
    and saved.at == now
    and saved.event is :new_directions(unread_booking)
    and unread_booking == was.event_for(member_id, visit_id)?.lost_choices()
    and saved.booked_by == was.notices.row((member_id, visit_id))?.booked_by
}
