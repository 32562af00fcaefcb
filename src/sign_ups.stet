// What members do with their own names.
import calls { Seen }
import server/backend { Now, Tx, User }
import ../share/details { Occasion }
import ./plan { Appointment }
import ./state { State }
import ./visits { Standing }

// A visit that has no names may be moved, so `seen` is the place and time that the member was
// shown.
export mutation put_name_down(
  user: User,
  edit db: State,
  edit tx: Tx,
  id: Text,
  seen: Seen<Occasion>,
) -> Standing {
  seen.check_unchanged(
    db.visit(id).details.occasion,
    message: "That visit's place or time has changed. Check it, and try again if you can still go.",
  )

  db.sign_up(edit tx, id)
  visits.standing(db.own_plan(user), id)
}

export mutation take_name_off(_user: User, edit db: State, edit tx: Tx, id: Text) {
  db.take_name_off(tx, id)
}

// `id` is the visit's, so that a screen that's out of date can't give up some later appointment.
export mutation give_up(_user: User, edit db: State, edit tx: Tx, id: Text) {
  db.give_up_appointment(tx, id)
}

export query free_slots(_user: User, db: State, now: Now, id: Text) -> List<Size> {
  db.offered_slots(id, now)
}

export mutation change_time(_user: User, edit db: State, edit tx: Tx, id: Text, slot: Size) {
  db.change_time(tx, Appointment { visit_id: id, slot })
}
