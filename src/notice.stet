// News for one person about one visit. Later news of that visit replaces it.
import json { Json }
import server/jobs
import server/store
import ./visit { Heading }

// A visit that a member's name came off. It may be moved once it has no names, so this keeps its
// heading from then. An earlier release saved just the id.
pub data LostChoice { visit_id: Text, heading: Heading? }

pub LostChoice is store.Row {
  version = 2
  fn upgrade(take old: Text) -> LostChoice { LostChoice { visit_id: old, heading: none } }
}

// `came_off` has the other visits that the member's name was on. An appointment is `given_back`
// when its mark is cleared, which is only news if there were any. A visit is `edited` by someone
// other than its counselor, `and_confirmed` if that edit confirmed it or was unread when it was.
pub type Event =
  | confirmed
  | booked(came_off: List<LostChoice>)
  | canceled(had_appointment: Bool)
  | lapsed
  | handed_to_you
  | handed_away
  | canceled_by_colleague
  | new_directions(unread_booking: List<LostChoice>?)
  | given_back(came_off: List<LostChoice>)
  | edited(and_confirmed: Bool)

pub table Event.is_for_counselors(self) -> Bool {
  :confirmed or :handed_to_you or :handed_away or :canceled_by_colleague => true
  :edited(_) => true
  :booked(_) or :given_back(_) or :new_directions(_) or :canceled(_) or :lapsed => false
}

// The `came_off` of a booking that this is news of. New directions carry that along if it's unread.
pub fn Event.booking(self) -> List<LostChoice>? {
  match self {
    :booked(came_off) | :given_back(came_off) => came_off
    :new_directions(unread_booking) => unread_booking
    else => none
  }
}

// `is_capped` marks an appointment that the member's own sign-up gave them on the spot. Only that
// mail counts toward the cap, or is dropped by it. `booked_by` is the id of the counselor who made
// the booking that this is news of, if one did.
pub data Notice { event: Event, at: Moment, is_capped: Bool = false, booked_by: Text? = none }
  where not @is_capped or @event is :booked(_)

// A job says only whose notice to mail, and that's read on each try. So a mail that's held up can't
// announce an appointment that has been canceled since.
pub data MailJob { person_id: Text, visit_id: Text }
pub MailJob is Json { is_saved = true }

pub data MailQueue {}

pub MailQueue is jobs.Queue {
  name = "notices"
  Value = MailJob
}
