// What one person has to be told about one visit. A later notice of that visit replaces it.
//
// This file's types are saved and those in updates.stet are sent, so there are two sets of names. A
// `Notice` is the saved row, and its `Event` is what happened. The board is sent it as an `Update`,
// whose `News` is that event with the names and hours filled in. The mail is written from it too.
import json { Json }
import server/jobs
import server/store
import ./visit { Heading }

// A visit that a member's name came off. It may be moved once it has no names, so this keeps its
// heading from then. An earlier release saved just the id.
pub data LostChoice { visit_id: Text, heading: Heading? }

pub LostChoice is store.Row {
  version = 2
  fn upgrade(take old: Text) -> LostChoice { LostChoice { visit_id: old, heading: none } }
}

// `came_off` has the other visits that the member's name was on. An appointment is `given_back`
// when its mark is cleared, which is only told if there were any. A visit is `edited` by someone
// other than its counselor, `and_confirmed` if that edit confirmed it or was unread when it was.
pub type Event =
  | confirmed
  | booked(came_off: List<LostChoice>)
  | canceled(had_appointment: Bool)
  | lapsed
  | handed_to_you
  | handed_away
  | canceled_by_colleague
  | new_directions(unread_booking: List<LostChoice>?)
  | given_back(came_off: List<LostChoice>)
  | edited(and_confirmed: Bool)

pub table Event.is_for_counselors(self) -> Bool {
  :confirmed or :handed_to_you or :handed_away or :canceled_by_colleague => true
  :edited(_) => true
  :booked(_) or :given_back(_) or :new_directions(_) or :canceled(_) or :lapsed => false
}

// The visits that the member came off, or none if this doesn't tell of a booking. New directions
// carry an unread booking's along, in the field that's saved as `unread_booking`.
pub fn Event.lost_choices(self) -> List<LostChoice>? {
  match self {
    :booked(came_off) | :given_back(came_off) => came_off
    :new_directions(unread_booking) => unread_booking
    else => none
  }
}

// `is_capped` marks an appointment that the member's own sign-up gave them on the spot. Only that
// mail counts toward the cap, or is dropped by it. `booked_by` is the id of the counselor who made
// the booking that this tells of, if one did.
pub data Notice { event: Event, at: Moment, is_capped: Bool = false, booked_by: Text? = none }
  where not @is_capped or @event is :booked(_)

// A job says only whose notice to mail, and that's read on each try. So a mail that's held up can't
// announce an appointment that has been canceled since.
pub data MailJob { person_id: Text, visit_id: Text }
pub MailJob is Json { is_saved = true }

pub data MailQueue {}

pub MailQueue is jobs.Queue {
  name = "notices"
  Value = MailJob
}
