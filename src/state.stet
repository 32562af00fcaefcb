// What the server saves. Rows are held in memory, and each change is synced to a log on disk before
// the reply is sent. Only this module's parts can reach the tables that aren't `pub`.
part access
part booking
part claims/counts
part claims/notices
part claims/plans
part claims/privacy
part claims/times
part claims/unchanged
part claims/visits
part closing
part confirming
part counting
part mail_cap
part marking
part revising
part rules
part rules_on_entries
part rules_on_notices
part rules_on_outcomes
part rules_on_plans
part rules_on_visits
part staffing
part telling
part valid_state
part walk_ups
part withdrawing

import calls
import server/backend { Staff, User }
import server/jobs { Queue }
import server/members
import server/private_rows { Private }
import server/saved_state { Tx }
import server/store
import ../share/details { Details }
import ./entry { Entry, EntryIndexes, GuestName, Holder, Mark }
import ./notice { Event, LostChoice, MailJob, MailQueue, Notice }
import ./plan { Appointment, Plan, PlanIndexes }
import ./roles { Role }
import ./visit { Outcome, Reason, Status, Visit, VisitIndexes }

// A form shows the message that follows each `where`.
pub type UserName = Text
  where not it.is_blank() and it.char_count() <= 100, "Enter a name of up to 100 characters."

pub type Trade = Text where it.char_count() <= 60, "Keep your trade to 60 characters."
pub type Phone = Text where it.char_count() <= 30, "Keep the number to 30 characters."
pub type Topic = Text where it.char_count() <= 300, "Keep this to 300 characters."

// The topic may be about someone's health or their money, so these rows are `Private`.
pub data Profile { trade: Trade = "", phone: Phone = "", topic: Topic = "" }

pub type State {
  // By user id. Show these to others, and not email addresses.
  pub names: store.Table<Text, UserName> = store.Table(),
  visits: store.Table<Text, Visit, store.InMemory, VisitIndexes> = store.Table(),  // by id
  outcomes: store.Table<Text, Outcome> = store.Table(),  // by visit id
  plans: store.Table<Text, Plan, store.InMemory, PlanIndexes> = store.Table(),  // by member id
  notices: store.Table<(Text, Text), Notice> = store.Table(),  // by user id and visit id
  profiles: store.Table<Text, Private<Profile>> = store.Table(),  // by member id

  // By visit id and slot.
  entries: store.Table<(Text, Int), Entry, store.InMemory, EntryIndexes> = store.Table(),

  // By member id, when each was lately sent mail that counts toward the cap.
  capped_mail: store.Table<Text, List<Moment>, store.Unsaved> = store.Table(),

  // Empty until `start` has run. That's how the rules tell it from a job or a visitor's change,
  // which have no caller either.
  started: store.Table<Moment, Bool, store.Unsaved> = store.Table(),
}

pub State is store.Tables

pub const database = saved_state.Database<State>.new()

// Users sign in with an email address that they've shown is theirs. Their session is in a cookie.
pub const store_options: saved_state.Options = saved_state.Options {
  members: members.Options {
    token_transport: :cookie,
    names: :confirmed_emails,
    // So that an admin who leaves can be removed by another.
    top_role: Role.admin.rank(),
  },
}

pub fn State.add_visit(edit self, id: Str, take proposed: Visit) {
  claim if old @is_valid() { @names_on(id) == 0 }

  proof has_no_more(@name_rows(id), SpecMap<Text, Plan>())
  @visits.insert(id, proposed)
}
