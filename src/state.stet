// What the server saves. Rows are held in memory, and each change is synced to a log on disk before
// the reply is sent. Only this module's parts can reach the tables that aren't `pub`.
part access
part booking
part rules
part rules_on_plans
part rules_on_visits

import calls
import server/backend { Staff, User }
import server/members
import server/saved_state { Tx }
import server/store
import ./plan { Appointment, Plan, PlanIndexes }
import ./roles { Role }
import ./visit { Status, Visit, VisitIndexes }

// A form shows the message that follows each `where`.
pub type UserName = Text
  where not it.is_blank() and it.char_count() <= 100, "Enter a name of up to 100 characters."

pub type State {
  // By user id. Show these to others, and not email addresses.
  pub names: store.Table<Text, UserName> = store.Table(),
  visits: store.Table<Text, Visit, store.InMemory, VisitIndexes> = store.Table(),  // by id
  plans: store.Table<Text, Plan, store.InMemory, PlanIndexes> = store.Table(),     // by member id
}

pub State is store.Tables

pub const database = saved_state.Database<State>.new()

// Users sign in with an email address that they've shown is theirs. Their session is in a cookie.
pub const store_options: saved_state.Options = saved_state.Options {
  members: members.Options {
    token_transport: :cookie,
    names: :confirmed_emails,
    // So that an admin who leaves can be removed by another. Any admin can then demote or disable
    // the rest, so say that in your README.
    top_role: Role.admin.rank(),
  },
}

pub fn State.put_visit(edit self, id: Str, take saved: Visit) { @visits.put(id, saved) }
