// What the server saves. Rows are held in memory, and each change is synced to a log on disk before
// the reply is sent. Only this module's parts can reach the tables that aren't `pub`.
part access
part booking
part rules

import calls
import server/backend { User }
import server/members
import server/saved_state { Tx }
import server/store
import ./plan { Appointment, Plan, PlanIndexes }
import ./roles { Role }
import ./visit { Visit, VisitIndexes }

// A form shows the message that follows each `where`.
pub type UserName = Text
  where not it.is_blank() and it.char_count() <= 100, "Enter a name of up to 100 characters."

pub type State {
  // By user id. Show these to others, and not email addresses.
  pub names: store.Table<Text, UserName> = store.Table(),
  visits: store.Table<Text, Visit, store.InMemory, VisitIndexes> = store.Table(),  // by id
  plans: store.Table<Text, Plan, store.InMemory, PlanIndexes> = store.Table(),     // by member id
}

pub State is store.Tables

pub const database = saved_state.Database<State>.new()

// Users sign in with an email address that they've shown is theirs. Their session is in a cookie.
pub const store_options: saved_state.Options = saved_state.Options {
  members: members.Options {
    token_transport: :cookie,
    names: :confirmed_emails,
    // So that an admin who leaves can be removed by another. Any admin can then demote or disable
    // the rest, so say that in your README.
    top_role: Role.admin.rank(),
  },
}

pub State is saved_state.Stored {
  keeps_members = true
  keeps_jobs = true
  staff_role = Role.counselor.rank()  // The lowest rank for an export that takes `Staff`.

  // This runs after every change, whichever mutation, job or sign-up made it. If a rule is broken,
  // nothing is saved.
  fn rules(before: State, after: State, edit tx: Tx) {
    // A new table won't compile until it's listed here, as a reminder to give it rules.
    State { names: _, visits: _, plans: _ } = after
    account_rules(before, after, edit tx)
    visit_rules(before, after, edit tx)
  }
}

pub fn State.put_visit(edit self, id: Str, take saved: Visit) { @visits.put(id, saved) }
