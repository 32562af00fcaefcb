// Who may see what. Queries and mutations get their rows from these functions, and don't test the
// user themselves.
part of state

// ## Visits
// Everyone who is signed in may see every visit.

pub fn State.visit(self, id: Str) -> Visit {
  @visits.get(id) else fail calls.not_found("There's no such visit.")
}

// The ids of the visits that are gathering names or confirmed, soonest first.
pub fn State.active_visit_ids(self) -> List<Text> { @visits.all_by(it => it.active).keys() }

// ## Plans
// A member sees only their own.

pub fn State.own_plan(self, user: User) -> Plan { @plan_of(user.id) }

// A counselor's name would count toward a minimum that they set themselves.
fn check_is_member(tx: Tx) {
  if is_counselor(tx) {
    fail calls.forbidden("Only union members can put their names down.")
  }
}
