// Who may see what. Queries and mutations get their rows from these functions, and don't test the
// user themselves.
part of state

// ## Visits
// Everyone who is signed in may see every visit.

pub fn State.visit(self, id: Str) -> Visit {
  @visits.get(id) else fail calls.not_found("There's no such visit.")
}

// The ids of the visits that are gathering names or confirmed, soonest first.
pub fn State.active_visit_ids(self) -> List<Text> { @visits.all_by(it => it.active).keys() }
