// The words that the claims about counts use. They go by the rows, and not by the indexes that the
// code counts. None of this runs.
part of state

// The store counts an index's rows only up to here.
const largest_count = 1 << 50

spec fn State.name_rows(self, visit_id: Str) -> SpecMap<Text, Plan> {
  @plans.contents().filter((_, plan) => plan is :choices(chosen) and chosen.has(visit_id))
}

spec fn State.booked_rows(self, visit_id: Str) -> SpecMap<Text, Plan> {
  @plans.contents().filter((_, plan) => plan is :appointment(held) and held.visit_id == visit_id)
}

spec fn State.entry_rows(self, visit_id: Str) -> SpecMap<(Text, Int), Entry> {
  @entries.contents().filter((time, _) => time.0 == visit_id)
}

spec fn State.names_on(self, visit_id: Str) -> Int { @name_rows(visit_id).size() }

spec fn State.booked_at(self, visit_id: Str) -> Int { @booked_rows(visit_id).size() }

spec fn State.entries_at(self, visit_id: Str) -> Int { @entry_rows(visit_id).size() }

// Whether this is how many people are on a visit, if it's still gathering names or confirmed.
pub spec fn State.is_turnout(self, visit_id: Str, count: Int) -> Bool {
  match @visits.row(visit_id)?.status {
    some(:gathering) => count == @names_on(visit_id)
    some(:confirmed) => count == @booked_at(visit_id) + @entries_at(visit_id)
    else => true
  }
}

// Whether no visit has more names than it had in `was`. A valid state has no visit that's
// gathering names and has its minimum, and the prover can't follow a count through an edit of the
// plans unaided. So a function that edits them claims this, to show that it leaves none to confirm.
spec fn State.adds_no_names(self, was: State) -> Bool {
  every id: Text { @names_on(id) <= was.names_on(id) }
}

// ## Lemmas

proof fn has_no_more(rows: SpecMap<Text, Plan>, others: SpecMap<Text, Plan>) {
  claim if every id in rows.keys() { others.has(id) } { rows.size() <= others.size() }

  if every id in rows.keys() { others.has(id) } { pigeonhole(rows.keys(), id => id, others.keys()) }
}

proof fn has_one_more<K: Key, V>(rows: SpecMap<K, V>, fewer: SpecMap<K, V>, added: K) {
  claim if is_one_more(rows, fewer, added) { rows.size() == fewer.size() + 1 }

  if is_one_more(rows, fewer, added) {
    pigeonhole(rows.keys(), id => id, fewer.keys() + [added])
    pigeonhole(fewer.keys() + [added], id => id, rows.keys())
  }
}

spec fn is_one_more<K: Key, V>(rows: SpecMap<K, V>, fewer: SpecMap<K, V>, added: K) -> Bool {
  not fewer.has(added) and every id: K { rows.has(id) == (fewer.has(id) or id == added) }
}

proof fn State.counts_no_entries(self, visit_id: Text) {
  claim if every slot: Int { not @has_entry(visit_id, slot) } { @entries_at(visit_id) == 0 }

  if @entries_at(visit_id) > 0 {
    prove @has_entry(visit_id, @entry_rows(visit_id).keys()[0].1)
  }
}
