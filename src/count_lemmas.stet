// Lemmas about how many people are on a visit. None of this runs.
part of state

proof fn has_no_more(rows: SpecMap<Text, Plan>, others: SpecMap<Text, Plan>) {
  claim if every id in rows.keys() { others.has(id) } { rows.size() <= others.size() }

  if every id in rows.keys() { others.has(id) } { pigeonhole(rows.keys(), id => id, others.keys()) }
}

proof fn has_one_more<K: Key, V>(rows: SpecMap<K, V>, fewer: SpecMap<K, V>, added: K) {
  claim if is_one_more(rows, fewer, added) { rows.size() == fewer.size() + 1 }

  if is_one_more(rows, fewer, added) {
    pigeonhole(rows.keys(), id => id, fewer.keys() + [added])
    pigeonhole(fewer.keys() + [added], id => id, rows.keys())
  }
}

spec fn is_one_more<K: Key, V>(rows: SpecMap<K, V>, fewer: SpecMap<K, V>, added: K) -> Bool {
  not fewer.has(added) and every id: K { rows.has(id) == (fewer.has(id) or id == added) }
}

proof fn State.counts_no_entries(self, visit_id: Text) {
  claim if every slot: Int { not @has_entry(visit_id, slot) } { @entries_at(visit_id) == 0 }

  if @entries_at(visit_id) > 0 {
    prove @has_entry(visit_id, @entry_rows(visit_id).keys()[0].1)
  }
}
