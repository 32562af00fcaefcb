// The rules that every change has to follow. `stet prove` shows that no mutation or job can break
// one that has a `proved require`.
part of state

fn is_counselor(tx: Tx) -> Bool { tx.role >= Role.counselor.rank() }

fn account_rules(before: State, after: State, edit tx: Tx) {
  only_own_name = after.names.all_changes(before.names, (id, _, _) => id == tx.user_id)
  tx.guard_rule("only a counselor can set someone else's name", only_own_name or is_counselor(tx))
}

fn visit_rules(before: State, after: State, edit tx: Tx) {
  is_unedited = after.visits.all_changes(before.visits, (_, old_visit, new_visit) => {
    old_visit is some(was) and new_visit is some(now) and now == Visit { ..was, status: now.status }
  })

  kept_editors =
    tx.keeps_rule("only a counselor proposes or edits a visit", is_unedited or is_counselor(tx))
  proved require kept_editors
}
