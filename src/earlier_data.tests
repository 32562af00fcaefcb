// For the scenes about data that only an earlier release could have saved.
import server/http
import server/rules
import server/saved_state { Tx }
import server/scenarios { kill, main_host, start }
import ./fake_accounts
import ./roles { Role }
import ./state { State, database }

// Stops the server, changes its data without the mutations' checks, and starts it again. The rules
// still apply, so a change to a visit needs the id of a counselor to make it.
pub fn restart_after(change: fn(edit State, edit Tx), counselor_id: Text? = none) {
  kill()
  main_host().run_function(() => {
    with saved_state.Store = database.open(state.store_options) {
      if counselor_id is some(id) {
        http.as_staff(Role.counselor.rank(), staff => database.change(staff, (db, tx) => {
          saved_state.act_as(edit tx, id)
          change(edit db, edit tx)
        }))
      } else {
        database.change(rules.no_caller(), (db, tx) => change(edit db, edit tx))
      }
    }
  })

  start([])
}

// This leaves their visits and their places as they were.
pub fn restart_with_accounts(promoted: [Text] = [], demoted: [Text] = [], disabled: [Text] = []) {
  restart_after((_, tx) => {
    for id in promoted { fake_accounts.promote(edit tx, id) }
    for id in demoted { fake_accounts.demote(edit tx, id) }
    for id in disabled { fake_accounts.disable(edit tx, id) }
  })
}
